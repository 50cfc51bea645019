// Uses a ring in a process that has 32 MB, with each call in an isolated task, as a server would.

import commitring { Ring, Rings }
import tasks

fn check(holds: Bool, rule: Str) {
  if not holds { panic("broken: {rule}") }
}

// Returns false if the ring is full, or the writer is stopped.
fn write(ring: Ring, size: Size) -> Bool {
  tasks.isolated(() => {
    reservation = ring.try_reserve(size) else return false
    reservation.commit()
    true
  }) catch tasks.StopReport(_) {
    false
  }
}

// Returns how many records were read. A read that's stopped loses its batch.
fn drain(ring: Ring) -> Int {
  var received = 0
  for _ in 0..10_000 {
    count = tasks.isolated(() => ring.try_read().size) catch tasks.StopReport(_) { continue }
    if count == 0 { return received }
    received += count
  }

  panic("broken: the ring can be read until it's empty")
}

fn recover_from_a_burst(size: Size) {
  ring = Ring.new(16 << 20)
  while write(ring, size) {}
  _ = drain(ring)
  for _ in 0..400 {
    check(write(ring, size), "a ring that has been drained can be written to")
  }

  check(drain(ring) == 400, "what's written then is read")
}

fn main() {
  tasks.set_process_memory_limit(32 << 20)
  with Rings = commitring.new_provider() {
    for size in [16, 32] { recover_from_a_burst(size) }
  }
}
