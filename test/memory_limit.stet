// Uses rings under the process's memory limit, with each call in an isolated task, as in a server.

import commitring { Capacity, Reservation, Ring, Rings }
import tasks
import ./support/allowance
import ./support/rules { check }

// Returns false if the ring is full, or the writer is stopped.
fn write(ring: Ring, size: Size) -> Bool {
  tasks.isolated(() => {
    reservation = ring.try_reserve(size) else return false
    reservation.commit()
    true
  }) catch tasks.StopReport(_) {
    false
  }
}

// Returns how many records were read. A read that's stopped loses its batch.
fn drain(ring: Ring) -> Int {
  var received = 0
  for _ in 0..10_000 {
    count = tasks.isolated(() => ring.try_read().size) catch tasks.StopReport(_) { continue }
    if count == 0 { return received }
    received += count
  }

  panic("broken: the ring can be read until it's empty")
}

// Makes the first record, or else returns a reservation that holds the later ones up.
fn begin_burst(ring: Ring, size: Size, is_held_up: Bool) -> Reservation? {
  first = ring.reserve(size)
  if is_held_up { return first }
  first.commit()
  none
}

fn recover_from_a_burst(size: Size, is_held_up: Bool) {
  ring = Ring.new(16 << 20)
  var blocker = begin_burst(ring, size, is_held_up)
  while write(ring, size) {}
  blocker.take()?.commit()
  _ = drain(ring)
  for _ in 0..400 {
    check(write(ring, size), "a ring that has been drained can be written to")
  }

  check(drain(ring) == 400, "what's written then is read")
}

// Tasks are stopped at seven eighths of the limit. It can only be lowered, and not below 16 MiB.
fn fill_within_the_allowance(capacity: Capacity, size: Size, is_held_up: Bool) {
  memory = allowance.for_ring(capacity, size, is_held_up) + allowance.for_read(1024, _ => size)
  tasks.set_process_memory_limit(8 * memory / 7)
  ring = Ring.new(capacity)
  for _ in 0..2 {
    var blocker = begin_burst(ring, size, is_held_up)
    for _ in 1..capacity / size { check(write(ring, size), "no writer is stopped") }
    blocker.take()?.commit()
    check(drain(ring) == capacity / size, "no read is stopped")
  }
}

fn main() {
  with Rings = commitring.new_provider() {
    fill_within_the_allowance(128 << 20, 1000, false)
    fill_within_the_allowance(8 << 20, 8, true)
    fill_within_the_allowance(16 << 20, 16, false)
    tasks.set_process_memory_limit(32 << 20)
    for size in [1, 8, 16, 32] {
      for is_held_up in [false, true] { recover_from_a_burst(size, is_held_up) }
    }
  }
}
