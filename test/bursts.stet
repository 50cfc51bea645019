// Checks how much memory a ring keeps once a burst of any kind is over.

import commitring { Capacity, Reservation, Ring, Rings }
import cores
import random
import runtime
import tasks

const allowance = 2 << 20

// The runtime's figure can be 10 ms old.
fn memory_in_use() -> Int {
  _ = tasks.sleep(30ms)
  runtime.read(:memory) else panic("a native program knows its memory")
}

type Burst =
  | small_records
  | held_up_records
  | abandoned_reservations
  | padded_records
  | large_records
  | waiting_writers
  | uneven_laps
  | refills_during_reads

// Commits records until only the ring's last byte is free, or less than another would need.
fn fill(ring: Ring, used: Size, size: Size) {
  for _ in 0..(ring.capacity - used - 1) / size { ring.reserve(size).commit() }
}

fn drain(ring: Ring) {
  while not ring.try_read().is_empty() {}
}

fn run(ring: Ring, burst: Burst) {
  // This is 1 byte in a ring of up to 4 MiB.
  small = ring.capacity.ceil_div(4 << 20)
  match burst {
    :small_records => fill(ring, 0, small)
    :held_up_records => {
      blocker = ring.reserve(1)
      fill(ring, 1, 4 * small)
      blocker.commit()
    }
    :abandoned_reservations => {
      held = List.filled_by(min(ring.capacity, 200_000), _ => ring.reserve(1))
      for reservation in take held { reservation.abandon() }
    }
    :padded_records => {
      var held = ring.reserve(100)
      for _ in 2..ring.capacity / 100 { replace(edit held, ring.reserve(100)).commit_first(small) }
      held.commit()
    }
    :large_records => fill(ring, 0, 9000)
    :waiting_writers => {
      blocker = ring.reserve(ring.capacity)
      tasks.each_index(60_001, task => {
        if task < 60_000 { ring.reserve(1).commit() } else { _ = ring.expire(blocker.ticket) }
      })
    }
    :uneven_laps => {
      var rng = random.new(1)
      for _ in 0..ring.capacity >> 13 {
        for _ in 0..rng.below(40) { ring.try_reserve(4000)?.commit() }
        _ = ring.try_read(1 + rng.below(30))
      }

      drain(ring)
    }
    :refills_during_reads => cores.each(2, core => {
      var left = 3 * ring.capacity / 4000
      while left > 0 {
        if core == 0 {
          _ = tasks.sleep(1us * (ring.capacity >> 10))
          left -= ring.read(Size.largest()).size
        } else {
          ring.reserve(4000).commit()
          left -= 1
        }
      }
    })
  }
}

// What a ring keeps is what's freed when it's dropped. The runtime's figure can jump by 2 MiB for
// one small block, so a small ring's is the average of several.
fn expect_little_kept(capacity: Capacity, burst: Burst, is_last_open: Bool) {
  count = if capacity < 16 << 20 { 4 } else { 1 }
  var open = List<Reservation>()
  rings = List.filled_by(count, _ => Ring.new(capacity))
  for ring in rings {
    run(ring, burst)
    last = ring.reserve(1)
    if is_last_open { open.push(last) } else { last.commit() }
    drain(ring)
  }

  before = memory_in_use()
  _ = take rings
  kept = (before - memory_in_use()) / count
  if kept > capacity + allowance {
    Log.line("after {burst.name}, a ring of {capacity} bytes kept {kept}")
    panic("broken: a ring keeps no more than its capacity and 2 MiB")
  }
}

fn main() {
  with Rings = commitring.new_provider() {
    for capacity in [64 << 10, 1 << 20, 4 << 20, 64 << 20] {
      for burst in Burst.all {
        for is_last_open in [false, true] { expect_little_kept(capacity, burst, is_last_open) }
      }
    }
  }
}
