// Checks how much memory a ring keeps once a burst is over.

import commitring { Reservation, Ring, Rings }
import runtime
import tasks

const allowance = 2 << 20

// The runtime's figure can be 10 ms old.
fn memory_in_use() -> Int {
  _ = tasks.sleep(30ms)
  runtime.read(:memory) else panic("a native program knows its memory")
}

fn expect_little_kept(ring: Ring, before: Int, burst: Str) {
  kept = memory_in_use() - before
  if kept > ring.capacity + allowance {
    Log.line("after {burst}, a ring of {ring.capacity} bytes kept {kept}")
    panic("broken: a ring keeps no more than its capacity and 2 MiB")
  }
}

fn fill_with_single_bytes(is_last_open: Bool) {
  before = memory_in_use()
  ring = Ring.new(4 << 20)
  for _ in 1..ring.capacity { ring.reserve(1).commit() }
  var last: Reservation? = ring.reserve(1)
  if not is_last_open { last.take()?.commit() }
  while not ring.try_read().is_empty() {}
  expect_little_kept(ring, before, "single bytes")
}

fn main() {
  with Rings = commitring.new_provider() {
    for is_last_open in [false, true] { fill_with_single_bytes(is_last_open) }
  }
}
