// These look at the state behind the lock, for what only shows in a ring's speed.

with Rings = Stripe {}

fn the_ring() -> OpenRing { Rings.slots[0] else panic("the test has made one") }

fn Ring.commit_zeros(self, count: Size, size: Size) {
  for _ in 0..count { @must_reserve(size).commit() }
}

test "the pages that a read borrows come back, and are used again" {
  ring = Ring.new(1 << 20)
  for _ in 0..3 {
    ring.commit_zeros(100, 1000)
    expect (if each(true, false) { ring.read() } else { ring.try_read() }).size == 100

    // The records took 13 pages, and the consumer was lent a copy of the last.
    expect tape.page_count(the_ring().tape) == 14
  }
}

test "a record over 64 KiB keeps its own memory, and so do most large ones if they come often" {
  ring = Ring.new(1 << 20)
  ring.commit_zeros(1, (64 << 10) + 1)
  expect tape.page_count(the_ring().tape) == 0
  _ = ring.try_read()
  ring.commit_zeros(16, 64 << 10)
  expect tape.page_count(the_ring().tape) == 4 * 8
}
