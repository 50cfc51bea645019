// These look at the state behind the lock, for what only shows in a ring's speed or memory.

import random
import runtime

with Rings = Stripe {}

fn the_ring() -> RingState { Rings.slots[0] else panic("the test has made one") }

fn Ring.commit_zeros(self, count: Size, size: Size) {
  for _ in 0..count { @must_reserve(size).commit() }
}

test "the pages that a read borrows come back, and are used again" {
  ring = Ring.new(1 << 20)
  for _ in 0..3 {
    ring.commit_zeros(100, 1000)
    expect (if each(true, false) { ring.read() } else { ring.try_read() }).size == 100

    // The records took 13 pages, and the consumer was lent a copy of the last.
    expect tape.page_count(the_ring().tape) == 14
  }
}

test "a record over 64 KiB keeps its own memory, and so do most large ones if they come often" {
  ring = Ring.new(1 << 20)
  ring.commit_zeros(1, (64 << 10) + 1)
  expect tape.page_count(the_ring().tape) == 0
  _ = ring.try_read()
  ring.commit_zeros(16, 64 << 10)
  expect tape.page_count(the_ring().tape) == 4 * 8
}

test "a read takes 1,024 records unless it's told otherwise" {
  ring = Ring.new(4096)
  ring.commit_zeros(3000, 1)
  expect ring.read().size == 1024 and ring.try_read().size == 1024
}

test "rings are dealt out evenly among the stripes, and none is on a bench" {
  rings = List.filled_by(stripe_count, _ => Ring.new(1))
  expect rings.map(ring => ring.address % lock_count).sorted()
    == List.filled_by(stripe_count, i => i)
}

fn linger_count() -> Int {
  Rings.take_or_linger.calls.count(call => call.result is some(:linger(_)))
}

// Returns a ring that has one record, and has been read so often that its next read would linger.
fn ring_about_to_linger() -> Ring {
  ring = Ring.new(1 << 20)
  for _ in 0..256 {
    ring.commit_zeros(1, 1)
    _ = ring.read()
  }

  expect linger_count() == 0
  ring.commit_zeros(1, 1)
  ring
}

// Joins the line for the whole ring, without a task to wait there.
fn Ring.join_line(self) -> Ticket {
  @ticket(Rings.enqueue(@address, @key, @capacity, 0, tasks.Notify.new()))
}

test "a read only lingers if its timeout is at least 1 ms" {
  ring = ring_about_to_linger()
  (timeout, lingers) = each((0s, 0), (999us, 0), (1ms, 1), (forever, 1))
  expect ring.read(timeout: timeout).size == 1 and linger_count() == lingers
}

test "try_read never lingers" {
  expect ring_about_to_linger().try_read().size == 1 and linger_count() == 0
}

test "a read doesn't linger while a writer is in line" {
  ring = ring_about_to_linger()
  _ = ring.join_line()
  expect ring.read().size == 1 and linger_count() == 0
}

test "a read doesn't linger once the ring is closed" {
  ring = ring_about_to_linger()
  ring.close()
  expect ring.read().size == 1 and linger_count() == 0
}

test "a read only lingers if its byte limit leaves room for more" {
  ring = ring_about_to_linger()
  ring.commit_zeros(2, 4)
  (limit, size, lingers) = each((1, 1, 0), (8, 2, 0), (9, 3, 0), (10, 3, 1))
  expect ring.read(max_bytes: limit).size == size and linger_count() == lingers
}

test "a read doesn't linger over a record that's larger than its byte limit" {
  ring = ring_about_to_linger()
  _ = ring.try_read()
  ring.commit_zeros(1, 5)
  expect ring.read(max_bytes: 4).size == 1 and linger_count() == 0
}

type Meanwhile = nothing | records_pour_in | ring_fills

test "a read only lingers again if the last spin grew its batch, and held up no writer" {
  ring = ring_about_to_linger()
  expect Rings.take_or_linger(ring.address, ring.key, 1024, none) is :linger(_)
  meanwhile = each(Meanwhile.all)
  if meanwhile is not :nothing { ring.commit_zeros(500, 1) }
  request: Ticket? = if meanwhile is :ring_fills { ring.join_line() } else { none }
  _ = ring.try_read()
  if request is some(ticket) { Rings.abandon(ring.address, ticket) }

  ring.commit_zeros(1, 1)
  _ = ring.read()
  expect linger_count() == if meanwhile is :records_pour_in { 2 } else { 1 }
}

// Each commit comes after the next reservation, as it does when two writers compete.
fn Ring.commit_overlapping(self, count: Size) {
  var older = @must_reserve(1)
  for _ in 0..count { replace(edit older, @must_reserve(1)).commit() }
}

test "a writer that steps aside sits out on a lock that no ring uses, and then comes back" {
  rings = List.filled_by(stripe_count + 1, _ => Ring.new(4096))
  ring = rings[each(0, stripe_count - 2, stripe_count - 1, stripe_count)]
  ring.commit_overlapping(520)
  expect Rings.sit_out called
  for call in Rings.sit_out.calls {
    expect rings.all(other => other.address % lock_count != call.args._bench % lock_count)
  }

  expect Rings.come_back.calls.size == Rings.sit_out.calls.size
}

test "a writer that has the ring to itself never steps aside" {
  Ring.new(4096).commit_zeros(1000, 1)
  expect Rings.sit_out never called
}

test "nobody steps aside while a writer is in line" {
  ring = Ring.new(4096)
  held = List.filled_by(1000, _ => ring.must_reserve(1))
  _ = ring.join_line()
  for reservation in take held { reservation.commit() }
  expect Rings.sit_out never called
}

// Commits up to 16 MiB of records, with sizes and padding on a scale that's drawn, behind a
// reservation that's left open. Returns its ticket.
fn Stripe.draw_backlog(
  edit self,
  address: Address,
  key: tasks.Notify,
  edit rng: random.Rng,
) -> Ticket {
  size_bits = rng.below(18)
  padding_bits = rng.below(size_bits + 3)
  zeros = List.filled(1 << size_bits, u8(0))
  var held = List<(Ticket, Size)>()
  while held.size < 100_000 {
    size = rng.below(1 << size_bits)
    grant = @reserve(address, key, size + rng.below(1 << padding_bits), 0) else break
    held.push((Ticket { ring: key, number: grant.number }, size))
  }

  for (ticket, size) in held[1..] {
    if size <= tape.max_small_size {
      _ = @commit(address, ticket, zeros[..size])
    } else {
      @commit_large(address, ticket, zeros[..size])
    }
  }

  held[0].0
}

// Running out of memory under the lock would end the program. This calls a plain Stripe, with no
// lock, so that a task's limit can stop it. It leaves out freezing the batch, which would copy it
// here.
test "under the lock, a read of any size needs at most 1 MiB more than its ring had" (seed: u64) {
  set_time_limit(120s)
  tasks.isolated(limits: tasks.Limits { memory: 64 << 20 }, () => {
    var rng = random.new(seed), stripe = Stripe {}
    key = tasks.Notify.new()
    address = stripe.add_ring(0, key, 16 << 20)
    blocker = stripe.draw_backlog(address, key, edit rng)
    if rng.below(2) == 0 {
      stripe.abandon(address, blocker)
    } else {
      // The read is the first to notice this deadline.
      stripe.close(address, key, 1s)
      _ = tasks.sleep(1s)
    }

    max_records: BatchSize = if rng.below(2) == 0 { Size.largest() } else { 1 + rng.below(100_000) }
    max_bytes: ByteLimit? = if rng.below(2) == 0 { none } else { 1 + rng.below(16 << 20) }
    left = runtime.read(:memory_left) else panic("the task has a limit")
    ballast = List.filled(left - (1 << 20), u8(0))
    edit ring = stripe.ring(address, key)
    ring.catch_up()
    expect ring.ledger.has_ready_record()
    _ = ring.remove_batch(max_records, max_bytes)

    // This keeps the ballast until now.
    expect ballast[rng.below(ballast.size)] == 0
  })
}
