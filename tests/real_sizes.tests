// These compare a ring with the plain one, at sizes that the model is too slow for.

import commitring { Refusal, Reservation, Ring, Rings }
import random
import ./plain_ring { PlainRing }

with Rings = commitring.new_provider()

// A reservation, and what it should hold.
type Held { reservation: Reservation, number: Int, bytes: List<u8> }

type Pair { ring: Ring, plain: PlainRing, rng: random.Rng, held: List<Held> = [] }

fn Pair.new(capacity: commitring.Capacity, seed: u64) -> Pair {
  Pair { ring: Ring.new(capacity), plain: PlainRing { capacity }, rng: random.new(seed) }
}

fn is_done(call: fn() fails Refusal) -> Bool {
  call() catch _ { return false }
  true
}

// Writes in some places, and leaves others as they are.
fn Held.scribble(edit self, edit rng: random.Rng) {
  expect @reservation.bytes() == @bytes
  var at = 0
  while at < @bytes.size {
    run = min(1 + rng.below(max(@bytes.size / 4, 8)), @bytes.size - at)
    byte = u8(rng.below(256))
    if byte % 4 != 0 {
      @reservation.bytes()[at..at + run].fill(byte)
      @bytes[at..at + run].fill(byte)
    }

    at += run
  }
}

fn Pair.reserve(edit self, size: Size) -> Bool {
  expected = @plain.reserve(size)
  granted = @ring.try_reserve(size)
  expect granted.map(one => (one.ticket.number, one.offset)) == expected
  reservation = take granted else return false
  var held = Held { number: reservation.ticket.number, reservation, bytes: List.filled(size, 0) }
  held.scribble(edit @rng)
  @held.push(held)
  true
}

fn Pair.resize(edit self, index: Int, size: Size) {
  edit held = @held[index]
  if size <= held.bytes.size {
    is_trimmed = @plain.trim(held.number, size)
    expect is_done(() => held.reservation.trim_to(size)) == is_trimmed
    if is_trimmed { held.bytes.truncate(size) }
  } else {
    is_extended = @plain.extend(held.number, size)
    expect is_done(() => held.reservation.extend_to(size)) == is_extended
    if is_extended { held.bytes.grow_to(size, 0) }
  }

  held.scribble(edit @rng)
}

fn Pair.commit(edit self, index: Int, max_size: Size) {
  Held { reservation, number, bytes } = @held.remove(index)
  record = bytes.first_items(max_size)
  is_committed = {
    reservation.commit_first(record.size)
    true
  } catch :expired {
    false
  }

  expect is_committed == @plain.commit(number, record)
}

fn Pair.abandon(edit self, index: Int) { @plain.abandon(@held.remove(index).number) }

fn Pair.expire_blocker(edit self) {
  report = @ring.blocker()
  expect report.map(one => (one.ticket.number, one.bytes_behind)) == @plain.blocker()
  if report is some(blocker) {
    expect @ring.expire(blocker.ticket)
    @plain.abandon(blocker.ticket.number)
  }
}

fn Pair.read(
  edit self,
  max_records: commitring.BatchSize,
  max_bytes: commitring.ByteLimit? = none,
) {
  expect @ring.try_read(max_records, max_bytes) == @plain.read(max_records, max_bytes)
}

fn Pair.finish(edit self) {
  while @held.size > 0 { @commit(0, Size.largest()) }
  @read(Size.largest())
  expect @reserve(@ring.capacity)
}

// Favors the sizes at and beside a power of two, where a record changes how it's kept.
fn Pair.any_size(edit self) -> Size {
  size = match @rng.below(4) {
    0 | 1 => @rng.below(300)
    2 => (1 << @rng.below(18)) - 1 + @rng.below(3)
    else => @rng.below(1 << @rng.below(18))
  }

  min(size, @ring.capacity)
}

test "a ring of any size agrees with the plain one" (seed: u64) {
  var pair = Pair.new([1, 300, 4096, 20_000, 200_000, 1 << 20][Int(seed % 6)], seed)
  for _ in 0..200 {
    size = pair.any_size()
    index = pair.rng.below(max(pair.held.size, 1))
    match pair.rng.below(17) {
      0 => pair.read(1 << pair.rng.below(8))
      1 => pair.expire_blocker()
      2..=6 => _ = pair.reserve(size)
      16 => pair.read(1 << pair.rng.below(8), max(size, 1))
      _ if pair.held.is_empty() => {}
      7 | 8 => pair.resize(index, size)
      9 => pair.abandon(index)
      10 | 11 => pair.commit(index, size)
      else => pair.commit(index, Size.largest())
    }
  }

  pair.finish()
}

// This is the load of bench/log.stet, with large records more often.
test "a busy program's log agrees with the plain one" {
  set_time_limit(120s)
  writers = each(1, 3, 8)
  var pair = Pair.new(1 << 20, u64(writers))
  for _ in 0..12_000 {
    roll = pair.rng.below(200)
    size = if roll == 0 { 4096 + pair.rng.below(61_441) } else { 256 }
    while not pair.reserve(size) {
      pair.expire_blocker()
      pair.read(1024)
    }

    if 1 <= roll <= 10 { pair.resize(pair.held.size - 1, 512) }
    if pair.held.size < writers { continue }
    index = pair.rng.below(writers)
    reserved = pair.held[index].bytes.size
    filled = if reserved == 256 { 40 + pair.rng.below(161) } else { reserved }
    if 11 <= roll <= 14 { pair.abandon(index) } else { pair.commit(index, filled) }
  }

  pair.finish()
}
