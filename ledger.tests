import random

const anyone = 0

fn Ledger.must_reserve(edit self, size: Size) -> Grant {
  @reserve(size, anyone) else panic("the test leaves room for this")
}

fn Ledger.commits(edit self, grant: Grant, size: Size) -> Bool {
  @commit(grant.number, size) is not none
}

// Returns each record's start and size.
fn Ledger.take_places(edit self, max_records: Size = 100) -> List<(Int, Int)> {
  spans = @take_spans(max_records)
  List.filled_by(spans.size, index => (spans.at(index).start, spans.at(index).size))
}

test "records are read in the order of their reservations, and once" {
  var ledger = Ledger.new(16)
  first = ledger.must_reserve(3)
  second = ledger.must_reserve(2)
  expect ledger.commits(second, 2)
  expect ledger.take_places() == []
  expect ledger.commits(first, 3)
  expect ledger.take_places() == [(0, 3), (3, 2)]
  expect ledger.take_places() == []
}

test "a batch stops at its limit, and frees only its own space" {
  var ledger = Ledger.new(4)
  for _ in 0..4 { expect ledger.commits(ledger.must_reserve(1), 1) }
  expect ledger.reserve(1, anyone) is none
  expect ledger.take_places(max_records: 3) == [(0, 1), (1, 1), (2, 1)]
  expect ledger.free_bytes() == 3
}

test "a reservation may wrap around the end of the ring" {
  var ledger = Ledger.new(10)
  expect ledger.commits(ledger.must_reserve(6), 6)
  expect ledger.must_reserve(2).offset == 6
  expect ledger.take_places() == [(0, 6)]
  expect ledger.reserve(9, anyone) is none
  expect ledger.must_reserve(5).offset == 8
  expect ledger.must_reserve(3).offset == 3
}

test "an empty record is read, and takes a byte until then" {
  var ledger = Ledger.new(1)
  expect ledger.commits(ledger.must_reserve(0), 0)
  expect ledger.reserve(0, anyone) is none
  expect ledger.take_places() == [(0, 0)]
}

test "a number can only be committed once, even after its space is reused" {
  var ledger = Ledger.new(1)
  first = ledger.must_reserve(1)
  expect ledger.commits(first, 1) and not ledger.commits(first, 1)
  expect ledger.take_places() == [(0, 1)]
  _ = ledger.must_reserve(1)
  expect not ledger.commits(first, 1) and not ledger.has_ready_record()
}

test "space that's abandoned at the head is reused at once, under a new number" {
  var ledger = Ledger.new(8)
  _ = ledger.must_reserve(2)
  abandoned = ledger.must_reserve(6)
  expect ledger.abandon(abandoned.number)
  next = ledger.must_reserve(6)
  expect next.offset == abandoned.offset
  expect not ledger.commits(abandoned, 6) and not ledger.abandon(abandoned.number)
  expect ledger.commits(next, 6)
}

test "space that's abandoned elsewhere is padding, which a read skips" {
  var ledger = Ledger.new(8)
  first = ledger.must_reserve(1)
  middle = ledger.must_reserve(6)
  expect ledger.commits(ledger.must_reserve(1), 1)
  expect ledger.abandon(middle.number) and ledger.free_bytes() == 0
  expect ledger.commits(first, 1)
  expect ledger.take_places() == [(0, 1), (7, 1)] and ledger.free_bytes() == 8
}

test "padding is reclaimed when the head comes back to it" {
  var ledger = Ledger.new(8)
  grants = [1, 3, 4].map(size => ledger.must_reserve(size))
  expect ledger.abandon(grants[1].number) and ledger.abandon(grants[2].number)
  expect ledger.free_bytes() == 7
}

test "a committed record can't be abandoned" {
  var ledger = Ledger.new(8)
  grant = ledger.must_reserve(1)
  expect ledger.commits(grant, 1) and not ledger.abandon(grant.number)
  expect ledger.take_places() == [(0, 1)]
}

test "reservations are found among numbers that have gaps" {
  var ledger = Ledger.new(100), kept = List<Grant>()
  for gap in [0, 3, 0, 0, 1, 7, 0, 2] {
    kept.push(ledger.must_reserve(1))
    for _ in 0..gap { expect ledger.abandon(ledger.must_reserve(1).number) }
  }

  for number in -1..30 {
    expect ledger.find_open(number) == kept.find_where(grant => grant.number == number)
  }
}

test "a trim frees space at the head, and leaves padding elsewhere" {
  var ledger = Ledger.new(10)
  first = ledger.must_reserve(8)
  expect ledger.trim(first.number, 5) and ledger.free_bytes() == 5
  second = ledger.must_reserve(2)
  expect second.offset == 5
  expect ledger.trim(first.number, 1) and ledger.free_bytes() == 3
  expect ledger.commits(first, 1)
  expect ledger.take_places() == [(0, 1)] and ledger.free_bytes() == 8
}

test "the newest reservation can grow until the ring is full" {
  var ledger = Ledger.new(10)
  _ = ledger.must_reserve(3)
  newest = ledger.must_reserve(0)
  expect ledger.extend(newest.number, 8) == :full
  expect ledger.extend(newest.number, 7) == :grown and ledger.free_bytes() == 0
}

test "an older reservation can grow back into what it trimmed" {
  var ledger = Ledger.new(10)
  older = ledger.must_reserve(4)
  newer = ledger.must_reserve(1)
  expect ledger.trim(older.number, 1)
  expect ledger.extend(older.number, 5) == :not_at_head
  expect ledger.extend(older.number, 4) == :grown
  expect ledger.abandon(newer.number)
  expect ledger.extend(older.number, 10) == :grown
  expect ledger.extend(newer.number, 1) == :not_open and not ledger.trim(newer.number, 0)
}

test "nothing takes free space ahead of a request that's waiting" {
  var ledger = Ledger.new(10)
  held = ledger.must_reserve(2)
  large = ledger.enqueue(9, anyone)
  small = ledger.enqueue(1, anyone)
  expect ledger.grant_next() is none and ledger.reserve(1, anyone) is none
  expect ledger.extend(held.number, 3) == :full

  expect ledger.abandon(held.number)
  expect ledger.grant_next() == large and ledger.grant_next() == small
  expect ledger.offset_of(large) == 0 and ledger.offset_of(small) == 9
}

test "a request that's withdrawn lets the next one through" {
  var ledger = Ledger.new(10)
  _ = ledger.must_reserve(2)
  large = ledger.enqueue(9, anyone)
  small = ledger.enqueue(1, anyone)
  expect ledger.withdraw(large) and not ledger.withdraw(large)
  expect ledger.grant_next() == small and ledger.offset_of(large) is none
}

test "however requests leave a long line, the rest are granted in order" (seed: u64) {
  var rng = random.new(seed), ledger = Ledger.new(1 << 20), waiting = List<Number>()
  leavers = 1 + rng.below(8)
  for _ in 0..3 {
    for _ in 0..rng.below(500) { waiting.push(ledger.enqueue(1, anyone)) }
    while not waiting.is_empty() and rng.below(200) > 0 {
      if rng.below(leavers + 1) == 0 {
        expect ledger.grant_next() == waiting.remove(0)
      } else {
        number = waiting.remove(rng.below(waiting.size))
        expect ledger.withdraw(number) and not ledger.withdraw(number)
      }

      expect ledger.line_size() == waiting.size
    }
  }

  for number in waiting { expect ledger.grant_next() == number }
  expect ledger.grant_next() is none
}

test "an older reservation can grow over its abandoned neighbors" {
  var ledger = Ledger.new(10)
  grants = [1, 2, 2, 1].map(size => ledger.must_reserve(size))
  expect ledger.abandon(grants[1].number) and ledger.abandon(grants[2].number)
  expect ledger.extend(grants[0].number, 6) == :not_at_head
  expect ledger.extend(grants[0].number, 4) == :grown
  expect ledger.commits(grants[0], 4) and ledger.commits(grants[3], 1)
  expect ledger.take_places() == [(0, 4), (5, 1)]
}

// This only fails by running out of time.
test "an extension over many abandoned neighbors is quick, even in the middle of a long backlog" {
  count = 100_000
  var ledger = Ledger.new(3 * count + 1)
  grants = List.filled_by(3 * count + 1, _ => ledger.must_reserve(1))
  for neighbor in grants[count + 1..=2 * count] { expect ledger.abandon(neighbor.number) }
  expect ledger.extend(grants[count].number, 1 + count) == :grown
}

test "cutting off ends the open reservations and the line, and makes every record ready" {
  var ledger = Ledger.new(16)
  grants = [1, 2, 3, 4, 5].map(owner => ledger.reserve(3, owner) else panic("there's room"))
  expect ledger.commits(grants[0], 3) and ledger.commits(grants[3], 2)
  expect ledger.abandon(grants[2].number) and ledger.trim(grants[4].number, 0)
  _ = ledger.enqueue(9, 6)
  expect ledger.cut_off() == [
    CutOff { owner: 2, size: 3, fate: :expired },
    CutOff { owner: 5, size: 0, fate: :expired },
    CutOff { owner: 6, size: 9, fate: :turned_away },
  ]

  expect ledger.grant_next() is none and not ledger.commits(grants[1], 3)
  expect ledger.take_places() == [(0, 3), (9, 2)] and ledger.is_empty()
}
