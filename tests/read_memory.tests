// These check how much memory a read needs, by making each one under a limit.

import commitring { BatchSize, ByteLimit, Reservation, Ring, Rings }
import random
import sim
import tasks
import /test/support/allowance
import ./helpers { reserve_text, texts }

with Rings = commitring.new_provider()

type Read = waiting | not_waiting

fn read_within(
  memory: Size,
  ring: Ring,
  how: Read,
  max_records: BatchSize,
  max_bytes: ByteLimit?,
) -> List<List<u8>> {
  tasks.isolated(limits: tasks.Limits { memory }, () => match how {
    :waiting => ring.read(max_records, max_bytes: max_bytes)
    :not_waiting => ring.try_read(max_records, max_bytes)
  })
}

// Each record is committed once the next has been reserved, so the rest of its space is padding.
fn commit_padded(ring: Ring, records: [List<u8>], padding: Size) {
  var held: Reservation? = none
  for index, record in records {
    var reservation = ring.reserve(record.size + padding)
    reservation.bytes()[..record.size].copy_from(record)
    replace(edit held, reservation)?.commit_first(records[index - 1].size)
  }

  held.take()?.commit_first(records[records.size - 1].size)
}

fn numbered_record(number: Int, size: Size) -> List<u8> {
  var record = List.filled(size, u8.wrap(number))
  record[size / 2..].fill(u8.wrap(number >> 8))
  record
}

data Trimmed { reserved: Size, kept: Size, max_bytes: ByteLimit?, batches: List<Int> }

test "records that were trimmed a lot are all read within 1 MiB" {
  trimmed = each(
    Trimmed { reserved: 8000, kept: 8, max_bytes: 1400, batches: [175, 175, 175, 175, 175, 125] },
    Trimmed { reserved: 8000, kept: 8, max_bytes: none, batches: [1000] },
    Trimmed { reserved: 4096, kept: 60, max_bytes: 16_384, batches: [273, 273, 273, 181] },
    Trimmed { reserved: 4096, kept: 60, max_bytes: none, batches: [1000] },
  )

  how = each(Read.all)
  ring = Ring.new(8 << 20)
  records = List.filled_by(1000, number => numbered_record(number, trimmed.kept))
  commit_padded(ring, records, trimmed.reserved - trimmed.kept)
  ring.close()

  var batches = List<List<List<u8>>>()
  while ring.status() is not :finished {
    batches.push(read_within(1 << 20, ring, how, 1024, trimmed.max_bytes))
  }

  expect batches.map(batch => Int(batch.size)) == trimmed.batches
  expect batches.flatten() == records
}

fn memory_to_read(batch: [List<u8>]) -> Size {
  allowance.for_read(batch.size, index => batch[index].size)
}

test "a batch of many megabytes is read whole, within what it's allowed" {
  (count, size, padding) = each((900, 6000, 0), (900, 6000, 2000), (60, 90_000, 0), (300_000, 1, 0))
  set_time_limit(120s)
  ring = Ring.new(8 << 20)
  records = List.filled_by(count, number => numbered_record(number, size))
  commit_padded(ring, records, padding)
  batch = records[..count - 1]
  expect read_within(memory_to_read(batch), ring, each(Read.all), count - 1, none) == batch
  expect ring.try_read() == records[count - 1..]
}

test "a batch of many megabytes isn't charged for the room that its records were trimmed from" {
  ring = Ring.new(32 << 20)
  records = List.filled_by(2000, number => numbered_record(number, [1, 8200][number % 2]))
  for record in records {
    var reservation = ring.reserve(2 * record.size)
    reservation.bytes()[..record.size].copy_from(record)
    reservation.commit_first(record.size)
  }

  expect read_within(memory_to_read(records), ring, each(Read.all), 2000, none) == records
}

test "a read that's stopped loses just its own batch, and what was behind that stays in order" {
  set_time_limit(120s)
  sim.allow_panics(1)
  ring = Ring.new(32 << 20)
  records = List.filled_by(2000, number => numbered_record(number, 6000))
  var held = List.filled_by(2000, _ => ring.reserve(8000))
  blocker = reserve_text(ring, "aa", owner: 7)
  reserve_text(ring, "bb").commit()
  for index, edit reservation in held { reservation.bytes()[..6000].copy_from(records[index]) }
  for reservation in take held { reservation.commit_first(6000) }

  expect read_within(1 << 20, ring, each(Read.all), 1500, none) fails tasks.StopReport {
    reason: :memory,
    ..,
  }

  expect ring.read() == records[1500..] and ring.blocker()?.owner == 7
  blocker.commit()
  expect texts(ring.read()) == ["aa", "bb"]
}

type Padding = trimmed | abandoned | expired

// Leaves padding after a record, by a reservation that's made before the record is committed.
fn commit_before_padding(ring: Ring, record: [u8], padding: Size, how: Padding) -> Reservation {
  var reservation = ring.reserve(record.size + if how is :trimmed { padding } else { 0 })
  reservation.bytes()[..record.size].copy_from(record)
  neighbor = ring.reserve(if how is :trimmed { 0 } else { padding })
  guard = ring.reserve(0)
  if how is :expired { expect ring.expire(neighbor.ticket) } else { neighbor.abandon() }
  reservation.commit_first(record.size)
  guard
}

test "a read needs memory for its own records, whatever lies between or behind them" (seed: u64) {
  set_time_limit(120s)
  var rng = random.new(seed), records = List<List<u8>>(), guards = List<Reservation>()
  ring = Ring.new(1 << 30)
  size_bits = rng.below(18)
  padding_bits = rng.below(18)
  for number in 0..min(300, (2 << 20) >> size_bits) {
    record = numbered_record(number, rng.below(1 << size_bits))
    how = Padding.all[rng.below(Padding.all.size)]
    guards.push(commit_before_padding(ring, record, rng.below(1 << padding_bits), how))
    records.push(record)
  }

  _ = take guards
  while not records.is_empty() {
    count = 1 + rng.below(records.size)
    batch = records[..count]
    bytes = batch.sum(record => record.size)
    max_bytes: ByteLimit? = if rng.below(2) == 0 { none } else { max(bytes, 1) }
    how = Read.all[rng.below(Read.all.size)]
    expect read_within(memory_to_read(batch), ring, how, count, max_bytes) == batch
    records.remove_range(0, count)
  }
}
