// These check how much memory a read needs, by making each one under a limit.

import commitring { BatchSize, ByteLimit, Reservation, Ring, Rings }
import tasks

with Rings = commitring.new_provider()

type Read = waiting | not_waiting

fn read_within(
  memory: Size,
  ring: Ring,
  how: Read,
  max_records: BatchSize,
  max_bytes: ByteLimit?,
) -> List<List<u8>> {
  tasks.isolated(limits: tasks.Limits { memory }, () => match how {
    :waiting => ring.read(max_records, max_bytes: max_bytes)
    :not_waiting => ring.try_read(max_records, max_bytes)
  })
}

// Each record is committed once the next has been reserved, so the rest of its space is padding.
fn commit_padded(ring: Ring, records: [List<u8>], padding: Size) {
  var held: Reservation? = none
  for index, record in records {
    var reservation = ring.reserve(record.size + padding)
    reservation.bytes()[..record.size].copy_from(record)
    replace(edit held, reservation)?.commit_first(records[index - 1].size)
  }

  held.take()?.commit_first(records[records.size - 1].size)
}

fn numbered_record(number: Int, size: Size) -> List<u8> {
  var record = List.filled(size, u8.wrap(number))
  record[size / 2..].fill(u8.wrap(number >> 8))
  record
}

data Trimmed { reserved: Size, kept: Size, max_bytes: ByteLimit?, batches: List<Int> }

test "records that were trimmed a lot are all read within 1 MiB" {
  trimmed = each(
    Trimmed { reserved: 8000, kept: 8, max_bytes: 1400, batches: [175, 175, 175, 175, 175, 125] },
    Trimmed { reserved: 8000, kept: 8, max_bytes: none, batches: [1000] },
    Trimmed { reserved: 4096, kept: 60, max_bytes: 16_384, batches: [273, 273, 273, 181] },
    Trimmed { reserved: 4096, kept: 60, max_bytes: none, batches: [1000] },
  )

  how = each(Read.all)
  ring = Ring.new(8 << 20)
  records = List.filled_by(1000, number => numbered_record(number, trimmed.kept))
  commit_padded(ring, records, trimmed.reserved - trimmed.kept)
  ring.close()

  var batches = List<List<List<u8>>>()
  while ring.status() is not :finished {
    batches.push(read_within(1 << 20, ring, how, 1024, trimmed.max_bytes))
  }

  expect batches.map(batch => Int(batch.size)) == trimmed.batches
  expect batches.flatten() == records
}
