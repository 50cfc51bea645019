// Runs the package on real threads, and at sizes that the simulated tests don't reach.

import commitring { Refusal, Reservation, Ring, Rings }
import cores
import random
import tasks
import ./support/rules { check }

const writer_count = 6
const attempts_each = 20_000

// A record has its ticket's number, its writer, how many of that writer's records came before it,
// and whether it's the writer's last. Each byte after those is the low byte of the number.
const header_size = 14

fn label(edit reservation: Reservation, writer: Int, sent: Int, is_last: Bool) {
  number = reservation.ticket.number
  reservation.fill((edit first, edit second) => {
    first.fill(u8.wrap(number))
    second.fill(u8.wrap(number))
  })

  edit bytes = reservation.bytes()
  bytes.store_le64(0, u64(number))
  bytes.store_le32(8, u32(sent))
  bytes[12] = u8(writer)
  bytes[13] = u8(Int(is_last))
}

// Returns false if it chose to abandon the record.
fn try_to_send(ring: Ring, edit rng: random.Rng, writer: Int, sent: Int, is_last: Bool) -> Bool {
  extra = if rng.below(100) == 0 { ring.capacity - header_size } else { rng.below(200) }
  var reservation = ring.reserve(header_size + extra, owner: writer)
  match rng.below(5) {
    0 => return false
    1 => reservation.trim_to(header_size + extra / 3)
    2 => reservation.extend_to(reservation.size() + 50) catch :full | :not_at_head | :too_large {}
    else => {}
  }

  label(edit reservation, writer, sent, is_last)
  reservation.commit()
  true
}

fn run_writer(ring: Ring, writer: Int) {
  var rng = random.new(u64(writer)), sent = 0
  for _ in 0..attempts_each {
    if try_to_send(ring, edit rng, writer, sent, false) catch :expired { false } { sent += 1 }
  }

  while not (try_to_send(ring, edit rng, writer, sent, true) catch :expired { false }) {}
}

// Unless it's patient, this also expires reservations at once, so that expiries race commits.
fn run_consumer(ring: Ring, is_patient: Bool = false) {
  var received = [0; writer_count], last_number = -1, finished = 0, batches = 0
  while finished < writer_count {
    batch = ring.read(timeout: 30s)
    check(not batch.is_empty(), "the consumer is woken")
    for record in batch {
      number = Int(record.load_le64(0))
      check(number > last_number, "records come in the order of their reservations")
      check(record[header_size..].all(byte => byte == u8.wrap(number)), "records are whole")
      check(record.load_le32(8) == received[record[12]], "each commit is read exactly once")
      last_number = number
      received[record[12]] += 1
      finished += record[13]
    }

    if is_patient { continue }
    batches += 1
    if batches % 8 == 0 and ring.blocker() is some(blocker) { _ = ring.expire(blocker.ticket) }
  }
}

fn busy_ring() {
  ring = Ring.new(4096)
  cores.each(writer_count + 1, core => {
    if core == writer_count { run_consumer(ring) } else { run_writer(ring, core) }
  })

  check(ring.try_reserve(ring.capacity) is not none, "all of the space comes back")
}

// Only a large ring and quick writers get the consumer to linger, and the writers to take turns.
fn flat_out_ring() {
  count_each = 300_000
  ring = Ring.new(1 << 20)
  cores.each(writer_count + 1, core => {
    if core == writer_count { return run_consumer(ring, is_patient: true) }
    for sent in 0..count_each {
      size = header_size + if sent % 1000 == 0 { sent / 3 } else { sent % 200 }
      var reservation = ring.reserve(size, owner: core)
      label(edit reservation, core, sent, sent == count_each - 1)
      reservation.commit()
    }
  })

  check(ring.try_reserve(ring.capacity) is not none, "all of the space comes back")
}

fn many_open_reservations() {
  count = 1_000_000
  ring = Ring.new(count)
  var held = List.filled_by(count, _ => ring.reserve(1))
  while held.pop() is some(reservation) {
    if held.size % 2 == 0 { reservation.commit() } else { reservation.abandon() }
  }

  check(ring.read(max_records: count).size == count / 2, "only the commits are read")
}

fn long_line() {
  count = 5000
  ring = Ring.new(8)
  ring.reserve(8).commit()
  tasks.each_index(count + 1, task => {
    if task < count { return ring.reserve(1 + task % 8).commit() }
    var received = 0
    while received <= count { received += ring.read().size }
  })
}

fn huge_record() {
  ring = Ring.new(256 << 20)
  var reservation = ring.reserve(ring.capacity)
  reservation.bytes()[ring.capacity - 1] = 7
  reservation.commit()
  check(ring.read()[0].last() == 7, "a record can fill the ring")
}

fn main() {
  with Rings = commitring.new_provider() {
    busy_ring()
    flat_out_ring()
    many_open_reservations()
    long_line()
    huge_record()
  }
}
