// Asks for more than the process has memory for, from rings that have what README.md says to allow.

import commitring { BatchSize, ByteLimit, Capacity, Refusal, Reservation, Ring, Rings }
import cores
import random
import tasks
import ./support/allowance
import ./support/rules { check }

// Each record is trimmed from `reserved` bytes to `kept`.
data Backlog { capacity: Capacity, count: BatchSize, reserved: Size, kept: Size }

const noise: List<u8> = make_noise()

fn make_noise() -> List<u8> {
  var rng = random.new(0)
  List.filled_by(256 << 10, _ => u8(rng.below(256)))
}

// The period is a prime, so that it's no multiple of a page or a batch.
fn Backlog.record(self, number: Int) -> [u8] { noise[number % 131_071..][..@kept] }

// Each record is committed once the next has been reserved, so the rest of its space is padding.
fn Backlog.commit_to(self, ring: Ring) {
  var held: Reservation? = none
  for number in 0..@count {
    var reservation = ring.try_reserve(@reserved) else panic("the backlog fits its ring")
    reservation.bytes()[..@kept].copy_from(@record(number))
    replace(edit held, reservation)?.commit_first(@kept)
  }

  held.take()?.commit_first(@kept)
}

fn Backlog.new_ring(self) -> Ring {
  ring = Ring.new(@capacity)
  @commit_to(ring)
  ring
}

// A `read` takes its batch by another operation if it has no time to linger.
type Call = read | read_at_once | try_read

data Read {
  call: Call = :try_read,
  max_records: BatchSize,
  max_bytes: ByteLimit? = none,
  limits: tasks.Limits = tasks.Limits {},
}

// Reads in an isolated task, and checks that it gets the backlog's records from `first` on. Returns
// how many there were, or none if the task ran out of memory.
fn Read.run(self, ring: Ring, backlog: Backlog, first: Int) -> Int? {
  tasks.isolated(limits: @limits, () => {
    batch = match @call {
      :read => ring.read(@max_records, 1ms, @max_bytes)
      :read_at_once => ring.read(@max_records, 0s, @max_bytes)
      :try_read => ring.try_read(@max_records, @max_bytes)
    }

    for index, record in batch {
      check(record == backlog.record(first + index), "records are read whole, and in order")
    }

    Int(batch.size)
  }) catch tasks.StopReport(report) {
    check(report.reason is :memory, "a read is only stopped for memory")
    return none
  }
}

// Reads the records from `first` on, 64 at a time.
fn expect_rest(ring: Ring, backlog: Backlog, first: Int) {
  var next = first
  loop {
    count = Read { max_records: 64 }.run(ring, backlog, next)
    check(count == min(64, backlog.count - next), "a small read gets the next records")
    if next == backlog.count { return }
    next = min(next + 64, backlog.count)
  }
}

// The first `taken` records have been read or lost.
fn expect_recovery(ring: Ring, backlog: Backlog, taken: Int) {
  expect_rest(ring, backlog, taken)
  later = Backlog { ..backlog, count: 400, reserved: 16, kept: 16 }
  tasks.isolated(() => later.commit_to(ring))
  expect_rest(ring, later, 0)
}

// Makes the read while another thread uses another ring, in isolated tasks that mustn't be stopped.
fn Read.run_beside_a_neighbor(self, ring: Ring, backlog: Backlog) -> Int? {
  small = Backlog { capacity: 64 << 10, count: 400, reserved: 100, kept: 100 }
  other = Ring.new(small.capacity)
  counts = cores.map([true, false], is_reader => {
    if is_reader {
      count = @run(ring, backlog, 0)
      other.close()
      return count
    }

    loop {
      tasks.isolated(() => {
        small.commit_to(other)
        _ = other.try_read()
      }) catch e {
        check(e is Refusal(:closed), "a read that runs out of memory stops no other task")
        return none
      }
    }
  })

  counts[0]
}

fn expect_stop(backlog: Backlog, call: Call, limits: tasks.Limits) {
  ring = backlog.new_ring()
  read = Read { call, max_records: backlog.count, limits }
  count = read.run_beside_a_neighbor(ring, backlog)
  check(count is none, "a read is stopped if it needs more than there is")
  expect_recovery(ring, backlog, backlog.count)
}

fn Backlog.memory_to_allow(self) -> Int { allowance.for_ring(@capacity, @kept) }

// Fills the largest ring that this much memory allows for.
fn draw_backlog(edit rng: random.Rng, memory: Int) -> Backlog {
  size_bits = 1 + rng.below(if rng.below(2) == 0 { 4 } else { 17 })
  kept = rng.below(1 << size_bits)
  reserved = max(kept, 1) + [0, kept / 4, kept / 4 + 1, rng.below(4 * kept + 4)][rng.below(4)]
  var backlog = Backlog { capacity: memory, count: 1, reserved, kept }
  while backlog.memory_to_allow() > memory { backlog.capacity -= backlog.capacity / 100 }
  Backlog { ..backlog, count: backlog.capacity / reserved }
}

// The smaller rings leave a read enough memory to get part of the way, or all of it.
fn expect_batch_or_stop(edit rng: random.Rng, memory: Int) {
  backlog = draw_backlog(
    edit rng,
    if rng.below(2) == 0 { memory } else { memory / 4 + rng.below(memory / 2) },
  )

  count = if rng.below(2) == 0 { backlog.count } else { 1 + rng.below(backlog.count) }
  needed = allowance.for_read(count, _ => backlog.kept)
  var read = Read { call: Call.all[rng.below(Call.all.size)], max_records: count }
  read.limits.memory = [1 << 20, needed, read.limits.memory][rng.below(3)]
  if backlog.kept > 0 and rng.below(2) == 0 {
    read.max_records = Size.largest()
    read.max_bytes = count * backlog.kept
  }

  ring = backlog.new_ring()
  match read.run_beside_a_neighbor(ring, backlog) {
    some(received) => check(received == count, "a read that isn't stopped gets its whole batch")
    none => {
      left = min(memory - backlog.memory_to_allow(), read.limits.memory)
      check(needed > left, "a read that has what it needs isn't stopped")
    }
  }

  expect_recovery(ring, backlog, count)
}

const large_records = Backlog { capacity: 176 << 20, count: 23_000, reserved: 8000, kept: 6300 }

const smaller_records: List<Backlog> = [
  Backlog { capacity: 160 << 20, count: 650_000, reserved: 256, kept: 200 },
  Backlog { capacity: 88 << 20, count: 5_767_168, reserved: 16, kept: 12 },
  Backlog { capacity: 10 << 20, count: 10_485_760, reserved: 1, kept: 1 },
]

// The process's limit can only be lowered.
fn main() {
  with Rings = commitring.new_provider() {
    tasks.set_process_memory_limit(1024 << 20)
    count = Read { max_records: 23_000 }.run(large_records.new_ring(), large_records, 0)
    check(count == 23_000, "a read that has enough memory gets its whole batch")

    tasks.set_process_memory_limit(256 << 20)
    expect_rest(large_records.new_ring(), large_records, 0)
    one_mib = tasks.Limits { memory: 1 << 20 }
    for call in Call.all {
      for limits in [one_mib, tasks.Limits {}] { expect_stop(large_records, call, limits) }
    }

    for backlog in smaller_records {
      for limits in [one_mib, tasks.Limits {}] { expect_stop(backlog, :try_read, limits) }
    }

    // Tasks are stopped at 56 MiB, and the runtime may itself be keeping 8 MiB by now.
    tasks.set_process_memory_limit(64 << 20)
    var rng = random.new(1)
    for _ in 0..60 { expect_batch_or_stop(edit rng, 44 << 20) }
  }
}
