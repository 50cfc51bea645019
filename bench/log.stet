// Times a busy program's log: 1, 3 and 8 writers in turn send records to one consumer.
// To time just one number of writers, pass it as the argument.

import commitring { Ring, Rings }
import cores
import random
import tasks

const capacity = 1 << 20
const record_count = 20_000_000
const batches_between_reports = 100
const records_between_pauses = 1_000_000
const pause = 4ms

// What one thread sent or received.
data Tally { records: Int = 0, byte_sum: Int = 0 }

// Each writer's last record is empty, and no other is.
fn run_writer(ring: Ring, writer: Int, count: Size) -> Tally {
  var rng = random.new(u64(writer)), sent = Tally {}
  for index in 0..count {
    roll = rng.below(1000)
    is_large = roll == 0
    var size = if is_large { 4096 + rng.below(61_441) } else { 40 + rng.below(161) }
    var reservation = ring.reserve(max(size, 256), owner: writer)
    if 1 <= roll <= 50 {
      {
        reservation.extend_to(512)
        size = 512
      } catch :full | :not_at_head {}
    }

    byte = u8.wrap(index)
    reservation.bytes()[..size].fill(byte)
    if 51 <= roll <= 70 {
      reservation.abandon()
    } else {
      reservation.commit_first(size)
      sent.records += 1
      sent.byte_sum += size * byte
    }
  }

  ring.reserve(0, owner: writer).commit()
  sent
}

// A record has at most 64 KiB, so its sum can't wrap.
simd fn sum_bytes(record: [u8]) -> u32 {
  var sum = u32(0)
  for byte in record { sum = sum +% u32(byte) }
  sum
}

fn run_consumer(ring: Ring, writers: Size) -> Tally {
  var received = Tally {}, finished = 0, batches = 0, next_pause = records_between_pauses
  while finished < writers {
    for record in ring.read() {
      if record.is_empty() { finished += 1 } else { received.records += 1 }
      received.byte_sum += sum_bytes(record)
    }

    batches += 1
    if batches % batches_between_reports == 0
        and ring.blocker() is some(blocker)
        and blocker.stuck_for > 1s {
      Log.line("{blocker}")
    }

    if received.records >= next_pause {
      _ = tasks.sleep(pause)
      next_pause += records_between_pauses
    }
  }

  received
}

fn time(writers: Size) {
  ring = Ring.new(capacity)
  start = Clock.monotonic()
  with Balance = Difference {} {
    cores.each(writers + 1, core => {
      if core == 0 {
        Balance.add(-1, run_consumer(ring, writers))
      } else {
        Balance.add(1, run_writer(ring, core, (record_count + core - 1) / writers))
      }
    })

    if not Balance.is_zero() { panic("what was read isn't what was sent") }
  }

  elapsed = Clock.monotonic() - start
  pace = "{elapsed.micros() * 1000 / record_count} ns a record"
  Console.print("{writers.with_noun("writer", "writers")}: {elapsed.ms()} ms, {pace}")
}

locked port Balance = Difference { add, is_zero }

// What was sent, less what was received.
type Difference { tally: Tally = Tally {} }

fn Difference.add(edit self, sign: Int, tally: Tally) {
  @tally.records += sign * tally.records
  @tally.byte_sum += sign * tally.byte_sum
}

fn Difference.is_zero(self) -> Bool { @tally == Tally {} }

fn main() {
  with Rings = commitring.new_provider() {
    if Env.args() is [argument] {
      time(argument.to_int() else panic("the argument is a number of writers"))
    } else {
      for writers in [1, 3, 8] { time(writers) }
    }
  }
}
