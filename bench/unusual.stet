// Times loads that the ring wasn't tuned for, to show that the tuning doesn't hurt them.

import commitring { Ring, Rings }
import cores

data Load {
  name: Str,
  capacity: commitring.Capacity = 1 << 20,
  max_records: commitring.BatchSize = 1024,
  // How much other work each writer does for each of its records.
  work: List<Size> = [0, 0, 0],
  // Each writer reserves its next record before it commits the last.
  holds_two: Bool = false,
}

const budget = 600_000_000

// A writer that does more work sends fewer records, so that they all finish at about the same time.
fn count_for(work: Size) -> Size { budget / (600 + work) }

fn write_records(ring: Ring, work: Size, holds_two: Bool) {
  var state = u64(1), held = List<commitring.Reservation>()
  for _ in 0..count_for(work) {
    for _ in 0..work { state = (state *% 0x9e37_79b9_7f4a_7c15).rotate_left(1) }
    var reservation = ring.try_reserve(100) else {
      held.pop()?.commit()
      ring.reserve(100)
    }

    reservation.bytes().fill(u8.wrap(state))
    held.pop()?.commit()
    if holds_two { held.push(reservation) } else { reservation.commit() }
  }

  held.pop()?.commit()
}

fn report(name: Str, count: Size, start: MonotonicTime) {
  Console.print("{name}: {(Clock.monotonic() - start).micros() * 1000 / count} ns")
}

fn time(load: Load) {
  ring = Ring.new(load.capacity)
  count = Size(load.work.sum(work => count_for(work)))
  start = Clock.monotonic()
  cores.each(load.work.size + 1, core => {
    if core > 0 {
      return write_records(ring, load.work[core - 1], load.holds_two)
    }

    var left = count
    while left > 0 { left -= ring.read(load.max_records).size }
  })

  report(load.name, count, start)
}

fn time_one_thread(name: Str, rings: Size, records_each: Size, capacity: commitring.Capacity) {
  start = Clock.monotonic()
  for _ in 0..rings {
    ring = Ring.new(capacity)
    for _ in 0..records_each {
      ring.reserve(8).commit()
      if ring.read().size != 1 { panic("a record was lost") }
    }
  }

  report(name, rings * records_each, start)
}

fn main() {
  with Rings = commitring.new_provider() {
    time_one_thread("a new 64-byte ring for each record", 1_000_000, 1, 64)
    time_one_thread("a new 1 MiB ring for each record", 1_000_000, 1, 1 << 20)
    time_one_thread("one thread that reads each record at once", 1, 2_000_000, 1 << 20)
    time(Load { name: "a 4 KiB ring", capacity: 4096 })
    time(Load { name: "a 64 KiB ring", capacity: 64 << 10 })
    time(Load { name: "batches of one", max_records: 1 })
    time(Load { name: "writers with a little work", work: [200, 200, 200] })
    time(Load { name: "writers with much work", work: [2000, 2000, 2000] })
    time(Load { name: "one quick writer and two slow ones", work: [0, 5000, 5000] })
    time(Load { name: "writers that hold two reservations", holds_two: true })
    time(Load { name: "one writer that holds two", work: [0], holds_two: true })
  }
}
