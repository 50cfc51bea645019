// Times some writers and one consumer on real threads, for records of several sizes.

import commitring { Ring, Rings }
import cores

const capacity = 1 << 20

fn write_records(ring: Ring, size: Size, count: Size) {
  for _ in 0..count {
    var reservation = ring.reserve(size)
    reservation.bytes().fill(1)
    reservation.commit()
  }
}

// Looks at each cache line of each record, as a real consumer would.
fn read_records(ring: Ring, count: Size) {
  var left = count
  while left > 0 {
    for record in ring.read() {
      for at in 0..record.size by 64 {
        if record[at] != 1 { panic("a record was damaged") }
      }

      left -= 1
    }
  }
}

fn time(writers: Size, size: Size, count_each: Size) {
  ring = Ring.new(capacity)
  count = writers * count_each
  start = Clock.monotonic()
  cores.each(writers + 1, core => {
    if core == 0 { read_records(ring, count) } else { write_records(ring, size, count_each) }
  })

  micros = (Clock.monotonic() - start).micros()
  setting = "{writers.with_noun("writer", "writers")}, {size} bytes"
  Console.print("{setting}: {micros * 1000 / count} ns a record, {count * size / micros} MB/s")
}

fn main() {
  with Rings = commitring.new_provider() {
    for writers in [1, 3, 8] {
      time(writers, 64, 3_000_000 / writers)
      time(writers, 4096, 600_000 / writers)
      time(writers, 65536, 60_000 / writers)
    }
  }
}
