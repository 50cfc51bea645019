// Reads datagram-sized batches on real threads, until the ring is finished.

import commitring { Ring, Rings }
import cores
import random
import tasks
import ./support/rules { check }
import ./support/stamps

const writer_count = 8
const records_each = 10_000
const max_bytes = 1400

fn run_writer(ring: Ring, writer: Int) {
  var rng = random.new(u64(writer))
  for sent in 0..records_each {
    var reservation = ring.reserve(8 + rng.below(293), owner: writer)
    stamps.stamp(edit reservation.bytes(), writer, sent)
    reservation.commit()
  }
}

fn run_consumer(ring: Ring) {
  var received = [0; writer_count]
  loop {
    batch = ring.read(timeout: 30s, max_bytes: max_bytes) catch :closed { break }
    check(not batch.is_empty(), "the consumer is woken")
    check(batch.sum(record => record.size) <= max_bytes, "no batch is over the limit")
    for record in batch { stamps.receive(record, edit received) }
  }

  check(received.all(count => count == records_each), "every record is read")
}

fn main() {
  with Rings = commitring.new_provider() {
    ring = Ring.new(65_536)
    tasks.all(
      () => {
        // Core 0 is this thread, which is left to the consumer.
        cores.each(writer_count + 1, core => if core > 0 { run_writer(ring, core - 1) })
        ring.close()
      },
      () => run_consumer(ring),
    )
  }
}
