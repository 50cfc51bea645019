// Three sensors build messages in one ring, and a logger prints them. One sensor hangs while it
// holds a reservation, so the logger finds out which it is and goes on without that message. Once
// the sensors are done the ring is closed, and the logger stops when it has read the rest.

import commitring { Ring, Rings }
import cores
import tasks

const sensor_count = 3
const readings_each = 2
const faulty_sensor = 2
const max_message_size = 32
const patience = 100ms

fn send_reading(ring: Ring, sensor: Int, reading: Int) {
  // Reserve the most that a message could need, and commit only what it took.
  var reservation = ring.reserve(max_message_size, owner: sensor)
  if sensor == faulty_sensor and reading == 1 { _ = tasks.sleep(1s) }
  message = "sensor {sensor}, reading {reading}"
  reservation.bytes()[..message.size].copy_from(message)
  reservation.commit_first(message.size)
}

fn run_sensor(ring: Ring, sensor: Int) {
  for reading in 1..=readings_each {
    send_reading(ring, sensor, reading) catch :expired {
      Console.print("sensor {sensor} was too late with reading {reading}")
    }
  }
}

fn run_logger(ring: Ring) {
  loop {
    batch = ring.read(timeout: patience) catch :closed { return }
    for record in batch { Console.print(record.utf8_lossy()) }

    if batch.is_empty() and ring.blocker() is some(blocker) and blocker.stuck_for >= patience {
      Log.line("{blocker}")
      _ = ring.expire(blocker.ticket)
    }
  }
}

fn main() {
  with Rings = commitring.new_provider() {
    ring = Ring.new(4096)
    tasks.all(
      () => {
        // Core 0 is this thread, which is left to the logger.
        cores.each(1 + sensor_count, core => if core > 0 { run_sensor(ring, core) })
        ring.close()
      },
      () => run_logger(ring),
    )
  }
}
