// Three sensors build messages in one ring, and a logger prints them. One sensor hangs while it
// holds a reservation, so the logger finds out which it is and goes on without that message.

import commitring { Ring, Rings }
import cores
import tasks

const sensor_count = 3
const readings_each = 2
const faulty_sensor = 2
const max_message_size = 32
const patience = 100ms

fn send_reading(ring: Ring, sensor: Int, reading: Int) {
  // Reserve the most that a message could need, and commit only what it took.
  var reservation = ring.reserve(max_message_size, owner: sensor)
  if sensor == faulty_sensor and reading == 1 { _ = tasks.sleep(1s) }
  message = "sensor {sensor}, reading {reading}"
  reservation.bytes()[..message.size].copy_from(message)
  reservation.commit_first(message.size)
}

fn run_sensor(ring: Ring, sensor: Int) {
  for reading in 1..=readings_each {
    send_reading(ring, sensor, reading) catch :expired {
      Console.print("sensor {sensor} was too late with reading {reading}")
    }
  }
}

fn run_logger(ring: Ring) {
  var left = sensor_count * readings_each
  while left > 0 {
    batch = ring.read(timeout: patience)
    for record in batch { Console.print(record.utf8_lossy()) }
    left -= batch.size

    if batch.is_empty() and ring.blocker() is some(blocker) and blocker.stuck_for >= patience {
      Log.line("{blocker}")
      if ring.expire(blocker.ticket) { left -= 1 }
    }
  }
}

fn main() {
  with Rings = commitring.new_provider() {
    ring = Ring.new(4096)
    cores.each(1 + sensor_count, core => {
      if core == 0 { run_logger(ring) } else { run_sensor(ring, core) }
    })
  }
}
