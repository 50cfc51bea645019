// These check what README.md says about memory, by using a ring under a limit.

import commitring { Ring, Rings }
import tasks

const capacity = 4 << 20

// Allows for the ring's lists, and for a reservation that's still being written.
const slack = 1 << 20

type Resizing = trim_a_lot | commit_a_little | extend | extend_and_trim

test "records that keep their own memory take at most twice the ring, however they were resized" {
  resizing = each(Resizing.all)
  size = 70_000
  tasks.isolated(limits: tasks.Limits { memory: 2 * capacity + slack }, () => {
    with Rings = commitring.new_provider() {
      ring = Ring.new(capacity)
      for _ in 0..capacity / size - 8 {
        var reservation = ring.reserve(match resizing {
          :trim_a_lot | :commit_a_little => 8 * size
          :extend => size - 1
          :extend_and_trim => 2 * size - 2
        })

        match resizing {
          :trim_a_lot => reservation.trim_to(size)
          :commit_a_little => {}
          :extend | :extend_and_trim => reservation.extend_to(reservation.size() + 1)
        }

        reservation.commit_first(size)
      }

      expect ring.try_read().count(record => record.size == size) == capacity / size - 8
    }
  })
}

const small_size = 4000

fn fill_with_small_records(ring: Ring) {
  while ring.try_reserve(small_size) is some(reservation) { reservation.commit() }
}

test "a ring's memory doesn't grow as it goes round, and is freed when it's dropped" {
  tasks.isolated(limits: tasks.Limits { memory: capacity + slack }, () => {
    with Rings = commitring.new_provider() {
      for _ in 0..3 {
        ring = Ring.new(capacity)
        for _ in 0..20 {
          fill_with_small_records(ring)
          expect ring.try_read(100).size == 100
        }
      }
    }
  })
}
