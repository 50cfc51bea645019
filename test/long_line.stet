// Checks that a long line of writers can leave quickly, and that those who stay keep their order.

import commitring { Ring, Rings }
import random
import tasks
import ./support/rules { check }

const count = 100_000
const time_limit = 2500ms

// Owners 1, 2 and 3 stay, at these places in the line.
const places_kept = [0, count / 2 + 1, count + 2]

type Order = from_the_back | from_the_middle | shuffled
type Leaving = timed_out | canceled

// Says how early the writer at each place leaves.
fn ranks_for(order: Order) -> List<Int> {
  size = count + places_kept.size
  var ranks = List.filled_by(size, place => match order {
    :from_the_back | :shuffled => size - place
    :from_the_middle => (size - 2 * place).abs()
  })

  var rng = random.new(1)
  if order is :shuffled { rng.shuffle(edit ranks) }
  ranks
}

fn give_up_after(ring: Ring, time: Duration, how: Leaving) {
  _granted = match how {
    :timed_out => ring.reserve(8, timeout: time)
    :canceled => tasks.limit_waits(time, () => ring.reserve(8))
  } catch refusal {
    return check(refusal.name == how.name, "a writer is told why it left")
  }

  panic("broken: each writer has left before there's room")
}

// Each of the others gives up after 1 to 1.5 s, by its rank.
fn run(ranks: [Int], how: Leaving) {
  ring = Ring.new(16)
  ring.reserve(16).commit()
  start = Clock.monotonic()
  tasks.each_index(ranks.size + 1, place => {
    if place == ranks.size {
      _ = tasks.sleep(start + time_limit - Clock.monotonic())
      check(ring.try_read().size == 1, "the record is read")
    } else if places_kept.find(place) is some(index) {
      reservation = ring.reserve(4, owner: index + 1)
      check(reservation.offset == 4 * index, "those who stay are granted space in order")
      reservation.commit()
    } else {
      give_up_after(ring, 1s + 500ms * ranks[place] / ranks.size, how)
      check(Clock.monotonic() - start < time_limit, "each writer leaves in time")
    }
  })

  check(ring.try_read().size == places_kept.size, "those who stay are all granted space")
}

fn main() {
  with Rings = commitring.new_provider() {
    for order in Order.all {
      for how in Leaving.all { run(ranks_for(order), how) }
    }
  }
}
