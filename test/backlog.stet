// Checks that these jobs stay quick in a ring with a long backlog, wherever in it they are done.

import commitring { Reservation, Ring, Rings }

const count = 200_000

// Each job takes some milliseconds, or minutes if it moves the backlog once for each reservation.
const time_limit = 5s

type Job =
  | commit_each
  | abandon_each
  | expire_each
  | trim_each
  | extend_at_once
  | extend_in_steps
  | read_one_by_one
  | read_byte_by_byte
  | read_under_a_loose_limit

fn commit_records(ring: Ring, records: Size) {
  for _ in 0..records { ring.reserve(1).commit() }
}

// Does the job on `count` reservations that follow `first`, with records `ahead` and `behind`.
fn run(job: Job, ahead: Size, behind: Size) {
  ring = Ring.new(2 + ahead + count + behind)
  blocker = ring.reserve(1)
  commit_records(ring, ahead)
  var first = ring.reserve(1), others = List.filled_by(count, _ => ring.reserve(1))
  commit_records(ring, behind)

  start = Clock.monotonic()
  match job {
    :commit_each => for other in take others { other.commit() }
    :abandon_each => abandon_all(others)
    :expire_each => for other in others { _ = ring.expire(other.ticket) }
    :trim_each => for edit other in others { other.trim_to(0) }
    :extend_at_once => {
      abandon_all(others)
      first.extend_to(1 + count)
    }
    :extend_in_steps => {
      abandon_all(others)
      for size in 2..=1 + count { first.extend_to(size) }
    }
    :read_one_by_one | :read_byte_by_byte | :read_under_a_loose_limit => {
      blocker.commit()
      first.commit()
      for other in take others { other.commit() }
      match job {
        :read_byte_by_byte => read_all(ring, Size.largest(), 1)
        :read_under_a_loose_limit => read_all(ring, 1, Size.largest())
        else => while not ring.try_read(max_records: 1).is_empty() {}
      }
    }
  }

  elapsed = Clock.monotonic() - start
  if elapsed > time_limit {
    panic("{job.name} took {elapsed}, with {ahead} records ahead and {behind} behind")
  }
}

fn abandon_all(take reservations: List<Reservation>) {
  for reservation in take reservations { reservation.abandon() }
}

fn read_all(ring: Ring, max_records: commitring.BatchSize, max_bytes: commitring.ByteLimit) {
  while not ring.read(max_records, 1ms, max_bytes).is_empty() {}
}

fn main() {
  with Rings = commitring.new_provider() {
    for job in Job.all {
      for (ahead, behind) in [(0, count), (count, 1), (count, count)] { run(job, ahead, behind) }
    }
  }
}
