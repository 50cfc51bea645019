// These use the package as a program would, on several cores, in many different orders.

import commitring { BatchSize, ByteLimit, CutOff, Refusal, Reservation, Ring, Rings }
import cores
import tasks
import ./helpers { commit_texts, texts }

with Rings = commitring.new_provider()

type Plan = commit | trim | extend | abandon
type Plans = List<Plan> where it.size <= 4

// A record that a writer was told had been committed.
data Sent { number: Int, record: List<u8> }

// What one core saw.
data Outcome { sent: List<Sent> = [], received: List<List<u8>> = [], expired: List<Int> = [] }

fn write(ring: Ring, size: Size, plan: Plan) -> Sent? fails Refusal {
  var reservation = ring.reserve(size)
  match plan {
    :commit => {}
    :trim => reservation.trim_to(1)
    :extend => reservation.extend_to(size + 1) catch :full | :not_at_head {}
    :abandon => return none
  }

  number = reservation.ticket.number
  reservation.bytes().fill(u8(number))
  sent = Sent { number, record: List.filled(reservation.size(), u8(number)) }
  reservation.commit()
  sent
}

fn run_writer(ring: Ring, size: Size, plans: [Plan]) -> Outcome {
  Outcome { sent: plans.filter_map(plan => write(ring, size, plan) catch :expired { none }) }
}

// Time only passes once every task is waiting, so a read times out when the writers have finished.
fn run_consumer(ring: Ring, max_bytes: ByteLimit?) -> Outcome {
  var received = List<List<u8>>()
  loop {
    batch = ring.read(max_records: 2, timeout: 1h, max_bytes: max_bytes)
    if batch.is_empty() { return Outcome { received } }
    if max_bytes is some(limit) { expect batch.size == 1 or batch.flatten().size <= limit }
    received.append(batch)
  }
}

fn run_watchdog(ring: Ring, rounds: Size) -> Outcome {
  var expired = List<Int>()
  for _ in 0..rounds {
    if ring.blocker() is some(report) and ring.expire(report.ticket) {
      expired.push(report.ticket.number)
    }
  }

  Outcome { expired }
}

fn race(
  small: Plans,
  medium: Plans,
  large: Plans,
  watchdog_rounds: Size,
  scale: Size = 1,
  max_bytes: ByteLimit? = none,
) {
  ring = Ring.new(8 * scale)
  start = Clock.monotonic()
  outcomes = simulate(only: [], () => cores.map([0, 1, 2, 3, 4], role => match role {
    0 => run_writer(ring, 2 * scale, small)
    1 => run_writer(ring, 3 * scale, medium)
    2 => run_writer(ring, 7 * scale, large)
    3 => run_watchdog(ring, watchdog_rounds)
    else => run_consumer(ring, max_bytes)
  }))

  sent = outcomes.flat_map(outcome => outcome.sent).sorted_by(one => one.number)
  expired = outcomes[3].expired
  expect outcomes[4].received == sent.map(one => one.record)
  expect not sent.any(one => expired.has(one.number))

  // Only an expiry loses a record, and all of the space comes back.
  planned = (small + medium + large).count(plan => plan is not :abandon)
  expect planned - expired.size <= sent.size <= planned
  expect ring.try_reserve(8 * scale) is not none

  // A lost wake would have left the consumer asleep until an extra timeout.
  expect Clock.monotonic() - start < 90m
}

test "what's read is what was committed, in the order of the reservations" {
  race([:commit, :extend, :abandon], [:trim, :abandon, :commit], [:commit, :trim, :extend], 0)
}

test "a commit that races an expiry is either read or refused" {
  race([:commit, :extend], [:trim, :commit], [:commit, :abandon], 8)
}

// Records of these sizes cross pages, so the consumer copies them out while the writers go on.
test "records are whole when the consumer borrows the ring's pages" {
  race([:commit, :extend, :commit], [:trim, :abandon, :commit], [:commit, :commit], 2, scale: 3000)
}

// Some pairs of records fit this limit and some don't, and the largest record is over it.
test "a consumer with a byte limit gets every record, and is never left asleep beside one" {
  scale = each(1, 3000)
  race([:commit, :extend, :commit], [:trim, :commit], [:commit, :trim], 2, scale, 4 * scale)
}

test "any writers agree with the consumer" (small: Plans, medium: Plans, large: Plans, rounds: u8) {
  race(small, medium, large, rounds % 8)
}

test "a writer that gives up just as it's granted space leaves none of it taken" {
  ring = Ring.new(4)
  simulate(only: [], () => {
    _ = cores.map([0, 1, 2], role => {
      reservation = ring.reserve(3, timeout: 1s) catch :timed_out { return }
      if role != 0 { _ = tasks.sleep(1s) }
      reservation.abandon()
    })
  })

  expect ring.blocker() is none and ring.try_reserve(4) is not none
}

type Delay = Int where 0 <= it <= 3

// What one core saw of a ring that was closed.
data Ending { sent: List<Sent> = [], received: List<List<u8>> = [], refusal: Refusal? = none }

// Takes as long over each of its records as it will wait for space, and stops if it's refused.
fn write_until_refused(ring: Ring, owner: Int, size: Size, patience: Duration) -> Ending {
  var sent = List<Sent>()
  for _ in 0..2 {
    {
      var reservation = ring.reserve(size, owner, timeout: patience)
      if patience < forever { _ = tasks.sleep(patience) }
      number = reservation.ticket.number
      reservation.bytes().fill(u8(number))
      reservation.commit()
      sent.push(Sent { number, record: List.filled(size, u8(number)) })
    } catch refusal {
      return Ending { sent, refusal }
    }
  }

  Ending { sent }
}

fn read_to_the_end(ring: Ring, max_records: BatchSize = 2) -> Ending {
  var received = List<List<u8>>()
  loop {
    batch = ring.read(max_records) catch :closed { return Ending { received } }
    expect not batch.is_empty()
    received.append(batch)
  }
}

fn close_after(ring: Ring, delay: Duration, grace: Duration?) -> Ending {
  if delay > 0s { _ = tasks.sleep(delay) }
  ring.close(grace)
  Ending {}
}

// The delays are few, so closes, deadlines, timeouts and commits often come at the same moment.
fn race_to_the_end(patience: Delay, close_delay: Delay, grace: Delay?, second_grace: Delay?) {
  ring = Ring.new(8)
  sizes = [3, 7, 2]
  start = Clock.monotonic()
  endings = simulate(only: [], () => cores.map([0, 1, 2, 3, 4, 5], role => match role {
    0 | 1 => write_until_refused(ring, role, sizes[role], 1s * patience)
    2 => write_until_refused(ring, role, sizes[role], forever)
    3 => close_after(ring, 1s * close_delay, grace.map(n => 1s * n))
    4 => close_after(ring, 2s, second_grace.map(n => 1s * n))
    else => read_to_the_end(ring)
  }))

  sent = endings.flat_map(ending => ending.sent).sorted_by(one => one.number)
  expect endings[5].received == sent.map(one => one.record)
  expect ring.status() is :finished and Clock.monotonic() - start < 1m
  for owner, size in sizes {
    listed = ring.cut_off().filter(one => one.owner == owner)
    match endings[owner].refusal {
      some(:expired) => expect listed == [CutOff { owner, size, fate: :expired }]
      // A request that's made after the close is refused in the same way, but isn't listed.
      some(:closed) => expect listed == [] or listed == [CutOff { owner, size, fate: :turned_away }]
      some(:timed_out) | none => expect listed == []
      some(other) => panic("a writer was refused as {other.name}")
    }
  }

  if grace is none and second_grace is none { expect ring.cut_off() == [] }
}

test "a close that races the writers loses no commit, and leaves nobody waiting" {
  race_to_the_end(0, 0, each(none, some(0)), none)
}

test "a deadline that races timeouts and commits lists just those that it refused" {
  race_to_the_end(2, 1, 1, 0)
}

test "any close agrees with the writers and the consumer" (
  patience: Delay,
  close_delay: Delay,
  grace: Delay?,
  second_grace: Delay?,
) {
  race_to_the_end(patience, close_delay, grace, second_grace)
}

type Leaving = timeout | cancel

test "a writer that leaves the line as the deadline comes is listed exactly if it's told closed" {
  ring = Ring.new(1)
  ring.reserve(1).commit()
  how = each(Leaving.all)
  refusals = simulate(only: [], () => cores.map([0, 1], role => {
    if role == 0 { return close_after(ring, 1s, 0s).refusal }
    _ = match how {
      :timeout => ring.reserve(1, timeout: 1s)
      :cancel => tasks.limit_waits(1s, () => ring.reserve(1))
    } catch refusal {
      return refusal
    }

    none
  }))

  if refusals[1] == :closed {
    expect ring.cut_off() == [CutOff { owner: 0, size: 1, fate: :turned_away }]
  } else {
    expect refusals[1] == if how is :timeout { Refusal.timed_out } else { :canceled }
    expect ring.cut_off() == []
  }
}

test "two consumers read each record once between them, and are both told when the ring is finished" {
  ring = Ring.new(16)
  endings = simulate(only: [], () => cores.map([0, 1, 2], role => {
    if role > 0 { return read_to_the_end(ring, max_records: 1) }
    commit_texts(ring, ["aa", "bb"])
    close_after(ring, 0s, none)
  }))

  expect texts(endings.flat_map(ending => ending.received)).sorted() == ["aa", "bb"]
}
