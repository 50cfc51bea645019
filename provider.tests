// These take the same steps in a ring and in the slow model of model.tests, and compare the two.

import random
import sim
import tasks
import ./model { Model }

with Rings = new_provider()

// A Pick counts back from the newest request, whatever has become of that one.
type Pick = Int where 0 <= it < 6
type Amount = Size where it <= 12

type Step =
  | try_reserve(Amount)
  | enqueue(Amount)
  | trim(Pick, Amount)
  | extend(Pick, Amount)
  | commit(Pick, Amount)
  | abandon(Pick)
  | expire(Pick)
  | read(Amount)
  | read_within(Amount, Amount)

// Takes a step in both rings. It calls the port itself, so that it can reuse tickets that a
// Reservation would have used up, and join the line without a task to wait there.
fn Ring.step_beside(self, edit model: Model, step: Step) {
  owner = model.requests.size
  match step {
    :try_reserve(size) if model.is_closed =>
      expect Rings.reserve(@address, @key, size, owner) fails :closed
    :enqueue(size) if model.is_closed =>
      expect Rings.enqueue(@address, @key, size, owner, tasks.Notify.new()) fails :closed
    :try_reserve(size) => {
      grant = Rings.reserve(@address, @key, size, owner)
      expect grant?.number == model.try_reserve(size)
      if grant is some(given) { expect given.offset == model.offset(given.number) }
    }
    :enqueue(size) => if size <= @capacity {
      expect Rings.enqueue(@address, @key, size, owner, tasks.Notify.new()) == model.enqueue(size)
    }
    :read(amount) => expect @try_read(amount + 1) == model.read(amount + 1)
    :read_within(amount, bytes) =>
      expect @try_read(amount + 1, bytes + 1) == model.read(amount + 1, bytes + 1)
    :trim(pick, _) | :extend(pick, _) | :commit(pick, _) | :abandon(pick) | :expire(pick) => if pick
        < model.requests.size {
      @step_with_ticket(edit model, step, model.requests.size - 1 - pick)
    }
  }
}

fn Ring.step_with_ticket(self, edit model: Model, step: Step, number: Int) {
  ticket = @ticket(number)
  size = model.requests[number].size
  match step {
    :trim(_, amount) => {
      kept = max(size - amount, 0)
      expected = if model.trim(number, kept) { "done" } else { "expired" }
      expect outcome(() => Rings.trim(@address, ticket, kept)) == expected
    }
    :extend(_, amount) => {
      growth = model.extend(number, size + amount)
      expected = if growth is :grown { "done" } else { growth.name }
      expect outcome(() => Rings.extend(@address, ticket, size + amount)) == expected
    }
    :commit(_, amount) => {
      record = List.filled_by(max(size - amount, 0), index => u8.wrap(number * 16 + index))
      expected = if model.commit(number, record) { "done" } else { "expired" }
      expect outcome(() => { _ = Rings.commit(@address, ticket, record) }) == expected
    }
    :abandon(_) => {
      Rings.abandon(@address, ticket)
      model.abandon(number)
    }
    :expire(_) => {
      expect @expire(ticket) == model.is_open(number)
      if model.is_open(number) { model.abandon(number) }
    }
    :try_reserve(_) | :enqueue(_) | :read(_) | :read_within(_, _) =>
      panic("this step has no ticket")
  }
}

fn outcome(call: fn() fails Refusal) -> Text {
  call() catch refusal { return refusal.name }
  "done"
}

fn Ring.expect_state_of(self, model: Model) {
  for number, request in model.requests {
    match request.stage {
      :waiting => expect Rings.granted_offset(@address, @ticket(number)) is :waiting(_)
      :open =>
        expect Rings.granted_offset(@address, @ticket(number)) == :granted(model.offset(number))
      :gone if request.fate == "turned_away" =>
        expect Rings.granted_offset(@address, @ticket(number)) fails :closed
      :committed(_) | :gone => expect Rings.granted_offset(@address, @ticket(number)) fails :expired
    }
  }

  expect @status().name == model.status()
  expect @cut_off().map(one => (one.owner, Int(one.size), Text(one.fate.name))) == model.cut_off()
  expect @blocker()?.ticket.number == model.blocker()
  if @blocker() is some(report) {
    number = report.ticket.number
    expect report.size == model.requests[number].size
    expect report.bytes_behind == model.tape.size - model.bytes_held(number)
    expect report.writers_waiting == model.writers_waiting()
  }
}

fn expect_agreement(capacity: Capacity, steps: [Step]) {
  ring = Ring.new(capacity)
  var model = Model { capacity }
  for step in steps {
    ring.step_beside(edit model, step)
    ring.expect_state_of(model)
  }
}

test "a ring agrees with the model" (extra_capacity: Amount, steps: List<Step>) {
  expect_agreement(1 + extra_capacity, steps)
}

// Generated lists are short, and seldom get a ring to wrap while it has padding and a line.
fn busy_steps(edit rng: random.Rng, count: Size) -> List<Step> {
  List.filled_by(count, _ => {
    pick = rng.below(6)
    amount = rng.below(4)
    match rng.below(13) {
      0 | 1 | 2 => Step.try_reserve(amount + rng.below(3))
      3 => :enqueue(3 * amount)
      4 => :trim(pick, amount)
      5 => :extend(pick, amount)
      6 | 7 | 8 => :commit(pick, amount / 2)
      9 => :abandon(pick)
      10 => :expire(pick)
      11 => :read_within(amount, rng.below(8))
      else => :read(amount)
    }
  })
}

test "a ring agrees with the model through a long, busy run" (seed: u64) {
  set_time_limit(120s)
  var rng = random.new(seed)
  expect_agreement(23, busy_steps(edit rng, 150))
}

// These are kept apart from the steps above, or few runs would get far before their ring was
// closed.
type LateStep = ordinary(Step) | close(Grace?) | wait_then(Milliseconds, Step)
type Grace = Int where -1 <= it <= 8
type Milliseconds = Int where 0 <= it <= 4

fn expect_agreement_to_the_end(capacity: Capacity, steps: [Step], late_steps: [LateStep]) {
  sim.set_max_delay(0ms)
  ring = Ring.new(capacity)
  var model = Model { capacity }
  for step in steps { ring.step_beside(edit model, step) }
  for late_step in late_steps {
    match late_step {
      :ordinary(step) => ring.step_beside(edit model, step)
      :close(grace) => {
        ring.close(grace.map(ms => 1ms * ms))
        model.close(grace)
      }
      // Nothing looks at the ring in between, so this step may be the first to find the deadline.
      :wait_then(ms, step) => {
        _ = tasks.sleep(1ms * ms)
        model.wait(ms)
        ring.step_beside(edit model, step)
      }
    }

    ring.expect_state_of(model)
  }
}

test "a ring that's closed agrees with the model" (
  extra_capacity: Amount,
  steps: List<Step>,
  late_steps: List<LateStep>,
) {
  expect_agreement_to_the_end(1 + extra_capacity, steps, late_steps)
}

test "a ring that's closed while it's busy agrees with the model" (seed: u64) {
  set_time_limit(120s)
  var rng = random.new(seed)
  var late_steps = [LateStep.close(none)]
    + busy_steps(edit rng, 30).map(step => LateStep.wait_then(rng.below(2), step))
  for _ in 0..2 {
    late_steps.insert(rng.below(late_steps.size), :close(rng.below(9)))
  }

  expect_agreement_to_the_end(23, busy_steps(edit rng, 20), late_steps)
}

type WaitingCall = reserve(Amount, Milliseconds?) | read(Milliseconds?)

fn Ring.call(self, call: WaitingCall) fails Refusal {
  match call {
    :reserve(size, ms) => _ = @reserve(size, timeout: ms.map(n => 1ms * n) else forever)
    :read(ms) => _ = @read(timeout: ms.map(n => 1ms * n) else forever)
  }
}

test "a canceled task is refused by each call that can wait, and by no other, in any ring" (
  extra_capacity: Amount,
  steps: List<Step>,
  call: WaitingCall,
) {
  ring = Ring.new(1 + extra_capacity)
  var model = Model { capacity: ring.capacity }
  is_past_deadline = each(true, false)
  tasks.cancel_when(
    () => tasks.limit_waits(if is_past_deadline { 1s } else { forever }, () => {
      expect tasks.sleep(1h) is not :woke
      for step in steps {
        expect ring.call(call) fails :canceled
        ring.step_beside(edit model, step)
        ring.expect_state_of(model)
      }

      ring.close()
      expect ring.call(call) fails :canceled
    }),
    () => { _ = tasks.sleep(1m) },
  )
}
