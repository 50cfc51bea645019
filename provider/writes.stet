// The port's operations for writers: getting space, resizing it and finishing with it.

part of commitring

internal fn Stripe.reserve(
  edit self,
  address: Address,
  key: tasks.Notify,
  size: Size,
  owner: Int,
) -> Grant? fails Refusal | WrongProvider {
  claim @has_checked_provider(old self, address, key, fails WrongProvider(_))
  claim fails WrongProvider(_) or @has_answered_request(old self, address, succeeds, fails :closed)

  edit ring = @ring(address, key)
  if ring.stage is not :open { fail :closed }
  ring.ledger.reserve(size, owner)
}

// Returns the request's number, and wakes `turn` once it's granted.
internal fn Stripe.enqueue(
  edit self,
  address: Address,
  key: tasks.Notify,
  size: Size,
  owner: Int,
  turn: tasks.Notify,
) -> Int fails Refusal | WrongProvider uses tasks {
  claim @has_checked_provider(old self, address, key, fails WrongProvider(_))
  claim fails WrongProvider(_) or @has_answered_request(old self, address, succeeds, fails :closed)

  edit ring = @ring(address, key)
  if ring.stage is not :open { fail :closed }
  number = ring.ledger.enqueue(size, owner)
  _ = ring.sleepers.put(number, turn)
  ring.settle()
  number
}

internal type Answer = granted(Size) | waiting(Times)

// Returns the offset that a request was granted, unless it's still waiting.
internal fn Stripe.granted_offset(edit self, address: Address, ticket: Ticket) -> Answer
    fails Refusal uses tasks, Clock {
  claim if @find(address, ticket.ring) is some(ring) {
    if fails {
      not ring.ledger.is_waiting(ticket.number) and not ring.ledger.is_open(ticket.number)
    } else {
      match result {
        :granted(offset) => ring.ledger.is_open_at(ticket.number, offset)
        :waiting(_) => ring.ledger.is_waiting(ticket.number)
      }
    }
  }

  edit ring = @find(address, ticket.ring) else fail :expired
  ring.catch_up()
  if ring.sleepers.has(ticket.number) { return :waiting(ring.times()) }
  :granted(ring.ledger.offset_of(ticket.number) else fail ring.refusal(ticket.number))
}

// Gives up a request whose writer has timed out or been canceled. It fails if the deadline came
// first, so that the writer is told what the list says.
internal fn Stripe.leave_line(edit self, address: Address, ticket: Ticket) fails Refusal
    uses tasks, Clock {
  edit ring = @find(address, ticket.ring) else fail :expired
  ring.catch_up()
  if ring.stage is :past_deadline(_) { fail ring.refusal(ticket.number) }
  ring.give_up(ticket.number)
}

internal fn Stripe.trim(edit self, address: Address, ticket: Ticket, size: Size) fails Refusal
    uses tasks, Clock {
  edit ring = @find(address, ticket.ring) else fail :expired
  ring.catch_up()

  // allow(slow-guard): the loop is a binary search, which the usual lookup skips.
  if not ring.ledger.trim(ticket.number, size) { fail :expired }
  ring.settle()
}

internal fn Stripe.extend(edit self, address: Address, ticket: Ticket, size: Size) fails Refusal
    uses tasks, Clock {
  edit ring = @find(address, ticket.ring) else fail :expired
  ring.catch_up()
  match ring.ledger.extend(ticket.number, size) {
    :grown => {}
    :not_open => fail :expired
    :not_at_head => fail :not_at_head
    :full => fail :full
  }
}

// If the writer should now step aside, this returns how many requests the ring has had.
internal fn Stripe.commit(edit self, address: Address, ticket: Ticket, record: [u8]) -> Int?
    fails Refusal uses tasks, Clock {
  claim @has_answered_commit(old self, address, ticket, record, succeeds)

  edit ring = @find(address, ticket.ring) else fail :expired
  ring.catch_up()
  if not ring.commit_copy(ticket.number, record) { fail :expired }
  ring.settle()
  requests = ring.ledger.next_number
  if ring.ledger.line_size() > 0 { return none }
  if ring.turns.should_step_aside(requests != ticket.number + 1, requests) {
    requests
  } else {
    none
  }
}

internal fn Stripe.commit_large(edit self, address: Address, ticket: Ticket, take record: List<u8>)
    fails Refusal uses tasks, Clock {
  claim @has_answered_commit(old self, address, ticket, record, succeeds)

  edit ring = @find(address, ticket.ring) else fail :expired
  ring.catch_up()
  if not ring.commit_large(ticket.number, record) { fail :expired }
  ring.settle()
}

// Gives up a request, whether or not it has been granted. It's a cleanup, so it's safe to repeat.
internal fn Stripe.abandon(edit self, address: Address, ticket: Ticket) uses tasks, Clock {
  edit ring = @find(address, ticket.ring) else return
  ring.catch_up()
  ring.give_up(ticket.number)
}

// This spins with the bench's lock held, so that only one writer spins at a time. The rest soon
// sleep on the lock, and leave their CPUs to the consumer and the writer whose turn it is.
internal fn Stripe.sit_out(edit self, _bench: Int) { pacing.spin(pacing.turn_beats) }

internal fn Stripe.come_back(edit self, address: Address, key: tasks.Notify, left_at: Int) {
  edit ring = @find(address, key) else return
  ring.turns.come_back(left_at, ring.ledger.next_number)
}
