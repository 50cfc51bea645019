// The port's operations behind report.stet and closing.stet, which any thread may call.

part of commitring

internal fn Stripe.blocker(edit self, address: Address, key: tasks.Notify) -> Blocker?
    fails WrongProvider uses tasks, Clock {
  claim @has_checked_provider(old self, address, key, fails)

  edit ring = @ring(address, key)
  ring.catch_up()
  entry = try ring.ledger.blocker()
  now = Clock.monotonic()
  first_reported = match ring.suspect {
    some(suspect) if suspect.number == entry.number => suspect.first_reported
    else => now
  }

  ring.suspect = Suspect { number: entry.number, first_reported }
  Blocker {
    ticket: Ticket { ring: key, number: entry.number },
    owner: entry.owner,
    size: entry.size,
    stuck_for: now - first_reported,
    bytes_behind: ring.ledger.bytes_after(entry),
    writers_waiting: ring.ledger.line_size(),
  }
}

internal fn Stripe.expire(edit self, address: Address, ticket: Ticket) -> Bool fails WrongProvider
    uses tasks, Clock {
  claim @has_checked_provider(old self, address, ticket.ring, fails)
  claim if succeeds {
    result
      == ((old self).has_open_reservation(address, ticket)
        and not @has_met_deadline(old self, address))
  }

  claim if succeeds and result { not @has_open_reservation(address, ticket) }

  edit ring = @ring(address, ticket.ring)
  ring.catch_up()
  was_open = ring.abandon(ticket.number)
  ring.settle()
  was_open
}

internal fn Stripe.close(edit self, address: Address, key: tasks.Notify, grace: Duration?)
    fails WrongProvider uses tasks, Clock {
  claim @has_checked_provider(old self, address, key, fails)
  claim if succeeds {
    @stage(slot_of(address)) is some(stage) and stage is not :open
  }

  edit ring = @ring(address, key)
  if ring.stage is :open { ring.stage = :closed }
  if grace is some(period) { ring.bring_deadline_to(Clock.monotonic() + period) }
  ring.catch_up()
  ring.settle()
}

internal fn Stripe.status(edit self, address: Address, key: tasks.Notify) -> Status
    fails WrongProvider uses tasks, Clock {
  claim @has_checked_provider(old self, address, key, fails)
  claim if succeeds {
    (result is :open) == (@stage(slot_of(address)) is some(:open))
  }

  claim if succeeds { (result is :finished) == @is_drained(address) }

  edit ring = @ring(address, key)
  ring.catch_up()
  if ring.stage is :open { :open } else if ring.is_finished() { :finished } else { :closing }
}

internal fn Stripe.cut_off(edit self, address: Address, key: tasks.Notify) -> List<CutOff>
    fails WrongProvider uses tasks, Clock {
  claim @has_checked_provider(old self, address, key, fails)
  claim fails or match @stage(slot_of(address)) {
    some(:past_deadline(losses)) => result == losses.cut_off
    else => result.size == 0
  }

  edit ring = @ring(address, key)
  ring.catch_up()
  if ring.stage is :past_deadline(losses) { losses.cut_off } else { [] }
}
