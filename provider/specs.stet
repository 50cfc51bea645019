// The terms that the provider's claims are written in, first for a ring and then for a stripe. None
// of this is ever run.

part of commitring

// The bytes of the records that haven't been read, in the order of their reservations.
spec fn RingState.unread(self) -> [[u8]] { @tape.records_at(@ledger.records()) }

// The unread records are those that there were before, with this one in its reservation's turn.
spec fn RingState.has_added(self, before: RingState, number: Int, record: [u8]) -> Bool {
  unread = before.unread()
  ahead = before.ledger.records_ahead_of(number)
  0 <= ahead <= unread.size and @unread() == unread[..ahead] + [record] + unread[ahead..]
}

// The front of the line doesn't fit, and a consumer that sleeps has nothing to read or to hear.
spec fn RingState.is_settled(self) -> Bool {
  not @ledger.can_grant()
    and (@reader is none or not (@ledger.has_ready_record() or @is_finished()))
}

// It's settled, has the same records, and has the same reservations but for those it has granted.
spec fn RingState.has_settled(self, before: RingState) -> Bool {
  @is_settled()
    and @key == before.key
    and identical(@stage, before.stage)
    and (if before.ledger.has_only_records() { @ledger.has_only_records() })
    and @unread() == before.unread()
    and every number: Int {
      before.ledger.is_waiting(number) or @ledger.is_open(number) == before.ledger.is_open(number)
    }
}

// It's closed, and has no record to read, no ticket that could commit and no request to grant.
spec fn RingState.is_drained(self) -> Bool {
  @stage is not :open and @unread().size == 0 and @ledger.has_only_records()
}

// It hasn't reopened, or put its deadline back. A deadline that has just passed has listed all that
// was under way, and one that passed earlier has the same list.
spec fn RingState.follows(self, before: RingState) -> Bool {
  (if before.is_drained() { @is_drained() }) and match (before.stage, @stage) {
    (:past_deadline(_), _) => identical(@stage, before.stage)
    (_, :past_deadline(losses)) => losses.cut_off == before.ledger.under_way()
    (:closed_until(was), _) => @stage is :closed_until(deadline) and deadline <= was
    (:closed, _) => @stage is not :open
    (:open, _) => true
  }
}

// This many of the oldest records keep to both limits, and one more wouldn't or isn't ready. Only a
// record that's alone can be over the byte limit, and no limit stops the first.
spec fn is_fullest_batch(
  count: Int,
  unread: [[u8]],
  ready: Int,
  max_records: Int,
  max_bytes: ByteLimit?,
) -> Bool {
  most = min(max_records, ready)
  limit = max_bytes else return count == most
  0 <= min(1, most) <= count <= most <= unread.size
    and (count == 1 or unread[..count].sum(record => record.size) <= limit)
    and (count == most or unread[..count + 1].sum(record => record.size) > limit)
}

spec fn Stripe.unread(self, slot: Int) -> [[u8]] {
  if @slots.get(slot) is some(some(ring)) { ring.unread() } else { [] }
}

spec fn Stripe.stage(self, slot: Int) -> Stage? {
  if @slots.get(slot) is some(some(ring)) { ring.stage } else { none }
}

spec fn Stripe.has_open_reservation(self, address: Address, ticket: Ticket) -> Bool {
  @find(address, ticket.ring) is some(ring) and ring.ledger.is_open(ticket.number)
}

spec fn Stripe.is_drained(self, address: Address) -> Bool {
  @slots.get(slot_of(address)) is some(some(ring)) and ring.is_drained()
}

// The rings at the other addresses have the same records to read as before.
spec fn Stripe.keeps_other_rings(self, before: Stripe, address: Address) -> Bool {
  every slot: Int {
    slot == slot_of(address) or @unread(slot) == before.unread(slot)
  }
}

// A call is rejected exactly if its ring isn't here, and then nothing has changed.
spec fn Stripe.has_checked_provider(
  self,
  before: Stripe,
  address: Address,
  key: tasks.Notify,
  is_rejected: Bool,
) -> Bool {
  is_rejected == (before.find(address, key) is none)
    and (if is_rejected { identical(self, before) })
}

// A ring that's open considers each request for space. Any other refuses it as closed, and nothing
// changes.
spec fn Stripe.has_answered_request(
  self,
  before: Stripe,
  address: Address,
  is_considered: Bool,
  is_refused_as_closed: Bool,
) -> Bool {
  if before.stage(slot_of(address)) is some(:open) {
    is_considered
  } else {
    is_refused_as_closed and identical(self, before)
  }
}

// The call that led here is the one that found that the ring's deadline had passed.
spec fn Stripe.has_met_deadline(self, before: Stripe, address: Address) -> Bool {
  slot = slot_of(address)
  before.stage(slot) is some(:closed_until(_)) and @stage(slot) is some(:past_deadline(_))
}

// Nothing has changed, but for what a deadline does.
spec fn Stripe.has_refused(self, before: Stripe, address: Address) -> Bool {
  identical(self, before)
    or (@has_met_deadline(before, address)
      and every slot: Int { @unread(slot) == before.unread(slot) })
}

// The ticket is used up, and its ring has this record to read, in the ticket's turn.
spec fn Stripe.has_committed(
  self,
  before: Stripe,
  address: Address,
  ticket: Ticket,
  record: [u8],
) -> Bool {
  ring = before.find(address, ticket.ring) else return false
  unread = ring.unread()
  ahead = ring.ledger.records_ahead_of(ticket.number)
  0 <= ahead <= unread.size
    and @unread(slot_of(address)) == unread[..ahead] + [record] + unread[ahead..]
    and not @has_open_reservation(address, ticket)
    and @keeps_other_rings(before, address)
}

// A commit is accepted exactly if its reservation is open, and the clock is short of any deadline.
spec fn Stripe.has_answered_commit(
  self,
  before: Stripe,
  address: Address,
  ticket: Ticket,
  record: [u8],
  is_accepted: Bool,
) -> Bool {
  was_open = before.has_open_reservation(address, ticket)
  is_accepted == (was_open and not @has_met_deadline(before, address))
    and (if was_open and before.stage(slot_of(address)) is some(:closed_until(deadline)) {
      any Clock.monotonic() returned now { is_accepted == (now < deadline) }
    })
    and if is_accepted {
      @has_committed(before, address, ticket, record)
    } else {
      @has_refused(before, address)
    }
}

// The batch has the oldest records, as many as were ready up to the limits, and the ring has the
// rest. A deadline makes them all ready.
spec fn Stripe.has_given(
  self,
  before: Stripe,
  address: Address,
  batch: Batch,
  max_records: Int,
  max_bytes: ByteLimit?,
) -> Bool {
  slot = slot_of(address)
  ring = (before.slots.get(slot) else none) else return false
  ready = if @has_met_deadline(before, address) {
    ring.unread().size
  } else {
    ring.ledger.ready_count()
  }

  batch.is_whole()
    and batch.records() + @unread(slot) == ring.unread()
    and is_fullest_batch(batch.records().size, ring.unread(), ready, max_records, max_bytes)
    and @keeps_other_rings(before, address)
}
