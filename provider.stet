// The state that threads share. Each method here runs under a lock, so none touches a record's
// bytes.

part of commitring

// Rings are dealt out among this many locks, so that they seldom compete for one.
const stripe_count = 64

// An operation's first argument picks its stripe.
pub locked port Rings = Stripe

// This is only public because the port's operations mention it.
pub type Grant = ledger.Grant

pub port type Stripe { rings: Map<tasks.Notify, Ledger> = Map(), rings_made: Int = 0 }

// Returns the provider for `Rings`. Provide it once, around the call that starts the threads.
pub fn new_provider() -> List<Stripe> { List.filled_by(stripe_count, _ => Stripe {}) }

internal fn Stripe.next_stripe(edit self, _stripe: Int) -> Int {
  @rings_made += 1
  @rings_made
}

internal fn Stripe.open(edit self, _stripe: Int, key: tasks.Notify, capacity: Capacity) {
  @rings[key] = Ledger.new(capacity)
}

internal fn Stripe.close(edit self, _stripe: Int, key: tasks.Notify) { @rings.swap_remove(key) }

// This is for a Ring's own calls. A reservation can outlive its ring, so its calls use `get`.
fn Stripe.ring(self, key: tasks.Notify) -> edit Ledger {
  @rings.get(key) else panic("a Ring is only used under the provider that it was made under")
}

internal fn Stripe.reserve(edit self, _stripe: Int, key: tasks.Notify, size: Size) -> Grant? {
  @ring(key).reserve(size)
}

internal fn Stripe.trim(edit self, _stripe: Int, ticket: Ticket, size: Size) -> Bool {
  edit ring = @rings.get(ticket.ring) else return false
  ring.trim(ticket.number, size)
}

internal fn Stripe.extend(edit self, _stripe: Int, ticket: Ticket, size: Size) fails Refusal {
  edit ring = @rings.get(ticket.ring) else fail :expired
  match ring.extend(ticket.number, size) {
    :grown => {}
    :not_open => fail :expired
    :not_at_head => fail :not_at_head
    :full => fail :full
  }
}

internal fn Stripe.commit(edit self, _stripe: Int, ticket: Ticket, take record: List<u8>) -> Bool {
  edit ring = @rings.get(ticket.ring) else return false
  ring.commit(ticket.number, record)
}

internal fn Stripe.abandon(edit self, _stripe: Int, ticket: Ticket) {
  edit ring = @rings.get(ticket.ring) else return
  _ = ring.abandon(ticket.number)
}

internal fn Stripe.take_records(
  edit self,
  _stripe: Int,
  key: tasks.Notify,
  max_records: Size,
) -> List<List<u8>> {
  @ring(key).take_records(max_records)
}
