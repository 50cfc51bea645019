// Finding the reservation that's holding everyone up, and getting past it.

part of commitring

// The oldest reservation in a ring, while it's still open.
pub data Blocker {
  ticket: Ticket,
  owner: Int,
  size: Size,
  // The time since a report first named it, so it has been open for at least this long.
  stuck_for: Duration,
  // The space that later reservations, records and padding take.
  bytes_behind: Size,
  writers_waiting: Size,
}

Blocker is Shown {
  fn text(self) -> Text {
    held = @size.with_noun("byte", "bytes")
    behind = @bytes_behind.with_noun("byte", "bytes")
    writers = @writers_waiting.with_noun("waiting writer", "waiting writers")
    culprit = "reservation {@ticket.number} of owner {@owner}"
    "{culprit} has held {held} for at least {@stuck_for}, ahead of {behind} and {writers}"
  }
}

// Returns the reservation that the consumer is waiting for. Returns none if the ring is empty, or
// if there's a record to read. In a busy ring there's often one, so go by `stuck_for`.
pub fn Ring.blocker(self) -> Blocker? uses Rings {
  require_provider(() => Rings.blocker(@address, @key))
}

// Abandons a reservation on its writer's behalf. The writer can still edit its own bytes, but
// nobody will see them, and its trims, extensions and commit fail with `:expired`.
//
// Returns false, and does nothing, if the ticket isn't for an open reservation of this ring, as
// when its writer has committed since the report.
pub fn Ring.expire(self, ticket: Ticket) -> Bool uses Rings {
  if ticket.ring != @key {
    @check_provider()
    return false
  }

  require_provider(() => Rings.expire(@address, ticket))
}
