// A record ring where several threads reserve space, fill it at the same time and commit, shrink or
// abandon their records in any order.
//
// A lock is held only for the bookkeeping. A reservation owns its bytes while they're written, and
// they reach the consumer without being copied.

pub module

import tasks
import ./ledger { Ledger }

part provider, reservation

pub type Capacity = ledger.Capacity

// Bounds how long one read keeps the writers from the lock.
pub const default_batch_size = 1024

pub type Refusal = too_large | full | not_at_head | expired

Refusal is Shown {
  fn text(self) -> Text {
    match self {
      :too_large => "the record is larger than the whole ring"
      :full => "the ring has no space to spare"
      :not_at_head => "a later reservation is in the way"
      :expired => "the reservation has expired"
    }
  }
}

// Threads share a ring by capturing it. Dropping it discards its records, and expires its
// reservations.
pub unique type Ring { stripe: Int, key: tasks.Notify, pub readonly capacity: Capacity }
  cleanup Rings.close(stripe, key)

// Returns an empty ring that holds up to `capacity` bytes of reservations and unread records.
pub fn Ring.new(capacity: Capacity) -> Ring uses Rings, tasks {
  ring = Ring { stripe: Rings.next_stripe(0), key: tasks.Notify.new(), capacity }
  Rings.open(ring.stripe, ring.key, capacity)
  ring
}

// Reserves `size` bytes, or returns none if they can't be had right now.
pub fn Ring.try_reserve(self, size: Size) -> Reservation? fails Refusal uses Rings {
  if size > @capacity { fail :too_large }
  grant = try Rings.reserve(@stripe, @key, size)

  // This is built before its bytes are, so that it's abandoned if there's no memory for them.
  var reservation = Reservation.new(self, grant)
  reservation.allocate(size)
  reservation
}

// Removes and returns the committed records that come before the oldest open reservation, in the
// order that they were reserved. Their space is free again at once.
pub fn Ring.try_read(self, max_records: Size = default_batch_size) -> List<List<u8>> uses Rings {
  Rings.take_records(@stripe, @key, max_records)
}
