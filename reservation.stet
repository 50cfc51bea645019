// The writer's side of a ring.

part of commitring

// Names one reservation in one ring, and is never given to another.
pub type Ticket { ring: tasks.Notify, pub readonly number: Int }

Ticket is Equal

// Space in a ring that only its holder can write to. If it's dropped, or its task is stopped, it's
// abandoned, so a writer that fails doesn't hold up the consumer.
pub unique type Reservation {
  stripe: Int,
  pub readonly ticket: Ticket,
  // Where it starts, in bytes from the beginning of the ring.
  pub readonly offset: Size,
  // How many bytes there are from there to the end of the ring.
  room_before_wrap: Size,
  record: List<u8> = [],
} cleanup Rings.abandon(stripe, ticket)

fn Reservation.new(ring: Ring, grant: Grant) -> Reservation {
  Reservation {
    stripe: ring.stripe,
    ticket: Ticket { ring: ring.key, number: grant.number },
    offset: grant.offset,
    room_before_wrap: ring.capacity - grant.offset,
  }
}

fn Reservation.allocate(edit self, size: Size) { @record = List.filled(size, 0) }

pub fn Reservation.size(self) -> Size { @record.size }

// Lends all of the reserved bytes as one slice, even if they wrap. They start as zeros.
pub fn Reservation.bytes(self) -> edit [u8] { @record[..] }

// Lends the reserved bytes as they lie in the ring. The second slice is the part that wraps around
// to its beginning, and is empty if nothing does.
pub fn Reservation.fill<R: Owned, E>(edit self, write: fn(edit [u8], edit [u8]) -> R fails E) -> R
    fails E {
  wrap = min(@record.size, @room_before_wrap)
  write(edit @record[..wrap], edit @record[wrap..])
}

// Hands the record to the consumer, who gets it after those that were reserved earlier.
pub fn Reservation.commit(take self) fails Refusal uses Rings {
  if not Rings.commit(@stripe, @ticket, replace(edit @record, [])) { fail :expired }
  @cancel_cleanup()
}

// Gives the space back. The consumer sees nothing of what was written.
pub fn Reservation.abandon(take self) uses Rings { _ = take self }
