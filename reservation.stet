// The writer's side of a ring.

part of commitring

// Names one reservation in one ring, and is never given to another.
pub type Ticket { ring: tasks.Notify, pub readonly number: Int }

Ticket is Equal

// Space in a ring that only its holder can write to. If it's dropped, or its task is stopped, it's
// abandoned, so a writer that fails doesn't hold up the consumer.
pub unique type Reservation {
  address: Address,
  pub readonly ticket: Ticket,
  // Where it starts, in bytes from the beginning of the ring.
  pub readonly offset: Size = 0,
  ring_capacity: Capacity,
  draft: Draft = Draft.new(),
} cleanup Rings.abandon(address, ticket)

// This is built as soon as a request has its number, before it has space or memory. So the request
// is abandoned if its task gives up or is stopped while it gets them.
inline fn Reservation.new(ring: Ring, number: Int) -> Reservation {
  Reservation {
    address: ring.address,
    ticket: Ticket { ring: ring.key, number },
    ring_capacity: ring.capacity,
  }
}

inline fn Reservation.begin(edit self, offset: Size, size: Size) {
  @offset = offset
  @draft.grow_to(size)
}

// It's for this ring, and has `size` bytes, which are all zeros.
spec fn Reservation.is_new(self, ring: Ring, size: Size) -> Bool {
  @address == ring.address and @ticket.ring == ring.key and @bytes() == repeated_byte(0, size)
}

pub fn Reservation.size(self) -> Size { @draft.size }

// Lends all of the reserved bytes as one slice, even if they wrap. They start as zeros.
pub fn Reservation.bytes(self) -> edit [u8] { @draft.bytes() }

// Lends the reserved bytes as they lie in the ring. The second slice is the part that wraps around
// to its beginning, and is empty if nothing does.
pub fn Reservation.fill<R: Owned, E>(edit self, write: fn(edit [u8], edit [u8]) -> R fails E) -> R
    fails E {
  wrap = min(@size(), @ring_capacity - @offset)
  edit bytes = @bytes()
  write(edit bytes[..wrap], edit bytes[wrap..])
}

// Keeps the first `size` bytes, and gives back the rest.
pub fn Reservation.trim_to(edit self, size: Size) fails Refusal uses Rings {
  require size <= @size()
  claim @bytes() == if succeeds { (old self).bytes()[..size] } else { (old self).bytes() }
  claim succeeds == Rings.trim(@address, @ticket, size) returned _

  Rings.trim(@address, @ticket, size)
  @draft.truncate(size)
}

// Adds zeros until there are `size` bytes. That needs free space at the head, or padding just after
// the reservation. It never waits, and a refusal leaves the reservation as it was.
pub fn Reservation.extend_to(edit self, size: Size) fails Refusal uses Rings {
  require size >= @size()
  spec added = if succeeds { size - old @draft.size } else { 0 }
  claim @bytes() == (old self).bytes() + repeated_byte(0, added)
  claim succeeds == Rings.extend(@address, @ticket, size) returned _

  if size > @ring_capacity { fail :too_large }
  Rings.extend(@address, @ticket, size)
  @draft.grow_to(size)
}

// Hands the record to the consumer, who gets it after those that were reserved earlier. While
// writers are competing flat out, it may then keep this thread back for a moment, so that they take
// turns.
pub fn Reservation.commit(take self) fails Refusal uses Rings {
  // It's `commit_first` of every byte and nothing else, so that function's claims cover it.
  claim before Reservation.commit_first(reservation, size) {
    identical(reservation, old self) and size == (old @bytes()).size
  }

  claim Reservation.commit_first.calls.size == 1 and succeeds == Reservation.commit_first returned _
  claim never uses Rings except [Reservation.commit_first]

  @commit_first(@size())
}

// Does a `trim_to` and a `commit`, and takes the lock only once.
pub inline fn Reservation.commit_first(take self, size: Size) fails Refusal uses Rings {
  spec written = (old @bytes())[..size]
  require size <= @size()

  // The ring is given just the bytes that were written, under this reservation's ticket. A `before`
  // can only name one operation, so this is said of each.
  claim before Rings.commit(address, ticket, record) {
    address == @address and ticket == @ticket and record == written
  }

  claim before Rings.commit_large(address, ticket, record) {
    address == @address and ticket == @ticket and record == written
  }

  claim succeeds == (Rings.commit returned _ or Rings.commit_large returned _)

  if size <= tape.max_small_size {
    if Rings.commit(@address, @ticket, @bytes()[..size]) is some(requests) { @step_aside(requests) }
  } else {
    record = @draft.take_first(size)
    Rings.commit_large(@address, @ticket, record)
  }

  @cancel_cleanup()
}

fn Reservation.step_aside(self, requests: Int) {
  Rings.sit_out(bench_of(@address))
  Rings.come_back(@address, @ticket.ring, requests)
}

// Gives the space back. The consumer sees nothing of what was written.
pub fn Reservation.abandon(take self) uses Rings { _ = take self }
