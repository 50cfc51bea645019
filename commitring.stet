// A record ring where several threads reserve space, fill it at the same time and commit, shrink or
// abandon their records in any order.
//
// A reservation owns its bytes while they're written, so no lock is held then. A commit puts them
// in their place in the ring.

pub module

import sorted { SortedMap }
import tasks
import ./chunk_queue
import ./draft { Draft }
import ./ledger { Ledger }
import ./pacing { CopyBudget, Linger, Turns }
import ./tape

part closing, provider, report, reservation
part provider/control, provider/reads, provider/ring_state, provider/specs, provider/writes

pub type Capacity = ledger.Capacity
pub type BatchSize = Size where it >= 1
pub type ByteLimit = Size where it >= 1

// Bounds how long one read keeps the writers from the lock.
pub const default_batch_size = 1024

// A spin could overrun a timeout that's much shorter than this.
const min_timeout_to_linger = 1ms

pub type Refusal = too_large | full | not_at_head | expired | timed_out | canceled | closed

Refusal is Shown {
  fn text(self) -> Text {
    match self {
      :too_large => "the record is larger than the whole ring"
      :full => "the ring has no space to spare"
      :not_at_head => "a later reservation is in the way"
      :expired => "the reservation has expired"
      :timed_out => "the ring had no space in time"
      :canceled => "the task was canceled, or passed its deadline"
      :closed => "the ring is closed"
    }
  }
}

// Threads share a ring by capturing it. Dropping it discards its records, and expires its
// reservations.
pub unique type Ring { address: Address, key: tasks.Notify, pub readonly capacity: Capacity }
  cleanup Rings.discard(address, key)

// Returns an empty ring that holds up to `capacity` bytes of reservations and unread records.
pub fn Ring.new(capacity: Capacity) -> Ring uses Rings, tasks {
  key = tasks.Notify.new()
  Ring { address: Rings.add_ring(Rings.next_stripe(0), key, capacity), key, capacity }
}

// A call that could be refused without asking the provider still mustn't pass under the wrong one.
// This asks for the status, which panics there like any other call, and ignores the answer.
fn Ring.check_provider(self) { _ = @status() }

// Reserves `size` bytes, or returns none if there's no room, or if anyone is waiting for some.
// `owner` is any number that will tell you, in a report, whose reservation this is.
pub inline fn Ring.try_reserve(self, size: Size, owner: Int = 0) -> Reservation? fails Refusal
    uses Rings {
  claim if succeeds and result is some(reservation) {
    reservation.is_new(self, size)
      and any Rings.reserve(_, _, asked, _) returned some(grant) {
        asked == size
          and reservation.ticket.number == grant.number
          and reservation.offset == grant.offset
      }
  }

  if size > @capacity {
    @check_provider()
    fail :too_large
  }

  grant = try require_provider(() => Rings.reserve(@address, @key, size, owner))
  var reservation = Reservation.new(self, grant.number)
  reservation.begin(grant.offset, size)
  reservation
}

// Reserves `size` bytes, and waits in line for them if it has to. Nobody who asks later gets space
// first, however little they ask for. A task that's canceled takes no space, and fails. Even if
// this never has to wait, it lets the other tasks of its core run every few milliseconds.
//
// Careful: a task that waits here while it holds another reservation may be waiting for itself.
pub inline fn Ring.reserve(
  self,
  size: Size,
  owner: Int = 0,
  timeout: Duration = forever,
) -> Reservation fails Refusal uses Rings, tasks {
  claim if succeeds { result.is_new(self, size) }

  give_way()
  @try_reserve(size, owner) else @wait_in_line(size, owner, timeout)
}

// Each call that can wait begins with this, so that a loop on it behaves like a loop on any wait.
// `may_wait` is a wait itself, and one that ends just before a cancel doesn't report it.
inline fn give_way() fails Refusal {
  if not tasks.may_wait() or tasks.is_canceled() { fail :canceled }
}

fn Ring.wait_in_line(self, size: Size, owner: Int, timeout: Duration) -> Reservation fails Refusal {
  claim if succeeds {
    result.is_new(self, size)
      and any Rings.granted_offset(_, ticket) returned :granted(offset) {
        result.ticket == ticket and result.offset == offset
      }
  }

  turn = tasks.Notify.new()
  number = require_provider(() => Rings.enqueue(@address, @key, size, owner, turn))
  var reservation = Reservation.new(self, number)
  var offset: Size? = none
  wait_on(turn, timeout, () => {
    match Rings.granted_offset(@address, reservation.ticket) {
      :granted(at) => offset = at
      :waiting(times) => return times
    }

    none
  })

  granted = offset else {
    Rings.leave_line(@address, reservation.ticket)
    reservation.cancel_cleanup()
    fail if tasks.is_canceled() { :canceled } else { :timed_out }
  }

  reservation.begin(granted, size)
  reservation
}

// Removes and returns the committed records that come before the oldest open reservation, in the
// order that they were reserved. Their space is free again at once.
//
// It stops at `max_records`, or before the record that would take the batch past `max_bytes`.
// Careful: if the oldest record is itself larger than `max_bytes`, it's returned whole and alone.
pub fn Ring.try_read(
  self,
  max_records: BatchSize = default_batch_size,
  max_bytes: ByteLimit? = none,
) -> List<List<u8>> uses Rings {
  claim Rings.take_batch.calls.size == 1
  claim any Rings.take_batch(address, _, limit, byte_limit) returned batch {
    address == @address
      and limit == max_records
      and byte_limit == max_bytes
      and batch.is_read_as(result)
  }

  @unpack(require_provider(() => Rings.take_batch(@address, @key, max_records, max_bytes)))
}

// Like `try_read`, but waits for at least one record. Returns no records if the timeout passes.
// A task that's canceled takes none, and fails. Otherwise it fails with `:closed` once the ring is
// finished. While records are pouring in, it lets a small batch grow first, for up to 0.2 ms or so,
// unless the batch has reached `max_bytes`.
pub fn Ring.read(
  self,
  max_records: BatchSize = default_batch_size,
  timeout: Duration = forever,
  max_bytes: ByteLimit? = none,
) -> List<List<u8>> fails Refusal uses Rings, tasks {
  // No batch that's taken is lost, or changed on its way to the caller.
  claim has_only_taken(if succeeds { result } else { [] })

  // The consumer is only told to stop by a ring that's finished.
  claim if fails :closed {
    any Rings.take_or_sleep(address, _, _, _) returned look {
      address == @address and look is :finished
    }
  }

  // No record is made up.
  claim if succeeds and result.size > 0 { @has_taken(result, max_records, max_bytes) }

  // A canceled task's result is often dropped, so it mustn't take records.
  give_way()
  var records = List<List<u8>>()
  if timeout >= min_timeout_to_linger {
    look = require_provider(() => Rings.take_or_linger(@address, @key, max_records, max_bytes))
    match take look {
      :taken(batch) => records = @unpack(batch)
      :linger(beats) => pacing.spin(beats)
    }
  }

  if not records.is_empty() { return records }
  var is_finished = false
  wait_on(@key, timeout, () => {
    // A wait that ends just before a cancel doesn't report it, so this asks after each one.
    if tasks.is_canceled() { return none }
    look = require_provider(() => Rings.take_or_sleep(@address, @key, max_records, max_bytes))
    match take look {
      :taken(batch) => records = @unpack(batch)
      :finished => is_finished = true
      :sleep(times) => return times
    }

    none
  })

  if records.is_empty() and tasks.is_canceled() { fail :canceled }
  if records.is_empty() and is_finished { fail :closed }
  records
}

// Each batch that a read's looks have taken is empty, or has just these records.
spec fn has_only_taken(records: [[u8]]) -> Bool {
  (every Rings.take_or_linger returned look {
    if look is :taken(batch) { is_empty_or(batch, records) }
  })
    and every Rings.take_or_sleep returned look {
      if look is :taken(batch) { is_empty_or(batch, records) }
    }
}

spec fn is_empty_or(batch: Batch, records: [[u8]]) -> Bool {
  batch.is_read_as([]) or batch.is_read_as(records)
}

// One of a read's looks has taken these records from this ring, under these limits.
spec fn Ring.has_taken(
  self,
  records: [[u8]],
  max_records: BatchSize,
  max_bytes: ByteLimit?,
) -> Bool {
  asked = (@address, max_records, max_bytes)
  (any Rings.take_or_linger(address, _, limit, byte_limit) returned :taken(batch) {
    (address, limit, byte_limit) == asked and batch.is_read_as(records)
  })
    or any Rings.take_or_sleep(address, _, limit, byte_limit) returned :taken(batch) {
      (address, limit, byte_limit) == asked and batch.is_read_as(records)
    }
}

// Copies a batch's records out of any pages that it was lent, and then gives the pages back.
fn Ring.unpack(self, take batch: Batch) -> List<List<u8>> {
  claim batch.is_read_as(result)

  var loan = match take batch {
    :copied(records) => return records
    :lent(lent) => lent
    :frozen(frozen) => frozen.into_owned()
  }

  records = loan.tape.take_records(loan.spans)
  Rings.recycle(@address, @key, take loan.tape)
  records
}
