// A record ring where several threads reserve space, fill it at the same time and commit, shrink or
// abandon their records in any order.
//
// A reservation owns its bytes while they're written, so no lock is held then. A commit puts them
// in their place in the ring.

pub module

import sorted { SortedMap }
import tasks
import ./chunk_queue
import ./draft { Draft }
import ./ledger { Ledger }
import ./pacing { CopyBudget, Linger, Turns }
import ./tape

part closing, provider, reading, report, reservation
part provider/control, provider/reads, provider/ring_state, provider/specs, provider/writes

pub type Capacity = ledger.Capacity
pub type BatchSize = Size where it >= 1
pub type ByteLimit = Size where it >= 1

// Bounds how long one read keeps the writers from the lock.
pub const default_batch_size = 1024

pub type Refusal = too_large | full | not_at_head | expired | timed_out | canceled | closed

Refusal is Shown {
  fn text(self) -> Text {
    match self {
      :too_large => "the record is larger than the whole ring"
      :full => "the ring has no space to spare"
      :not_at_head => "a later reservation is in the way"
      :expired => "the reservation has expired"
      :timed_out => "the ring had no space in time"
      :canceled => "the task was canceled, or passed its deadline"
      :closed => "the ring is closed"
    }
  }
}

// Threads share a ring by capturing it. Dropping it discards its records, and expires its
// reservations.
pub unique type Ring { address: Address, key: tasks.Notify, pub readonly capacity: Capacity }
  cleanup Rings.discard(address, key)

// Returns an empty ring that holds up to `capacity` bytes of reservations and unread records.
pub fn Ring.new(capacity: Capacity) -> Ring uses Rings, tasks {
  key = tasks.Notify.new()
  Ring { address: Rings.add_ring(Rings.next_stripe(0), key, capacity), key, capacity }
}

// A call that could be refused without asking the provider still mustn't pass under the wrong one.
// This asks for the status, which panics there like any other call, and ignores the answer.
fn Ring.check_provider(self) { _ = @status() }

// Reserves `size` bytes, or returns none if there's no room, or if anyone is waiting for some.
// `owner` is any number that will tell you, in a report, whose reservation this is.
pub inline fn Ring.try_reserve(self, size: Size, owner: Int = 0) -> Reservation? fails Refusal
    uses Rings {
  claim if succeeds and result is some(reservation) {
    reservation.is_new(self, size)
      and any Rings.reserve(_, _, asked, _) returned some(grant) {
        asked == size
          and reservation.ticket.number == grant.number
          and reservation.offset == grant.offset
      }
  }

  if size > @capacity {
    @check_provider()
    fail :too_large
  }

  grant = try require_provider(() => Rings.reserve(@address, @key, size, owner))
  var reservation = Reservation.new(self, grant.number)
  reservation.begin(grant.offset, size)
  reservation
}

// Reserves `size` bytes, and waits in line for them if it has to. Nobody who asks later gets space
// first, however little they ask for. A task that's canceled takes no space, and fails. Even if
// this never has to wait, it lets the other tasks of its core run every few milliseconds.
//
// Careful: a task that waits here while it holds another reservation may be waiting for itself.
pub inline fn Ring.reserve(
  self,
  size: Size,
  owner: Int = 0,
  timeout: Duration = forever,
) -> Reservation fails Refusal uses Rings, tasks {
  claim if succeeds { result.is_new(self, size) }

  give_way()
  @try_reserve(size, owner) else @wait_in_line(size, owner, timeout)
}

// Each call that can wait begins with this, so that a loop on it behaves like a loop on any wait.
// `may_wait` is a wait itself, and one that ends just before a cancel doesn't report it.
inline fn give_way() fails Refusal {
  if not tasks.may_wait() or tasks.is_canceled() { fail :canceled }
}

fn Ring.wait_in_line(self, size: Size, owner: Int, timeout: Duration) -> Reservation fails Refusal {
  claim if succeeds {
    result.is_new(self, size)
      and any Rings.granted_offset(_, ticket) returned :granted(offset) {
        result.ticket == ticket and result.offset == offset
      }
  }

  turn = tasks.Notify.new()
  number = require_provider(() => Rings.enqueue(@address, @key, size, owner, turn))
  var reservation = Reservation.new(self, number)
  var offset: Size? = none
  wait_on(turn, timeout, () => {
    match Rings.granted_offset(@address, reservation.ticket) {
      :granted(at) => offset = at
      :waiting(times) => return times
    }

    none
  })

  granted = offset else {
    Rings.leave_line(@address, reservation.ticket)
    reservation.cancel_cleanup()
    fail if tasks.is_canceled() { :canceled } else { :timed_out }
  }

  reservation.begin(granted, size)
  reservation
}
