// The state that threads share, and how a call finds its ring there. The operations on a ring are
// in provider/. Each runs under a lock, so it has to be short.

part of commitring

// An operation's first argument picks its lock, by its remainder when divided by `lock_count`.
pub locked port Rings = Stripe

// Rings are dealt out among this many locks, so that they seldom compete for one.
const stripe_count = 64

// Each stripe has a second lock, its *bench*, where writers that have stepped aside wait.
const lock_count = 2 * stripe_count

// Says which stripe has a ring, and in which of its slots.
type Address = Int

inline fn address_of(stripe: Int, slot: Int) -> Address {
  claim if 0 <= stripe < lock_count and slot >= 0 {
    result % lock_count == stripe and slot_of(result) == slot
  }

  stripe + lock_count * slot
}

inline fn slot_of(address: Address) -> Int { address / lock_count }

// The benches follow the stripes in the list of locks, in the same order.
inline fn bench_of(address: Address) -> Int { address + stripe_count }

// These are only public because the port's operations mention them.
pub type Grant = ledger.Grant
pub type Batch = tape.Batch
pub type ChunkQueue<T> = chunk_queue.ChunkQueue<T>
pub type Loan = tape.Loan
pub type Span = tape.Span
pub type Tape = tape.Tape

pub port type Stripe {
  slots: List<RingState?> = [],
  free_slots: List<Int> = [],
  rings_made: Int = 0,
}
  // Each operation grants all that fits, and leaves no consumer listed as asleep beside a record.
  claim every slot in @slots {
    if slot is some(ring) { ring.is_settled() }
  }
  // A new ring never takes a slot that's in use.
  claim every j, slot in @free_slots {
    0 <= slot < @slots.size and @slots[slot] is none and every i in 0..j { @free_slots[i] != slot }
  }
  // Only a commit, a read or a drop changes what a ring has to read.
  claim every method except [
    commit,
    commit_large,
    take_batch,
    take_or_linger,
    take_or_sleep,
    discard,
    find,
    ring,
  ] {
    every slot: Int { @unread(slot) == (old self).unread(slot) }
  }
  // A ring only goes toward its end, until it's dropped.
  claim every method except [discard, find, ring] {
    every slot: Int {
      if (old @slots).get(slot) is some(some(before)) {
        @slots.get(slot) is some(some(ring)) and ring.follows(before)
      }
    }
  }
  // Only a close closes a ring, or sets its deadline or moves it.
  claim every method except [close, discard, find, ring] {
    every slot: Int {
      match (old self).stage(slot) {
        some(:closed_until(deadline)) =>
          @stage(slot) == :closed_until(deadline) or @stage(slot) is some(:past_deadline(_))
        some(stage) => identical(@stage(slot), some(stage))
        none => true
      }
    }
  }

// Returns the provider for `Rings`. Provide it once, around the call that starts the threads.
pub fn new_provider() -> List<Stripe> { List.filled_by(lock_count, _ => Stripe {}) }

internal fn Stripe.next_stripe(edit self, _stripe: Int) -> Int {
  @rings_made += 1
  @rings_made % stripe_count
}

internal fn Stripe.add_ring(
  edit self,
  stripe: Int,
  key: tasks.Notify,
  capacity: Capacity,
) -> Address {
  slot = @free_slots.pop() else @slots.size
  if slot == @slots.size { @slots.push(none) }
  @slots[slot] = RingState {
    key,
    ledger: Ledger.new(capacity),
    tape: Tape.new(capacity),
    linger: Linger.new(capacity),
    sleepers: SortedMap.new(),
  }

  address_of(stripe, slot)
}

// Nobody can be waiting, since they'd be borrowing the Ring.
internal fn Stripe.discard(edit self, address: Address, key: tasks.Notify) {
  claim @keeps_other_rings(old self, address)

  if @find(address, key) is none { return }
  @slots[slot_of(address)] = none
  @free_slots.push(slot_of(address))
}

inline fn Stripe.find(self, address: Address, key: tasks.Notify) -> edit RingState? {
  edit ring = try try @slots.get(slot_of(address))
  if ring.key == key { ring } else { none }
}

// A panic under the lock would end the whole program. So an operation fails with this instead.
internal data WrongProvider {}

// Calls an operation, and panics if it says that its ring isn't there. By then the lock has been
// released, so only the caller's task is stopped.
inline fn require_provider<R: Owned, E>(operation: fn() -> R fails WrongProvider | E) -> R fails E {
  operation() catch WrongProvider(_) {
    panic("a Ring is only used under the provider that it was made under")
  }
}

// This is for a Ring's own calls. A reservation can outlive its ring, so its calls use `find`.
inline fn Stripe.ring(self, address: Address, key: tasks.Notify) -> edit RingState
    fails WrongProvider {
  @find(address, key) else fail WrongProvider {}
}
