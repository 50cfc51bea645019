// The state that threads share. Each method here runs under a lock, so a ring's have to be short.

part of commitring

// Rings are dealt out among this many locks, so that they seldom compete for one.
const stripe_count = 64

// Each stripe has a second lock, its *bench*, where writers that have stepped aside wait.
const lock_count = 2 * stripe_count

// An operation's first argument picks its stripe. It's usually a ring's *address*, which is its
// stripe plus `lock_count` times its slot there.
pub locked port Rings = Stripe

// These are only public because the port's operations mention them.
pub type Grant = ledger.Grant
pub type Batch = tape.Batch
pub type ChunkQueue<T> = chunk_queue.ChunkQueue<T>
pub type Span = tape.Span
pub type Tape = tape.Tape

pub port type Stripe {
  slots: List<OpenRing?> = [],
  free_slots: List<Int> = [],
  rings_made: Int = 0,
}
  // Each operation grants all that fits, and leaves no consumer listed as asleep beside a record.
  claim every slot in @slots {
    if slot is some(ring) { ring.is_settled() }
  }
  // A new ring never takes the slot of one that's open.
  claim every j, slot in @free_slots {
    0 <= slot < @slots.size and @slots[slot] is none and every i in 0..j { @free_slots[i] != slot }
  }
  // Only a commit, a read or a drop changes what a ring has to read.
  claim every method except [
    commit,
    commit_large,
    take_batch,
    take_or_linger,
    take_or_sleep,
    discard,
    find,
    ring,
  ] {
    every slot: Int { @unread(slot) == (old self).unread(slot) }
  }
  // A ring only goes toward its end, until it's dropped.
  claim every method except [discard, find, ring] {
    every slot: Int {
      if (old @slots).get(slot) is some(some(before)) {
        @slots.get(slot) is some(some(ring)) and ring.follows(before)
      }
    }
  }
  // Only a close closes a ring, or sets its deadline or moves it.
  claim every method except [close, discard, find, ring] {
    every slot: Int {
      match (old self).stage(slot) {
        some(:closed_until(deadline)) =>
          @stage(slot) == :closed_until(deadline) or @stage(slot) is some(:past_deadline(_))
        some(stage) => identical(@stage(slot), some(stage))
        none => true
      }
    }
  }

// Returns the provider for `Rings`. Provide it once, around the call that starts the threads.
pub fn new_provider() -> List<Stripe> { List.filled_by(lock_count, _ => Stripe {}) }

internal fn Stripe.next_stripe(edit self, _stripe: Int) -> Int {
  @rings_made += 1
  @rings_made % stripe_count
}

// Returns the new ring's address.
internal fn Stripe.open(edit self, stripe: Int, key: tasks.Notify, capacity: Capacity) -> Int {
  slot = @free_slots.pop() else @slots.size
  if slot == @slots.size { @slots.push(none) }
  @slots[slot] = OpenRing {
    key,
    ledger: Ledger.new(capacity),
    tape: Tape.new(capacity),
    linger: Linger.new(capacity),
    sleepers: SortedMap.new(),
  }

  stripe + lock_count * slot
}

// Nobody can be waiting, since they'd be borrowing the Ring.
internal fn Stripe.discard(edit self, address: Int, key: tasks.Notify) {
  claim @keeps_other_rings(old self, address)

  if @find(address, key) is none { return }
  @slots[address / lock_count] = none
  @free_slots.push(address / lock_count)
}

inline fn Stripe.find(self, address: Int, key: tasks.Notify) -> edit OpenRing? {
  edit ring = try try @slots.get(address / lock_count)
  if ring.key == key { ring } else { none }
}

// A panic under the lock would end the whole program. So an operation fails with this, and its
// caller panics.
internal data WrongProvider {}

fn wrong_provider() -> never {
  panic("a Ring is only used under the provider that it was made under")
}

// This is for a Ring's own calls. A reservation can outlive its ring, so its calls use `find`.
inline fn Stripe.ring(self, address: Int, key: tasks.Notify) -> edit OpenRing fails WrongProvider {
  @find(address, key) else fail WrongProvider {}
}
