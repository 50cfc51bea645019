// The state that threads share. Each method here runs under a lock, so a ring's have to be short.

part of commitring

// Rings are dealt out among this many locks, so that they seldom compete for one.
const stripe_count = 64

// Each stripe has a second lock, its *bench*, where writers that have stepped aside wait.
const lock_count = 2 * stripe_count

// An operation's first argument picks its stripe. It's usually a ring's *address*, which is its
// stripe plus `lock_count` times its slot there.
pub locked port Rings = Stripe

// These are only public because the port's operations mention them.
pub type Grant = ledger.Grant
pub type Batch = tape.Batch
pub type ChunkQueue<T> = chunk_queue.ChunkQueue<T>
pub type Span = tape.Span
pub type Tape = tape.Tape

pub port type Stripe {
  slots: List<OpenRing?> = [],
  free_slots: List<Int> = [],
  rings_made: Int = 0,
}
  // Each operation grants all that fits, and leaves no consumer listed as asleep beside a record.
  claim every slot in @slots {
    if slot is some(ring) { ring.is_settled() }
  }
  // A new ring never takes the slot of one that's open.
  claim every j, slot in @free_slots {
    0 <= slot < @slots.size and @slots[slot] is none and every i in 0..j { @free_slots[i] != slot }
  }
  // Only a commit, a read or a drop changes what a ring has to read.
  claim every method except [
    commit,
    commit_large,
    take_batch,
    take_or_linger,
    take_or_sleep,
    discard,
    find,
    ring,
  ] {
    every slot: Int { @unread(slot) == (old self).unread(slot) }
  }
  // A ring only goes toward its end, until it's dropped.
  claim every method except [discard, find, ring] {
    every slot: Int {
      if (old @slots).get(slot) is some(some(before)) {
        @slots.get(slot) is some(some(ring)) and ring.follows(before)
      }
    }
  }
  // Only a close closes a ring, or sets its deadline or moves it.
  claim every method except [close, discard, find, ring] {
    every slot: Int {
      match (old self).stage(slot) {
        some(:closed_until(deadline)) =>
          @stage(slot) == :closed_until(deadline) or @stage(slot) is some(:past_deadline(_))
        some(stage) => identical(@stage(slot), some(stage))
        none => true
      }
    }
  }

spec fn Stripe.unread(self, slot: Int) -> [[u8]] {
  if @slots.get(slot) is some(some(ring)) { ring.unread() } else { [] }
}

// The rings at the other addresses have the same records to read as before.
spec fn Stripe.keeps_other_rings(self, before: Stripe, address: Int) -> Bool {
  every slot: Int {
    slot == address / lock_count or @unread(slot) == before.unread(slot)
  }
}

// A call is rejected exactly if its ring isn't here, and then nothing has changed.
spec fn Stripe.has_checked_provider(
  self,
  before: Stripe,
  address: Int,
  key: tasks.Notify,
  is_rejected: Bool,
) -> Bool {
  is_rejected == (before.find(address, key) is none)
    and (if is_rejected { identical(self, before) })
}

spec fn Stripe.is_open(self, address: Int, ticket: Ticket) -> Bool {
  @find(address, ticket.ring) is some(ring) and ring.ledger.is_open(ticket.number)
}

spec fn Stripe.stage(self, slot: Int) -> Stage? {
  if @slots.get(slot) is some(some(ring)) { ring.stage } else { none }
}

// The call that led here is the one that found that the ring's deadline had passed.
spec fn Stripe.has_met_deadline(self, before: Stripe, address: Int) -> Bool {
  slot = address / lock_count
  before.stage(slot) is some(:closed_until(_)) and @stage(slot) is some(:past_deadline(_))
}

spec fn Stripe.is_drained(self, address: Int) -> Bool {
  @slots.get(address / lock_count) is some(some(ring)) and ring.is_drained()
}

// Nothing has changed, but for what a deadline does.
spec fn Stripe.has_refused(self, before: Stripe, address: Int) -> Bool {
  identical(self, before)
    or (@has_met_deadline(before, address)
      and every slot: Int { @unread(slot) == before.unread(slot) })
}

// The ticket is used up, and its ring has this record to read, in the ticket's turn.
spec fn Stripe.has_committed(
  self,
  before: Stripe,
  address: Int,
  ticket: Ticket,
  record: [u8],
) -> Bool {
  ring = before.find(address, ticket.ring) else return false
  unread = ring.unread()
  ahead = ring.ledger.records_ahead_of(ticket.number)
  0 <= ahead <= unread.size
    and @unread(address / lock_count) == unread[..ahead] + [record] + unread[ahead..]
    and not @is_open(address, ticket)
    and @keeps_other_rings(before, address)
}

// This many of the oldest records keep to both limits, and one more wouldn't or isn't ready. Only a
// record that's alone can be over the byte limit, and no limit stops the first.
spec fn is_fullest_batch(
  count: Int,
  unread: [[u8]],
  ready: Int,
  max_records: Int,
  max_bytes: ByteLimit?,
) -> Bool {
  most = min(max_records, ready)
  limit = max_bytes else return count == most
  0 <= min(1, most) <= count <= most <= unread.size
    and (count == 1 or unread[..count].sum(record => record.size) <= limit)
    and (count == most or unread[..count + 1].sum(record => record.size) > limit)
}

// The batch has the oldest records, as many as were ready up to the limits, and the ring has the
// rest. A deadline makes them all ready.
spec fn Stripe.has_given(
  self,
  before: Stripe,
  address: Int,
  batch: Batch,
  max_records: Int,
  max_bytes: ByteLimit?,
) -> Bool {
  slot = address / lock_count
  ring = (before.slots.get(slot) else none) else return false
  ready = if @has_met_deadline(before, address) {
    ring.unread().size
  } else {
    ring.ledger.ready_count()
  }

  batch.is_whole()
    and batch.records() + @unread(slot) == ring.unread()
    and is_fullest_batch(batch.records().size, ring.unread(), ready, max_records, max_bytes)
    and @keeps_other_rings(before, address)
}

type Stage = open | closed | closed_until(MonotonicTime) | past_deadline(Losses)

// What the deadline ended, and the numbers of the requests that it turned away.
type Losses { cut_off: List<CutOff>, turned_away: Set<Int> }

type OpenRing {
  // This tells a ring from the others that have had its slot.
  key: tasks.Notify,
  ledger: Ledger,
  tape: Tape,
  stage: Stage = :open,
  linger: Linger,
  turns: Turns = Turns.new(),
  // Each request in the ledger's line has a key here, so that a grant wakes only its own writer.
  // Unlike a Map, this gives its memory back as they leave.
  sleepers: SortedMap<Int, tasks.Notify>,
  // This is set while the consumer sleeps, so that a busy consumer costs the writers no wakes.
  reader: tasks.Notify? = none,
  // The reservation that the last report named. Its time is taken here, and not when it's reserved,
  // because reading the clock for each reservation costs about a quarter of the throughput.
  suspect: Suspect? = none,
  large_copies: CopyBudget = CopyBudget.new(),
}
  claim @sleepers.is_valid()
  // Exactly those who are in line can be woken.
  claim every number: Int { @sleepers.has(number) == @ledger.is_waiting(number) }
  // After the deadline, no reservation is open and nobody is in line.
  claim if @stage is :past_deadline(_) { @ledger.has_only_records() }
  // The tape keeps in step with the ledger: it has every unread record, has a place for every
  // reservation, and has no adopted record that a later one could be mistaken for.
  claim every span in @ledger.records() { @tape.has(span) }
  claim @tape.reaches_back_to(@ledger.tail_position())
  claim every start: Int {
    if @tape.has_adopted(start) {
      any span in @ledger.records() { span.start == start }
    }
  }

// The bytes of the records that haven't been read, in the order of their reservations.
spec fn OpenRing.unread(self) -> [[u8]] { @tape.records_at(@ledger.records()) }

// The unread records are those that there were before, with this one in its reservation's turn.
spec fn OpenRing.has_added(self, before: OpenRing, number: Int, record: [u8]) -> Bool {
  unread = before.unread()
  ahead = before.ledger.records_ahead_of(number)
  0 <= ahead <= unread.size and @unread() == unread[..ahead] + [record] + unread[ahead..]
}

// The front of the line doesn't fit, and a consumer that sleeps has nothing to read or to hear.
spec fn OpenRing.is_settled(self) -> Bool {
  not @ledger.can_grant()
    and (@reader is none or not (@ledger.has_ready_record() or @is_finished()))
}

fn OpenRing.is_finished(self) -> Bool { @stage is not :open and @ledger.is_empty() }

// It's closed, and has no record to read, no ticket that could commit and no request to grant.
spec fn OpenRing.is_drained(self) -> Bool {
  @stage is not :open and @unread().size == 0 and @ledger.has_only_records()
}

// It hasn't reopened, or put its deadline back. A deadline that has just passed has listed all that
// was under way, and one that passed earlier has the same list.
spec fn OpenRing.follows(self, before: OpenRing) -> Bool {
  (if before.is_drained() { @is_drained() }) and match (before.stage, @stage) {
    (:past_deadline(_), _) => identical(@stage, before.stage)
    (_, :past_deadline(losses)) => losses.cut_off == before.ledger.under_way()
    (:closed_until(was), _) => @stage is :closed_until(deadline) and deadline <= was
    (:closed, _) => @stage is not :open
    (:open, _) => true
  }
}

data Suspect { number: Int, first_reported: MonotonicTime }

// Returns the provider for `Rings`. Provide it once, around the call that starts the threads.
pub fn new_provider() -> List<Stripe> { List.filled_by(lock_count, _ => Stripe {}) }

// Follows every change that could free space, make a record ready or finish the ring. Granting
// here, and not when a writer wakes, lets the whole line through at once.
inline fn OpenRing.settle(edit self) {
  claim @has_settled(old self)

  if @ledger.line_size() > 0 or @reader is not none { @wake_sleepers() }
}

// It's settled, has the same records, and has the same reservations but for those it has granted.
spec fn OpenRing.has_settled(self, before: OpenRing) -> Bool {
  @is_settled()
    and @key == before.key
    and identical(@stage, before.stage)
    and (if before.ledger.has_only_records() { @ledger.has_only_records() })
    and @unread() == before.unread()
    and every number: Int {
      before.ledger.is_waiting(number) or @ledger.is_open(number) == before.ledger.is_open(number)
    }
}

fn OpenRing.wake_sleepers(edit self) {
  claim @has_settled(old self)

  while @ledger.grant_next() is some(number) {
    // A grant changes no record. The proof is slow to find without this.
    invariant @ledger.records() == (old @ledger).records()
    invariant every other: Int {
      (old @ledger).is_waiting(other)
        or (not @ledger.is_waiting(other)
          and @ledger.is_open(other) == (old @ledger).is_open(other))
    }

    turn = @sleepers.remove(number) else panic("each waiting request has a sleeper")
    turn.wake_all()
  }

  if @reader is some(reader) and (@ledger.has_ready_record() or @is_finished()) {
    reader.wake_all()
    @reader = none
  }
}

// No thread keeps time for a ring. So each operation that the deadline could change begins with
// this, and finds the ring as it would be if the deadline had struck on time. Only a ring that has
// a deadline to come reads the clock.
inline fn OpenRing.catch_up(edit self) {
  if @stage is :closed_until(deadline) and Clock.monotonic() >= deadline { @pass_deadline() }
}

// The line goes along with the reservations, so nobody is granted the space that they leave.
fn OpenRing.pass_deadline(edit self) {
  claim @stage is :past_deadline(losses) and losses.cut_off == (old @ledger).under_way()
  claim @ledger.has_only_records() and @is_settled()
  claim @key == old @key and @unread() == (old self).unread()

  for turn in @sleepers.values() { turn.wake_all() }
  turned_away = Set.of(@sleepers.keys())
  @sleepers.clear()
  @stage = :past_deadline(Losses { cut_off: @ledger.cut_off(), turned_away })
  proof ledger.records_follow_the_tail(@ledger)
  @tape.slide_to(@ledger.tail())
  @settle()
}

fn OpenRing.times(self) -> Times {
  deadline = if @stage is :closed_until(time) { some(time) } else { none }
  Times { now: Clock.monotonic(), deadline }
}

// Says why a request that joined the line is neither waiting nor open.
fn OpenRing.refusal(self, number: Int) -> Refusal {
  if @stage is :past_deadline(losses) and losses.turned_away.has(number) {
    :closed
  } else {
    :expired
  }
}

internal fn Stripe.next_stripe(edit self, _stripe: Int) -> Int {
  @rings_made += 1
  @rings_made % stripe_count
}

// Returns the new ring's address.
internal fn Stripe.open(edit self, stripe: Int, key: tasks.Notify, capacity: Capacity) -> Int {
  slot = @free_slots.pop() else @slots.size
  if slot == @slots.size { @slots.push(none) }
  @slots[slot] = OpenRing {
    key,
    ledger: Ledger.new(capacity),
    tape: Tape.new(capacity),
    linger: Linger.new(capacity),
    sleepers: SortedMap.new(),
  }

  stripe + lock_count * slot
}

// Nobody can be waiting, since they'd be borrowing the Ring.
internal fn Stripe.discard(edit self, address: Int, key: tasks.Notify) {
  claim @keeps_other_rings(old self, address)

  if @find(address, key) is none { return }
  @slots[address / lock_count] = none
  @free_slots.push(address / lock_count)
}

inline fn Stripe.find(self, address: Int, key: tasks.Notify) -> edit OpenRing? {
  edit ring = try try @slots.get(address / lock_count)
  if ring.key == key { ring } else { none }
}

// A panic under the lock would end the whole program. So an operation fails with this, and its
// caller panics.
internal data WrongProvider {}

fn wrong_provider() -> never {
  panic("a Ring is only used under the provider that it was made under")
}

// This is for a Ring's own calls. A reservation can outlive its ring, so its calls use `find`.
inline fn Stripe.ring(self, address: Int, key: tasks.Notify) -> edit OpenRing fails WrongProvider {
  @find(address, key) else fail WrongProvider {}
}

internal fn Stripe.reserve(
  edit self,
  address: Int,
  key: tasks.Notify,
  size: Size,
  owner: Int,
) -> Grant? fails Refusal | WrongProvider {
  claim @has_checked_provider(old self, address, key, fails WrongProvider(_))
  claim fails WrongProvider(_)
    or if (old self).stage(address / lock_count) is some(:open) {
      succeeds
    } else {
      fails :closed and identical(self, old self)
    }

  edit ring = @ring(address, key)
  if ring.stage is not :open { fail :closed }
  ring.ledger.reserve(size, owner)
}

// Returns the request's number, and wakes `turn` once it's granted.
internal fn Stripe.enqueue(
  edit self,
  address: Int,
  key: tasks.Notify,
  size: Size,
  owner: Int,
  turn: tasks.Notify,
) -> Int fails Refusal | WrongProvider uses tasks {
  claim @has_checked_provider(old self, address, key, fails WrongProvider(_))
  claim fails WrongProvider(_)
    or if (old self).stage(address / lock_count) is some(:open) {
      succeeds
    } else {
      fails :closed and identical(self, old self)
    }

  edit ring = @ring(address, key)
  if ring.stage is not :open { fail :closed }
  number = ring.ledger.enqueue(size, owner)
  _ = ring.sleepers.put(number, turn)
  ring.settle()
  number
}

internal type Answer = granted(Size) | waiting(Times)

// Returns the offset that a request was granted, unless it's still waiting.
internal fn Stripe.granted_offset(edit self, address: Int, ticket: Ticket) -> Answer fails Refusal
    uses tasks, Clock {
  claim if @find(address, ticket.ring) is some(ring) {
    if fails {
      not ring.ledger.is_waiting(ticket.number) and not ring.ledger.is_open(ticket.number)
    } else {
      match result {
        :granted(offset) => ring.ledger.is_open_at(ticket.number, offset)
        :waiting(_) => ring.ledger.is_waiting(ticket.number)
      }
    }
  }

  edit ring = @find(address, ticket.ring) else fail :expired
  ring.catch_up()
  if ring.sleepers.has(ticket.number) { return :waiting(ring.times()) }
  :granted(ring.ledger.offset_of(ticket.number) else fail ring.refusal(ticket.number))
}

// Gives up a request whose writer has timed out or been canceled. It fails if the deadline came
// first, so that the writer is told what the list says.
internal fn Stripe.leave_line(edit self, address: Int, ticket: Ticket) fails Refusal
    uses tasks, Clock {
  edit ring = @find(address, ticket.ring) else fail :expired
  ring.catch_up()
  if ring.stage is :past_deadline(_) { fail ring.refusal(ticket.number) }
  ring.give_up(ticket.number)
}

internal fn Stripe.trim(edit self, address: Int, ticket: Ticket, size: Size) fails Refusal
    uses tasks, Clock {
  edit ring = @find(address, ticket.ring) else fail :expired
  ring.catch_up()

  // allow(slow-guard): the loop is a binary search, which the usual lookup skips.
  if not ring.ledger.trim(ticket.number, size) { fail :expired }
  ring.settle()
}

internal fn Stripe.extend(edit self, address: Int, ticket: Ticket, size: Size) fails Refusal
    uses tasks, Clock {
  edit ring = @find(address, ticket.ring) else fail :expired
  ring.catch_up()
  match ring.ledger.extend(ticket.number, size) {
    :grown => {}
    :not_open => fail :expired
    :not_at_head => fail :not_at_head
    :full => fail :full
  }
}

// If the writer should now step aside, this returns how many requests the ring has had.
internal fn Stripe.commit(edit self, address: Int, ticket: Ticket, record: [u8]) -> Int?
    fails Refusal uses tasks, Clock {
  claim succeeds
    == ((old self).is_open(address, ticket) and not @has_met_deadline(old self, address))
  claim if (old self).is_open(address, ticket)
      and (old self).stage(address / lock_count) is some(:closed_until(deadline)) {
    any Clock.monotonic() returned now { succeeds == (now < deadline) }
  }

  claim if succeeds {
    @has_committed(old self, address, ticket, record)
  } else {
    @has_refused(old self, address)
  }

  edit ring = @find(address, ticket.ring) else fail :expired
  ring.catch_up()
  if not ring.commit_copy(ticket.number, record) { fail :expired }
  ring.settle()
  requests = ring.ledger.next_number
  if ring.ledger.line_size() > 0 { return none }
  if ring.turns.should_step_aside(requests != ticket.number + 1, requests) {
    requests
  } else {
    none
  }
}

// This spins with the bench's lock held, so that only one writer spins at a time. The rest soon
// sleep on the lock, and leave their CPUs to the consumer and the writer whose turn it is.
internal fn Stripe.sit_out(edit self, _bench: Int) { pacing.spin(pacing.turn_beats) }

internal fn Stripe.come_back(edit self, address: Int, key: tasks.Notify, left_at: Int) {
  edit ring = @find(address, key) else return
  ring.turns.come_back(left_at, ring.ledger.next_number)
}

internal fn Stripe.commit_large(edit self, address: Int, ticket: Ticket, take record: List<u8>)
    fails Refusal uses tasks, Clock {
  claim succeeds
    == ((old self).is_open(address, ticket) and not @has_met_deadline(old self, address))
  claim if (old self).is_open(address, ticket)
      and (old self).stage(address / lock_count) is some(:closed_until(deadline)) {
    any Clock.monotonic() returned now { succeeds == (now < deadline) }
  }

  claim if succeeds {
    @has_committed(old self, address, ticket, record)
  } else {
    @has_refused(old self, address)
  }

  edit ring = @find(address, ticket.ring) else fail :expired
  ring.catch_up()
  if not ring.commit_large(ticket.number, record) { fail :expired }
  ring.settle()
}

// Returns false if the reservation isn't open.
inline fn OpenRing.commit_copy(edit self, number: Int, record: [u8]) -> Bool {
  claim result == (old @ledger).is_open(number)
  claim if result { @has_added(old self, number, record) } else { identical(self, old self) }

  start = @ledger.commit(number, record.size) else return false
  proof ledger.records_follow_the_tail(@ledger)
  @tape.write(start, record)
  true
}

// Returns false if the reservation isn't open.
fn OpenRing.commit_large(edit self, number: Int, take record: List<u8>) -> Bool {
  claim result == (old @ledger).is_open(number)
  claim if result { @has_added(old self, number, record) } else { identical(self, old self) }

  start = @ledger.commit(number, record.size) else return false
  proof ledger.records_follow_the_tail(@ledger)
  if @large_copies.spend(record.size, @ledger.next_number) {
    @tape.write(start, record)
  } else {
    @tape.adopt(start, record)
  }

  true
}

// Returns false if the reservation isn't open.
fn OpenRing.abandon(edit self, number: Int) -> Bool {
  claim result == (old @ledger).is_open(number) and not @ledger.is_open(number)
  claim if result { not @ledger.is_waiting(number) }
  claim @unread() == (old self).unread()

  was_open = @ledger.abandon(number)
  proof ledger.records_follow_the_tail(@ledger)
  @tape.slide_to(@ledger.tail())
  was_open
}

// Gives up a request, whether or not it has been granted. It's a cleanup, so it's safe to repeat.
internal fn Stripe.abandon(edit self, address: Int, ticket: Ticket) uses tasks, Clock {
  edit ring = @find(address, ticket.ring) else return
  ring.catch_up()
  ring.give_up(ticket.number)
}

inline fn OpenRing.give_up(edit self, number: Int) {
  if @sleepers.remove(number) is not none {
    _ = @ledger.withdraw(number)
  } else {
    _ = @abandon(number)
  }

  @settle()
}

internal fn Stripe.take_batch(
  edit self,
  address: Int,
  key: tasks.Notify,
  max_records: BatchSize,
  max_bytes: ByteLimit?,
) -> Batch fails WrongProvider uses tasks, Clock {
  claim @has_checked_provider(old self, address, key, fails)
  claim if succeeds {
    @has_given(old self, address, result, max_records, max_bytes)
  }

  edit ring = @ring(address, key)
  ring.catch_up()
  ring.take_batch(max_records, max_bytes).frozen_if_large()
}

fn OpenRing.take_batch(edit self, max_records: BatchSize, max_bytes: ByteLimit?) -> Batch {
  claim result.is_whole() and result.records() + @unread() == (old self).unread()
  claim is_fullest_batch(
    result.records().size,
    (old self).unread(),
    (old @ledger).ready_count(),
    max_records,
    max_bytes,
  )
  claim @is_settled() and identical(@stage, old @stage)
  claim if (old @ledger).has_only_records() { @ledger.has_only_records() }

  @linger.end(@ledger.next_number, @ledger.line_size() > 0)
  proof ledger.records_follow_the_tail(@ledger)

  // A record that's over the limit goes alone, or it would hold up the ring for good.
  count = match max_bytes {
    some(limit) => max(@ledger.count_within(max_records, limit), 1)
    none => max_records
  }

  proof tape.sizes_agree(@tape, @ledger.records(), count)
  proof tape.sizes_agree(@tape, @ledger.records(), count + 1)
  spans = @ledger.take_records(count)
  proof ledger.records_follow_the_tail(@ledger)
  batch = @tape.take_batch(spans)
  @tape.slide_to(@ledger.tail())
  if batch is :copied(_) { @end_read() }
  prove every span in @ledger.records() { @tape.keeps(old @tape, span) }
  prove batch.records() + @unread() == (old self).unread()
  @settle()
  batch
}

internal fn Stripe.recycle(edit self, address: Int, key: tasks.Notify, take lent: Tape) {
  edit ring = @find(address, key) else return
  ring.tape.recycle(lent)
  ring.end_read()
}

// Follows each read, once its pages are back.
fn OpenRing.end_read(edit self) {
  if not @ledger.has_ready_record() { @tape.shed_spares(@ledger.capacity) }
}

internal type FirstLook = taken(Batch) | linger(pacing.Beats)

// Takes nothing if the caller should let the batch grow first.
internal fn Stripe.take_or_linger(
  edit self,
  address: Int,
  key: tasks.Notify,
  max_records: BatchSize,
  max_bytes: ByteLimit?,
) -> FirstLook fails WrongProvider uses tasks, Clock {
  claim @has_checked_provider(old self, address, key, fails)
  claim fails or match result {
    :taken(batch) => @has_given(old self, address, batch, max_records, max_bytes)
    :linger(_) => every slot: Int { @unread(slot) == (old self).unread(slot) }
  }

  edit ring = @ring(address, key)
  ring.catch_up()
  if ring.stage is :open and ring.ledger.line_size() == 0 {
    ready = ring.ledger.ready_count()

    // A batch is only worth waiting for if all that's ready fits it with a byte to spare.
    has_room =
      max_bytes is not some(limit) or ring.ledger.count_within(max_records, limit - 1) == ready
    if has_room and ring.linger.begin(ready, max_records, ring.ledger.next_number) is some(beats) {
      return :linger(beats)
    }
  }

  :taken(ring.take_batch(max_records, max_bytes).frozen_if_large())
}

internal type Look = taken(Batch) | finished | sleep(Times)

// If the caller should sleep, `key` is woken when a record is ready, the ring is finished or its
// deadline moves.
internal fn Stripe.take_or_sleep(
  edit self,
  address: Int,
  key: tasks.Notify,
  max_records: BatchSize,
  max_bytes: ByteLimit?,
) -> Look fails WrongProvider uses tasks, Clock {
  claim @has_checked_provider(old self, address, key, fails)
  claim fails or match result {
    :taken(batch) => @has_given(old self, address, batch, max_records, max_bytes)
    :finished | :sleep(_) => every slot: Int { @unread(slot) == (old self).unread(slot) }
  }

  // Whatever its limits, a consumer that waits isn't sent away with nothing.
  claim if succeeds and result is :taken(batch) { batch.records().size > 0 }
  claim if succeeds and result is not :taken(_) { (result is :finished) == @is_drained(address) }

  edit ring = @ring(address, key)
  ring.catch_up()
  if ring.ledger.has_ready_record() {
    return :taken(ring.take_batch(max_records, max_bytes).frozen_if_large())
  }

  if ring.is_finished() { return :finished }
  ring.linger.end(ring.ledger.next_number, ring.ledger.line_size() > 0)
  ring.reader = key
  :sleep(ring.times())
}

internal fn Stripe.blocker(edit self, address: Int, key: tasks.Notify) -> Blocker?
    fails WrongProvider uses tasks, Clock {
  claim @has_checked_provider(old self, address, key, fails)

  edit ring = @ring(address, key)
  ring.catch_up()
  entry = try ring.ledger.blocker()
  now = Clock.monotonic()
  first_reported = match ring.suspect {
    some(suspect) if suspect.number == entry.number => suspect.first_reported
    else => now
  }

  ring.suspect = Suspect { number: entry.number, first_reported }
  Blocker {
    ticket: Ticket { ring: key, number: entry.number },
    owner: entry.owner,
    size: entry.size,
    stuck_for: now - first_reported,
    bytes_behind: ring.ledger.bytes_after(entry),
    writers_waiting: ring.ledger.line_size(),
  }
}

internal fn Stripe.expire(edit self, address: Int, ticket: Ticket) -> Bool fails WrongProvider
    uses tasks, Clock {
  claim @has_checked_provider(old self, address, ticket.ring, fails)
  claim if succeeds {
    result == ((old self).is_open(address, ticket) and not @has_met_deadline(old self, address))
  }

  claim if succeeds and result { not @is_open(address, ticket) }

  edit ring = @ring(address, ticket.ring)
  ring.catch_up()
  was_open = ring.abandon(ticket.number)
  ring.settle()
  was_open
}

internal fn Stripe.close(edit self, address: Int, key: tasks.Notify, grace: Duration?)
    fails WrongProvider uses tasks, Clock {
  claim @has_checked_provider(old self, address, key, fails)
  claim if succeeds {
    @stage(address / lock_count) is some(stage) and stage is not :open
  }

  edit ring = @ring(address, key)
  if ring.stage is :open { ring.stage = :closed }
  if grace is some(period) { ring.bring_deadline_to(Clock.monotonic() + period) }
  ring.catch_up()
  ring.settle()
}

// Does nothing if the deadline is already that early. Otherwise, those who are asleep have to plan
// for it.
fn OpenRing.bring_deadline_to(edit self, deadline: MonotonicTime) {
  if @stage is :past_deadline(_) { return }
  if @stage is :closed_until(current) and current <= deadline { return }
  @stage = :closed_until(deadline)
  for turn in @sleepers.values() { turn.wake_all() }
  @key.wake_all()
}

internal fn Stripe.status(edit self, address: Int, key: tasks.Notify) -> Status fails WrongProvider
    uses tasks, Clock {
  claim @has_checked_provider(old self, address, key, fails)
  claim if succeeds {
    (result is :open) == (@stage(address / lock_count) is some(:open))
  }

  claim if succeeds { (result is :finished) == @is_drained(address) }

  edit ring = @ring(address, key)
  ring.catch_up()
  if ring.stage is :open { :open } else if ring.is_finished() { :finished } else { :closing }
}

internal fn Stripe.cut_off(edit self, address: Int, key: tasks.Notify) -> List<CutOff>
    fails WrongProvider uses tasks, Clock {
  claim @has_checked_provider(old self, address, key, fails)
  claim fails or match @stage(address / lock_count) {
    some(:past_deadline(losses)) => result == losses.cut_off
    else => result.size == 0
  }

  edit ring = @ring(address, key)
  ring.catch_up()
  if ring.stage is :past_deadline(losses) { losses.cut_off } else { [] }
}
