// One ring's state behind the lock, and the steps that the port's operations are made of.

part of commitring

// A ring has one of these from when it's made until it's dropped, whether or not it's closed.
type RingState {
  // This tells a ring from the others that have had its slot.
  key: tasks.Notify,
  ledger: Ledger,
  tape: Tape,
  stage: Stage = :open,
  linger: Linger,
  turns: Turns = Turns.new(),
  // Each request in the ledger's line has a key here, so that a grant wakes only its own writer.
  // Unlike a Map, this gives its memory back as they leave.
  sleepers: SortedMap<Int, tasks.Notify>,
  // This is set while the consumer sleeps, so that a busy consumer costs the writers no wakes.
  reader: tasks.Notify? = none,
  // The reservation that the last report named. Its time is taken here, and not when it's reserved,
  // because reading the clock for each reservation costs about a quarter of the throughput.
  suspect: Suspect? = none,
  large_copies: CopyBudget = CopyBudget.new(),
}
  claim @sleepers.is_valid()
  // Exactly those who are in line can be woken.
  claim every number: Int { @sleepers.has(number) == @ledger.is_waiting(number) }
  // After the deadline, no reservation is open and nobody is in line.
  claim if @stage is :past_deadline(_) { @ledger.has_only_records() }
  // The tape keeps in step with the ledger: it has every unread record, has a place for every
  // reservation, and has no adopted record that a later one could be mistaken for.
  claim every span in @ledger.records() { @tape.has(span) }
  claim @tape.reaches_back_to(@ledger.tail_position())
  claim every start: Int {
    if @tape.has_adopted(start) {
      any span in @ledger.records() { span.start == start }
    }
  }

type Stage = open | closed | closed_until(MonotonicTime) | past_deadline(Losses)

// What the deadline ended, and the numbers of the requests that it turned away.
type Losses { cut_off: List<CutOff>, turned_away: Set<Int> }

data Suspect { number: Int, first_reported: MonotonicTime }

fn RingState.is_finished(self) -> Bool { @stage is not :open and @ledger.is_empty() }

// Follows every change that could free space, make a record ready or finish the ring. Granting
// here, and not when a writer wakes, lets the whole line through at once.
inline fn RingState.settle(edit self) {
  claim @has_settled(old self)

  if @ledger.line_size() > 0 or @reader is not none { @wake_sleepers() }
}

fn RingState.wake_sleepers(edit self) {
  claim @has_settled(old self)

  while @ledger.grant_next() is some(number) {
    // A grant changes no record. The proof is slow to find without this.
    invariant @ledger.records() == (old @ledger).records()
    invariant every other: Int {
      (old @ledger).is_waiting(other)
        or (not @ledger.is_waiting(other)
          and @ledger.is_open(other) == (old @ledger).is_open(other))
    }

    turn = @sleepers.remove(number) else panic("each waiting request has a sleeper")
    turn.wake_all()
  }

  if @reader is some(reader) and (@ledger.has_ready_record() or @is_finished()) {
    reader.wake_all()
    @reader = none
  }
}

// No thread keeps time for a ring. So each operation that the deadline could change begins with
// this, and finds the ring as it would be if the deadline had struck on time. Only a ring that has
// a deadline to come reads the clock.
inline fn RingState.catch_up(edit self) {
  if @stage is :closed_until(deadline) and Clock.monotonic() >= deadline { @pass_deadline() }
}

// The line goes along with the reservations, so nobody is granted the space that they leave.
fn RingState.pass_deadline(edit self) {
  claim @stage is :past_deadline(losses) and losses.cut_off == (old @ledger).under_way()
  claim @ledger.has_only_records() and @is_settled()
  claim @key == old @key and @unread() == (old self).unread()

  for turn in @sleepers.values() { turn.wake_all() }
  turned_away = Set.of(@sleepers.keys())
  @sleepers.clear()
  @stage = :past_deadline(Losses { cut_off: @ledger.cut_off(), turned_away })
  proof ledger.records_follow_the_tail(@ledger)
  @tape.slide_to(@ledger.tail())
  @settle()
}

// Does nothing if the deadline is already that early. Otherwise, those who are asleep have to plan
// for it.
fn RingState.bring_deadline_to(edit self, deadline: MonotonicTime) {
  if @stage is :past_deadline(_) { return }
  if @stage is :closed_until(current) and current <= deadline { return }
  @stage = :closed_until(deadline)
  for turn in @sleepers.values() { turn.wake_all() }
  @key.wake_all()
}

fn RingState.times(self) -> Times {
  deadline = if @stage is :closed_until(time) { some(time) } else { none }
  Times { now: Clock.monotonic(), deadline }
}

// Says why a request that joined the line is neither waiting nor open.
fn RingState.refusal(self, number: Int) -> Refusal {
  if @stage is :past_deadline(losses) and losses.turned_away.has(number) {
    :closed
  } else {
    :expired
  }
}

// Returns false if the reservation isn't open.
inline fn RingState.commit_copy(edit self, number: Int, record: [u8]) -> Bool {
  claim result == (old @ledger).is_open(number)
  claim if result { @has_added(old self, number, record) } else { identical(self, old self) }

  start = @ledger.commit(number, record.size) else return false
  proof ledger.records_follow_the_tail(@ledger)
  @tape.write(start, record)
  true
}

// Returns false if the reservation isn't open.
fn RingState.commit_large(edit self, number: Int, take record: List<u8>) -> Bool {
  claim result == (old @ledger).is_open(number)
  claim if result { @has_added(old self, number, record) } else { identical(self, old self) }

  start = @ledger.commit(number, record.size) else return false
  proof ledger.records_follow_the_tail(@ledger)
  if @large_copies.spend(record.size, @ledger.next_number) {
    @tape.write(start, record)
  } else {
    @tape.adopt(start, record)
  }

  true
}

// Returns false if the reservation isn't open.
fn RingState.abandon(edit self, number: Int) -> Bool {
  claim result == (old @ledger).is_open(number) and not @ledger.is_open(number)
  claim if result { not @ledger.is_waiting(number) }
  claim @unread() == (old self).unread()

  was_open = @ledger.abandon(number)
  proof ledger.records_follow_the_tail(@ledger)
  @tape.slide_to(@ledger.tail())
  was_open
}

inline fn RingState.give_up(edit self, number: Int) {
  if @sleepers.remove(number) is not none {
    _ = @ledger.withdraw(number)
  } else {
    _ = @abandon(number)
  }

  @settle()
}

// Returns the oldest ready records, in a form that's safe to hand to any task.
inline fn RingState.take_batch(edit self, max_records: BatchSize, max_bytes: ByteLimit?) -> Batch {
  @remove_batch(max_records, max_bytes).frozen_if_large()
}

// This is apart from the freezing so that a test can limit its memory. Freezing would copy there.
fn RingState.remove_batch(edit self, max_records: BatchSize, max_bytes: ByteLimit?) -> Batch {
  claim result.is_whole() and result.records() + @unread() == (old self).unread()
  claim is_fullest_batch(
    result.records().size,
    (old self).unread(),
    (old @ledger).ready_count(),
    max_records,
    max_bytes,
  )
  claim @is_settled() and identical(@stage, old @stage)
  claim if (old @ledger).has_only_records() { @ledger.has_only_records() }

  @linger.end(@ledger.next_number, @ledger.line_size() > 0)
  proof ledger.records_follow_the_tail(@ledger)

  // A record that's over the limit goes alone, or it would hold up the ring for good.
  count = match max_bytes {
    some(limit) => max(@ledger.count_within(max_records, limit), 1)
    none => max_records
  }

  proof tape.sizes_agree(@tape, @ledger.records(), count)
  proof tape.sizes_agree(@tape, @ledger.records(), count + 1)
  spans = @ledger.take_spans(count)
  proof ledger.records_follow_the_tail(@ledger)
  batch = @tape.take_batch(spans, @ledger.tail())

  // A copied batch has no pages to give back. Ending its read here saves it a second call, where
  // any other read ends in `Stripe.recycle`.
  if batch is :copied(_) { @end_read() }
  prove every span in @ledger.records() { @tape.keeps(old @tape, span) }
  prove batch.records() + @unread() == (old self).unread()
  @settle()
  batch
}

// Frees what a burst has left over. It has to come after a read's pages are back, to count them.
fn RingState.end_read(edit self) {
  if not @ledger.has_ready_record() { @tape.shed_spares(@ledger.capacity) }
}
