// The ring's bookkeeping, as a plain value that knows nothing of threads, clocks or records' bytes.
//
// A *position* counts bytes along an endless tape. The ring is the part of that tape that starts at
// the *tail* and has the ring's capacity. Records are read at the tail, and reserved at the *head*.

import ./chunk_queue { ChunkQueue }
import ./line { Line, Request }
import ./tape { Span, are_in_order, total_size }

part proofs/ledger

pub type Capacity = Size where it >= 1

// Requests are numbered in the order that they're made, and no number is used twice.
pub type Number = Int

pub type State = open | committed | abandoned

pub data Entry { number: Number, owner: Int, start: Int, size: Size, state: State }

// What a writer is told about its reservation. The offset is from the beginning of the ring.
pub data Grant { number: Number, offset: Size }

pub type Fate = expired | turned_away

// A reservation or a request that a deadline ended, and the size that it had then.
pub data CutOff { owner: Int, size: Size, fate: Fate }

// Padding is an abandoned entry, or a gap between two records or entries.
pub type Ledger {
  pub readonly capacity: Capacity,
  // The unread records that come before the oldest open reservation. They're kept apart from the
  // entries so that a read takes them a chunk at a time.
  ready: ChunkQueue<Span>,
  // Everything from the oldest open reservation to the head.
  entries: ChunkQueue<Entry>,
  line: Line,
  pub readonly next_number: Number = 0,
}
  claim is_laid_out(@ready.items(), @entries.items())
  claim is_within_a_lap(@ready.items(), @entries.items(), @capacity)
  claim is_tidy(@entries.items())
  // Nobody has been overtaken: whoever has space asked before all who are still waiting.
  claim is_in_order(@entries.items(), @line.items(), @next_number)
  // While anyone is waiting, only a grant to the front of the line takes free space.
  claim every pub method except [grant_next] {
    if (old self).line_size() > 0 { @free_space() >= (old self).free_space() }
  }
  // Nobody loses their place in line, until everyone is cut off.
  claim every pub method except [enqueue, grant_next, withdraw, cut_off] {
    @line.items() == old @line.items()
  }
  // A number that has been committed or given up is never good again.
  claim every pub method {
    @next_number >= old @next_number and every number: Int {
      if number < old @next_number and not (old self).is_live(number) { not @is_live(number) }
    }
  }
  // A reservation stays open, in its place and at its size, until a call names it or everyone is
  // cut off. Each of the first four claims that it leaves the others alone.
  claim every pub method except [trim, extend, commit, abandon, cut_off] {
    every entry in old @entries.items() {
      if entry.state is :open { @entries.items().has(entry) }
    }
  }
  // Only a commit adds a record, and only a read removes one.
  claim every pub method except [commit, take_spans] { @records() == (old self).records() }
  // The tail only moves when the oldest reservation or record goes.
  claim every pub method except [abandon, cut_off, take_spans] {
    @tail_position() == (old self).tail_position()
  }

spec fn records_in(entries: [Entry]) -> [Span] {
  entries.filter_map(entry => if entry.state is :committed { entry.span() } else { none })
}

// The records that haven't been read, in order.
pub spec fn Ledger.records(self) -> [Span] { @ready.items() + records_in(@entries.items()) }

// Counts the unread records that were reserved before this open reservation.
pub spec fn Ledger.records_ahead_of(self, number: Int) -> Int {
  @ready.size + @entries.items().count(entry => entry.state is :committed and entry.number < number)
}

// No unread record overlaps another, or lies before the tail.
pub proof fn records_follow_the_tail(ledger: Ledger) {
  claim are_in_order(ledger.records())
  claim every span in ledger.records() { span.start >= ledger.tail_position() }

  records_are_laid_out(ledger.entries.items())
}

spec fn end_of(start: Int, size: Int) -> Int { start + max(size, 1) }

// The ready records and then the entries follow one another without overlapping.
spec fn is_laid_out(ready: [Span], entries: [Entry]) -> Bool {
  (every j in 0..ready.size {
    0 <= ready[j].start
      and every i in 0..j { end_of(ready[i].start, ready[i].size) <= ready[j].start }
  })
    and every j in 0..entries.size {
      0 <= entries[j].start
        and (every i in 0..ready.size { end_of(ready[i].start, ready[i].size) <= entries[j].start })
        and every i in 0..j {
          end_of(entries[i].start, entries[i].size) <= entries[j].start
        }
    }
}

// The newest of them ends within one lap of the ring from the oldest.
spec fn is_within_a_lap(ready: [Span], entries: [Entry], capacity: Int) -> Bool {
  if ready.size == 0 and entries.size == 0 { return true }
  oldest = if ready.size > 0 { ready[0] } else { entries[0].span() }
  newest = if entries.size > 0 { entries[entries.size - 1].span() } else { ready[ready.size - 1] }
  end_of(newest.start, newest.size) <= oldest.start + capacity
}

// No record that could be read is left among the entries, and no padding is kept at either end.
spec fn is_tidy(entries: [Entry]) -> Bool {
  entries.size == 0
    or (entries[0].state is :open and entries[entries.size - 1].state is not :abandoned)
}

// Numbers rise through the entries and then through the line, and stay below the next one.
spec fn is_in_order(entries: [Entry], line: [Request], next_number: Int) -> Bool {
  (every j in 0..entries.size {
    entries[j].number < next_number and every i in 0..j { entries[i].number < entries[j].number }
  })
    and every j in 0..line.size {
      line[j].number < next_number
        and (every i in 0..j { line[i].number < line[j].number })
        and every i in 0..entries.size { entries[i].number < line[j].number }
    }
}

pub fn Ledger.new(capacity: Capacity) -> Ledger {
  Ledger { capacity, ready: ChunkQueue.new(), entries: ChunkQueue.new(), line: Line.new() }
}

// An empty record takes one byte, or the ring could hold any number of them.
fn footprint(size: Size) -> Size { max(size, 1) }

fn Entry.end(self) -> Int { @start + footprint(@size) }

fn Entry.span(self) -> Span {
  claim result.start == @start and result.size == @size

  Span { start: @start, size: @size }
}

// Where the newest reservation or record ends. An empty ring starts over at position 0.
spec fn Ledger.head_position(self) -> Int {
  if @entries.items().last() is some(entry) { return end_of(entry.start, entry.size) }
  if @ready.items().last() is some(span) { end_of(span.start, span.size) } else { 0 }
}

// Where the oldest reservation or unread record starts.
pub spec fn Ledger.tail_position(self) -> Int {
  if @ready.size > 0 { return @ready.items()[0].start }
  if @entries.size > 0 { @entries.items()[0].start } else { 0 }
}

spec fn Ledger.free_space(self) -> Int { @capacity - (@head_position() - @tail_position()) }

inline fn Ledger.head(self) -> Int {
  claim result == @head_position()

  if @entries.last() is some(entry) { return entry.end() }
  if @ready.last() is some(span) { span.start + footprint(span.size) } else { 0 }
}

pub inline fn Ledger.tail(self) -> Int {
  claim result == @tail_position()

  if @ready.first() is some(span) { return span.start }
  if @entries.first() is some(entry) { entry.start } else { 0 }
}

pub inline fn Ledger.free_bytes(self) -> Int {
  claim result == @free_space()
  claim 0 <= result <= @capacity
  claim (result == @capacity) == (@entries.size == 0 and @ready.size == 0)

  @capacity - (@head() - @tail())
}

pub fn Ledger.ready_count(self) -> Int { @ready.size }

pub fn Ledger.line_size(self) -> Size { @line.size() }

// Whether it has no reservation, no unread record and nobody in line.
pub fn Ledger.is_empty(self) -> Bool {
  @entries.size == 0 and @ready.size == 0 and @line.is_empty()
}

pub spec fn Ledger.is_waiting(self, number: Int) -> Bool {
  any request in @line.items() { request.number == number }
}

// Whether the request at the front of the line fits.
pub spec fn Ledger.can_grant(self) -> Bool {
  @line.size() > 0 and max(@line.items()[0].size, 1) <= @free_space()
}

// Reserves space at the head. Returns none if there isn't enough, or if anyone is waiting.
pub inline fn Ledger.reserve(edit self, size: Size, owner: Int) -> Grant? {
  claim (result is not none)
    == ((old self).line_size() == 0 and max(size, 1) <= (old self).free_space())
  claim match result {
    some(grant) => grant.number == old @next_number
      and grant.offset == (old self).head_position() % @capacity
      and @has_placed(old self, grant.number, owner, size)
    none => identical(self, old self)
  }

  if not @line.is_empty() or footprint(size) > @free_bytes() { return none }
  number = @next_number
  start = @head()
  @next_number += 1
  @entries.push_back(Entry { number, owner, start, size, state: :open })
  Grant { number, offset: start % @capacity }
}

// The entries are as they were before, with a new open one at the head.
spec fn Ledger.has_placed(self, before: Ledger, number: Int, owner: Int, size: Int) -> Bool {
  count = before.entries.size
  @entries.size == count + 1 and @entries.items()[..count] == before.entries.items() and {
    entry = @entries.items()[count]
    entry.number == number
      and entry.owner == owner
      and entry.size == size
      and entry.start == before.head_position()
      and entry.state is :open
  }
}

// Puts a request at the back of the line, and returns the number that its reservation will have.
pub fn Ledger.enqueue(edit self, size: Size, owner: Int) -> Number {
  require size <= @capacity  // Or it would hold up the line forever.
  claim result == old @next_number
  claim @line.items() == old @line.items() + [Request { number: result, owner, size }]

  number = @next_number
  @next_number += 1
  @line.push_back(Request { number, owner, size })
  number
}

// Reserves space for the request at the front of the line, if it fits, and returns its number.
pub fn Ledger.grant_next(edit self) -> Number? {
  spec line = old @line.items()
  claim (result is not none) == (old self).can_grant()
  claim match result {
    some(number) => number == line[0].number
      and @line.items() == line[1..]
      and @has_placed(old self, number, line[0].owner, line[0].size)
    none => identical(self, old self)
  }

  Request { number, owner, size } = try @line.first()
  if footprint(size) > @free_bytes() { return none }
  start = @head()
  @line.pop_front()
  @entries.push_back(Entry { number, owner, start, size, state: :open })
  number
}

// Takes a request out of the line. Returns false if it isn't there.
pub fn Ledger.withdraw(edit self, number: Number) -> Bool {
  spec line = old @line.items()
  claim match line.find_where(request => request.number == number) {
    some(index) => result and @line.items() == line.without(index)
    none => not result and @line.items() == line
  }

  @line.remove(number)
}

spec fn Entry.is_open_as(self, number: Int) -> Bool { @number == number and @state is :open }

pub spec fn Ledger.is_open(self, number: Int) -> Bool {
  any entry in @entries.items() { entry.is_open_as(number) }
}

spec fn Ledger.is_live(self, number: Int) -> Bool { @is_open(number) or @is_waiting(number) }

// Each reservation that was open before, apart from this one, is still open and hasn't changed.
spec fn Ledger.keeps_others(self, before: Ledger, number: Int) -> Bool {
  every entry in before.entries.items() {
    if entry.state is :open and entry.number != number { @entries.items().has(entry) }
  }
}

pub spec fn Ledger.is_open_at(self, number: Int, offset: Int) -> Bool {
  any entry in @entries.items() {
    entry.is_open_as(number) and entry.start % @capacity == offset
  }
}

// Returns the offset of a reservation that's still open.
pub fn Ledger.offset_of(self, number: Number) -> Size? {
  claim match result {
    some(offset) => @is_open_at(number, offset)
    none => not @is_open(number)
  }

  @entries.at(try @find_open(number)).start % @capacity
}

// Returns the index of a reservation that's still open.
fn Ledger.find_open(self, number: Number) -> Int? {
  claim match result {
    some(index) => 0 <= index < @entries.size
      and @entries.items()[index].number == number
      and @entries.items()[index].state is :open
    none => not @is_open(number)
  }

  var low = 0, high = @entries.size
  if @entries.last() is some(last) {
    // Numbers rise by at least one for each entry, and usually by exactly one. So this is the
    // earliest that it can be, and usually where it is.
    low = max(high - 1 - max(last.number - number, 0), 0)
    if low > 0 {
      proof numbers_rise(@entries.items(), low - 1, high - 1)
    }

    if @entries.at(low).number == number { high = low }
  }

  while low < high {
    invariant every i in 0..low { @entries.items()[i].number < number }
    invariant every i in high..@entries.size { @entries.items()[i].number >= number }

    middle = low + (high - low) / 2
    if @entries.at(middle).number < number { low = middle + 1 } else { high = middle }
  }

  entry = try @entries.get(low)
  if entry.number == number and entry.state is :open { low } else { none }
}

// Whether a reservation has at least `size` bytes. This is true of one that isn't open.
fn Ledger.holds_at_least(self, number: Number, size: Size) -> Bool {
  index = @find_open(number) else return true
  size <= @entries.at(index).size
}

// Shrinks a reservation to `size` bytes. Returns false if it isn't open.
pub fn Ledger.trim(edit self, number: Number, size: Size) -> Bool {
  spec before = old @entries.items()
  require @holds_at_least(number, size)
  claim result == (old self).is_open(number)
  claim result or identical(self, old self)
  claim @keeps_others(old self, number)

  // It stays where it is, and what it gives back is only free if it's at the head.
  claim every i in 0..before.size {
    if before[i].is_open_as(number) {
      freed = if i == before.size - 1 { max(before[i].size, 1) - max(size, 1) } else { 0 }
      @entries.items() == before.with_item_at(i, Entry { ..before[i], size })
        and @free_space() == (old self).free_space() + freed
    }
  }

  index = @find_open(number) else return false
  @entries.set(index, Entry { ..@entries.at(index), size })
  true
}

pub type Growth = grown | not_open | not_at_head | full

// Grows a reservation to `size` bytes, into the free space at the head, or else into the padding
// that follows it. While anyone is waiting, the free space is theirs.
pub fn Ledger.extend(edit self, number: Number, size: Size) -> Growth {
  spec before = old @entries.items()
  spec free = (old self).free_space()
  claim (result is :not_open) == not (old self).is_open(number)
  claim result is :grown or identical(self, old self)
  claim @keeps_others(old self, number)

  // It stays where it is, and only takes free space if it's at the head.
  claim every i in 0..before.size {
    if before[i].is_open_as(number) and result is :grown {
      used = if i == before.size - 1 { max(size, 1) - max(before[i].size, 1) } else { 0 }
      @entries.items().get(i) == Entry { ..before[i], size } and @free_space() == free - used
    }
  }

  // It's only refused for the space that it lacks.
  claim every i in 0..before.size {
    if before[i].is_open_as(number) {
      extra = max(size, 1) - max(before[i].size, 1)
      spare = if (old self).line_size() == 0 { free } else { 0 }
      (result is :full) == (i == before.size - 1 and extra > spare)
        and (result is :not_at_head) == any j in i + 1..before.size {
          before[j].state is not :abandoned and before[j].start < end_of(before[i].start, size)
        }
    }
  }

  index = @find_open(number) else return :not_open
  if size < @entries.at(index).size { panic("an extension doesn't shrink a reservation") }
  end = @entries.at(index).start + footprint(size)
  next = index + 1
  if next == @entries.size {
    extra = end - @head()
    if extra > @free_bytes() or (extra > 0 and not @line.is_empty()) { return :full }
  }

  var following = next
  while following < @entries.size and @entries.at(following).state is :abandoned {
    invariant every i in next..following { @entries.items()[i].state is :abandoned }

    following += 1
  }

  if following < @entries.size and @entries.at(following).start < end { return :not_at_head }

  // A gap is padding too. All of them go at once, so the next extension has none to move.
  remove_abandoned(edit @entries, next, following)
  spec cleared = @entries.items()
  @entries.set(index, Entry { ..@entries.at(index), size })
  proof change_keeps_records(cleared, index, @entries.items()[index])
  :grown
}

fn remove_abandoned(edit entries: ChunkQueue<Entry>, from: Int, to: Int) {
  require 0 <= from <= to <= entries.size
  proved require every i in from..to { entries.items()[i].state is :abandoned }
  claim records_in(entries.items()) == records_in(old entries.items())
  claim entries.items() == (old entries.items())[..from] + (old entries.items())[to..]

  proof removal_keeps_records(entries.items(), from, to)
  entries.remove_range(from, to)
}

// Makes a record of a reservation's first `size` bytes, and returns where it starts. Returns none
// if the reservation isn't open.
pub inline fn Ledger.commit(edit self, number: Number, size: Size) -> Int? {
  spec before = old @entries.items()
  claim (result is not none) == (old self).is_open(number) and not @is_open(number)
  claim result is not none or identical(self, old self)
  claim @keeps_others(old self, number)
  claim every i in 0..before.size {
    if before[i].is_open_as(number) {
      changed = Entry { ..before[i], size, state: :committed }
      result == before[i].start and @has_advanced(old self, before.with_item_at(i, changed))
    }
  }

  claim if result is some(start) { @has_inserted(old self, number, Span { start, size }) }

  // A writer that has the ring to itself always holds the only entry.
  if @entries.size != 1 or @entries.at(0).number != number {
    return @commit_among_others(number, size)
  }

  start = @entries.at(0).start
  if size > @entries.at(0).size { panic("a commit doesn't extend a reservation") }
  @entries.pop_front()
  @ready.push_back(Span { start, size })
  start
}

fn Ledger.commit_among_others(edit self, number: Number, size: Size) -> Int? {
  index = try @find_open(number)
  entry = @entries.at(index)
  if size > entry.size { panic("a commit doesn't extend a reservation") }
  @entries.set(index, Entry { ..entry, size, state: :committed })
  advance(edit @entries, edit @ready)
  proof commit_inserts_record(old self, self, index, size)
  entry.start
}

// The records are those that there were before, with this one in its reservation's turn.
pub spec fn Ledger.has_inserted(self, before: Ledger, number: Int, span: Span) -> Bool {
  records = before.records()
  ahead = before.records_ahead_of(number)
  0 <= ahead <= records.size and @records() == records[..ahead] + [span] + records[ahead..]
}

// These entries are all here and in order, but the records at their front have become ready.
spec fn Ledger.has_advanced(self, before: Ledger, entries: [Entry]) -> Bool {
  passed = entries.size - @entries.size
  0 <= passed
    and @entries.items() == entries[passed..]
    and (every i in 0..passed { entries[i].state is not :open })
    and @ready.items() == before.ready.items() + records_in(entries[..passed])
}

// Gives up a reservation. Returns false if it isn't open.
pub fn Ledger.abandon(edit self, number: Number) -> Bool {
  claim result == (old self).is_open(number) and not @is_open(number)
  claim if result { not @is_live(number) } else { identical(self, old self) }
  claim @records().size == 0 or @tail_position() >= (old self).tail_position()
  claim @keeps_others(old self, number)

  index = @find_open(number) else return false
  @entries.set(index, Entry { ..@entries.at(index), state: :abandoned })
  proof change_keeps_records(old @entries.items(), index, @entries.items()[index])
  reclaim_padding(edit @entries)
  spec before = @entries.items()
  advance(edit @entries, edit @ready)
  proof split_keeps_records(before, before.size - @entries.size)
  true
}

// The open reservations and then the line, which is the order that they were asked for in.
pub spec fn Ledger.under_way(self) -> [CutOff] {
  open_in(@entries.items()) + @line.items()
    .map(request => CutOff { owner: request.owner, size: request.size, fate: :turned_away })
}

spec fn open_in(entries: [Entry]) -> [CutOff] {
  entries
    .filter(entry => entry.state is :open)
    .map(entry => CutOff { owner: entry.owner, size: entry.size, fate: :expired })
}

// No reservation is open, nobody is in line, and every record is ready.
pub spec fn Ledger.has_only_records(self) -> Bool { @entries.size == 0 and @line.size() == 0 }

// Ends every open reservation and every request in line, and lists them. The records all stay.
pub fn Ledger.cut_off(edit self) -> List<CutOff> {
  claim result == (old self).under_way()
  claim @has_only_records()
  claim @records().size == 0 or @tail_position() >= (old self).tail_position()

  expired = expire_all(edit @entries)
  turned_away = @line.take_all()
    .map(request => CutOff { owner: request.owner, size: request.size, fate: :turned_away })
  advance(edit @entries, edit @ready)
  expired + turned_away
}

// Abandons the open reservations, and lists them.
fn expire_all(edit entries: ChunkQueue<Entry>) -> List<CutOff> {
  spec before = old entries.items()
  claim result == open_in(before)
  claim records_in(entries.items()) == records_in(before)
  claim entries.size == before.size and every i in 0..before.size {
    entries.items()[i].state is not :open and entries.items()[i].span() == before[i].span()
  }

  var expired = List<CutOff>()
  for index in 0..entries.size {
    // The list has each open reservation that the loop has passed.
    invariant expired == open_in(before[..index])

    // Abandoning a reservation changes no record.
    invariant records_in(entries.items()) == records_in(before)
    invariant entries.size == before.size and entries.items()[index..] == before[index..]

    entry = entries.at(index)
    if entry.state is not :open { continue }
    expired.push(CutOff { owner: entry.owner, size: entry.size, fate: :expired })
    proof change_keeps_records(entries.items(), index, Entry { ..entry, state: :abandoned })
    entries.set(index, Entry { ..entry, state: :abandoned })
  }

  expired
}

fn reclaim_padding(edit entries: ChunkQueue<Entry>) {
  spec before = old entries.items()
  claim entries.size <= before.size and entries.items() == before[..entries.size]
  claim every i in entries.size..before.size { before[i].state is :abandoned }
  claim entries.size == 0 or before[entries.size - 1].state is not :abandoned
  claim records_in(entries.items()) == records_in(before)

  while entries.last() is some(entry) and entry.state is :abandoned { entries.pop_back() }
}

spec fn lies_among(span: Span, entries: [Entry]) -> Bool {
  entries.size > 0
    and entries[0].start <= span.start
    and end_of(span.start, span.size)
      <= end_of(entries[entries.size - 1].start, entries[entries.size - 1].size)
}

// Makes the records before the oldest open reservation ready, and skips the padding among them.
fn advance(edit entries: ChunkQueue<Entry>, edit ready: ChunkQueue<Span>) {
  spec before = old entries.items()
  proved require is_laid_out(ready.items(), entries.items())
  claim is_laid_out(ready.items(), entries.items())
  claim every i in old ready.size..ready.size { lies_among(ready.items()[i], before) }
  claim entries.size <= before.size and entries.items() == before[before.size - entries.size..]
  claim every i in 0..before.size - entries.size { before[i].state is not :open }
  claim entries.size == 0 or entries.items()[0].state is :open
  claim ready.items() == old ready.items() + records_in(before[..before.size - entries.size])

  while entries.first() is some(entry) and entry.state is not :open {
    // The entries that are left are the newest of those that there were.
    invariant entries.size <= before.size
      and entries.items() == before[before.size - entries.size..]

    if entry.state is :committed { ready.push_back(entry.span()) }
    entries.pop_front()
  }
}

pub fn Ledger.has_ready_record(self) -> Bool { @ready.size > 0 }

// Counts the oldest ready records that fit both limits together. Only their own bytes count.
pub fn Ledger.count_within(self, max_records: Size, max_bytes: Size) -> Size {
  spec most = min(max_records, @ready_count())
  claim result <= most and total_size(@records()[..result]) <= max_bytes
  claim result == most or total_size(@records()[..result + 1]) > max_bytes

  limit = min(max_records, @ready.size)
  var room = max_bytes
  for count in 0..limit {
    invariant room == max_bytes - total_size(@ready.items()[..count])

    size = @ready.at(count).size
    if size > room { return count }
    room -= size
  }

  limit
}

// Removes the records at the tail, up to the first open reservation, and returns where they lie.
pub fn Ledger.take_spans(edit self, max_records: Size) -> ChunkQueue<Span> {
  claim result.items() + @ready.items() == old @ready.items()
  claim result.items() + @records() == (old self).records()
  claim @entries.items() == old @entries.items()
  claim @records().size == 0 or match result.items().last() {
    some(last) => @tail_position() >= end_of(last.start, last.size)
    none => @tail_position() == (old self).tail_position()
  }

  claim result.size == max_records or (result.size < max_records and not @has_ready_record())

  @ready.take_first(min(max_records, @ready.size))
}

// Returns the open reservation at the tail, which has to be finished before anything can be read.
pub fn Ledger.blocker(self) -> Entry? {
  claim (result is not none) == (@entries.size > 0 and not @has_ready_record())
  claim if result is some(entry) { entry == @entries.items()[0] and entry.state is :open }

  if @has_ready_record() { none } else { @entries.first() }
}

// Counts the bytes from the end of an entry to the head, including padding.
pub fn Ledger.bytes_after(self, entry: Entry) -> Int { @head() - entry.end() }

// Returns a ready record or an entry, counting from the tail.
spec fn Ledger.holder(self, index: Int) -> Span {
  require 0 <= index < @ready_count() + @entries.size

  count = @ready_count()
  if index < count { @ready.items()[index] } else { @entries.items()[index - count].span() }
}

// No byte of the ring belongs to two reservations or unread records, even where they wrap.
pub proof fn bytes_are_not_shared(ledger: Ledger, earlier: Int, later: Int, i: Int, j: Int) {
  require 0 <= earlier < later < ledger.ready_count() + ledger.entries.size
  require 0 <= i < ledger.holder(earlier).size, 0 <= j < ledger.holder(later).size

  claim (ledger.holder(earlier).start + i) % ledger.capacity
    != (ledger.holder(later).start + j) % ledger.capacity
}
