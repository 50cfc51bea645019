// Holds the bytes of committed records, at their positions on the ledger's endless tape.
//
// The tape is cut into pages, which go round between the ring and its consumer. So a busy ring
// allocates nothing, and no thread frees what another allocated. That would be slow, and would
// leave each writer's heap holding as much as the whole ring.

import ./chunk_queue { ChunkQueue }

part proofs/tape

// Where a record lies on the tape.
pub data Span { start: Int, size: Size }

// Each span ends before the later ones start. An empty one takes a position too.
pub spec fn are_in_order(spans: [Span]) -> Bool {
  every j in 0..spans.size {
    every i in 0..j { spans[i].start + max(spans[i].size, 1) <= spans[j].start }
  }
}

pub spec fn total_size(spans: [Span]) -> Int { spans.sum(span => span.size) }

// A page that hasn't been written to is empty, and any other has the tape's page size.
type Page = List<u8>

type PageShift = Int where 0 <= it <= max_page_shift

const max_page_shift = 13

// A record that's larger than this can be adopted instead of copied.
pub const max_small_size = 1 << max_page_shift

pub type Tape {
  page_shift: PageShift,
  // The number of the first of `pages`, counting from position 0.
  first_page: Int = 0,
  pages: Deque<Page> = Deque(),
  spare: List<Page> = [],
  // The records that have kept their own memory, by their starts.
  adopted: Map<Int, List<u8>> = Map(),
}
  claim every page in @pages.items() { page.size == 0 or page.size == 1 << @page_shift }
  claim every page in @spare { page.size == 1 << @page_shift }
  claim every _, record in @adopted { record.size > max_small_size }

spec fn page_of(position: Int, shift: PageShift) -> Int {
  opaque
  position >> shift
}

spec fn place_in_page(position: Int, shift: PageShift) -> Int {
  opaque
  position & ((1 << shift) - 1)
}

// This is none if the tape has no page there.
spec fn Tape.byte_at(self, position: Int) -> u8? {
  if position > Int.max_value() { return none }
  page = try @pages.items().get(page_of(position, @page_shift) - @first_page)
  page.get(place_in_page(position, @page_shift))
}

pub spec fn Tape.has_adopted(self, start: Int) -> Bool { @adopted.has(start) }

// Whether there's a whole record to read at this span, either adopted or in the pages.
pub spec fn Tape.has(self, span: Span) -> Bool {
  if @adopted.get(span.start) is some(record) { return record.size == span.size }
  every position in span.start..span.start + span.size { @byte_at(position) is not none }
}

pub spec fn Tape.record_at(self, span: Span) -> [u8] {
  if @adopted.get(span.start) is some(record) { return record }
  range_list(0, span.size).map(i => @byte_at(span.start + i) else 0)
}

// If the other tape has a record at this span, this one has the same record there.
pub spec fn Tape.keeps(self, other: Tape, span: Span) -> Bool {
  if other.has(span) { @has(span) and @record_at(span) == other.record_at(span) }
}

// Whether these spans all have records, and are in the order that a read takes them in.
pub spec fn Tape.has_all(self, spans: [Span]) -> Bool {
  are_in_order(spans) and every span in spans { @has(span) }
}

pub spec fn Tape.records_at(self, spans: [Span]) -> [[u8]] { spans.map(span => @record_at(span)) }

// The first records have as many bytes as their spans say.
pub proof fn sizes_agree(tape: Tape, spans: [Span], count: Int) {
  require every span in spans { tape.has(span) }
  claim if 0 <= count <= spans.size {
    tape.records_at(spans)[..count].sum(record => record.size) == total_size(spans[..count])
  }
}

// Whether a record can be written here, or else the tape has slid past.
pub spec fn Tape.reaches_back_to(self, position: Int) -> Bool {
  @first_page <= page_of(position, @page_shift)
}

// The adopted records are those that there were before, less any at these spans.
pub spec fn Tape.has_released(self, before: Tape, spans: [Span]) -> Bool {
  (every span in spans { not @adopted.has(span.start) }) and every start: Int {
    @adopted.get(start) == before.adopted.get(start)
      or (not @adopted.has(start) and any span in spans { span.start == start })
  }
}

// These bytes are in the pages from `start` on, and no byte elsewhere has been lost or changed.
spec fn Tape.has_written(self, before: Tape, start: Int, bytes: [u8]) -> Bool {
  (every position in start..start + bytes.size { @byte_at(position) == bytes[position - start] })
    and every position: Int {
      if (position < start or position >= start + bytes.size)
          and before.byte_at(position) is not none {
        @byte_at(position) == before.byte_at(position)
      }
    }
}

// A small ring gets small pages.
pub fn Tape.new(capacity: Size) -> Tape {
  Tape { page_shift: min(u64(capacity).bit_width(), max_page_shift) }
}

fn Tape.page_size(self) -> Int { 1 << @page_shift }

// Returns an index in `pages`, and a place in that page.
fn Tape.locate(self, position: Int) -> (Int, Int) {
  claim result.0 == page_of(position, @page_shift) - @first_page
  claim result.1 == place_in_page(position, @page_shift)

  ((position >> @page_shift) - @first_page, position & (@page_size() - 1))
}

fn Tape.unused_page(edit self) -> Page { @spare.pop() else List.filled(@page_size(), 0) }

fn Tape.keep_spare(edit self, take page: Page) {
  if page.size == @page_size() { @spare.push(page) }
}

// A ring may keep half its capacity in spare pages, and this much more. The other half covers what
// the allocator adds to each page, and the room that's left in the tape's lists.
const spare_allowance = 5 << 18

// Frees the spare pages if a burst has left too many. It frees them all, since a few that were
// scattered among the rest would keep the allocator from giving up that memory.
pub fn Tape.shed_spares(edit self, capacity: Size) {
  claim identical(self, Tape { ..old self, spare: @spare })

  if @spare.size * @page_size() > capacity / 2 + spare_allowance { @spare = [] }
}

// Stores a copy of a record. It mustn't start before the tail that `slide_to` was last given.
pub inline fn Tape.write(edit self, start: Int, record: [u8]) {
  spec written = Span { start, size: record.size }
  claim @has_adopted(start) or (@has(written) and @record_at(written) == record)
  claim every other: Span {
    if other.start + other.size <= start or other.start >= start + record.size {
      @keeps(old self, other)
    }
  }

  claim identical(self, Tape { ..old self, pages: @pages, spare: @spare })

  (index, at) = @locate(start)
  if edit @pages.get(index) is some(page) and at + record.size <= page.size {
    page[at..at + record.size].copy_from(record)
  } else {
    @write_pieces(start, record)
  }

  prove @has_written(old self, start, record)
}

fn Tape.write_pieces(edit self, start: Int, record: [u8]) {
  claim @has_written(old self, start, record)
  claim identical(self, Tape { ..old self, pages: @pages, spare: @spare })

  var done = 0
  while done < record.size { done += @write_piece(start + done, record[done..]) }
}

// Writes as many of the bytes as fit in one page, and returns how many that is.
inline fn Tape.write_piece(edit self, start: Int, bytes: [u8]) -> Size {
  claim result <= bytes.size and @has_written(old self, start, bytes[..result])
  claim identical(self, Tape { ..old self, pages: @pages, spare: @spare })

  (index, at) = @locate(start)
  @provide_page(index)
  size = min(bytes.size, @page_size() - at)
  @pages[index][at..at + size].copy_from(bytes[..size])
  size
}

inline fn Tape.provide_page(edit self, index: Int) {
  spec before = old @pages.items()
  claim 0 <= index < @pages.size and @pages.items()[index].size == 1 << @page_shift
  claim before.size <= @pages.size
  claim every i in 0..before.size { before[i].size == 0 or @pages.items()[i] == before[i] }
  claim identical(self, Tape { ..old self, pages: @pages, spare: @spare })

  while @pages.size <= index { @pages.push_back([]) }
  if @pages[index].is_empty() {
    page = @unused_page()
    @pages[index] = page
  }
}

// Stores a large record without copying it.
pub fn Tape.adopt(edit self, start: Int, take record: List<u8>) {
  spec written = Span { start, size: old record.size }
  require record.size > max_small_size
  claim @has(written) and @record_at(written) == record
  claim every other: Span { other.start == start or @keeps(old self, other) }

  @adopted[start] = record
}

// Follows the ring's tail, which only goes back when the ring is empty and starts over.
pub inline fn Tape.slide_to(edit self, tail: Int) {
  claim @reaches_back_to(tail)
  claim if (old self).reaches_back_to(tail) {
    every span: Span { span.start < tail or @keeps(old self, span) }
  }

  claim identical(@adopted, old @adopted)

  (index, _) = @locate(tail)
  if index == 0 { return }
  for dropped in 0..if index < 0 { @pages.size } else { min(index, @pages.size) } {
    invariant @pages.items() == (old @pages.items())[dropped..]

    @keep_spare(@pop_page())
  }

  @first_page += index
}

fn Tape.pop_page(edit self) -> Page { @pages.pop_front() else panic("the caller counted them") }

// Returns the records that were stored at these spans. Each can only be taken once.
pub fn Tape.take_records(edit self, spans: ChunkQueue<Span>) -> List<List<u8>> {
  spec taken = spans.items()
  spec is_whole = (old self).has_all(taken)
  claim if is_whole {
    result == (old self).records_at(taken) and @has_released(old self, taken)
  }

  claim identical(self, Tape { ..old self, adopted: @adopted })

  var records = List<List<u8>>()
  records.reserve_exact(spans.size)
  for done in 0..spans.size {
    invariant records.size == done
    invariant if is_whole { @has_released(old self, taken[..done]) }
    invariant if is_whole {
      every i in 0..done { records[i] == (old self).record_at(taken[i]) }
    }

    span = spans.at(done)
    records.push(@take_adopted(span) else @read(span))
  }

  records
}

inline fn Tape.take_adopted(edit self, span: Span) -> List<u8>? {
  if span.size > max_small_size { @adopted.swap_remove(span.start) } else { none }
}

inline fn Tape.read(self, span: Span) -> List<u8> {
  claim if not @has_adopted(span.start) { result == @record_at(span) }

  (index, at) = @locate(span.start)
  if @pages.get(index) is some(page) and at + span.size <= page.size {
    copy page[at..at + span.size]
  } else {
    @read_pieces(span)
  }
}

fn Tape.read_pieces(self, span: Span) -> List<u8> {
  claim result.size == span.size
  claim if not @has_adopted(span.start) { result == @record_at(span) }

  var record = List<u8>()
  record.reserve_exact(span.size)
  while record.size < span.size {
    (index, at) = @locate(span.start + record.size)
    record.extend(@pages[index][at..min(at + span.size - record.size, @page_size())])
  }

  record
}

// Pages that a consumer borrows, so that it can copy these records out once the lock is released.
pub data Loan { spans: ChunkQueue<Span>, tape: Tape }

spec fn Loan.is_whole(self) -> Bool { @tape.has_all(@spans.items()) }

spec fn Loan.records(self) -> [[u8]] { @tape.records_at(@spans.items()) }

// What a read takes with it from under the lock.
pub type Batch =
  // The records themselves, if they're no larger than a page. Nothing has to be given back.
  | copied(List<List<u8>>)
  // A loan that leaves the lock as any answer does, so an isolated task is given a copy.
  | lent(Loan)
  // A loan that's too large to copy on its way out. `frozen_if_large` says why.
  | frozen(Frozen<Loan>)

pub spec fn Batch.is_whole(self) -> Bool {
  match self {
    :copied(_) => true
    :lent(loan) => loan.is_whole()
    :frozen(loan) => loan.is_whole()
  }
}

pub spec fn Batch.records(self) -> [[u8]] {
  match self {
    :copied(records) => records
    :lent(loan) => loan.records()
    :frozen(loan) => loan.records()
  }
}

// A ring only gives out batches that are whole, but its port can't claim that.
pub spec fn Batch.is_read_as(self, records: [[u8]]) -> Bool {
  if @is_whole() { records == @records() }
}

// Smaller batches aren't frozen, since that copies them if an isolated task holds the provider.
const max_unfrozen_size = 4 << 20
const bytes_per_span = 16

// The runtime copies an operation's whole answer into an isolated task before it looks at any
// limit, and other tasks are stopped if that fills the process. A Frozen is passed as it is, so the
// task makes the copy itself, and can be stopped partway.
pub inline fn Batch.frozen_if_large(take self) -> Batch {
  claim result.is_whole() == (old self).is_whole() and result.records() == (old self).records()

  match take self {
    :lent(loan) if memory_for(loan.spans) > max_unfrozen_size => :frozen(Frozen.of(loan))
    other => other
  }
}

// About how much memory these spans take, with the part of the tape that they lie in.
fn memory_for(spans: ChunkQueue<Span>) -> Int {
  last = spans.last() else return 0
  last.start + last.size - spans.at(0).start + spans.size * bytes_per_span
}

// Whatever starts here or later is as it was.
pub spec fn Tape.keeps_from(self, before: Tape, position: Int) -> Bool {
  @reaches_back_to(position) and every span: Span { span.start < position or @keeps(before, span) }
}

// Whether these spans all have records, which the tape hasn't slid past.
spec fn Tape.can_give(self, spans: [Span]) -> Bool {
  @has_all(spans) and (spans.size == 0 or @reaches_back_to(spans[0].start))
}

// It hasn't slid past the last of these spans, and whatever comes after them is as it was.
spec fn Tape.keeps_after(self, before: Tape, spans: [Span]) -> Bool {
  last = spans.last() else return identical(self, Tape { ..before, spare: @spare })
  @reaches_back_to(last.start) and every span: Span {
    span.start < last.start + max(last.size, 1) or @keeps(before, span)
  }
}

// The ways to make a batch. It counts toward the consumer's memory, so none makes it much larger
// than its records. Running out of memory here would end the program, so only the first allocates
// in proportion to them.
type Way =
  // For a page's worth of records or less, which isn't worth a second call to give pages back.
  | copy_records
  // For records with so much padding between them that their pages would be too much to lend.
  | pack_and_lend
  // For the rest, which is the usual batch of a busy ring.
  | lend_in_place

// A batch is packed unless it has this many bytes of records for each byte of padding.
const min_bytes_per_padding = 4

// The last of the spans ends at `end`.
inline fn Tape.way_for(self, spans: ChunkQueue<Span>, end: Int) -> Way {
  size = spans.sum(span => max(span.size, 1))
  padding = end - spans.at(0).start - size
  if size <= @page_size() { return :copy_records }
  if padding > size / min_bytes_per_padding { :pack_and_lend } else { :lend_in_place }
}

// Removes the oldest records, and slides to `tail`, which is where the ring starts without them.
pub fn Tape.take_batch(edit self, take spans: ChunkQueue<Span>, tail: Int) -> Batch {
  spec taken = old spans.items()
  spec is_whole = (old self).can_give(taken)
  claim if is_whole {
    result.is_whole() and result.records() == (old self).records_at(taken)
  }

  claim if is_whole { @has_released(old self, taken) }
  claim match taken.last() {
    some(last) => @reaches_back_to(tail)
      and if is_whole and tail >= last.start + max(last.size, 1) { @keeps_from(old self, tail) }
    none => identical(self, old self)
  }

  last = spans.last() else return :copied([])
  end = last.start + last.size
  batch: Batch = match @way_for(spans, end) {
    :copy_records => :copied(@take_records(spans))
    :pack_and_lend => :lent(@pack(spans))
    :lend_in_place => :lent(@lend(spans, end))
  }

  // An empty ring starts over at 0. If the tape still begins there, sliding to that alone would
  // leave it all of the batch's pages, which `shed_spares` couldn't then free.
  if tail < end { @slide_to(end) }
  @slide_to(tail)
  batch
}

// Removes the pages that the records at these spans lie in. The last of them ends at `end`. If this
// were inline, each small read would be slower.
fn Tape.lend(edit self, take spans: ChunkQueue<Span>, end: Int) -> Loan {
  adopted = @split_adopted(spans)
  var front = @split_front(end)
  front.adopted = adopted
  Loan { spans, tape: front }
}

// Moves the records at these spans to other pages, with no padding between them, and overwrites
// each span with its record's new place.
fn Tape.pack(edit self, take spans: ChunkQueue<Span>) -> Loan {
  spec taken = old spans.items()
  spec is_whole = (old self).can_give(taken)
  claim if is_whole {
    result.is_whole() and result.records() == (old self).records_at(taken)
  }

  claim if is_whole {
    @has_released(old self, taken) and @keeps_after(old self, taken)
  }

  // The two tapes share one list of spare pages, so that the records are packed into pages that
  // have just been passed, and not new ones. `packed` holds it, except while this tape slides.
  var packed = Tape { page_shift: @page_shift, spare: @spare.take() }, end = 0
  for done in 0..spans.size {
    invariant spans.size == taken.size and spans.items()[done..] == taken[done..]
    invariant are_in_order(spans.items()[..done])
    invariant every i in 0..done {
      spans.items()[i].start + max(spans.items()[i].size, 1) <= end
    }

    invariant packed.page_shift == @page_shift
    invariant every start: Int {
      if packed.has_adopted(start) { start < end }
    }

    invariant if is_whole { @has_released(old self, taken[..done]) }
    invariant if is_whole { @keeps_after(old self, taken[..done]) }
    invariant if is_whole {
      every i in 0..done {
        packed.has(spans.items()[i])
          and packed.record_at(spans.items()[i]) == (old self).record_at(taken[i])
      }
    }

    span = spans.at(done)
    if @locate(span.start).0 > 0 {
      @spare = packed.spare.take()
      @slide_to(span.start)
      packed.spare = @spare.take()
    }

    match take @take_adopted(span) {
      some(record) => packed.adopt(end, record)
      none => packed.write(end, @read(span))
    }

    spans.set(done, Span { start: end, size: span.size })
    end += max(span.size, 1)
  }

  @spare = packed.spare.take()
  Loan { spans, tape: packed }
}

// Removes and returns the adopted records at these spans.
fn Tape.split_adopted(edit self, spans: ChunkQueue<Span>) -> Map<Int, List<u8>> {
  spec taken = spans.items()
  spec is_whole = (old self).has_all(taken)
  claim if is_whole { @has_released(old self, taken) }
  claim if is_whole {
    every span in taken { result.get(span.start) == (old @adopted).get(span.start) }
  }

  claim every _, record in result { record.size > max_small_size }
  claim identical(self, Tape { ..old self, adopted: @adopted })

  var records = Map<Int, List<u8>>()
  if @adopted.is_empty() { return records }
  for done in 0..spans.size {
    invariant identical(self, Tape { ..old self, adopted: @adopted })
    invariant every _, record in records { record.size > max_small_size }
    invariant if is_whole { @has_released(old self, taken[..done]) }
    invariant if is_whole {
      every i in 0..taken.size {
        records.get(taken[i].start)
          == if i < done { (old @adopted).get(taken[i].start) } else { none }
      }
    }

    span = spans.at(done)
    if @take_adopted(span) is some(record) { records[span.start] = record }
  }

  records
}

// Removes the pages before `end`. Later records may share the page that it's in, so that's copied.
fn Tape.split_front(edit self, end: Int) -> Tape {
  claim @page_shift == old @page_shift and @first_page == page_of(end, @page_shift)
  claim identical(@adopted, old @adopted) and result.adopted.is_empty()
  claim if (old self).reaches_back_to(end) {
    every position: Int {
      if position < end {
        result.byte_at(position) == (old self).byte_at(position)
      } else {
        @byte_at(position) == (old self).byte_at(position)
      }
    }
  }

  var front = Tape { page_shift: @page_shift, first_page: @first_page }
  (index, at) = @locate(end)
  for moved in 0..min(index, @pages.size) {
    invariant front.pages.items() == (old @pages.items())[..moved]
    invariant @pages.items() == (old @pages.items())[moved..]

    front.pages.push_back(@pop_page())
  }

  @first_page += index
  if not @pages.is_empty() and not @pages[0].is_empty() {
    var page = @unused_page()
    page[..at].copy_from(@pages[0][..at])
    front.pages.push_back(page)
  }

  front
}

// Takes back the pages that were lent with a batch.
pub fn Tape.recycle(edit self, take lent: Tape) {
  claim identical(self, Tape { ..old self, spare: @spare })

  while lent.pages.pop_back() is some(page) { @keep_spare(page) }
}
