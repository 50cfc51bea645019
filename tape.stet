// Holds the bytes of committed records, at their positions on the ledger's endless tape.
//
// The tape is cut into pages, which go round between the ring and its consumer. So a busy ring
// allocates nothing, and no thread frees what another allocated. That would be slow, and would
// leave each writer's heap holding as much as the whole ring.

part proofs/tape

// Where a record lies on the tape.
pub data Span { start: Int, size: Size }

// Each span ends before the later ones start. An empty one takes a position too.
pub spec fn are_in_order(spans: [Span]) -> Bool {
  every j in 0..spans.size {
    every i in 0..j { spans[i].start + max(spans[i].size, 1) <= spans[j].start }
  }
}

// A page that hasn't been written to is empty, and any other has the tape's page size.
type Page = List<u8>

type PageShift = Int where 0 <= it <= max_page_shift

const max_page_shift = 13

// A record that's larger than this can be adopted instead of copied.
pub const max_small_size = 1 << max_page_shift

pub type Tape {
  page_shift: PageShift,
  // The number of the first of `pages`, counting from position 0.
  first_page: Int = 0,
  pages: Deque<Page> = Deque(),
  spare: List<Page> = [],
  // The records that have kept their own memory, by their starts.
  adopted: Map<Int, List<u8>> = Map(),
}
  claim every page in @pages.items() { page.size == 0 or page.size == 1 << @page_shift }
  claim every page in @spare { page.size == 1 << @page_shift }
  claim every _, record in @adopted { record.size > max_small_size }

spec fn page_of(position: Int, shift: PageShift) -> Int {
  opaque
  position >> shift
}

spec fn place_in_page(position: Int, shift: PageShift) -> Int {
  opaque
  position & ((1 << shift) - 1)
}

// This is none if the tape has no page there.
spec fn Tape.byte_at(self, position: Int) -> u8? {
  if position > Int.max_value() { return none }
  page = try @pages.items().get(page_of(position, @page_shift) - @first_page)
  page.get(place_in_page(position, @page_shift))
}

pub spec fn Tape.has_adopted(self, start: Int) -> Bool { @adopted.has(start) }

// Whether there's a whole record to read at this span, either adopted or in the pages.
pub spec fn Tape.has(self, span: Span) -> Bool {
  if @adopted.get(span.start) is some(record) { return record.size == span.size }
  every position in span.start..span.start + span.size { @byte_at(position) is not none }
}

pub spec fn Tape.record_at(self, span: Span) -> [u8] {
  if @adopted.get(span.start) is some(record) { return record }
  range_list(0, span.size).map(i => @byte_at(span.start + i) else 0)
}

// If the other tape has a record at this span, this one has the same record there.
pub spec fn Tape.keeps(self, other: Tape, span: Span) -> Bool {
  if other.has(span) { @has(span) and @record_at(span) == other.record_at(span) }
}

// These bytes are in the pages from `start` on, and no byte elsewhere has been lost or changed.
spec fn Tape.has_written(self, before: Tape, start: Int, bytes: [u8]) -> Bool {
  (every position in start..start + bytes.size { @byte_at(position) == bytes[position - start] })
    and every position: Int {
      if (position < start or position >= start + bytes.size)
          and before.byte_at(position) is not none {
        @byte_at(position) == before.byte_at(position)
      }
    }
}

// A small ring gets small pages.
pub fn Tape.new(capacity: Size) -> Tape {
  Tape { page_shift: min(u64(capacity).bit_width(), max_page_shift) }
}

fn Tape.page_size(self) -> Int { 1 << @page_shift }

// Returns an index in `pages`, and a place in that page.
fn Tape.locate(self, position: Int) -> (Int, Int) {
  claim result.0 == page_of(position, @page_shift) - @first_page
  claim result.1 == place_in_page(position, @page_shift)

  ((position >> @page_shift) - @first_page, position & (@page_size() - 1))
}

fn Tape.unused_page(edit self) -> Page { @spare.pop() else List.filled(@page_size(), 0) }

fn Tape.keep_spare(edit self, take page: Page) {
  if page.size == @page_size() { @spare.push(page) }
}

// Stores a copy of a record. It mustn't start before the tail that `slide_to` was last given.
pub inline fn Tape.write(edit self, start: Int, record: [u8]) {
  spec written = Span { start, size: record.size }
  claim @has_adopted(start) or (@has(written) and @record_at(written) == record)
  claim every other: Span {
    if other.start + other.size <= start or other.start >= start + record.size {
      @keeps(old self, other)
    }
  }

  claim identical(self, Tape { ..old self, pages: @pages, spare: @spare })

  (index, at) = @locate(start)
  if edit @pages.get(index) is some(page) and at + record.size <= page.size {
    page[at..at + record.size].copy_from(record)
  } else {
    @write_pieces(start, record)
  }

  prove @has_written(old self, start, record)
}

fn Tape.write_pieces(edit self, start: Int, record: [u8]) {
  claim @has_written(old self, start, record)
  claim identical(self, Tape { ..old self, pages: @pages, spare: @spare })

  var done = 0
  while done < record.size {
    invariant 0 <= done <= record.size and @has_written(old self, start, record[..done])

    done += @write_piece(start + done, record[done..])
  }
}

// Writes as many of the bytes as fit in one page, and returns how many that is.
inline fn Tape.write_piece(edit self, start: Int, bytes: [u8]) -> Size {
  claim result <= bytes.size and @has_written(old self, start, bytes[..result])
  claim identical(self, Tape { ..old self, pages: @pages, spare: @spare })

  (index, at) = @locate(start)
  @provide_page(index)
  size = min(bytes.size, @page_size() - at)
  @pages[index][at..at + size].copy_from(bytes[..size])
  size
}

inline fn Tape.provide_page(edit self, index: Int) {
  spec before = old @pages.items()
  claim 0 <= index < @pages.size and @pages.items()[index].size == 1 << @page_shift
  claim before.size <= @pages.size
  claim every i in 0..before.size { before[i].size == 0 or @pages.items()[i] == before[i] }
  claim identical(self, Tape { ..old self, pages: @pages, spare: @spare })

  while @pages.size <= index { @pages.push_back([]) }
  if @pages[index].is_empty() {
    page = @unused_page()
    @pages[index] = page
  }
}

// Stores a large record without copying it.
pub fn Tape.adopt(edit self, start: Int, take record: List<u8>) {
  spec written = Span { start, size: old record.size }
  require record.size > max_small_size
  claim @has(written) and @record_at(written) == record
  claim every other: Span { other.start == start or @keeps(old self, other) }

  @adopted[start] = record
}

// Follows the ring's tail, which only goes back when the ring is empty and starts over.
pub fn Tape.slide_to(edit self, tail: Int) {
  (index, _) = @locate(tail)
  for _ in 0..if index < 0 { @pages.size } else { min(index, @pages.size) } {
    @keep_spare(@pop_page())
  }

  @first_page += index
}

fn Tape.pop_page(edit self) -> Page { @pages.pop_front() else panic("the caller counted them") }

// Returns the records that were stored at these spans. Each can only be taken once.
pub fn Tape.take_records(edit self, spans: [Span]) -> List<List<u8>> {
  spans.map(span => @take_adopted(span) else @read(span))
}

inline fn Tape.take_adopted(edit self, span: Span) -> List<u8>? {
  if span.size > max_small_size { @adopted.swap_remove(span.start) } else { none }
}

inline fn Tape.read(self, span: Span) -> List<u8> {
  claim if not @has_adopted(span.start) { result == @record_at(span) }

  (index, at) = @locate(span.start)
  if @pages.get(index) is some(page) and at + span.size <= page.size {
    copy page[at..at + span.size]
  } else {
    @read_pieces(span)
  }
}

fn Tape.read_pieces(self, span: Span) -> List<u8> {
  claim result.size == span.size
  claim if not @has_adopted(span.start) { result == @record_at(span) }

  var record = List<u8>()
  record.reserve_exact(span.size)
  while record.size < span.size {
    invariant record.size <= span.size
    invariant every i in 0..record.size { @byte_at(span.start + i) == record[i] }

    (index, at) = @locate(span.start + record.size)
    record.extend(@pages[index][at..min(at + span.size - record.size, @page_size())])
  }

  record
}

// Some records, or else the part of the tape to take them from once the lock has been released.
pub type Batch = copied(List<List<u8>>) | lent(List<Span>, Tape)

// Removes the oldest records. It copies a page of them at most.
pub fn Tape.take_batch(edit self, take spans: List<Span>) -> Batch {
  last = spans.last() else return :copied([])
  end = last.start + last.size
  if end - spans[0].start <= @page_size() { return :copied(@take_records(spans)) }
  var front = @split_front(end)
  if not @adopted.is_empty() {
    for span in spans {
      if @take_adopted(span) is some(record) { front.adopted[span.start] = record }
    }
  }

  :lent(spans, front)
}

// Removes the pages before `end`. Later records may share the page that it's in, so that's copied.
fn Tape.split_front(edit self, end: Int) -> Tape {
  var front = Tape { page_shift: @page_shift, first_page: @first_page }
  (index, at) = @locate(end)
  for _ in 0..min(index, @pages.size) { front.pages.push_back(@pop_page()) }
  @first_page += index
  if not @pages.is_empty() and not @pages[0].is_empty() {
    var page = @unused_page()
    page[..at].copy_from(@pages[0][..at])
    front.pages.push_back(page)
  }

  front
}

// Takes back the pages that were lent with a batch.
pub fn Tape.recycle(edit self, take lent: Tape) {
  while lent.pages.pop_back() is some(page) { @keep_spare(page) }
}
