// Holds the bytes of committed records, at their positions on the ledger's endless tape.
//
// The tape is cut into pages, which go round between the ring and its consumer. So a busy ring
// allocates nothing, and no thread frees what another allocated. That would be slow, and would
// leave each writer's heap holding as much as the whole ring.

// Where a record lies on the tape.
pub data Span { start: Int, size: Size }

// A page that hasn't been written to is empty, and any other has the tape's page size.
type Page = List<u8>

type PageShift = Int where 0 <= it <= max_page_shift

const max_page_shift = 13

// A record that's larger than this can be adopted instead of copied.
pub const max_small_size = 1 << max_page_shift

pub type Tape {
  page_shift: PageShift,
  // The number of the first of `pages`, counting from position 0.
  first_page: Int = 0,
  pages: Deque<Page> = Deque(),
  spare: List<Page> = [],
  // The records that have kept their own memory, by their starts.
  adopted: Map<Int, List<u8>> = Map(),
}

// A small ring gets small pages.
pub fn Tape.new(capacity: Size) -> Tape {
  Tape { page_shift: min(u64(capacity).bit_width(), max_page_shift) }
}

fn Tape.page_size(self) -> Int { 1 << @page_shift }

// Returns an index in `pages`, and a place in that page.
fn Tape.locate(self, position: Int) -> (Int, Int) {
  ((position >> @page_shift) - @first_page, position & (@page_size() - 1))
}

fn Tape.unused_page(edit self) -> Page { @spare.pop() else List.filled(@page_size(), 0) }

fn Tape.keep_spare(edit self, take page: Page) {
  if not page.is_empty() { @spare.push(page) }
}

// Stores a copy of a record. It mustn't start before the tail that `slide_to` was last given.
pub inline fn Tape.write(edit self, start: Int, record: [u8]) {
  (index, at) = @locate(start)
  if edit @pages.get(index) is some(page) and at + record.size <= page.size {
    page[at..at + record.size].copy_from(record)
  } else {
    @write_pieces(start, record)
  }
}

fn Tape.write_pieces(edit self, start: Int, record: [u8]) {
  var done = 0
  while done < record.size {
    (index, at) = @locate(start + done)
    while @pages.size <= index { @pages.push_back([]) }
    if @pages[index].is_empty() {
      page = @unused_page()
      @pages[index] = page
    }

    size = min(record.size - done, @page_size() - at)
    @pages[index][at..at + size].copy_from(record[done..done + size])
    done += size
  }
}

// Stores a large record without copying it.
pub fn Tape.adopt(edit self, start: Int, take record: List<u8>) {
  require record.size > max_small_size

  @adopted[start] = record
}

// Follows the ring's tail, which only goes back when the ring is empty and starts over.
pub fn Tape.slide_to(edit self, tail: Int) {
  (index, _) = @locate(tail)
  for _ in 0..if index < 0 { @pages.size } else { min(index, @pages.size) } {
    @keep_spare(@pop_page())
  }

  @first_page += index
}

fn Tape.pop_page(edit self) -> Page { @pages.pop_front() else panic("the caller counted them") }

// Returns the records that were stored at these spans. Each can only be taken once.
pub fn Tape.take_records(edit self, spans: [Span]) -> List<List<u8>> {
  spans.map(span => @take_adopted(span) else @read(span))
}

inline fn Tape.take_adopted(edit self, span: Span) -> List<u8>? {
  if span.size > max_small_size { @adopted.swap_remove(span.start) } else { none }
}

inline fn Tape.read(self, span: Span) -> List<u8> {
  (index, at) = @locate(span.start)
  if @pages.get(index) is some(page) and at + span.size <= page.size {
    copy page[at..at + span.size]
  } else {
    @read_pieces(span)
  }
}

fn Tape.read_pieces(self, span: Span) -> List<u8> {
  var record = List<u8>()
  record.reserve_exact(span.size)
  while record.size < span.size {
    (index, at) = @locate(span.start + record.size)
    record.extend(@pages[index][at..min(at + span.size - record.size, @page_size())])
  }

  record
}

// Some records, or else the part of the tape to take them from once the lock has been released.
pub type Batch = copied(List<List<u8>>) | lent(List<Span>, Tape)

// Removes the oldest records. It copies a page of them at most.
pub fn Tape.take_batch(edit self, take spans: List<Span>) -> Batch {
  last = spans.last() else return :copied([])
  end = last.start + last.size
  if end - spans[0].start <= @page_size() { return :copied(@take_records(spans)) }
  var front = @split_front(end)
  if not @adopted.is_empty() {
    for span in spans {
      if @take_adopted(span) is some(record) { front.adopted[span.start] = record }
    }
  }

  :lent(spans, front)
}

// Removes the pages before `end`. Later records may share the page that it's in, so that's copied.
fn Tape.split_front(edit self, end: Int) -> Tape {
  var front = Tape { page_shift: @page_shift, first_page: @first_page }
  (index, at) = @locate(end)
  for _ in 0..min(index, @pages.size) { front.pages.push_back(@pop_page()) }
  @first_page += index
  if not @pages.is_empty() and not @pages[0].is_empty() {
    var page = @unused_page()
    page[..at].copy_from(@pages[0][..at])
    front.pages.push_back(page)
  }

  front
}

// Takes back the pages that were lent with a batch.
pub fn Tape.recycle(edit self, take lent: Tape) {
  while lent.pages.pop_back() is some(page) { @keep_spare(page) }
}
