// The ring's bookkeeping, as a plain value that knows nothing of threads or clocks.
//
// A *position* counts bytes along an endless tape, and the ring is the part of it that starts at
// the
// *tail* and has the ring's capacity. Records are read at the tail, and reserved at the *head*.

pub type Capacity = Size where it >= 1

// Requests are numbered in the order that they're made, and no number is used twice.
pub type Number = Int

pub type State = open | committed(List<u8>) | abandoned

pub data Entry { number: Number, owner: Int, start: Int, size: Size, state: State }

// A request that's waiting for space.
pub data Request { number: Number, owner: Int, size: Size }

// What a writer is told about its reservation. The offset is from the beginning of the ring.
pub data Grant { number: Number, offset: Size }

// Padding is an abandoned entry, or a gap between two entries. The first and last entries are never
// abandoned ones, so the ring has no padding at its tail or its head.
pub type Ledger {
  pub readonly capacity: Capacity,
  entries: Deque<Entry> = Deque(),
  line: Deque<Request> = Deque(),
  next_number: Number = 0,
}

pub fn Ledger.new(capacity: Capacity) -> Ledger { Ledger { capacity } }

// An empty record takes one byte, or the ring could hold any number of them.
fn footprint(size: Size) -> Size { max(size, 1) }

fn Entry.end(self) -> Int { @start + footprint(@size) }

// An empty ring starts over at position 0.
fn Ledger.head(self) -> Int {
  if @entries.last() is some(entry) { entry.end() } else { 0 }
}

fn Ledger.tail(self) -> Int {
  if @entries.first() is some(entry) { entry.start } else { 0 }
}

pub fn Ledger.free_bytes(self) -> Int { @capacity - (@head() - @tail()) }

pub fn Ledger.line_size(self) -> Size { @line.size }

// Reserves space at the head. Returns none if there isn't enough, or if anyone is waiting.
pub fn Ledger.reserve(edit self, size: Size, owner: Int) -> Grant? {
  if not @line.is_empty() or footprint(size) > @free_bytes() { return none }
  number = @next_number
  @next_number += 1
  @place(Request { number, owner, size })
}

fn Ledger.place(edit self, request: Request) -> Grant {
  Request { number, owner, size } = request
  start = @head()
  @entries.push_back(Entry { number, owner, start, size, state: :open })
  Grant { number, offset: start % @capacity }
}

// Puts a request at the back of the line, and returns the number that its reservation will have.
pub fn Ledger.enqueue(edit self, size: Size, owner: Int) -> Number {
  require size <= @capacity  // Or it would hold up the line forever.

  number = @next_number
  @next_number += 1
  @line.push_back(Request { number, owner, size })
  number
}

// Reserves space for the request at the front of the line, if it fits, and returns its number.
pub fn Ledger.grant_next(edit self) -> Number? {
  request = try @line.first()
  if footprint(request.size) > @free_bytes() { return none }
  @line.pop_front()
  @place(request).number
}

// Takes a request out of the line. Returns false if it isn't there.
pub fn Ledger.withdraw(edit self, number: Number) -> Bool {
  for index in 0..@line.size {
    if @line[index].number == number {
      @line.remove(index)
      return true
    }
  }

  false
}

// Returns the offset of a reservation that's still open.
pub fn Ledger.offset_of(self, number: Number) -> Size? {
  @entries[try @find_open(number)].start % @capacity
}

// Returns the index of a reservation that's still open.
fn Ledger.find_open(self, number: Number) -> Int? {
  var low = 0, high = @entries.size
  if @entries.last() is some(last) {
    // Numbers rise by at least one for each entry, and usually by exactly one. So this is the
    // earliest that it can be, and usually where it is.
    low = max(high - 1 - max(last.number - number, 0), 0)
    if @entries[low].number == number { high = low }
  }

  while low < high {
    middle = low + (high - low) / 2
    if @entries[middle].number < number { low = middle + 1 } else { high = middle }
  }

  entry = try @entries.get(low)
  if entry.number == number and entry.state is :open { low } else { none }
}

// Whether a reservation has at least `size` bytes. This is true of one that isn't open.
fn Ledger.holds_at_least(self, number: Number, size: Size) -> Bool {
  index = @find_open(number) else return true
  size <= @entries[index].size
}

// Shrinks a reservation to `size` bytes. Returns false if it isn't open.
pub fn Ledger.trim(edit self, number: Number, size: Size) -> Bool {
  require @holds_at_least(number, size)

  index = @find_open(number) else return false
  @entries[index].size = size
  true
}

pub type Growth = grown | not_open | not_at_head | full

// Grows a reservation to `size` bytes, into the free space at the head, or else into the padding
// that follows it. While anyone is waiting, the free space is theirs.
pub fn Ledger.extend(edit self, number: Number, size: Size) -> Growth {
  index = @find_open(number) else return :not_open
  if size < @entries[index].size { panic("an extension doesn't shrink a reservation") }
  end = @entries[index].start + footprint(size)
  next = index + 1
  if next == @entries.size {
    extra = end - @head()
    if extra > @free_bytes() or (extra > 0 and not @line.is_empty()) { return :full }
  }

  var covered = next
  while covered < @entries.size and @entries[covered].start < end {
    if @entries[covered].state is not :abandoned { return :not_at_head }
    covered += 1
  }

  for _ in next..covered { @entries.remove(next) }
  @entries[index].size = size
  :grown
}

// Stores a reservation's record, and trims it to fit. Returns false if the reservation isn't open.
pub fn Ledger.commit(edit self, number: Number, take record: List<u8>) -> Bool {
  require @holds_at_least(number, record.size)

  index = @find_open(number) else return false
  edit entry = @entries[index]
  entry.size = record.size
  entry.state = :committed(record)
  true
}

// Gives up a reservation. Returns false if it isn't open.
pub fn Ledger.abandon(edit self, number: Number) -> Bool {
  index = @find_open(number) else return false
  @entries[index].state = :abandoned
  reclaim_padding(edit @entries)
  skip_padding(edit @entries)
  true
}

fn reclaim_padding(edit entries: Deque<Entry>) {
  while entries.last() is some(entry) and entry.state is :abandoned { entries.pop_back() }
}

fn skip_padding(edit entries: Deque<Entry>) {
  while entries.first() is some(entry) and entry.state is :abandoned { entries.pop_front() }
}

pub fn Ledger.has_ready_record(self) -> Bool {
  @entries.first() is some(entry) and entry.state is :committed(_)
}

// Removes and returns the records at the tail, up to the first reservation that's still open.
pub fn Ledger.take_records(edit self, max_records: Size) -> List<List<u8>> {
  var records = List<List<u8>>()
  while records.size < max_records and @has_ready_record() {
    entry = @entries.pop_front() else panic("a record is ready")
    if take entry.state is :committed(record) { records.push(record) }
    skip_padding(edit @entries)
  }

  records
}

// Returns the open reservation at the tail, which has to be finished before anything can be read.
pub fn Ledger.blocker(self) -> read Entry? {
  entry = try @entries.first()
  if entry.state is :open { entry } else { none }
}

// Counts the bytes from the end of an entry to the head, including padding.
pub fn Ledger.bytes_after(self, entry: Entry) -> Int { @head() - entry.end() }
