// The ring as it was before it was tuned, without its line or its threads. Each entry keeps its own
// record. Unlike model.tests, it's quick enough to follow a ring of a real size.

pub type State = open | committed(List<u8>) | abandoned
pub data Entry { number: Int, start: Int, size: Size, state: State }
pub data PlainRing { capacity: Size, entries: Deque<Entry> = Deque(), next_number: Int = 0 }

fn footprint(size: Size) -> Size { max(size, 1) }

fn Entry.end(self) -> Int { @start + footprint(@size) }

fn PlainRing.head(self) -> Int { @entries.last()?.end() else 0 }

fn PlainRing.free_bytes(self) -> Int { @capacity - (@head() - (@entries.first()?.start else 0)) }

// Returns the reservation's number and offset.
pub fn PlainRing.reserve(edit self, size: Size) -> (Int, Int)? {
  if footprint(size) > @free_bytes() { return none }
  number = @next_number
  start = @head()
  @next_number += 1
  @entries.push_back(Entry { number, start, size, state: :open })
  (number, start % @capacity)
}

fn PlainRing.find_open(self, number: Int) -> Int? {
  for index in reverse 0..@entries.size {
    if @entries[index].number == number and @entries[index].state is :open { return index }
  }

  none
}

pub fn PlainRing.trim(edit self, number: Int, size: Size) -> Bool {
  index = @find_open(number) else return false
  @entries[index].size = size
  true
}

pub fn PlainRing.extend(edit self, number: Int, size: Size) -> Bool {
  index = @find_open(number) else return false
  end = @entries[index].start + footprint(size)
  next = index + 1
  if next == @entries.size and end - @head() > @free_bytes() { return false }
  var covered = next
  while covered < @entries.size and @entries[covered].start < end {
    if @entries[covered].state is not :abandoned { return false }
    covered += 1
  }

  for _ in next..covered { @entries.remove(next) }
  @entries[index].size = size
  true
}

pub fn PlainRing.commit(edit self, number: Int, record: [u8]) -> Bool {
  index = @find_open(number) else return false
  @entries[index].size = record.size
  @entries[index].state = :committed(record)
  true
}

pub fn PlainRing.abandon(edit self, number: Int) {
  index = @find_open(number) else return
  @entries[index].state = :abandoned
  while @entries.last()?.state is some(:abandoned) { @entries.pop_back() }
  @skip_padding()
}

fn PlainRing.skip_padding(edit self) {
  while @entries.first()?.state is some(:abandoned) { @entries.pop_front() }
}

pub fn PlainRing.read(edit self, max_records: Size, max_bytes: Size?) -> List<List<u8>> {
  var records = List<List<u8>>(), bytes = 0
  while records.size < max_records and @entries.first()?.state is some(:committed(record)) {
    bytes += record.size
    if max_bytes is some(limit) and bytes > limit and not records.is_empty() { break }
    records.push(record)
    @entries.pop_front()
    @skip_padding()
  }

  records
}

// Returns the number of the open reservation at the tail, and the bytes behind it.
pub fn PlainRing.blocker(self) -> (Int, Int)? {
  entry = try @entries.first()
  if entry.state is :open { (entry.number, @head() - entry.end()) } else { none }
}
