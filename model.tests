// A slow and obvious ring, written from the spec. It shares no code with the real one, and
// provider.tests compares the two.

// A request's number is its index in `requests`.
pub type Stage = waiting | open | committed(List<u8>) | gone

// `fate` says what the deadline did to it, if anything.
pub data Request { size: Int, stage: Stage, fate: Text? = none }

// `tape` has an item for each byte from the tail to the head, which is the number of the request
// that holds it, or none for padding.
pub data Model {
  capacity: Int,
  tail_offset: Int = 0,
  tape: List<Int?> = [],
  requests: List<Request> = [],
  is_closed: Bool = false,
  // The milliseconds until the deadline, which are zero or less once it has come.
  time_left: Int? = none,
}

pub fn Model.writers_waiting(self) -> Int { @requests.count(request => request.stage is :waiting) }

fn Model.has_room(self, size: Int) -> Bool { @tape.size + max(size, 1) <= @capacity }

pub fn Model.is_open(self, number: Int) -> Bool { @requests[number].stage is :open }

pub fn Model.bytes_held(self, number: Int) -> Int { @tape.count(holder => holder == number) }

fn Model.start(self, number: Int) -> Int { @tape.find(number) else panic("it holds a byte") }

pub fn Model.offset(self, number: Int) -> Int { (@tail_offset + @start(number)) % @capacity }

// Drops the padding at both ends, and then grants requests in order for as long as they fit.
fn Model.tidy(edit self) {
  while @tape.size > 0 and @tape[@tape.size - 1] is none { _ = @tape.pop() }
  while @tape.size > 0 and @tape[0] is none {
    @tape.remove(0)
    @tail_offset += 1
  }

  if @tape.is_empty() { @tail_offset = 0 }
  for number in 0..@requests.size {
    if @requests[number].stage is not :waiting { continue }
    if not @has_room(@requests[number].size) { return }
    @tape.grow_by(max(@requests[number].size, 1), number)
    @requests[number].stage = :open
  }
}

// Turns all but the first `kept` of a request's bytes into padding.
fn Model.release(edit self, number: Int, kept: Int) {
  var seen = 0
  for edit holder in @tape {
    if holder != number { continue }
    seen += 1
    if seen > kept { holder = none }
  }
}

pub fn Model.enqueue(edit self, size: Int) -> Int {
  @requests.push(Request { size, stage: :waiting })
  @tidy()
  @requests.size - 1
}

pub fn Model.try_reserve(edit self, size: Int) -> Int? {
  if @writers_waiting() == 0 and @has_room(size) { @enqueue(size) } else { none }
}

pub fn Model.trim(edit self, number: Int, size: Int) -> Bool {
  if not @is_open(number) { return false }
  @requests[number].size = size
  @release(number, max(size, 1))
  @tidy()
  true
}

pub type Growth = grown | expired | not_at_head | full

pub fn Model.extend(edit self, number: Int, size: Int) -> Growth {
  if not @is_open(number) { return :expired }
  start = @start(number)
  end = start + max(size, 1)
  if @tape.last() == some(some(number)) {
    if end > @tape.size and (end > @capacity or @writers_waiting() > 0) { return :full }
    @tape.grow_to(end, number)
  } else {
    if end > @tape.size { return :not_at_head }
    if @tape[start..end].any(holder => holder is not none and holder != number) {
      return :not_at_head
    }

    @tape[start..end].fill(number)
  }

  @requests[number].size = size
  :grown
}

pub fn Model.commit(edit self, number: Int, record: [u8]) -> Bool {
  if not @trim(number, record.size) { return false }
  @requests[number].stage = :committed(record)
  true
}

pub fn Model.abandon(edit self, number: Int) {
  if @requests[number].stage is :committed(_) { return }
  @requests[number].stage = :gone
  @release(number, 0)
  @tidy()
}

pub fn Model.read(edit self, max_records: Int, max_bytes: Int? = none) -> List<List<u8>> {
  var records = List<List<u8>>()
  for number in 0..@requests.size {
    if @requests[number].stage is :gone { continue }
    if records.size == max_records { break }
    :committed(record) = copy @requests[number].stage else break
    is_over = max_bytes is some(limit) and records.flatten().size + record.size > limit
    if is_over and not records.is_empty() { break }
    records.push(record)
    @requests[number].stage = :gone
    @release(number, 0)
  }

  @tidy()
  records
}

pub fn Model.blocker(self) -> Int? {
  oldest = try @requests.find_where(request => request.stage is not :gone)
  if @is_open(oldest) { oldest } else { none }
}

pub fn Model.close(edit self, grace: Int?) {
  @is_closed = true
  if grace is some(ms) { @time_left = min(@time_left else ms, ms) }
  @wait(0)
}

pub fn Model.wait(edit self, ms: Int) {
  left = (@time_left else return) - ms
  @time_left = left
  if left > 0 { return }
  for edit request in @requests {
    if request.stage is :waiting {
      request = Request { ..request, stage: :gone, fate: "turned_away" }
    }
  }

  for number in 0..@requests.size {
    if not @is_open(number) { continue }
    @requests[number].fate = "expired"
    @abandon(number)
  }
}

// Returns the number, size and fate of each.
pub fn Model.cut_off(self) -> List<(Int, Int, Text)> {
  var listed = List<(Int, Int, Text)>()
  for number, request in @requests {
    if request.fate is some(fate) { listed.push((number, request.size, fate)) }
  }

  listed
}

pub fn Model.status(self) -> Text {
  if not @is_closed { return "open" }
  if @requests.all(request => request.stage is :gone) { "finished" } else { "closing" }
}
