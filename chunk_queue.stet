// A queue whose memory follows its size, in small steps.
//
// One long list would keep the room that a burst had needed. It could also jump past the process's
// memory limit as it grew, and the runtime would then stop each task that came to shorten it.

const chunk_size = 1024

// These let a busy queue go without allocating. Chunks that one thread allocates and another frees
// are slow, and pile up in each writer's heap.
const max_spare_chunks = 8

pub type ChunkQueue<T: Plain> {
  full_chunks: Deque<List<T>> = Deque(),
  last_chunk: List<T> = [],
  spare: List<List<T>> = [],
  // This many items of the first chunk have been removed already.
  taken: Size = 0,
  pub readonly size: Size = 0,
}
  claim every chunk in @full_chunks.items() { chunk.size == chunk_size }
  claim @taken + @size == chunk_size * @full_chunks.size + @last_chunk.size
  claim @taken < chunk_size and @last_chunk.size <= chunk_size
  claim @spare.size <= max_spare_chunks

pub spec fn ChunkQueue.items(self) -> [T] {
  opaque

  claim result.size == @size

  range_list(0, @size).map(index => @stored_at(index))
}

inline fn ChunkQueue.chunk_of(self, index: Int) -> edit List<T> {
  @full_chunks.get((@taken + index) / chunk_size) else @last_chunk
}

inline fn ChunkQueue.place_in_chunk(self, index: Size) -> Int { (@taken + index) % chunk_size }

inline fn ChunkQueue.stored_at(self, index: Int) -> edit T {
  @chunk_of(index)[@place_in_chunk(index)]
}

pub fn ChunkQueue.new() -> ChunkQueue<T> { ChunkQueue {} }

pub inline fn ChunkQueue.at(self, index: Int) -> T {
  require 0 <= index < @size
  claim identical(result, @items()[index])

  @stored_at(index)
}

pub inline fn ChunkQueue.get(self, index: Int) -> T? {
  if 0 <= index < @size { @at(index) } else { none }
}

pub inline fn ChunkQueue.first(self) -> T? { @get(0) }

pub inline fn ChunkQueue.last(self) -> T? { @get(@size - 1) }

// This goes a chunk at a time, which is quicker than calling `at` for each item.
pub inline fn ChunkQueue.sum(self, value_of: pure fn(T) -> Int) -> Int {
  var total = 0, from = @taken
  for chunk in @full_chunks {
    total += chunk[from..].sum(value_of)
    from = 0
  }

  total + @last_chunk[from..].sum(value_of)
}

pub inline fn ChunkQueue.set(edit self, index: Int, item: T) {
  require 0 <= index < @size
  claim identical(@items(), (old @items()).with_item_at(index, item))

  @stored_at(index) = item
}

pub inline fn ChunkQueue.push_back(edit self, item: T) {
  claim identical(@items(), old @items() + [item])

  if @last_chunk.size == chunk_size {
    @full_chunks.push_back(replace(edit @last_chunk, unused_chunk(edit @spare)))
  }

  @last_chunk.push(item)
  @size += 1
}

fn unused_chunk<T: Plain>(edit spare: List<List<T>>) -> List<T> {
  var chunk = spare.pop() else []
  chunk.clear()
  chunk.reserve_exact(chunk_size)
  chunk
}

pub fn ChunkQueue.pop_back(edit self) {
  require @size > 0
  claim identical(@items(), (old @items())[..old @size - 1])

  if @last_chunk.is_empty() {
    @last_chunk = @full_chunks.pop_back() else panic("some chunk has the item")
  }

  _ = @last_chunk.pop()
  @size -= 1
}

pub inline fn ChunkQueue.pop_front(edit self) {
  require @size > 0
  claim identical(@items(), (old @items())[1..])

  @skip(1)
}

// Removes and returns the oldest items. However many there are, it only allocates a few chunks.
pub inline fn ChunkQueue.take_first(edit self, count: Size) -> ChunkQueue<T> {
  spec before = old @items()
  require count <= @size
  claim identical(result.items(), before[..count]) and identical(@items(), before[count..])

  if count > chunk_size { return @take_chunks(count) }
  ChunkQueue { last_chunk: @take_copies(count), size: count }
}

// Hands over the chunks themselves, apart from those that it keeps as spares.
fn ChunkQueue.take_chunks(edit self, count: Size) -> ChunkQueue<T> {
  spec before = old @items()
  proved require chunk_size < count <= @size
  claim identical(result.items(), before[..count]) and identical(@items(), before[count..])

  taken = @taken
  whole = min((taken + count) / chunk_size, @full_chunks.size)
  var full_chunks = Deque<List<T>>()
  for moved in 0..whole {
    invariant identical(full_chunks.items(), (old @full_chunks.items())[..moved])
    invariant identical(@full_chunks.items(), (old @full_chunks.items())[moved..])

    chunk = @full_chunks.pop_front() else panic("they were counted")
    if @spare.size < max_spare_chunks {
      full_chunks.push_back(copy chunk)
      @spare.push(chunk)
    } else {
      full_chunks.push_back(chunk)
    }
  }

  given = whole * chunk_size - taken
  @size -= given
  @taken = 0
  prove identical(@items(), before[given..])
  ChunkQueue { full_chunks, last_chunk: @take_copies(count - given), taken, size: count }
}

// Removes the oldest items, and returns them in a new list.
fn ChunkQueue.take_copies(edit self, count: Size) -> List<T> {
  spec before = old @items()
  require count <= @size
  claim identical(result, before[..count]) and identical(@items(), before[count..])

  var items = List<T>()
  items.reserve_exact(count)
  while items.size < count {
    invariant identical(items, before[..items.size]) and identical(@items(), before[items.size..])

    piece = (@full_chunks.first() else @last_chunk)[@taken..].first_items(count - items.size)
    items.extend(piece)
    @skip(piece.size)
  }

  items
}

// Closes the gap from the nearer end, and moves each item once at most.
pub fn ChunkQueue.remove_range(edit self, from: Int, to: Int) {
  spec before = old @items()
  require 0 <= from <= to <= @size
  claim identical(@items(), before[..from] + before[to..])

  if from == to { return }
  if from < @size - to { @close_gap_from_front(from, to) } else { @close_gap_from_back(from, to) }
}

// Moves the items before the gap up to its end, and then drops the places that they've left.
fn ChunkQueue.close_gap_from_front(edit self, from: Int, to: Int) {
  spec before = old @items()
  proved require 0 <= from < to <= @size
  claim identical(@items(), before[..from] + before[to..])

  count = to - from
  var end = from
  while end > 0 {
    invariant 0 <= end <= from
    invariant identical(@items(), before[..end + count] + before[end..from] + before[to..])

    run = min(end, 1 + min(@place_in_chunk(end - 1), @place_in_chunk(end + count - 1)))
    end -= run
    @copy_run(end, end + count, run)
  }

  spec shifted = @items()
  for done in 0..count {
    invariant identical(@items(), shifted[done..])

    @pop_front()
  }
}

// Moves the items after the gap down to its start, and then drops the places that they've left.
fn ChunkQueue.close_gap_from_back(edit self, from: Int, to: Int) {
  spec before = old @items()
  proved require 0 <= from < to <= @size
  claim identical(@items(), before[..from] + before[to..])

  count = to - from
  var start = to
  while start < @size {
    invariant to <= start <= before.size
    invariant identical(@items(), before[..from] + before[to..start] + before[start - count..])

    room = chunk_size - max(@place_in_chunk(start), @place_in_chunk(start - count))
    run = min(@size - start, room)
    @copy_run(start, start - count, run)
    start += run
  }

  spec shifted = @items()
  for done in 0..count {
    invariant identical(@items(), shifted[..shifted.size - done])

    @pop_back()
  }
}

// Copies items from within one chunk to within one chunk, which is far quicker than one at a time.
fn ChunkQueue.copy_run(edit self, from: Int, to: Int, count: Int) {
  spec before = old @items()
  proved require 0 < count and 0 <= min(from, to) and max(from, to) + count <= @size
  proved require max(@place_in_chunk(from), @place_in_chunk(to)) + count <= chunk_size
  claim identical(@items(), before[..to] + before[from..from + count] + before[to + count..])

  run = copy @chunk_of(from)[@place_in_chunk(from)..][..count]
  place = @place_in_chunk(to)
  @chunk_of(to)[place..place + count].copy_from(run)
}

// Removes items from the first chunk.
inline fn ChunkQueue.skip(edit self, count: Size) {
  proved require count <= @size and @taken + count <= chunk_size
  claim identical(@items(), (old @items())[count..])

  @taken += count
  @size -= count
  if @taken == chunk_size and take @full_chunks.pop_front() is some(chunk) {
    if @spare.size < max_spare_chunks { @spare.push(chunk) }
    @taken = 0
  }

  if @taken == @last_chunk.size and @full_chunks.is_empty() {
    @last_chunk.clear()
    @taken = 0
  }
}
