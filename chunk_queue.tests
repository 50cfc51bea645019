import random

fn ChunkQueue.list(self) -> List<T> { List.filled_by(@size, index => @at(index)) }

test "a queue has the items that a list would, across the ends of its chunks" (seed: u64) {
  var rng = random.new(seed), queue = ChunkQueue<Int>.new(), plain = List<Int>()
  for step in 0..12 {
    count = max(chunk_size * rng.below(3) + rng.below(3) - 1, 0)
    removed = min(count, plain.size)
    match rng.below(7) {
      0..=2 => for index in 0..count {
        queue.push_back(step * 10_000 + index)
        plain.push(step * 10_000 + index)
      }
      3 => {
        for _ in 0..removed { queue.pop_back() }
        plain.truncate(plain.size - removed)
      }
      4 => {
        for _ in 0..removed { queue.pop_front() }
        plain.remove_range(0, removed)
      }
      5 => {
        from = rng.below(plain.size - removed + 1)
        queue.remove_range(from, from + removed)
        plain.remove_range(from, from + removed)
      }
      else => {
        expect queue.take_first(removed).list() == plain[..removed]
        plain.remove_range(0, removed)
      }
    }

    expect queue.size == plain.size and queue.first() == plain.first()
    expect queue.last() == plain.last() and queue.sum(item => item) == plain.sum()
  }

  expect queue.take_first(queue.size).list() == plain
}

test "a queue that has been emptied keeps only a few chunks, and uses them again" {
  var queue = ChunkQueue<Int>.new()
  for item in 0..100 * chunk_size { queue.push_back(item) }
  _ = queue.take_first(queue.size)
  expect queue.full_chunks.is_empty() and queue.spare.size == max_spare_chunks
  for item in 0..2 * chunk_size { queue.push_back(item) }
  expect queue.spare.size == max_spare_chunks - 1
}
