// The memory that README.md says to allow, for the tests and scripts that hold the package to it.

// This is for a read of `count` records. `size_of` gives each one's size, by its index.
pub fn for_read(count: Size, size_of: fn(Int) -> Size) -> Size {
  var memory = 64 << 10
  for index in 0..count { memory += 5 * size_of(index) / 2 + 100 }
  memory
}

// This is for a ring whose records all have the same size.
pub fn for_ring(capacity: Size, record_size: Size, is_held_up: Bool = false) -> Size {
  for_each_record = if is_held_up { 64 } else { 20 }
  for_records = for_each_record * capacity / max(record_size, 1)
  for_large_records = if record_size > 8 << 10 { 2 * capacity } else { 0 }
  5 * capacity / 4 + (2 << 20) + for_records + for_large_records
}
