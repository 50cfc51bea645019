type Amount = Size where it <= 2 * inline_size

test "a draft has the bytes that a list would, whether they're inline or spilled" (
  sizes: List<Amount>,
) {
  var draft = Draft.new(), plain = List<u8>()
  for step, size in sizes {
    if size < plain.size {
      draft.truncate(size)
      plain.truncate(size)
    } else {
      draft.grow_to(size)
      plain.grow_to(size, 0)
    }

    expect draft.size == size and draft.bytes() == plain
    draft.bytes()[size / 2..].fill(u8.wrap(step + 1))
    plain[size / 2..].fill(u8.wrap(step + 1))
  }

  expect draft.take_first(plain.size / 2) == plain[..plain.size / 2] and draft.size == 0
}

test "a draft that has spilled and is trimmed to nothing starts over as zeros" {
  var draft = Draft.new()
  draft.grow_to(8)
  draft.bytes().fill(1)
  draft.grow_to(inline_size + 1)
  draft.truncate(0)
  draft.grow_to(4)
  expect draft.bytes() == [0, 0, 0, 0]
}

test "a draft of up to 256 bytes allocates nothing" {
  var draft = Draft.new()
  draft.grow_to(100)
  draft.grow_to(256)
  expect draft.spilled.is_empty() and draft.room == 0
}
