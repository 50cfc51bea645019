// The bytes of a reservation, while its writer fills them. Most need no allocation.

const inline_size = 256

pub type Draft {
  pub readonly size: Size = 0,
  // This has the bytes unless `spilled` does.
  inline_bytes: [u8; inline_size] = [0; inline_size],
  spilled: List<u8> = [],
  // The bytes that `spilled` has memory for.
  room: Size = 0,
}
  claim if @spilled.is_empty() { @size <= inline_size } else { @spilled.size == @size }
  // So growing inline needs to write no zeros.
  claim every i in @size..inline_size { @inline_bytes[i] == 0 }
  claim @spilled.size <= @room <= 2 * @spilled.size

pub inline fn Draft.new() -> Draft {
  claim result.size == 0

  Draft {}
}

pub inline fn Draft.bytes(self) -> edit [u8] {
  if @spilled.is_empty() { @inline_bytes[..@size] } else { @spilled[..] }
}

// Adds zeros until there are `size` bytes.
pub inline fn Draft.grow_to(edit self, size: Size) {
  require size >= @size
  claim @bytes() == (old self).bytes() + repeated_byte(0, size - old @size)

  if size > inline_size or not @spilled.is_empty() { @spill(size) } else { @size = size }
}

fn Draft.spill(edit self, size: Size) {
  proved require size >= @size

  if @spilled.is_empty() {
    @spilled = List.filled(size, 0)
    @spilled[..@size].copy_from(@inline_bytes[..@size])
    @room = size
  } else if size > @room {
    // If this doubled, as a list does, the next small trim would have to shrink it again.
    @room = max(size, @room + @room / 2)
    @spilled.reserve_exact(@room - @size)
  }

  @spilled.grow_to(size, 0)
  @size = size
}

// The ring stops counting bytes that are trimmed. If a draft kept their memory, a ring of trimmed
// records could take any multiple of its capacity.
pub fn Draft.truncate(edit self, size: Size) {
  require size <= @size
  claim @bytes() == (old self).bytes()[..size]

  @size = size
  @inline_bytes[min(size, inline_size)..].fill(0)
  @spilled.truncate(size)
  if 2 * size < @room {
    @spilled.shrink_to_fit()
    @room = size
  }
}

// Returns the first `size` bytes, and leaves none. It only copies them if they're inline.
pub fn Draft.take_first(edit self, size: Size) -> List<u8> {
  require size <= @size
  claim result == (old self).bytes()[..size] and @size == 0

  @truncate(size)
  record = if @spilled.is_empty() { copy @bytes() } else { @spilled.take() }
  self = Draft {}
  record
}
