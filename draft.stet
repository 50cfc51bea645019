// The bytes of a reservation, while its writer fills them. Most need no allocation.

const inline_size = 256

pub type Draft {
  pub readonly size: Size = 0,
  // This has the bytes unless `spilled` does. Past `size`, it's all zeros.
  inline_bytes: [u8; inline_size] = [0; inline_size],
  spilled: List<u8> = [],
  // The most bytes that `spilled` has had since its memory was last fitted to it.
  peak_size: Size = 0,
}

pub inline fn Draft.new() -> Draft { Draft {} }

pub inline fn Draft.bytes(self) -> edit [u8] {
  if @spilled.is_empty() { @inline_bytes[..@size] } else { @spilled[..] }
}

// Adds zeros until there are `size` bytes.
pub inline fn Draft.grow_to(edit self, size: Size) {
  require size >= @size

  if size > inline_size or not @spilled.is_empty() { @spill(size) }
  @size = size
}

fn Draft.spill(edit self, size: Size) {
  if @spilled.is_empty() {
    @spilled = List.filled(size, 0)
    @spilled[..@size].copy_from(@inline_bytes[..@size])
  } else {
    @spilled.grow_to(size, 0)
  }

  @peak_size = max(@peak_size, size)
}

// The ring stops counting bytes that are trimmed. If a draft kept their memory, a ring of trimmed
// records could take any multiple of its capacity.
pub fn Draft.truncate(edit self, size: Size) {
  require size <= @size

  @size = size
  @inline_bytes[min(size, inline_size)..].fill(0)
  @spilled.truncate(size)
  if size < @peak_size / 2 {
    @spilled.shrink_to_fit()
    @peak_size = size
  }
}

// Returns the first `size` bytes, and leaves none. It only copies them if they're inline.
pub fn Draft.take_first(edit self, size: Size) -> List<u8> {
  require size <= @size

  @truncate(size)
  record = if @spilled.is_empty() { copy @bytes() } else { @spilled.take() }
  @truncate(0)
  record
}
