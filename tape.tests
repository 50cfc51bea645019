fn queue_of(spans: [Span]) -> ChunkQueue<Span> {
  var queue = ChunkQueue<Span>.new()
  for span in spans { queue.push_back(span) }
  queue
}

// The ring's tail is then at the end of the last span, unless it's given.
fn Tape.take_all(edit self, spans: [Span], tail: Int? = none) -> List<List<u8>> {
  last = spans[spans.size - 1]
  match take @take_batch(queue_of(spans), tail else (last.start + last.size)) {
    :copied(records) => records
    :lent(lent) => {
      var loan = lent
      records = loan.tape.take_records(loan.spans)
      @recycle(take loan.tape)
      records
    }
    :frozen(_) => panic("only the provider freezes a batch")
  }
}

pub fn page_count(tape: Tape) -> Int {
  tape.spare.size + tape.pages.count(page => not page.is_empty())
}

type Gap = Size where it <= 20

data Placed { gap: Gap, record: List<u8> }

test "records are read as they were written, in whatever order, and however pages cut them" (
  placed: List<Placed>,
  is_reversed: Bool,
  batch_size: Gap,
) {
  set_time_limit(120s)
  var tape = Tape { page_shift: each(0, 2, 4) }, spans = List<Span>(), end = 0
  for one in placed {
    spans.push(Span { start: end + one.gap, size: one.record.size })
    end += one.gap + max(one.record.size, 1)
  }

  for step in 0..placed.size {
    index = if is_reversed { placed.size - 1 - step } else { step }
    tape.write(spans[index].start, placed[index].record)
  }

  var records = List<List<u8>>()
  for batch in spans.chunks(batch_size + 1) {
    tape.slide_to(batch[0].start)
    records.append(tape.take_all(batch))
  }

  expect records == placed.map(one => one.record)
}

test "pages that are lent don't see what's written after them, even if the ring starts over" {
  var tape = Tape { page_shift: 2 }
  tape.write(0, "abcdef")
  batch = tape.take_batch(queue_of([Span { start: 0, size: 6 }]), 0)
  :lent(lent) = take batch else panic("it's over a page")
  tape.write(0, "12345678")
  var loan = lent
  expect loan.tape.take_records(loan.spans) == [copy "abcdef".bytes]
  expect tape.take_all([Span { start: 0, size: 8 }]) == [copy "12345678".bytes]
}

test "an adopted record takes no pages, and is read among the copied ones" {
  var tape = Tape.new(1 << 20)
  large = List.filled(5 * max_small_size, u8(7))
  tape.write(0, "a")
  tape.adopt(1, large)
  tape.write(1 + large.size, "z")
  expect page_count(tape) == 2
  spans =
    [(0, 1), (1, large.size), (1 + large.size, 1)].map(((start, size)) => Span { start, size })
  expect tape.take_all(spans) == [['a'], large, ['z']]
  expect tape.adopted.is_empty()
}

test "a tape uses the same few pages for ever, whether its tail moves by reads or past padding" {
  var tape = Tape { page_shift: 2 }
  for lap in 0..100 {
    tape.slide_to(1000 * lap)
    tape.write(1000 * lap, "0123456789")
    _ = tape.take_all([Span { start: 1000 * lap, size: 10 }])
    expect page_count(tape) == 4 and tape.pages.size == 1
  }
}

test "the pages of a ring's first batch become spares, even if the ring then starts over" {
  var tape = Tape { page_shift: 4 }
  spans = List.filled_by(10, page => Span { start: 16 * page, size: 1 })
  for span in spans { tape.write(span.start, "x") }
  expect tape.take_all(spans, tail: 0).size == 10
  expect tape.spare.size == 10 and tape.pages.is_empty()
}
