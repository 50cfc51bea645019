fn Ledger.must_reserve(edit self, size: Size) -> Grant {
  @reserve(size) else panic("the test leaves room for this")
}

fn Ledger.commit_text(edit self, grant: Grant, text: Str) -> Bool {
  @commit(grant.number, copy text.bytes)
}

fn Ledger.take_texts(edit self, max_records: Size = 100) -> List<Text> {
  @take_records(max_records).map(record => record.utf8_lossy())
}

test "records are read in the order of their reservations, and once" {
  var ledger = Ledger.new(16)
  first = ledger.must_reserve(3)
  second = ledger.must_reserve(2)
  expect ledger.commit_text(second, "de")
  expect ledger.take_texts() == []
  expect ledger.commit_text(first, "abc")
  expect ledger.take_texts() == ["abc", "de"]
  expect ledger.take_texts() == []
}

test "a batch stops at its limit, and frees only its own space" {
  var ledger = Ledger.new(4)
  for text in ["a", "b", "c", "d"] { expect ledger.commit_text(ledger.must_reserve(1), text) }
  expect ledger.reserve(1) is none
  expect ledger.take_texts(max_records: 3) == ["a", "b", "c"]
  expect ledger.free_bytes() == 3
}

test "a reservation may wrap around the end of the ring" {
  var ledger = Ledger.new(10)
  expect ledger.commit_text(ledger.must_reserve(6), "abcdef")
  expect ledger.must_reserve(2).offset == 6
  expect ledger.take_texts() == ["abcdef"]
  expect ledger.reserve(9) is none
  expect ledger.must_reserve(5).offset == 8
  expect ledger.must_reserve(3).offset == 3
}

test "an empty record is read, and takes a byte until then" {
  var ledger = Ledger.new(1)
  expect ledger.commit_text(ledger.must_reserve(0), "")
  expect ledger.reserve(0) is none
  expect ledger.take_texts() == [""]
}

test "a number can only be committed once, even after its space is reused" {
  var ledger = Ledger.new(1)
  first = ledger.must_reserve(1)
  expect ledger.commit_text(first, "a") and not ledger.commit_text(first, "b")
  expect ledger.take_texts() == ["a"]
  _ = ledger.must_reserve(1)
  expect not ledger.commit_text(first, "c") and not ledger.has_ready_record()
}
