// Lemmas for the claims in ledger.stet.

part of ledger

proof fn numbers_rise(entries: [Entry], first: Int, last: Int) {
  require 0 <= first <= last < entries.size
  require every j in 0..entries.size {
    every i in 0..j { entries[i].number < entries[j].number }
  }

  claim entries[last].number - entries[first].number >= last - first
  decreases last - first

  if first < last { numbers_rise(entries, first, last - 1) }
}

proof fn removal_keeps_records(entries: [Entry], from: Int, to: Int) {
  require 0 <= from <= to <= entries.size
  require every i in from..to { entries[i].state is not :committed }
  claim records_in(entries[..from] + entries[to..]) == records_in(entries)
}

proof fn change_keeps_records(entries: [Entry], index: Int, changed: Entry) {
  require 0 <= index < entries.size
  require entries[index].state is not :committed, changed.state is not :committed
  claim records_in(entries.with_item_at(index, changed)) == records_in(entries)
}

proof fn split_keeps_records(entries: [Entry], at: Int) {
  require 0 <= at <= entries.size
  claim records_in(entries[..at]) + records_in(entries[at..]) == records_in(entries)
}

proof fn records_are_laid_out(entries: [Entry]) {
  require is_laid_out([], entries)
  claim are_in_order(records_in(entries))
  claim every span in records_in(entries) { lies_among(span, entries) }
}

proof fn count_is_size_of_records(entries: [Entry], index: Int, number: Int) {
  require 0 <= index <= entries.size
  require every i in 0..entries.size { (entries[i].number < number) == (i < index) }
  claim entries.count(entry => entry.state is :committed and entry.number < number)
    == records_in(entries[..index]).size
}

proof fn commit_inserts_record(before: Ledger, after: Ledger, index: Int, size: Size) {
  spec entries = before.entries.items()

  require 0 <= index < entries.size and entries[index].state is :open
  require after.has_advanced(before, entries.with_item_at(index, Entry {
    ..entries[index],
    size,
    state: :committed,
  }))

  claim after.has_inserted(before, entries[index].number, Span {
    start: entries[index].start,
    size,
  })

  changed = entries.with_item_at(index, Entry { ..entries[index], size, state: :committed })
  span = Span { start: entries[index].start, size }
  count_is_size_of_records(entries, index, entries[index].number)
  split_keeps_records(changed, changed.size - after.entries.size)
  prove records_in(entries) == records_in(entries[..index]) + records_in(entries[index + 1..])
  prove records_in(changed)
    == records_in(entries[..index]) + [span] + records_in(entries[index + 1..])
  prove after.records() == before.ready.items() + records_in(changed)
}
