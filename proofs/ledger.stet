// Lemmas for the claims in ledger.stet.

part of ledger

proof fn numbers_rise(entries: [Entry], first: Int, last: Int) {
  require 0 <= first <= last < entries.size
  require every j in 0..entries.size {
    every i in 0..j { entries[i].number < entries[j].number }
  }

  claim entries[last].number - entries[first].number >= last - first
  decreases last - first

  if first < last { numbers_rise(entries, first, last - 1) }
}

proof fn removal_keeps_records(entries: [Entry], from: Int, to: Int) {
  require 0 <= from <= to <= entries.size
  require every i in from..to { entries[i].state is not :committed }
  claim records_in(entries[..from] + entries[to..]) == records_in(entries)
}

proof fn change_keeps_records(entries: [Entry], index: Int, changed: Entry) {
  require 0 <= index < entries.size
  require entries[index].state is not :committed, changed.state is not :committed
  claim records_in(entries.with_item_at(index, changed)) == records_in(entries)
}

proof fn split_keeps_records(entries: [Entry], at: Int) {
  require 0 <= at <= entries.size
  claim records_in(entries[..at]) + records_in(entries[at..]) == records_in(entries)
}
