// These limit batches by their bytes, as a program would.

import commitring { BatchSize, ByteLimit, Ring, Rings }
import tasks
import ./helpers { commit_texts, pause, reserve_text, small_ring, texts }

with Rings = commitring.new_provider()

type Call = read | try_read

// Takes a batch, and expects not to wait for it.
fn Call.batch(
  self,
  ring: Ring,
  max_bytes: ByteLimit?,
  max_records: BatchSize = 1024,
) -> List<Text> {
  start = Clock.monotonic()
  batch = match self {
    :read => ring.read(max_records, max_bytes: max_bytes)
    :try_read => ring.try_read(max_records, max_bytes)
  }

  expect Clock.monotonic() == start
  texts(batch)
}

test "a batch may meet its byte limit exactly" {
  call = each(Call.all)
  ring = small_ring(["aaaa", "bbbb", "cccc"])
  expect call.batch(ring, 8) == ["aaaa", "bbbb"]
  expect call.batch(ring, 8) == ["cccc"]
}

test "a batch doesn't pass its byte limit by even one byte" {
  call = each(Call.all)
  ring = small_ring(["aaaa", "bbbb", "cccc"])
  for text in ["aaaa", "bbbb", "cccc"] { expect call.batch(ring, 7) == [text] }
}

test "a read doesn't hold out for the bytes that its limit would allow" {
  ring = small_ring(["aaaa", "bbbb", "cccc"])
  expect each(Call.all).batch(ring, each(100, Size.largest())) == ["aaaa", "bbbb", "cccc"]
}

test "a read stops at the first record that doesn't fit, even if a later one would" {
  call = each(Call.all)
  ring = small_ring(["aaa", "bbbbb", "c"])
  expect call.batch(ring, 6) == ["aaa"]
  expect call.batch(ring, 6) == ["bbbbb", "c"]
}

test "a read stops at whichever limit comes first, and neither lasts beyond it" {
  call = each(Call.all)
  ring = small_ring(["aa", "bb", "cc", "dd", "ee", "ff"])
  expect call.batch(ring, 10, max_records: 2) == ["aa", "bb"]
  expect call.batch(ring, 5, max_records: 10) == ["cc", "dd"]
  expect texts(if call is :read { ring.read() } else { ring.try_read() }) == ["ee", "ff"]
}

test "padding, trimmed bytes and empty records count for nothing" {
  call = each(Call.all)
  ring = small_ring()
  first = reserve_text(ring, "aa......", 1)
  second = reserve_text(ring, "....", 2)
  third = reserve_text(ring, "cc..", 3)
  first.commit_first(2)
  second.abandon()
  third.commit_first(2)
  expect call.batch(ring, 4) == ["aa", "cc"]

  commit_texts(ring, ["dddd", "", "", "e"])
  expect call.batch(ring, 4) == ["dddd", "", ""]
  expect call.batch(ring, 4) == ["e"]
}

test "what a read leaves keeps its space until it's read" {
  call = each(Call.all)
  ring = small_ring(["aaaa", "bbbb", "cccc", "dddd"])
  start = Clock.monotonic()
  tasks.all(
    () => {
      expect ring.reserve(8, owner: 5).offset == 0
      expect Clock.monotonic() - start == 2s
    },
    () => {
      pause(1s)
      expect call.batch(ring, 7) == ["aaaa"]
      expect ring.blocker() is none
      pause(1s)
      expect call.batch(ring, 7) == ["bbbb"]
    },
  )
}

test "a read with a byte limit wakes for one small record, and drains a closed ring" {
  ring = small_ring()
  start = Clock.monotonic()
  tasks.all(
    () => {
      expect texts(ring.read(max_bytes: 8)) == ["aa"]
      expect Clock.monotonic() - start == 1s
    },
    () => {
      pause(1s)
      commit_texts(ring, ["aa"])
    },
  )

  commit_texts(ring, ["bbbb", "cccc", "dddd"])
  ring.close()
  expect texts(ring.read(max_bytes: 8)) == ["bbbb", "cccc"] and ring.status() is :closing
  expect texts(ring.read(max_bytes: 8)) == ["dddd"] and ring.status() is :finished
  expect ring.read(max_bytes: 8) fails :closed
}

test "large records count in full, however they're kept" {
  call = each(Call.all)
  ring = Ring.new(1 << 20)
  records = [
    "a".repeat(100),
    "b".repeat(9000),
    "c".repeat(70_000),
    "d".repeat(30_000),
    "e".repeat(100),
  ]
  for text in records { reserve_text(ring, text).commit() }
  if each(true, false) {
    expect call.batch(ring, 79_100) == records[..3]
    expect call.batch(ring, 79_100) == records[3..]
  } else {
    expect call.batch(ring, 79_099) == records[..2]
    expect call.batch(ring, 79_099) == records[2..3]
    expect call.batch(ring, 79_099) == records[3..]
  }
}

test "a record that's over the limit is read whole and alone, so the ring still drains" {
  call = each(Call.all)
  ring = small_ring(["", "large", "", "a", "larger"])
  ring.close()
  expect call.batch(ring, 4) == [""]
  expect call.batch(ring, 4) == ["large"]
  expect call.batch(ring, 4) == ["", "a"]
  expect call.batch(ring, 4) == ["larger"]
  expect ring.status() is :finished
}

test "a sleeping read keeps to its limit when several records become ready, or a large one" {
  ring = small_ring()
  limit = each(1, 6)
  (batch, _) = tasks.all(
    () => ring.read(max_bytes: limit),
    () => {
      oldest = reserve_text(ring, "aaaa")
      commit_texts(ring, ["bb", "cc"])
      pause(1s)
      oldest.commit()
    },
  )

  expect texts(batch).join(" ") == if limit == 1 { "aaaa" } else { "aaaa bb" }
}
