// Examples of each call, in a ring on one thread. The tests of the module's parts can use the
// helpers here too.

import sim
import tasks
import ./tests/helpers { filled_with, pause, reserve_text, slice_sizes, texts }

with Rings = new_provider()

fn Ring.must_reserve(self, size: Size) -> Reservation {
  @try_reserve(size) else panic("the test leaves room for this")
}

// Unlike `reserve_text`, this never waits or lets another task run.
fn Ring.must_reserve_text(self, text: Str) -> Reservation {
  filled_with(@must_reserve(text.size), text)
}

fn Ring.ticket(self, number: Int) -> Ticket { Ticket { ring: @key, number } }

fn Ring.read_texts(self) -> List<Text> { texts(@try_read()) }

test "records that are committed out of order are read in order" {
  ring = Ring.new(16)
  first = ring.must_reserve_text("one")
  ring.must_reserve_text("two").commit()
  expect ring.read_texts() == []
  first.commit()
  expect ring.read_texts() == ["one", "two"]
}

test "a reservation that wraps is filled as two slices, and read as one record" {
  ring = Ring.new(8)
  var first = ring.must_reserve_text("12345")
  expect slice_sizes(edit first) == (5, 0)
  second = ring.must_reserve_text("6")
  first.commit()
  expect ring.read_texts() == ["12345"]

  var wrapped = ring.must_reserve(5)
  expect wrapped.offset == 6
  wrapped.fill((edit end, edit beginning) => {
    end.copy_from("ab")
    beginning.copy_from("cde")
  })

  wrapped.commit()
  second.commit()
  expect ring.read_texts() == ["6", "abcde"]
}

test "bytes that weren't written are zeros, and not an earlier record's" {
  ring = Ring.new(3)
  ring.must_reserve_text("key").commit()
  _ = ring.try_read()
  ring.must_reserve(3).commit()
  expect ring.read_texts() == ["\0\0\0"]
}

test "large reservations that are committed newest first, at any sizes, are read in one batch" {
  ring = Ring.new(1 << 20)
  records = [(1, 3), (2, 70_000), (3, 0), (4, 9000), (5, 2)].map(
    ((byte, size)) => List.filled(size, u8(byte))
  )
  var held = List.filled_by(5, _ => ring.must_reserve(100_000))
  for index, edit reservation in held { reservation.bytes().fill(u8(index + 1)) }
  while held.pop() is some(reservation) { reservation.commit_first(records[held.size].size) }
  expect (if each(true, false) { ring.read() } else { ring.try_read() }) == records
  expect ring.must_reserve(1 << 20).offset == 0
}

test "a record may fill the ring, but can't be larger" {
  ring = Ring.new(4)
  expect ring.try_reserve(5) fails :too_large
  ring.must_reserve_text("full").commit()
  expect ring.try_reserve(1) is none
}

test "rings that share a lock keep their records apart" {
  rings = List.filled_by(2 * stripe_count, _ => Ring.new(3))
  for index, ring in rings { ring.must_reserve_text("{index}").commit() }
  for index, ring in rings { expect ring.read_texts() == ["{index}"] }
}

test "a reservation expires with its ring" {
  ring = Ring.new(4)
  var reservation = ring.must_reserve_text("late")
  _ = take ring
  expect reservation.trim_to(1) fails :expired
  expect reservation.extend_to(4) fails :expired
  expect reservation.commit() fails :expired
}

test "a large reservation expires with its ring too" {
  ring = Ring.new(1 << 20)
  reservation = ring.must_reserve(100_000)
  _ = take ring
  expect reservation.commit() fails :expired
}

type Misuse = trim_to_more | extend_to_less | commit_more

test "resizing a reservation the wrong way stops only its own task, and abandons it" {
  ring = Ring.new(8)
  misuse = each(Misuse.all)
  sim.allow_panics(1)
  expect tasks.isolated(() => {
    var reservation = ring.must_reserve(4)
    match misuse {
      :trim_to_more => reservation.trim_to(5)
      :extend_to_less => reservation.extend_to(3)
      :commit_more => reservation.commit_first(5)
    }
  }) fails tasks.StopReport { .. }

  expect ring.read_texts() == [] and ring.try_reserve(8) is not none
}

test "a reservation that outlives its ring can't touch the one that took its slot" {
  ring = Ring.new(4)
  address = ring.address
  late = ring.must_reserve_text("late")
  _ = take ring
  rings = List.filled_by(stripe_count, _ => Ring.new(4))
  successor = try rings.first_where(other => other.address == address)
  next = successor.must_reserve_text("next")
  if each(true, false) { expect late.commit() fails :expired } else { late.abandon() }
  next.commit()
  expect successor.read_texts() == ["next"]
}

test "an abandoned record is skipped" {
  ring = Ring.new(8)
  unwanted = ring.must_reserve_text("no")
  ring.must_reserve_text("yes").commit()
  unwanted.abandon()
  expect ring.read_texts() == ["yes"]
}

data WriteFailed {}

test "a writer that fails or panics abandons its reservation" {
  ring = Ring.new(4)
  sim.allow_panics(1)
  should_panic = each(false, true)
  tasks.isolated(() => {
    reservation = ring.must_reserve_text("half")
    if should_panic { panic("a bug in the writer") }
    if reservation.size() > 0 { fail WriteFailed {} }
    reservation.commit()
  }) catch _ {}

  ring.must_reserve_text("next").commit()
  expect ring.read_texts() == ["next"]
}

test "a record is read at the size that it was trimmed or extended to" {
  ring = Ring.new(12)
  var reservation = ring.must_reserve_text("draft text")
  reservation.trim_to(2)
  reservation.extend_to(4)
  reservation.bytes()[3] = '!'
  reservation.commit()
  ring.must_reserve_text("too long").commit_first(3)
  ring.must_reserve_text("12345").commit()
  expect ring.read_texts() == ["dr\0!", "too", "12345"]
}

test "an extension may wrap" {
  ring = Ring.new(8)
  first = ring.must_reserve_text("12345")
  var second = ring.must_reserve_text("ab")
  first.abandon()
  second.extend_to(8)
  expect slice_sizes(edit second) == (3, 5)
}

test "a reservation that ends at the ring's end only wraps while it's extended" {
  ring = Ring.new(8)
  first = ring.must_reserve(5)
  var second = ring.must_reserve(3)
  first.abandon()
  expect second.offset == 5 and slice_sizes(edit second) == (3, 0)
  second.extend_to(4)
  expect slice_sizes(edit second) == (3, 1)
  second.trim_to(3)
  expect slice_sizes(edit second) == (3, 0)
  var third = ring.must_reserve(5)
  expect third.offset == 0 and slice_sizes(edit third) == (5, 0)
}

test "an extension that's refused says why, and changes nothing" {
  ring = Ring.new(8)
  var older = ring.must_reserve_text("old"), newer = ring.must_reserve_text("new")
  expect older.extend_to(4) fails :not_at_head
  expect newer.extend_to(6) fails :full
  expect newer.extend_to(9) fails :too_large
  older.commit()
  newer.commit()
  expect ring.read_texts() == ["old", "new"]
}

// Commits a record after a delay, and waits for room if it has to.
fn Ring.send_after(self, delay: Duration, text: Str) {
  _ = tasks.sleep(delay)
  reserve_text(self, text).commit()
}

test "a large request isn't overtaken by small ones that would fit" {
  ring = Ring.new(8)
  (received, _, _) = tasks.all(
    () => {
      held = ring.must_reserve_text("held")
      _ = tasks.sleep(3s)
      expect ring.try_reserve(1) is none
      held.commit()
      ring.read_texts() + ring.read_after(1s) + ring.read_after(1s)
    },
    () => ring.send_after(1s, "largest!"),
    () => ring.send_after(2s, "s"),
  )

  expect received == ["held", "largest!", "s"]
}

fn Ring.read_after(self, delay: Duration) -> List<Text> {
  _ = tasks.sleep(delay)
  @read_texts()
}

test "while a writer waits, an extension can take padding but not free space" {
  ring = Ring.new(16)
  tasks.all(
    () => {
      var first = ring.must_reserve(12)
      second = ring.must_reserve(4)
      first.trim_to(2)
      pause(2s)
      first.extend_to(12)
      second.abandon()
      expect first.extend_to(13) fails :full
      expect ring.blocker()?.writers_waiting == 1
      first.commit()
      expect ring.read().map(record => record.size) == [12]
    },
    () => {
      pause(1s)
      expect ring.reserve(10).offset == 0
    },
  )
}

test "while a writer waits, an empty reservation can grow into the one byte that it takes" {
  ring = Ring.new(4)
  tasks.all(
    () => {
      var empty = ring.must_reserve(0)
      pause(2s)
      empty.extend_to(1)
      expect empty.extend_to(2) fails :full
      filled_with(empty, "x").commit()
      expect texts(ring.read()) == ["x"]
    },
    () => {
      pause(1s)
      expect ring.reserve(4).offset == 0
    },
  )
}

type Release = trim | commit_first | abandon

test "a writer that's waiting gets space as soon as it's given back" {
  ring = Ring.new(8)
  release = each(Release.all)
  tasks.all(
    () => {
      var held = ring.must_reserve(8)
      _ = tasks.sleep(2s)
      match release {
        :trim => {
          held.trim_to(4)
          _ = tasks.sleep(1m)
        }
        :commit_first => held.commit_first(4)
        :abandon => held.abandon()
      }
    },
    () => {
      _ = tasks.sleep(1s)
      start = Clock.monotonic()
      expect ring.reserve(4, timeout: 30s).size() == 4
      expect Clock.monotonic() - start < 2s
    },
  )
}

type GivingUp = timeout | deadline | stop

test "a request that gives up leaves the line, and the next one goes ahead" {
  ring = Ring.new(8)
  ring.must_reserve_text("held").commit()
  how = each(GivingUp.all)
  sim.allow_panics(1)
  tasks.all(
    () => match how {
      :timeout => expect ring.reserve(8, timeout: 2s) fails :timed_out
      :deadline => expect tasks.limit_waits(2s, () => ring.reserve(8)) fails :canceled
      :stop => tasks.isolated(() => {
        _ = tasks.all(
          () => { _ = ring.reserve(8) },
          () => if tasks.sleep(2s) is :woke { panic("a bug beside the writer") },
        )
      }) catch tasks.StopReport(_) {}
    },
    () => ring.send_after(1s, "next"),
  )

  expect ring.read_texts() == ["held", "next"]
}

test "a timeout of zero or less doesn't let another task make room" {
  ring = Ring.new(4)
  ring.must_reserve_text("full").commit()
  signal = tasks.Notify.new()
  tasks.all(
    () => {
      _ = tasks.sleep(1s)
      signal.wake_all()
      expect ring.reserve(4, timeout: each(0s, -1s)) fails :timed_out
    },
    () => {
      _ = signal.wait()
      expect ring.read_texts() == ["full"]
    },
  )
}

test "a request that could never fit doesn't wait" {
  expect Ring.new(8).reserve(9) fails :too_large
}

test "a consumer that's waiting wakes when the oldest reservation is finished" {
  ring = Ring.new(8)
  should_commit = each(true, false)
  tasks.all(
    () => {
      oldest = ring.must_reserve_text("a")
      ring.must_reserve_text("b").commit()
      _ = tasks.sleep(2s)
      if should_commit { oldest.commit() } else { oldest.abandon() }
    },
    () => {
      _ = tasks.sleep(1s)
      expect ring.read().flatten().utf8_lossy() == if should_commit { "ab" } else { "b" }
    },
  )
}

test "a consumer that lingers gets the same records" {
  ring = Ring.new(1 << 20)
  for index in 0..300 {
    ring.must_reserve_text("{index}").commit()
    expect texts(ring.read()) == ["{index}"]
  }
}

test "a writer that steps aside for its own reservations loses no records" {
  ring = Ring.new(1 << 20)
  var older = ring.must_reserve_text("0")
  for index in 1..=1000 {
    replace(edit older, ring.must_reserve_text("{index}")).commit()
  }

  expect ring.read_texts() == List.filled_by(1000, index => "{index}")
}

test "the report names the oldest open reservation, and what it holds up" {
  sim.set_max_delay(0ms)
  ring = Ring.new(16)
  expect ring.blocker() is none
  ring.must_reserve_text("ok").commit()
  slow = ring.reserve(4, owner: 7)
  later = ring.reserve(5, owner: 8)
  expect ring.blocker() is none  // The consumer has a record to get on with.
  _ = ring.try_read()
  expect ring.blocker()?.stuck_for == 0s
  _ = tasks.sleep(3s)

  (blocker, _) = tasks.all(
    () => {
      _ = tasks.sleep(1s)
      ring.blocker()
    },
    () => expect ring.reserve(16, timeout: 2s) fails :timed_out,
  )

  report = try blocker
  expect report.ticket == slow.ticket
  expect "{report}"
    == "reservation 1 of owner 7 has held 4 bytes for at least 4s, ahead of 5 bytes and 1 waiting writer"

  slow.commit()
  _ = ring.try_read()
  expect ring.blocker()?.ticket == later.ticket and ring.blocker()?.stuck_for == 0s
}

type Ending = commit | commit_first | abandon

test "an expired ticket can't commit, or touch the record that took its space" {
  ring = Ring.new(4)
  var stalled = ring.must_reserve_text("late")
  expect ring.expire((try ring.blocker()).ticket)
  successor = ring.must_reserve_text("next")
  stalled.bytes().fill('x')
  expect stalled.trim_to(1) fails :expired
  expect stalled.extend_to(4) fails :expired
  match each(Ending.all) {
    :commit => expect stalled.commit() fails :expired
    :commit_first => expect stalled.commit_first(2) fails :expired
    :abandon => stalled.abandon()
  }

  expect ring.read_texts() == []
  successor.commit()
  expect ring.read_texts() == ["next"]
}

test "a report that's out of date, or is from another ring, expires nothing" {
  ring = Ring.new(4)
  other = Ring.new(4)
  first = ring.must_reserve_text("a")
  report = try ring.blocker()
  twin = other.must_reserve_text("b")
  expect not other.expire(report.ticket)
  twin.commit()
  first.commit()
  expect not ring.expire(report.ticket)
  expect ring.read_texts() == ["a"] and other.read_texts() == ["b"]
}

test "a request that's expired before its writer wakes fails" {
  ring = Ring.new(4)
  ring.must_reserve_text("full").commit()
  tasks.all(
    () => expect ring.reserve(4, owner: 9) fails :expired,
    () => {
      _ = tasks.sleep(1m)
      _ = ring.try_read()
      report = ring.blocker() else panic("the read granted the request")
      expect report.owner == 9 and report.stuck_for == 0s
      expect ring.expire(report.ticket)
    },
  )
}
