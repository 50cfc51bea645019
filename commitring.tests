import sim
import tasks

with Rings = new_provider()

fn Ring.must_reserve(self, size: Size) -> Reservation {
  @try_reserve(size) else panic("the test leaves room for this")
}

fn Ring.reserve_text(self, text: Str) -> Reservation {
  var reservation = @must_reserve(text.size)
  reservation.bytes().copy_from(text)
  reservation
}

fn Ring.read_texts(self) -> List<Text> { @try_read().map(record => record.utf8_lossy()) }

fn Reservation.slice_sizes(edit self) -> (Size, Size) {
  @fill((edit first, edit second) => (first.size, second.size))
}

test "records that are committed out of order are read in order" {
  ring = Ring.new(16)
  first = ring.reserve_text("one")
  ring.reserve_text("two").commit()
  expect ring.read_texts() == []
  first.commit()
  expect ring.read_texts() == ["one", "two"]
}

test "a reservation that wraps is filled as two slices, and read as one record" {
  ring = Ring.new(8)
  var first = ring.reserve_text("12345")
  expect first.slice_sizes() == (5, 0)
  second = ring.reserve_text("6")
  first.commit()
  expect ring.read_texts() == ["12345"]

  var wrapped = ring.must_reserve(5)
  expect wrapped.offset == 6
  wrapped.fill((edit end, edit beginning) => {
    end.copy_from("ab")
    beginning.copy_from("cde")
  })

  wrapped.commit()
  second.commit()
  expect ring.read_texts() == ["6", "abcde"]
}

test "bytes that weren't written are zeros, and not an earlier record's" {
  ring = Ring.new(3)
  ring.reserve_text("key").commit()
  _ = ring.try_read()
  ring.must_reserve(3).commit()
  expect ring.read_texts() == ["\0\0\0"]
}

test "a record may fill the ring, but can't be larger" {
  ring = Ring.new(4)
  expect ring.try_reserve(5) fails :too_large
  ring.reserve_text("full").commit()
  expect ring.try_reserve(1) is none
}

test "rings that share a lock keep their records apart" {
  rings = List.filled_by(2 * stripe_count, _ => Ring.new(3))
  for index, ring in rings { ring.reserve_text("{index}").commit() }
  for index, ring in rings { expect ring.read_texts() == ["{index}"] }
}

test "a reservation expires with its ring" {
  ring = Ring.new(4)
  reservation = ring.reserve_text("late")
  _ = take ring
  expect reservation.commit() fails :expired
}

test "an abandoned record is skipped" {
  ring = Ring.new(8)
  unwanted = ring.reserve_text("no")
  ring.reserve_text("yes").commit()
  unwanted.abandon()
  expect ring.read_texts() == ["yes"]
}

data WriteFailed {}

test "a writer that fails or panics abandons its reservation" {
  ring = Ring.new(4)
  sim.allow_panics(1)
  should_panic = each(false, true)
  tasks.isolated(() => {
    reservation = ring.reserve_text("half")
    if should_panic { panic("a bug in the writer") }
    if reservation.size() > 0 { fail WriteFailed {} }
    reservation.commit()
  }) catch _ {}

  ring.reserve_text("next").commit()
  expect ring.read_texts() == ["next"]
}

test "a record is read at the size that it was trimmed or extended to" {
  ring = Ring.new(12)
  var reservation = ring.reserve_text("draft text")
  reservation.trim_to(2)
  reservation.extend_to(4)
  reservation.bytes()[3] = '!'
  reservation.commit()
  ring.reserve_text("too long").commit_first(3)
  ring.reserve_text("12345").commit()
  expect ring.read_texts() == ["dr\0!", "too", "12345"]
}

test "an extension may wrap" {
  ring = Ring.new(8)
  first = ring.reserve_text("12345")
  var second = ring.reserve_text("ab")
  first.abandon()
  second.extend_to(8)
  expect second.slice_sizes() == (3, 5)
}

test "an extension that's refused says why, and changes nothing" {
  ring = Ring.new(8)
  var older = ring.reserve_text("old"), newer = ring.reserve_text("new")
  expect older.extend_to(4) fails :not_at_head
  expect newer.extend_to(6) fails :full
  expect newer.extend_to(9) fails :too_large
  older.commit()
  newer.commit()
  expect ring.read_texts() == ["old", "new"]
}

// Commits a record after a delay, and waits for room if it has to.
fn Ring.send_after(self, delay: Duration, text: Str) {
  _ = tasks.sleep(delay)
  var reservation = @reserve(text.size)
  reservation.bytes().copy_from(text)
  reservation.commit()
}

test "a large request isn't overtaken by small ones that would fit" {
  ring = Ring.new(8)
  (texts, _, _) = tasks.all(
    () => {
      held = ring.reserve_text("held")
      _ = tasks.sleep(3s)
      expect ring.try_reserve(1) is none
      held.commit()
      ring.read_texts() + ring.read_after(1s) + ring.read_after(1s)
    },
    () => ring.send_after(1s, "largest!"),
    () => ring.send_after(2s, "s"),
  )

  expect texts == ["held", "largest!", "s"]
}

fn Ring.read_after(self, delay: Duration) -> List<Text> {
  _ = tasks.sleep(delay)
  @read_texts()
}

type Release = trim | commit_first | abandon

test "a writer that's waiting gets space as soon as it's given back" {
  ring = Ring.new(8)
  release = each(Release.all)
  tasks.all(
    () => {
      var held = ring.must_reserve(8)
      _ = tasks.sleep(2s)
      match release {
        :trim => {
          held.trim_to(4)
          _ = tasks.sleep(1m)
        }
        :commit_first => held.commit_first(4)
        :abandon => held.abandon()
      }
    },
    () => {
      _ = tasks.sleep(1s)
      start = Clock.monotonic()
      expect ring.reserve(4, timeout: 30s).size() == 4
      expect Clock.monotonic() - start < 2s
    },
  )
}

type GivingUp = timeout | deadline | stop

test "a request that gives up leaves the line, and the next one goes ahead" {
  ring = Ring.new(8)
  ring.reserve_text("held").commit()
  how = each(GivingUp.all)
  sim.allow_panics(1)
  tasks.all(
    () => match how {
      :timeout => expect ring.reserve(8, timeout: 2s) fails :timed_out
      :deadline => expect tasks.limit_waits(2s, () => ring.reserve(8)) fails :canceled
      :stop => tasks.isolated(() => {
        _ = tasks.all(
          () => { _ = ring.reserve(8) },
          () => if tasks.sleep(2s) is :woke { panic("a bug beside the writer") },
        )
      }) catch tasks.StopReport(_) {}
    },
    () => ring.send_after(1s, "next"),
  )

  expect ring.read_texts() == ["held", "next"]
}

test "a request that could never fit doesn't wait" {
  expect Ring.new(8).reserve(9) fails :too_large
}

test "a consumer that's waiting wakes when the oldest reservation is finished" {
  ring = Ring.new(8)
  should_commit = each(true, false)
  tasks.all(
    () => {
      oldest = ring.reserve_text("a")
      ring.reserve_text("b").commit()
      _ = tasks.sleep(2s)
      if should_commit { oldest.commit() } else { oldest.abandon() }
    },
    () => {
      _ = tasks.sleep(1s)
      expect ring.read().flatten().utf8_lossy() == if should_commit { "ab" } else { "b" }
    },
  )
}

test "a read that times out is empty, and one that's canceled fails and takes nothing" {
  ring = Ring.new(8)
  expect ring.read(timeout: 1s) == []
  expect tasks.limit_waits(1s, () => ring.read()) fails :canceled
  ring.reserve_text("kept").commit()
  expect tasks.limit_waits(0s, () => ring.read()) fails :canceled
  expect ring.read_texts() == ["kept"]
}

test "the report names the oldest open reservation, and what it holds up" {
  sim.set_max_delay(0ms)
  ring = Ring.new(16)
  expect ring.blocker() is none
  ring.reserve_text("ok").commit()
  slow = ring.reserve(4, owner: 7)
  _ = tasks.sleep(3s)
  later = ring.reserve(5, owner: 8)
  expect ring.blocker() is none  // The consumer has a record to get on with.
  _ = ring.try_read()

  (blocker, _) = tasks.all(
    () => {
      _ = tasks.sleep(1s)
      ring.blocker()
    },
    () => expect ring.reserve(16, timeout: 2s) fails :timed_out,
  )

  report = try blocker
  expect report.ticket == slow.ticket
  expect "{report}"
    == "reservation 1 of owner 7 has held 4 bytes for 4s, ahead of 5 bytes and 1 waiting writer"

  slow.commit()
  _ = ring.try_read()
  expect ring.blocker()?.ticket == later.ticket
}

type Ending = commit | commit_first | abandon

test "an expired ticket can't commit, or touch the record that took its space" {
  ring = Ring.new(4)
  var stalled = ring.reserve_text("late")
  expect ring.expire((try ring.blocker()).ticket)
  successor = ring.reserve_text("next")
  stalled.bytes().fill('x')
  expect stalled.trim_to(1) fails :expired
  expect stalled.extend_to(4) fails :expired
  match each(Ending.all) {
    :commit => expect stalled.commit() fails :expired
    :commit_first => expect stalled.commit_first(2) fails :expired
    :abandon => stalled.abandon()
  }

  expect ring.read_texts() == []
  successor.commit()
  expect ring.read_texts() == ["next"]
}

test "a report that's out of date, or is from another ring, expires nothing" {
  ring = Ring.new(4)
  other = Ring.new(4)
  first = ring.reserve_text("a")
  report = try ring.blocker()
  twin = other.reserve_text("b")
  expect not other.expire(report.ticket)
  twin.commit()
  first.commit()
  expect not ring.expire(report.ticket)
  expect ring.read_texts() == ["a"] and other.read_texts() == ["b"]
}

test "a request that's expired before its writer wakes fails" {
  ring = Ring.new(4)
  ring.reserve_text("full").commit()
  tasks.all(
    () => expect ring.reserve(4, owner: 9) fails :expired,
    () => {
      _ = tasks.sleep(1m)
      _ = ring.try_read()
      report = ring.blocker() else panic("the read granted the request")
      expect report.owner == 9 and report.age < 1s
      expect ring.expire(report.ticket)
    },
  )
}
