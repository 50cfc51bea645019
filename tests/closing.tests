// These close rings as a program would. Times count from the first close.

import commitring { Ring, Rings }
import sim
import tasks
import ./helpers { expect_refusal, expired, pause, reserve_text, small_ring, texts, turned_away }

with Rings = commitring.new_provider()

// Expects a read with no timeout to fail as closed, this long after it began.
fn expect_end_after(ring: Ring, time: Duration) {
  start = Clock.monotonic()
  expect ring.read() fails :closed
  expect Clock.monotonic() - start == time
}

test "a closed ring refuses new requests, and is finished once it has been drained" {
  ring = small_ring()
  var first = reserve_text(ring, "aaaa", 1)
  reserve_text(ring, "bbbb", 2).commit()
  expect ring.status() is :open
  ring.close()
  expect ring.status() is :closing
  expect ring.reserve(1) fails :closed
  expect ring.try_reserve(1) fails :closed
  expect ring.reserve(17) fails :too_large
  expect ring.try_reserve(17) fails :too_large
  expect ring.read(timeout: 10ms) == [] and ring.blocker()?.owner == 1

  first.trim_to(2)
  first.commit()
  expect texts(ring.read(1)) == ["aa"] and ring.status() is :closing
  expect texts(ring.read(1)) == ["bbbb"] and ring.status() is :finished
  expect_end_after(ring, 0s)
  expect ring.read(timeout: each(0s, 1s)) fails :closed
  expect ring.try_read() == [] and ring.cut_off() == []
}

test "writers that were in line when the ring was closed are granted space in order" {
  ring = small_ring()
  reserve_text(ring, "0123456789abcdef", 1).commit()
  tasks.all(
    () => {
      pause(2ms)
      ring.close()
      expect texts(ring.read()) == ["0123456789abcdef"]
      expect texts(ring.read()) == ["second......", "3rd."]
      expect ring.read() fails :closed
    },
    () => {
      reservation = reserve_text(ring, "second......", 2)
      expect reservation.offset == 0
      pause(1ms)
      reservation.commit()
    },
    () => {
      pause(1ms)
      reservation = reserve_text(ring, "3rd.", 3)
      expect reservation.offset == 12
      reservation.commit()
    },
  )
}

test "closing an empty ring wakes its consumer" {
  ring = small_ring()
  tasks.all(
    () => expect_end_after(ring, 1s),
    () => {
      pause(1s)
      ring.close()
    },
  )

  expect ring.cut_off() == []
}

type Ending = abandon | drop | expire

test "the consumer sleeps on after a close, until the last reservation ends" {
  ring = small_ring()
  tasks.all(
    () => {
      reservation = ring.reserve(4)
      pause(1s)
      ring.close()
      pause(1s)
      match each(Ending.all) {
        :abandon => reservation.abandon()
        :drop => _ = take reservation
        :expire => expect ring.expire(reservation.ticket)
      }

      pause(1s)
    },
    () => expect_end_after(ring, 2s),
  )

  expect ring.cut_off() == []
}

test "the deadline holds though nobody touches the ring until later" {
  ring = small_ring()
  first = reserve_text(ring, "aaaa", 1)
  second = reserve_text(ring, "bbbb", 2)
  third = reserve_text(ring, "cccc", 3)
  fourth = reserve_text(ring, "dddd", 4)
  ring.close(100ms)
  pause(50ms)
  second.commit()
  third.abandon()
  pause(100ms)
  expect first.commit() fails :expired
  fourth.abandon()
  pause(850ms)
  expect texts(ring.read()) == ["bbbb"]
  expect ring.cut_off() == [expired(1, 4), expired(4, 4)]
}

type Call =
  | trim
  | extend
  | commit
  | commit_large
  | abandon
  | expire
  | blocker
  | read
  | try_read
  | status
  | cut_off
  | close

test "whichever call comes first at the deadline finds that it has passed" {
  sim.set_max_delay(0ms)
  size = 100_000
  ring = Ring.new(2 * size)
  var late = ring.reserve(size, owner: 1)
  call = each(Call.all)
  if call is :read | :try_read { reserve_text(ring, "kept", 2).commit() }
  ring.close(100ms)
  pause(99ms)
  expect ring.cut_off() == [] and ring.status() is :closing
  pause(1ms)
  match call {
    :trim => expect late.trim_to(1) fails :expired
    :extend => expect late.extend_to(size + 1) fails :expired
    :commit => expect late.commit_first(1) fails :expired
    :commit_large => expect late.commit() fails :expired
    :abandon => late.abandon()
    :expire => expect not ring.expire(late.ticket)
    :blocker => expect ring.blocker() is none
    :read => expect texts(ring.read(timeout: each(0s, 1s))) == ["kept"]
    :try_read => expect texts(ring.try_read()) == ["kept"]
    :status => expect ring.status() is :finished
    :cut_off => {}
    :close => ring.close(1h)
  }

  expect ring.cut_off() == [expired(1, size)] and ring.status() is :finished
}

test "a grace period of zero or less means now, and a huge one never ends" {
  ring = small_ring()
  reservation = ring.reserve(0, owner: 1)
  huge = Duration.from_seconds(Int.max_value())
  ring.close(huge)
  pause(1000h)
  expect ring.cut_off() == []
  ring.close(each(0s, -1us, -huge))
  expect reservation.commit() fails :expired
  expect ring.cut_off() == [expired(1, 0)]
}

test "at the deadline the line is turned away, and the consumer gets what was held up" {
  ring = small_ring()
  first = ring.reserve(6, owner: 1)
  reserve_text(ring, "bbbb", 2).commit()
  var third = ring.reserve(4, owner: 3)
  third.trim_to(3)
  start = Clock.monotonic()
  tasks.all(
    () => {
      pause(2ms)
      ring.close(100ms)
      pause(50ms)
      expect ring.cut_off() == []
    },
    () => expect_refusal(:closed, 102ms, () => ring.reserve(8, owner: 4)),
    () => {
      pause(1ms)
      expect_refusal(:closed, 101ms, () => ring.reserve(1, owner: 5))
    },
    () => {
      expect texts(ring.read()) == ["bbbb"] and Clock.monotonic() - start == 102ms
      expect ring.read() fails :closed
    },
  )

  listed = [expired(1, 6), expired(3, 3), turned_away(4, 8), turned_away(5, 1)]
  expect ring.cut_off() == listed
  expect first.commit() fails :expired
  expect third.extend_to(4) fails :expired
  expect ring.cut_off() == listed
}

test "writers in line keep their timeouts, and meet the deadline with nobody reading" {
  ring = small_ring()
  reserve_text(ring, "0123456789abcdef", 1).commit()
  grace = each(100ms, 0ms)
  tasks.all(
    () => {
      pause(10ms)
      ring.close(grace)
    },
    () => expect_refusal(
      if grace == 0ms { :closed } else { :timed_out },
      10ms + min(grace, 30ms),
      () => ring.reserve(8, owner: 2, timeout: 40ms),
    ),
    () => {
      pause(1ms)
      expect_refusal(:closed, 9ms + grace, () => ring.reserve(1, owner: 3))
    },
  )

  expect ring.cut_off()
    == if grace == 0ms { [turned_away(2, 8), turned_away(3, 1)] } else { [turned_away(3, 1)] }
  pause(1h)
  expect ring.status() is :closing
  expect texts(ring.read()) == ["0123456789abcdef"] and ring.status() is :finished
}

test "a later close can bring the deadline forward, but not put it back" {
  ring = small_ring()
  other = small_ring()
  hung = ring.reserve(4, owner: 1)
  tasks.all(
    () => {
      pause(5ms)
      ring.close()
      for grace in [some(200ms), some(50ms), some(1s), none] {
        pause(10ms)
        ring.close(grace)
      }
    },
    () => expect_end_after(ring, 75ms),
  )

  ring.close(each(none, some(0s), some(1s)))
  pause(1h)
  expect ring.status() is :finished and ring.cut_off() == [expired(1, 4)]
  expect tasks.limit_waits(0s, () => ring.read()) fails :canceled
  expect hung.commit() fails :expired

  reserve_text(other, "next", 1).commit()
  expect texts(other.read()) == ["next"] and other.read(timeout: 1s) == []
  expect other.status() is :open and other.cut_off() == []
}

test "a read's timeout counts from when it began, however the deadline moves" {
  ring = small_ring()
  _hung = ring.reserve(4)
  start = Clock.monotonic()
  tasks.all(
    () => for grace in [1h, 1m, 1s] {
      pause(10ms)
      ring.close(grace)
    },
    () => expect ring.read(timeout: 50ms) == [] and Clock.monotonic() - start == 50ms,
  )
}

test "a request that's granted just before the deadline is expired, and not turned away" {
  ring = small_ring()
  reserve_text(ring, "0123456789abcdef", 1).commit()
  tasks.all(
    () => {
      pause(10ms)
      _ = ring.try_read()
      ring.close(0s)
    },
    () => expect_refusal(:expired, 10ms, () => ring.reserve(16, owner: 2)),
    () => {
      pause(1ms)
      expect_refusal(:closed, 9ms, () => ring.reserve(1, owner: 3))
    },
  )

  expect ring.cut_off() == [expired(2, 16), turned_away(3, 1)]
}

test "a reservation is listed at its last size, and one too large is refused as that first" {
  ring = small_ring()
  var reservation = ring.reserve(1, owner: 7)
  expect "{try ring.blocker()}"
    == "reservation 0 of owner 7 has held 1 byte for at least 0s, ahead of 0 bytes and 0 waiting writers"

  reservation.extend_to(9)
  ring.close(0s)
  expect ring.cut_off() == [expired(7, 9)]
  expect reservation.extend_to(17) fails :too_large
  expect reservation.extend_to(16) fails :expired
}
