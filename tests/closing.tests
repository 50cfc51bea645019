// These close rings as a program would. Times count from the first close.

import commitring { CutOff, Reservation, Ring, Rings }
import sim
import tasks

with Rings = commitring.new_provider()

// Returns a ring of 16 bytes, in a test where only waits take time.
fn new_ring() -> Ring {
  sim.set_max_delay(0ms)
  Ring.new(16)
}

fn reserve_text(ring: Ring, text: Str, owner: Int) -> Reservation {
  var reservation = ring.reserve(text.size, owner)
  reservation.bytes().copy_from(text)
  reservation
}

fn texts(batch: [List<u8>]) -> List<Text> { batch.map(record => record.utf8_lossy()) }

fn expired(owner: Int, size: Size) -> CutOff { CutOff { owner, size, fate: :expired } }

fn pause(time: Duration) { expect tasks.sleep(time) is :woke }

// Expects a read with no timeout to fail as closed, this long after it began.
fn expect_end_after(ring: Ring, time: Duration) {
  start = Clock.monotonic()
  expect ring.read() fails :closed
  expect Clock.monotonic() - start == time
}

test "a closed ring refuses new requests, and is finished once it has been drained" {
  ring = new_ring()
  var first = reserve_text(ring, "aaaa", 1)
  reserve_text(ring, "bbbb", 2).commit()
  expect ring.status() is :open
  ring.close()
  expect ring.status() is :closing
  expect ring.reserve(1) fails :closed
  expect ring.try_reserve(1) fails :closed
  expect ring.reserve(17) fails :too_large
  expect ring.try_reserve(17) fails :too_large
  expect ring.read(timeout: 10ms) == [] and ring.blocker()?.owner == 1

  first.trim_to(2)
  first.commit()
  expect texts(ring.read(1)) == ["aa"] and ring.status() is :closing
  expect texts(ring.read(1)) == ["bbbb"] and ring.status() is :finished
  expect_end_after(ring, 0s)
  expect ring.read(timeout: each(0s, 1s)) fails :closed
  expect ring.try_read() == [] and ring.cut_off() == []
}

test "writers that were in line when the ring was closed are granted space in order" {
  ring = new_ring()
  reserve_text(ring, "0123456789abcdef", 1).commit()
  tasks.all(
    () => {
      pause(2ms)
      ring.close()
      expect texts(ring.read()) == ["0123456789abcdef"]
      expect texts(ring.read()) == ["second......", "3rd."]
      expect ring.read() fails :closed
    },
    () => {
      reservation = reserve_text(ring, "second......", 2)
      expect reservation.offset == 0
      pause(1ms)
      reservation.commit()
    },
    () => {
      pause(1ms)
      reservation = reserve_text(ring, "3rd.", 3)
      expect reservation.offset == 12
      reservation.commit()
    },
  )
}

test "closing an empty ring wakes its consumer" {
  ring = new_ring()
  tasks.all(
    () => expect_end_after(ring, 1s),
    () => {
      pause(1s)
      ring.close()
    },
  )

  expect ring.cut_off() == []
}

type Ending = abandon | drop | expire

test "the consumer sleeps on after a close, until the last reservation ends" {
  ring = new_ring()
  tasks.all(
    () => {
      reservation = ring.reserve(4)
      pause(1s)
      ring.close()
      pause(1s)
      match each(Ending.all) {
        :abandon => reservation.abandon()
        :drop => _ = take reservation
        :expire => expect ring.expire(reservation.ticket)
      }

      pause(1s)
    },
    () => expect_end_after(ring, 2s),
  )

  expect ring.cut_off() == []
}

test "a canceled read fails as canceled, even on a finished ring" {
  ring = new_ring()
  ring.close()
  expect tasks.limit_waits(0s, () => ring.read()) fails :canceled
}

test "the deadline holds though nobody touches the ring until later" {
  ring = new_ring()
  first = reserve_text(ring, "aaaa", 1)
  second = reserve_text(ring, "bbbb", 2)
  third = reserve_text(ring, "cccc", 3)
  fourth = reserve_text(ring, "dddd", 4)
  ring.close(100ms)
  pause(50ms)
  second.commit()
  third.abandon()
  pause(100ms)
  expect first.commit() fails :expired
  fourth.abandon()
  pause(850ms)
  expect texts(ring.read()) == ["bbbb"]
  expect ring.cut_off() == [expired(1, 4), expired(4, 4)]
}

type Call =
  | trim
  | extend
  | commit
  | commit_large
  | abandon
  | expire
  | blocker
  | read
  | try_read
  | status
  | cut_off
  | close

test "whichever call comes first at the deadline finds that it has passed" {
  sim.set_max_delay(0ms)
  size = 100_000
  ring = Ring.new(2 * size)
  var late = ring.reserve(size, owner: 1)
  call = each(Call.all)
  if call is :read | :try_read { reserve_text(ring, "kept", 2).commit() }
  ring.close(100ms)
  pause(99ms)
  expect ring.cut_off() == [] and ring.status() is :closing
  pause(1ms)
  match call {
    :trim => expect late.trim_to(1) fails :expired
    :extend => expect late.extend_to(size + 1) fails :expired
    :commit => expect late.commit_first(1) fails :expired
    :commit_large => expect late.commit() fails :expired
    :abandon => late.abandon()
    :expire => expect not ring.expire(late.ticket)
    :blocker => expect ring.blocker() is none
    :read => expect texts(ring.read(timeout: each(0s, 1s))) == ["kept"]
    :try_read => expect texts(ring.try_read()) == ["kept"]
    :status => expect ring.status() is :finished
    :cut_off => {}
    :close => ring.close(1h)
  }

  expect ring.cut_off() == [expired(1, size)] and ring.status() is :finished
}

test "a grace period of zero or less means now, and a huge one never ends" {
  ring = new_ring()
  reservation = ring.reserve(0, owner: 1)
  huge = Duration.from_seconds(Int.max_value())
  ring.close(huge)
  pause(1000h)
  expect ring.cut_off() == []
  ring.close(each(0s, -1us, -huge))
  expect reservation.commit() fails :expired
  expect ring.cut_off() == [expired(1, 0)]
}
