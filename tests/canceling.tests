// These use a ring from a task that has been canceled, or is past its deadline.
//
// provider.tests has one more, which needs the model's driver, and test/busy_writer.stet has those
// that need a real clock. Tests that try a cancel among other ways to give up stay with their
// subject.

import commitring { Refusal, Ring, Rings }
import tasks
import ./helpers {
  commit_texts, expect_refusal, pause, reserve_text, small_ring, texts, turned_away,
}

with Rings = commitring.new_provider()

test "a task that's past its deadline can only reserve by the call that never waits" {
  ring = Ring.new(16)
  tasks.limit_waits(0s, () => {
    expect ring.reserve(4) fails :canceled
    expect ring.blocker() is none
    expect ring.reserve(17) fails :canceled

    var last = ring.try_reserve(16) else panic("the refused requests took no space")
    expect last.offset == 0
    last.bytes().copy_from("its last record.")
    last.commit()
  })

  expect ring.read() == [copy "its last record.".bytes]
  ring.close()
  expect tasks.limit_waits(0s, () => ring.reserve(4)) fails :canceled
}

test "a read that times out is empty, and one that's canceled fails and takes nothing" {
  ring = Ring.new(8)
  expect ring.read(timeout: 1s) == []
  expect tasks.limit_waits(1s, () => ring.read()) fails :canceled
  commit_texts(ring, ["kept"])
  expect tasks.limit_waits(0s, () => ring.read()) fails :canceled
  expect texts(ring.try_read()) == ["kept"]
}

test "a read that's canceled just as a record arrives leaves it for the next read" {
  ring = Ring.new(8)

  // The consumer is canceled as soon as the writer has finished, and its result is dropped.
  tasks.cancel_when(
    () => {
      pause(1s)
      commit_texts(ring, ["last"])
    },
    () => {
      _ = ring.read() catch _ { return }
    },
  )
  expect texts(ring.try_read()) == ["last"]
}

test "a read with a byte limit times out and is canceled like any other" {
  ring = small_ring()
  expect ring.try_read(max_bytes: 4) == [] and ring.read(timeout: 1s, max_bytes: 4) == []
  expect tasks.limit_waits(1s, () => ring.read(max_bytes: 4)) fails :canceled
  commit_texts(ring, ["kept", "next"])
  expect tasks.limit_waits(0s, () => ring.read(max_bytes: 4)) fails :canceled
  expect texts(ring.read(10, 0s, 4)) == ["kept"]
}

test "a canceled read fails as canceled, even on a finished ring" {
  ring = small_ring()
  ring.close()
  expect tasks.limit_waits(0s, () => ring.read()) fails :canceled
}

type Cancel = deadline | wake | sibling_ends
type Seconds = Int where 0 <= it <= 3

// Runs `work`, and cancels it after a delay.
fn cancel_after(delay: Duration, how: Cancel, work: fn() -> List<List<u8>>) -> List<List<u8>> {
  stop = tasks.Notify.new()
  match how {
    :deadline => tasks.limit_waits(delay, work)
    :wake => tasks.all(
      () => tasks.cancel_on_wake(stop, work),
      () => {
        _ = tasks.sleep(delay)
        stop.wake_all()
      },
    ).0
    :sibling_ends => tasks.cancel_when(work, () => { _ = tasks.sleep(delay) })
  }
}

// The delays are few, so the cancel, the commit and the timeout often come at the same moment.
test "a consumer that's canceled is given no record, and the ring keeps it" (
  commit_delay: Seconds,
  cancel_delay: Seconds,
  timeout: Seconds,
) {
  ring = Ring.new(8)
  how = each(Cancel.all)
  (received, _) = simulate(
    only: [],
    () => tasks.all(
      () => cancel_after(1s * cancel_delay, how, () => {
        batch = ring.read(timeout: 1s * timeout) catch :canceled { return [] }
        expect not tasks.is_canceled()
        batch
      }),
      () => {
        _ = tasks.sleep(1s * commit_delay)
        ring.reserve(1).commit()
      },
    ),
  )

  expect received + ring.try_read() == [[0]]
  if commit_delay < min(cancel_delay, timeout) { expect received == [[0]] }
}

test "a writer that's canceled before the deadline isn't listed, and one canceled at it is" {
  ring = small_ring()
  reserve_text(ring, "0123456789abcdef", 1).commit()
  (limit, refusal) = each((50ms, Refusal.canceled), (110ms, Refusal.closed))
  tasks.all(
    () => {
      pause(10ms)
      ring.close(100ms)
    },
    () => expect_refusal(refusal, limit, () => tasks.limit_waits(limit, () => ring.reserve(1, 2))),
  )

  pause(1s)
  expect ring.cut_off() == if refusal is :closed { [turned_away(2, 1)] } else { [] }
}
