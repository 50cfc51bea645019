// What the tests share. These only use the package as a program would.

import commitring { CutOff, Refusal, Reservation, Ring }
import sim
import tasks

// Returns a ring of 16 bytes that holds these records, in a test where only waits take time.
pub fn small_ring(records: [Str] = []) -> Ring {
  sim.set_max_delay(0ms)
  ring = Ring.new(16)
  commit_texts(ring, records)
  ring
}

pub fn filled_with(take reservation: Reservation, text: Str) -> Reservation {
  reservation.bytes().copy_from(text)
  reservation
}

// This waits for room if it has to.
pub fn reserve_text(ring: Ring, text: Str, owner: Int = 0) -> Reservation {
  filled_with(ring.reserve(text.size, owner), text)
}

pub fn commit_texts(ring: Ring, records: [Str]) {
  for text in records { reserve_text(ring, text).commit() }
}

pub fn texts(batch: [List<u8>]) -> List<Text> { batch.map(record => record.utf8_lossy()) }

pub fn pause(time: Duration) { expect tasks.sleep(time) is :woke }

pub fn slice_sizes(edit reservation: Reservation) -> (Size, Size) {
  reservation.fill((edit first, edit second) => (first.size, second.size))
}

pub fn expired(owner: Int, size: Size) -> CutOff { CutOff { owner, size, fate: :expired } }

pub fn turned_away(owner: Int, size: Size) -> CutOff { CutOff { owner, size, fate: :turned_away } }

// Expects a request to be refused this long after it was made.
pub fn expect_refusal(
  refusal: Refusal,
  time: Duration,
  request: fn() -> Reservation fails Refusal,
) {
  start = Clock.monotonic()
  _ = request() catch actual {
    expect actual == refusal and Clock.monotonic() - start == time
    return
  }

  panic("the request was granted")
}
