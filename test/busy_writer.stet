// Stops a writer that never has to wait, because a consumer on another thread keeps up with it.

import commitring { Refusal, Ring, Rings }
import cores
import tasks
import ./support/rules { check }

const delay = 100ms
const time_limit = 200ms

// This ends a writer that notices nothing.
const patience = 3s

type Stop = deadline | cancel | close

// Returns how many records it committed, and why it stopped.
fn write_until_refused(ring: Ring) -> (Int, Refusal?) {
  start = Clock.monotonic()
  var sent = 0
  while Clock.monotonic() - start < patience {
    ring.reserve(64).commit() catch refusal { return (sent, refusal) }
    sent += 1
  }

  (sent, none)
}

fn run_writer(ring: Ring, stop: Stop) -> Int {
  start = Clock.monotonic()
  (sent, refusal) = match stop {
    :deadline => tasks.limit_waits(delay, () => write_until_refused(ring))
    :cancel => tasks.cancel_when(() => write_until_refused(ring), () => { _ = tasks.sleep(delay) })
    :close => tasks.all(
      () => write_until_refused(ring),
      () => {
        _ = tasks.sleep(start + delay - Clock.monotonic())
        ring.close()
      },
    ).0
  }

  elapsed = Clock.monotonic() - start
  check(elapsed < time_limit, "a {stop.name} stops the writer in time, but it took {elapsed}")
  check(refusal == if stop is :close { Refusal.closed } else { :canceled }, "it's told why")
  ring.close()
  sent
}

fn run_consumer(ring: Ring) -> Int {
  var received = 0
  loop {
    batch = ring.read() catch :closed { return received }
    received += batch.size
  }
}

type Call = granted_reserve | refused_reserve | read

// Time stands still in a simulated test, so only this shows that a loop lets other tasks run.
fn expect_turns_beside(call: Call, work: Duration) {
  ring = Ring.new(1)
  start = Clock.monotonic()
  tasks.all(
    () => while ring.status() is :open {
      match call {
        :granted_reserve => ring.reserve(1).abandon()
        :refused_reserve => ring.reserve(2).abandon()
        :read => _ = ring.read(timeout: 0s)
      } catch :too_large | :closed {}

      began = Clock.monotonic()
      while Clock.monotonic() - began < work {}
      check(began - start < patience, "a loop on a {call.name} lets other tasks run")
    },
    () => {
      for _ in 0..50 { _ = tasks.sleep(1ms) }
      ring.close()
    },
  )
}

locked port Records = Balance { add, is_zero }

// What was committed, less what was read.
type Balance { count: Int = 0 }

fn Balance.add(edit self, count: Int) { @count += count }

fn Balance.is_zero(self) -> Bool { @count == 0 }

fn main() {
  with Rings = commitring.new_provider(), Records = Balance {} {
    // The larger ring doesn't fill in that time, even if a busy machine holds the consumer up.
    for capacity in [1 << 20, 1 << 30] {
      for stop in Stop.all {
        ring = Ring.new(capacity)
        cores.each(2, core => {
          Records.add(if core == 0 { -run_consumer(ring) } else { run_writer(ring, stop) })
        })

        check(Records.is_zero(), "every record whose commit succeeded is read")
      }
    }

    for call in Call.all {
      for work in [0ms, 2ms] { expect_turns_beside(call, work) }
    }
  }
}
