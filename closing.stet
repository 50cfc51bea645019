// Bringing a ring to an end, without losing its last records.

part of commitring

// A ring that has been closed is closing until it has no open reservation, nobody in line and no
// unread record. Then it's finished, for good.
pub type Status = open | closing | finished

pub type CutOff = ledger.CutOff
pub type Fate = ledger.Fate

// Refuses each new request for space with `:closed`, and lets what's under way carry on. Once the
// ring is finished, `read` fails with `:closed` too. This never waits, and may be repeated.
//
// A grace period sets a deadline, unless there's an earlier one. Then everyone in line is turned
// away and every open reservation expires, but committed records stay. Zero or less means now.
pub fn Ring.close(self, grace: Duration? = none) uses Rings {
  require_provider(() => Rings.close(@address, @key, grace))
}

pub fn Ring.status(self) -> Status uses Rings {
  require_provider(() => Rings.status(@address, @key))
}

// Lists the reservations that the deadline expired and the requests that it turned away, in the
// order that they were asked for. It's empty before the deadline, and never changes after it.
pub fn Ring.cut_off(self) -> List<CutOff> uses Rings {
  require_provider(() => Rings.cut_off(@address, @key))
}

// What a task needs to know before it sleeps. The provider reads the clock, so that callers
// needn't.
internal data Times { now: MonotonicTime, deadline: MonotonicTime? }

// Waits until `look` returns none, the timeout passes or the task is canceled. It looks after each
// wake, and at the ring's deadline, since nobody else may be there to notice that. A close that
// sets or moves the deadline wakes `key`, and the sleep is then planned again.
//
// This doesn't use `wait_until`, whose test can see the end of a sleep as a cancel.
fn wait_on<E>(key: tasks.Notify, timeout: Duration, look: nonblocking fn() -> Times? fails E)
    fails E {
  var times = look() else return
  began = times.now
  loop {
    left = if timeout >= forever { forever } else { timeout - (times.now - began) }
    if left <= 0s { return }
    sleep = if times.deadline is some(deadline) { min(left, deadline - times.now) } else { left }
    end = key.wait(sleep)
    if end is :canceled { return }
    times = look() else return
    if tasks.is_canceled() or (end is not :woke and sleep == left) { return }
  }
}
