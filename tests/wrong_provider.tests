// These use a ring under a provider that it wasn't made under.

import commitring { Ring, Rings, Ticket }
import sim
import tasks
import ./helpers { reserve_text, texts }

with Rings = commitring.new_provider()

type Call = reserve | try_reserve | read | try_read | blocker | expire | close | status | cut_off

fn expect_stop(ring: Ring, call: Call, size: Size, ticket: Ticket, time: Duration) {
  expect tasks.isolated(() => match call {
    :reserve => _ = ring.reserve(size, timeout: time)
    :try_reserve => _ = ring.try_reserve(size)
    :read => _ = ring.read(timeout: time)
    :try_read => _ = ring.try_read()
    :blocker => _ = ring.blocker()
    :expire => _ = ring.expire(ticket)
    :close => ring.close(time)
    :status => _ = ring.status()
    :cut_off => _ = ring.cut_off()
  }) fails tasks.StopReport { reason: :panic, .. }
}

test "each call under the wrong provider stops only its own task" {
  sim.allow_panics(Call.all.size)
  ring = Ring.new(16)
  reserve_text(ring, "aa").commit()
  held = ring.reserve(2)
  with Rings = commitring.new_provider() {
    for call in Call.all { expect_stop(ring, call, 1, held.ticket, 1s) }
    other = Ring.new(16)
    reserve_text(other, "bb").commit()
    expect texts(other.read()) == ["bb"]
  }

  expect ring.status() is :open and texts(ring.read()) == ["aa"]
  expect held.commit() succeeds
}

type Amount = Size where it <= 20

// The first ring of each provider has the same address, and their reservations the same numbers.
test "any call under the wrong provider is stopped, and changes no ring of either provider" (
  call: Call,
  size: Amount,
  timeout: Amount,
  has_foreign_ticket: Bool,
) {
  sim.allow_panics(1)
  ring = Ring.new(16)
  reserve_text(ring, "aa").commit()
  held = ring.reserve(2)
  with Rings = commitring.new_provider() {
    twin = Ring.new(16)
    reserve_text(twin, "bb").commit()
    twin_held = twin.reserve(2)
    ticket = if has_foreign_ticket { twin_held.ticket } else { held.ticket }
    expect_stop(ring, call, size, ticket, 1ms * timeout)
    expect_untouched(twin, "bb", twin_held.ticket)
  }

  expect_untouched(ring, "aa", held.ticket)
}

fn expect_untouched(ring: Ring, record: Str, open: Ticket) {
  expect ring.status() is :open and texts(ring.read()) == [record]
  expect ring.blocker()?.ticket == open and ring.blocker()?.bytes_behind == 0
}

test "under the wrong provider a reservation's calls fail as expired, and it stays open" {
  ring = Ring.new(16)
  var held = ring.reserve(2)
  ticket = held.ticket
  with Rings = commitring.new_provider() {
    expect held.trim_to(1) fails :expired
    expect held.extend_to(3) fails :expired
    expect held.commit() fails :expired
  }

  expect ring.expire(ticket)
}

test "under the wrong provider, the calls that can wait notice a cancel first" {
  sim.allow_panics(1)
  ring = Ring.new(16)
  reserve_text(ring, "aa").commit()
  with Rings = commitring.new_provider() {
    tasks.isolated(() => tasks.limit_waits(0s, () => {
      expect ring.reserve(1) fails :canceled
      expect ring.read() fails :canceled
    }))

    expect tasks.isolated(
      () => tasks.limit_waits(0s, () => ring.try_read())
    ) fails tasks.StopReport { reason: :panic, .. }
  }

  expect texts(ring.read()) == ["aa"]
}
