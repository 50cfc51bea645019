// These use a ring under a provider that it wasn't made under.

import commitring { Ring, Rings }
import sim
import tasks

with Rings = commitring.new_provider()

type Call = reserve | try_reserve | read | try_read | blocker | expire | close | status | cut_off

fn commit_text(ring: Ring, text: Str) {
  var reservation = ring.reserve(text.size)
  reservation.bytes().copy_from(text)
  reservation.commit()
}

fn read_texts(ring: Ring) -> List<Text> { ring.read().map(record => record.utf8_lossy()) }

test "each call under the wrong provider stops only its own task" {
  sim.allow_panics(Call.all.size)
  ring = Ring.new(16)
  commit_text(ring, "aa")
  held = ring.reserve(2)
  ticket = held.ticket
  with Rings = commitring.new_provider() {
    for call in Call.all {
      expect tasks.isolated(() => match call {
        :reserve => _ = ring.reserve(1)
        :try_reserve => _ = ring.try_reserve(1)
        :read => _ = ring.read()
        :try_read => _ = ring.try_read()
        :blocker => _ = ring.blocker()
        :expire => _ = ring.expire(ticket)
        :close => ring.close(0s)
        :status => _ = ring.status()
        :cut_off => _ = ring.cut_off()
      }) fails tasks.StopReport { reason: :panic, .. }
    }

    other = Ring.new(16)
    commit_text(other, "bb")
    expect read_texts(other) == ["bb"]
  }

  expect ring.status() is :open and read_texts(ring) == ["aa"]
  expect held.commit() succeeds
}
