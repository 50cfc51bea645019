// These use a ring from a task that has been canceled, or is past its deadline.

import commitring { Ring, Rings }
import tasks

with Rings = commitring.new_provider()

test "a task that's past its deadline can only reserve by the call that never waits" {
  ring = Ring.new(16)
  tasks.limit_waits(0s, () => {
    expect ring.reserve(4) fails :canceled
    expect ring.blocker() is none
    expect ring.reserve(17) fails :canceled

    var last = ring.try_reserve(16) else panic("the refused requests took no space")
    expect last.offset == 0
    last.bytes().copy_from("its last record.")
    last.commit()
  })

  expect ring.read() == [copy "its last record.".bytes]
  ring.close()
  expect tasks.limit_waits(0s, () => ring.reserve(4)) fails :canceled
}
