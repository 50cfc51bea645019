// Closes rings on real threads, and at sizes that the simulated tests don't reach.

import commitring { Refusal, Ring, Rings }
import cores
import random
import tasks
import ./support/rules { check }
import ./support/stamps

const writer_count = 8
const rounds = 900

locked port Results = Tally { note_writer, note_consumer, verify }

type Tally {
  sent: [Int; writer_count] = [0; writer_count],
  received: [Int; writer_count] = [0; writer_count],
  refusals: [Refusal?; writer_count] = [none; writer_count],
}

fn Tally.note_writer(edit self, writer: Int, sent: Int, refusal: Refusal) {
  @sent[writer] = sent
  @refusals[writer] = refusal
}

fn Tally.note_consumer(edit self, received: [Int; writer_count]) { @received = received }

fn Tally.verify(self, cut_off: [commitring.CutOff]) {
  check(@received == @sent, "the records read are those that were committed")
  for writer, refusal in @refusals {
    fates = cut_off.filter(one => one.owner == writer).map(one => one.fate)
    if refusal == :expired {
      check(fates == [:expired], "a writer that's refused as expired is listed so, once")
    } else {
      check(refusal == :closed, "each writer is refused in the end")
      check(fates == [] or fates == [:turned_away], "nobody else is listed as expired")
    }
  }
}

fn send(ring: Ring, edit rng: random.Rng, writer: Int, sent: Int) fails Refusal {
  var reservation = ring.reserve(stamps.header_size + rng.below(1000), owner: writer)
  if rng.below(200) == 0 { _ = tasks.sleep(2ms) }
  stamps.stamp(edit reservation.bytes(), writer, sent)
  reservation.commit()
}

fn run_writer(ring: Ring, writer: Int, seed: Int) {
  var rng = random.new(u64(seed * writer_count + writer)), sent = 0
  loop {
    send(ring, edit rng, writer, sent) catch refusal {
      return Results.note_writer(writer, sent, refusal)
    }

    sent += 1
  }
}

fn run_consumer(ring: Ring) {
  var received = [0; writer_count]
  loop {
    batch = ring.read(timeout: 30s) catch :closed { return Results.note_consumer(received) }
    check(not batch.is_empty(), "the consumer is woken")
    for record in batch { stamps.receive(record, edit received) }
  }
}

fn close_at_any_moment(round: Int) {
  ring = Ring.new(4096)
  grace = [none, some(0s), some(1ms)][round % 3]
  with Results = Tally {} {
    cores.each(writer_count + 2, core => {
      if core < writer_count { return run_writer(ring, core, round) }
      if core == writer_count { return run_consumer(ring) }
      _ = tasks.sleep(1us * Random.below(4000))
      ring.close(grace)
    })

    Results.verify(ring.cut_off())
  }

  check(ring.status() is :finished, "the ring is finished")
  check(grace is not none or ring.cut_off().is_empty(), "only a deadline cuts anything off")
}

// Everyone is asleep when the ring is closed, and nobody calls it again.
fn long_backlog_and_line() {
  count = 1_000_000
  line = 5000
  ring = Ring.new(2 * count)
  held = List.filled_by(count, owner => {
    reservation = ring.reserve(1, owner)
    ring.reserve(1).commit()
    reservation
  })

  tasks.each_index(line + 2, task => {
    if task < line {
      _granted = ring.reserve(1, count + task) catch :closed { return }
      panic("broken: nobody is granted the space that the deadline frees")
    } else if task == line {
      check(ring.read(max_records: count).size == count, "committed records stay")
    } else {
      while ring.blocker()?.writers_waiting != line and tasks.sleep(1ms) is :woke {}
      ring.close(10ms)
    }
  })

  cut_off = ring.cut_off()
  check(cut_off.size == held.size + line, "all that was under way is listed")
  check(cut_off.count(one => one.fate is :turned_away) == line, "the line is turned away")
  for index in 0..count { check(cut_off[index].owner == index, "the list is in order") }
}

fn main() {
  with Rings = commitring.new_provider() {
    for round in 0..rounds { close_at_any_moment(round) }
    long_backlog_and_line()
  }
}
