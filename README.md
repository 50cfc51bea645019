# commitring
A record ring where several threads reserve space, fill it at the same time, and commit, shrink or
abandon their records in any order. One consumer reads the finished records in batches, in the order
that they were reserved. No lock is held while a record is written.

```stet
import cores
import local/commitring { Ring, Rings }

fn write(ring: Ring, writer: Int) {
  // This waits in line if the ring is full. A reservation that's dropped is abandoned.
  var reservation = ring.reserve(64, owner: writer)
  message = "hello from writer {writer}"
  reservation.bytes()[..message.size].copy_from(message)
  reservation.commit_first(message.size)
}

fn consume(ring: Ring, count: Int) {
  var left = count
  while left > 0 {
    for record in ring.read() {
      Console.print(record.utf8_lossy())
      left -= 1
    }
  }
}

fn main() {
  // Provide this once, around the threads. It serves any number of rings.
  with Rings = commitring.new_provider() {
    ring = Ring.new(4096)
    cores.each(4, core => if core == 0 { consume(ring, 3) } else { write(ring, core) })
  }
}
```

Add the package to a program with `stet add PATH/TO/commitring local/commitring`, and put
`may use tasks, Clock` under its entry in package.stet.

demo/main.stet shows a consumer that gets past a writer that hangs. Build it with
`stet build demo/main.stet -o tmp/demo`, and run tmp/demo.

## Calls
| Call | What it does |
|-|-|
| `ring.reserve(size, owner, timeout)` | Reserves space, and waits in line for it if need be. `owner` is a number for the report. |
| `ring.try_reserve(size, owner)` | Returns none if there's no room, or if anyone is waiting. |
| `reservation.bytes()` | Lends the space as one slice, which starts as zeros. |
| `reservation.fill((edit first, edit second) => …)` | Lends it as two slices, split where the ring wraps. |
| `reservation.trim_to(size)` | Gives back the rest. At the head that's free at once, and elsewhere it's padding. |
| `reservation.extend_to(size)` | Grows into free space at the head, or into the padding that follows. It never waits. |
| `reservation.commit()`, `commit_first(size)` | Finishes the record, or just its first bytes. |
| `reservation.abandon()` | Gives back all of it. |
| `ring.read(max_records, timeout)`, `try_read(max_records)` | Takes a batch of up to 1,024 records by default, and frees their space. `read` waits for one, and returns an empty batch at its timeout. |
| `ring.blocker()` | Reports the open reservation that the consumer is waiting for, and what's behind it. |
| `ring.expire(ticket)` | Abandons that reservation for its writer, whose commit then fails. |

A call that's refused fails with a `Refusal`: `:too_large`, `:full`, `:not_at_head`, `:expired`,
`:timed_out` or `:canceled`.

## Memory and speed
Stet doesn't let independent threads edit one list, so the ring isn't one block of memory. It shares
out a range of offsets, and each reservation owns an allocation for its part. That moves to the
consumer without a copy, except that Stet copies what a server's request, a worker or an `isolated`
call passes in or out. Besides its capacity, a ring needs about 100 bytes for each record in it, and
a record that was trimmed or extended may keep up to twice its size.

Reserving, committing and reading a batch each take the ring's lock once. bench/main.stet gave these
times for each record, with one consumer and a 1 MiB ring on four cores:

| Writers | 64 bytes | 4 KiB | 64 KiB |
|-|-|-|-|
| 1 | 0.3 µs | 1.7 µs | 9 µs |
| 3 | 0.3 µs | 1.1 µs | 5 µs |
| 8 | 0.25 µs | 1.3 µs | 7 µs |

## What's proved
These are proved of the bookkeeping in ledger.stet, for every call that returns:
- No byte of the ring belongs to two reservations or unread records, even where they wrap.
- A commit stores exactly the bytes that it's given, in its reservation's place. Nothing else adds a
  record, and only a read removes or changes one. A read takes them from the oldest on, and stops
  only at its limit, at an open reservation or when the ring is empty.
- A commit succeeds exactly when its reservation is open. One that has been committed, abandoned or
  expired is never open again.
- Space is granted in the order that it was asked for. While anyone is waiting, only a grant to the
  front of the line takes free space. A request whose turn it is isn't refused if it fits.
- No abandoned space is kept at the head or the tail.
- The reservation that's reported is the oldest, and is open. There's one whenever the ring isn't
  empty and has nothing to read.

## What's only tested
- The layer around the bookkeeping: locking, waking, timeouts, granting as soon as there's room,
  abandoning on a drop or a panic, the slices, and the figures in a report.
- Which extensions are allowed, how much a trim frees, and that an open reservation keeps its place.

The tests compare the ring with a slow model, race it on simulated cores, and run it on real threads.

Trimming to a larger size or extending to a smaller one is checked at run time, and panics. So does
using a ring under a different provider than it was made under.
