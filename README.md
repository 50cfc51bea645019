# commitring
This Stet package lets several threads send records of bytes to one consumer, as a busy program does
with its log. Each writer reserves space in a shared ring, fills it without holding a lock, and then
commits, shrinks or abandons its record, in any order. The consumer reads the finished records in
batches, in the order that they were reserved. If a writer hangs, a report says which one it is.

The core rules are [proved](#whats-proved): the ring keeps records as they were written and in order,
reservations never overlap, and space is granted in the order that it was asked for. That these parts
join up across threads is [only tested](#whats-only-tested), and so are waking, timeouts and memory use.

## Getting started
Create a program, and add the package to it. `PATH/TO/commitring` is this folder.

```sh
stet new hello tool empty
cd hello
stet add PATH/TO/commitring local/commitring
```

The package waits and reads the clock, so it needs your permission. The last line of package.stet now
begins with `package local/commitring`. Add this line below it, indented by two spaces:

```text
  may use tasks, Clock
```

Then put this in src/main.stet. Three threads each write a message, and the main thread prints them.

```stet
import cores
import local/commitring { Ring, Rings }
import tasks

fn write(ring: Ring, writer: Int) {
  // This waits in line if the ring is full. A reservation that's dropped is abandoned.
  var reservation = ring.reserve(64, owner: writer)
  message = "hello from writer {writer}"
  reservation.bytes()[..message.size].copy_from(message)
  reservation.commit_first(message.size)
}

fn consume(ring: Ring) {
  loop {
    // This only fails as closed once every record has been read.
    batch = ring.read() catch :closed { return }
    for record in batch { Console.print(record.utf8_lossy()) }
  }
}

fn main() {
  // Provide this once, around the threads. It serves any number of rings.
  with Rings = commitring.new_provider() {
    ring = Ring.new(4096)
    tasks.all(
      () => {
        // Core 0 is this thread, which is left to the consumer.
        cores.each(4, core => if core > 0 { write(ring, core) })
        ring.close()
      },
      () => consume(ring),
    )
  }
}
```

`stet run` prints these lines. The writers race to reserve, so their order can differ between runs.

```text
hello from writer 1
hello from writer 2
hello from writer 3
```

demo/main.stet shows a consumer that gets past a writer that hangs. In this folder, build it with
`stet build demo/main.stet -o tmp/demo`, and run tmp/demo.

## Calls
`Ring.new(capacity)` makes a ring that holds that many bytes of reservations and unread records. The
newest reservation is at the ring's *head*. Space that's given back anywhere else becomes *padding*,
which the consumer skips.

| Call | What it does |
|-|-|
| `ring.reserve(size, owner, timeout)` | Reserves space, and waits in line for it if need be. `owner` is a number for the report. |
| `ring.try_reserve(size, owner)` | Returns none if there's no room, or if anyone is waiting. |
| `reservation.bytes()` | Lends the space as one slice, which starts as zeros. |
| `reservation.fill((edit first, edit second) => …)` | Lends it as two slices, split where the ring wraps. |
| `reservation.trim_to(size)` | Gives back the rest. At the head that's free at once, and elsewhere it's padding. |
| `reservation.extend_to(size)` | Grows into free space at the head, or into the padding that follows. It never waits. |
| `reservation.commit()`, `commit_first(size)` | Finishes the record, or just its first bytes. |
| `reservation.abandon()` | Gives back all of it. |
| `ring.read(max_records, timeout, max_bytes)`, `try_read(max_records, max_bytes)` | Takes a batch, by default of up to 1,024 records and any number of bytes, and frees their space. `read` waits for one, and returns an empty batch at its timeout. |
| `ring.blocker()` | Reports the open reservation that the consumer is waiting for, and what's behind it. |
| `ring.expire(ticket)` | Abandons that reservation for its writer, whose commit then fails. |
| `ring.close(grace)` | Refuses new requests for space, and sets a deadline if there's a grace period. It never waits. |
| `ring.status()` | Says whether the ring is `:open`, `:closing` or `:finished`. |
| `ring.cut_off()` | Lists what the deadline ended, each with its `owner`, its `size` and its `fate`. |

A call that's refused fails with a `Refusal`: `:too_large`, `:full`, `:not_at_head`, `:expired`,
`:timed_out`, `:canceled` or `:closed`.

`reserve` and `read` behave like any other wait, even when they don't have to wait. If the task is
canceled or past its deadline, they fail with `:canceled` ahead of any other refusal, and take no space
or records. A loop on either lets the thread's other tasks run every few milliseconds, and one that
ignores a cancel 1,000 times panics. The other calls take no notice of a cancel, so a canceled task
can still write a last record with `try_reserve`.

## Mistakes to avoid
- **Don't wait for space while you hold some.** A task that waits in `reserve` while it holds another
  reservation may be waiting for itself, and then everyone waits behind it. Use `try_reserve` or a
  timeout there.
- **Don't resize the wrong way.** Trimming to a larger size, extending to a smaller one or committing
  more than was reserved is checked at run time, and panics.
- **Only use a ring and its reservations under the provider that it was made under.** Under another, a
  call on the ring panics, which stops only its own task and leaves every ring as it was. A
  reservation's calls fail with `:expired`, and it stays open in its ring until someone expires it.

## Limiting a batch by its bytes
Give either read a limit of at least 1, as in `ring.read(max_bytes: 1400)`. It takes ready records
from the oldest on, until it has `max_records` or the next would take it past the limit. A batch may
meet the limit exactly. Padding, trimmed bytes and empty records count for nothing. What a read leaves
keeps its space in the ring, and a read never waits to fill its limit.

**If the oldest record is itself over the limit, it's returned whole and alone,** or it would hold up
the ring for good. So if a batch must never be over the limit, keep each record within it, or check
the size of a batch of one.

## Closing
Any thread can close a ring. From then on a new request for space fails with `:closed`, but what's
under way carries on: open reservations work as before, and writers in line are granted space in
order. The ring is finished once it has no open reservation, nobody in line and no unread record.
`read` then fails with `:closed`, and `try_read` returns an empty batch.

So that a writer that hangs, or a consumer that has quit, can't keep the others waiting, give a grace
period, as in `ring.close(2s)`. Zero or less means now. A later close can bring the deadline forward,
but can't put it back. At the deadline, whether or not anyone is reading:
- Everyone in line fails with `:closed`, and is listed as `:turned_away`.
- Every open reservation expires, and is listed as `:expired`.
- Committed records stay, and all become ready.

`ring.cut_off()` has that list, in the order that the space was asked for. It's empty before the
deadline, and never changes after it.

## What's proved
Each of these is proved for every call that returns. None says that a call won't panic, wait or be
stopped.

**A record is read as it was written.** This is proved in three parts:
- **Writing.** A reservation starts as zeros, a trim keeps its first bytes, and an extension adds
  zeros. One that's refused changes no byte. A commit hands the ring exactly the bytes that it names,
  and succeeds only if the ring accepts them.
- **In the ring.** The ring accepts a record exactly when its reservation is open and no deadline has
  come. It keeps unread records in the order of their reservations. Only a commit, a read or dropping
  the ring changes them.
- **Reading.** A batch is as many of the oldest ready records as the read's limits allow, and the rest
  stay. It has at least one if any is ready, even if that one alone is over the byte limit. No other
  batch is over it. `read` and `try_read` return just the batch that they took, and a `read` that
  fails has taken none.

**No request is left at the front of the line if it fits.** Those behind it wait their turn, even if
they would fit. A writer that waited is told the offset of its own open reservation.

**Closing loses no record.** These are proved of the state behind the lock:
- A ring refuses a new request as closed exactly when it has been closed, and it never reopens.
- It says that it's finished exactly when it's closed and has no unread record, no open reservation
  and nobody in line. It stays that way, so no commit succeeds again. `read` only fails with `:closed`
  when the ring has said so.
- Only a close sets or moves a deadline, and never to a later time.
- Once a call has found that the deadline has passed, no reservation is open and nobody is in line.
  The list has each that there was, once and in order, and never changes. It's empty until then.

**The wrong provider changes no ring.** Behind the lock, a call on a ring is rejected exactly when the
provider doesn't have that ring, and nothing there has changed.

**The bookkeeping** in ledger.stet keeps these rules:
- No byte of the ring belongs to two reservations or unread records, even where they wrap.
- A reservation stays open, in its place and at its size, whatever is done to the others, until a
  deadline ends them all.
- A trim or an extension changes its size and not its place. A trim frees exactly what it gives back
  if it's at the head, and nothing elsewhere. An extension is refused exactly when the reservation
  isn't open, a later one or a record is in the way, or the free space is too little or is waited for.
- A record is ready once no open reservation comes before it.
- A reservation that has been committed, abandoned or expired is never open again.
- Space is granted in the order that it was asked for. While anyone is waiting, only a grant to the
  front of the line takes free space, though an extension can still take padding. A request whose
  turn it is isn't refused if it fits.
- A request that leaves the line takes no other with it, and the rest keep their order.
- No abandoned space is kept at the head or the tail.
- The reservation that it picks for the report is the oldest, and is open. It picks one whenever the
  ring isn't empty and has nothing to read.

## What's only tested
Tests check the following, and no proof covers them:
- That the proved parts join up: a call reaches its own ring, under that ring's lock, and its
  arguments and answer are passed along unchanged.
- That a reserve, a trim, an extension, an abandon or an expiry passes its size or ticket on to the
  bookkeeping, and gives the right answer.
- That a writer who's granted space is woken, and that `read` wakes and takes a batch if there is one.
- That the deadline is the grace period after its close, that calls other than a commit notice it on
  time, and that those who are asleep are woken for it and for the ring's end.
- That a writer who was cut off is told what the list says.
- That `ring.blocker()` names the reservation that the bookkeeping picked, with the right ticket,
  owner and figures.
- That timeouts and cancels work, that a loop on `reserve` or `read` lets other tasks run, that a drop
  or a panic abandons a reservation, and that `fill`'s two slices are split in the right place.
- That a call under the wrong provider stops its task, and no other.
- That a read that runs out of memory stops only its own task, and that the ring then carries on.
- That a read doesn't pause over a batch that has reached its byte limit.
- That threads spin and take turns when they should, that a ring and a read keep within their memory
  allowances, and that a ring stays quick with a long backlog or a long line. The figures for speed are
  only measured.

The tests compare the ring with a slow model and with a plain version, race it on simulated cores,
run it under memory limits, and run it on real threads.

To check all of this, run `stet prove --thorough` and then `stet test --thorough --scripts` in this
folder. Each takes a few minutes. AGENTS.md says where things are in the code.

## Memory
This section matters if your process or its tasks have a memory limit.

Stet doesn't let independent threads edit one list, so a writer fills memory that its reservation
owns, which needs no allocation up to 256 bytes. A commit copies the record into the ring's pages.
A read borrows those pages, and copies the records out once it has released the lock. If over a fifth
of a batch's space is padding, it packs the records together first, which can halve the ring's speed.
A record over 64 KiB keeps its own memory instead, and so do most over 8 KiB if they come often.

### What to allow for a read
**For a read, allow 2.5 times the bytes that it returns, plus 100 bytes for each record, plus 64 KiB.**
That's enough however much padding there is, with or without a byte limit. So `read(max_bytes: 1400)`
needs under 170 KiB, unless one record is itself over that limit.

### What to allow for a ring
**For a ring, allow 1.25 times its capacity, plus 2 MiB, plus 20 bytes for each record that fits in it.**
That many is its capacity divided by the size of its smallest records, where an empty one counts as 1.
- If an open reservation may hold up a ringful of others, allow 64 bytes for each instead of 20.
- If records may be over 8 KiB, add twice the capacity. One that kept its own memory, and was trimmed
  or extended, may keep twice its size.
- Add what a read needs, and what the writers' open reservations hold.

| Capacity | Smallest record | Allow | If it may be held up |
|-|-|-|-|
| 1 MiB | 64 bytes | 3.6 MiB | 4.3 MiB |
| 16 MiB | 16 bytes | 42 MiB | 86 MiB |
| 4 MiB | 1 byte | 87 MiB | 263 MiB |

The runtime starts to stop tasks at seven eighths of the process's limit, or three quarters in a server,
so keep the total under that. Once its backlog has been read, a ring keeps no more than its capacity
and about 2 MiB, apart from the list of what a deadline cut off.

### When a read runs out
**A read that needs more memory than there is stops only its own task, and loses its whole batch.** That
holds however much it asks for, so long as the ring has what's allowed above. The later records stay, and
the ring carries on. A read that a CPU limit stops loses its batch too. This protection has three limits:
- Make the read in `tasks.isolated`, with or without a limit of its own, or in a server's request. The
  runtime doesn't stop `main` or its plain tasks, so a read there just goes over the process's limit.
- Provide `Rings` outside any isolated task. Inside one, a batch of over 4 MiB is copied under the lock,
  which is slower, and can take so much memory that other threads' tasks are stopped.
- A batch of up to 4 MiB is copied to its reader before any memory limit is checked. That could crowd
  another task in a process that's nearly full.

## Speed
A ring is fastest when one thread has it at a time. So while it's flat out, the consumer spins for up
to 0.2 ms or so to let a batch grow, and competing writers take turns, waiting at the end of a
commit. Each stops once it no longer helps. The turns aren't strictly fair: in bench/log.stet, the
longest that a writer was held up was 10 to 50 ms.

These are from four cores of a noisy machine, with one consumer and a 1 MiB ring. bench/log.stet is a
busy program's log, and bench/main.stet has records of one size.

| Writers | The log | Its peak memory | 64 bytes | 4 KiB | 64 KiB |
|-|-|-|-|-|-|
| 1 | 0.27 µs | 4.2 MB | 0.24 µs | 0.9 µs | 10 µs |
| 3 | 0.30 µs | 5.4 MB | 0.25 µs | 1.1 µs | 8 µs |
| 8 | 0.33 µs | 7.9 MB | 0.28 µs | 1.8 µs | 10 µs |

Each time is for one record. About half of a small one's goes on taking the lock, once to reserve and
once to commit. `reserve` spends some 30 ns of it on noticing cancels and letting other tasks run, and
25 ns more in a task that has a deadline, which `try_reserve` doesn't. bench/unusual.stet times small
rings, slow writers and other loads.

**Far more writing threads than cores are slow.** On four cores, a 64-byte record took 0.8 µs with 64
writing threads and 4.6 µs with 250, where one write can take a second. Use a thread for each core, and
tasks within them.
