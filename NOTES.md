# Notes

## Open questions about the spec
- **Does the shared buffer have to be one block of memory?** Stet doesn't let threads edit one list
  on their own schedules, and this kit has no atomic memory. So the ring shares out one range of
  offsets, and each reservation owns the memory that its writer fills, with no lock held. A commit
  then copies the record to its place in the ring's pages, under the lock, which is faster than
  handing each record's memory to another thread. A record over 64 KiB is handed over instead.
- **May a thread be held up briefly for the sake of throughput?** The spec says nothing about latency,
  and the owner asked for speed, so a ring that's flat out does that, as the rules below say.
- **What makes a ticket expire?** The spec names no time limit, so the ring has none. A ticket
  expires when someone calls `expire` on it, usually because the report names it. A ticket that was
  committed or abandoned can't commit anything either.
- **Should a record survive a consumer that's stopped?** Today a batch leaves the ring as it's taken,
  and is limited by its count and not its bytes. So a consumer that passes its memory or CPU limit
  inside `read` loses that batch, as when 1,024 records of 8 KB meet a limit of 1 MiB. The
  alternatives are a limit on a batch's bytes, or keeping records until the consumer confirms them.
- **May an extension take padding while a writer is in line?** Today it may. If the reservations
  after that padding are then abandoned, the writer waits for space that it would otherwise have had.
  The alternative is to refuse every extension while anyone waits.
- **Should using the wrong provider be an ordinary failure?** Today it can end the program, or leave
  a reservation open, as README.md says. The alternative is a new `Refusal`, which `try_read`,
  `blocker` and `expire` could then fail with too.
- **Does a ring have to serve 100,000 writers at once?** Leaving the middle of the line, or extending
  past an abandoned neighbor, takes time in proportion to the line or the backlog, under the lock. If
  100,000 writers all do either, that adds up to some 7 s. The alternative is linked lists.

## Rules that must always hold
1. Each record that I commit is read whole and once, in the order of the reservations.
2. Nobody else is given any of the space that I've reserved.
3. Once my ticket has expired, nothing that I do with it reaches the consumer or harms another record.
4. While I wait for space, nobody who asked later gets any first.
5. Space that I give up is never lost: it's free at once at the head, and is skipped elsewhere.
6. When the consumer is held up, the report names the reservation that's to blame.
7. Nobody sleeps on when the space or the record that they're waiting for is there.

## Other rules
- A ring's capacity counts only the records' bytes, so one record can fill it. An empty record is
  allowed, and takes one byte.
- A request that's larger than the ring fails at once, and doesn't join the line.
- Padding is reclaimed as soon as the head comes back to it, or the tail reaches it.
- An empty ring starts over at offset 0.
- While anyone is waiting, an extension can use padding but not free space.
- `read` always notices a cancel, and then takes nothing. `reserve` only notices one while it waits,
  and may still succeed if it's granted space at the same moment.
- While records are pouring in, `read` spins for up to 0.2 ms or so to let a small batch grow. It
  doesn't if a writer is in line or its timeout is under 1 ms, and `try_read` never does.
- While writers compete flat out, they take turns of 0.2 ms or so. A commit then holds its thread,
  after its record is in, until that writer's next turn. The turns have no fixed order, and nobody
  steps aside while a writer is in line for space.
- A report's `stuck_for` counts from the first report that named that reservation, so it starts at 0.
- A request can be expired after it's granted and before its writer wakes. `reserve` then fails with
  `:expired`.
- Dropping a ring discards its unread records, and expires its reservations.
- Nothing stops a second consumer. Each record would still be read once, by one of them.
