# Notes

## Open questions about the spec
None.

## Rules that must always hold
1. Each record that I commit is read whole and once, in the order of the reservations.
2. Nobody else is given any of the space that I've reserved.
3. Once my ticket has expired, nothing that I do with it reaches the consumer or harms another record.
4. While I wait for space, nobody who asked later gets any first.
5. Space that I give up is never lost: it's free at once at the head, and is skipped elsewhere.
6. When the consumer is held up, the report names the reservation that's to blame.
7. Nobody sleeps on when the space or the record that they're waiting for is there, or when the ring
   is finished.
8. Once a ring is finished, every record whose commit succeeded has been read, and no commit ever
   succeeds again.
9. After a ring's deadline nobody is left waiting, and each reservation or request that it ended is
   listed exactly once.
10. A ring that's never closed is no different, and no slower, for the fact that it could be.
11. A read with a byte limit takes as many of the oldest ready records as its two limits allow, and
    always at least one if any is ready.
12. A read with no byte limit is no different, and no slower, for the fact that it could have one.
13. A read's memory goes by the records that it returns, however much padding lies between them.
14. A writer that keeps calling `reserve` notices a cancel, whether or not it has to wait.
15. A call on a ring under the wrong provider stops only its own task, and changes no ring.
16. However writers leave the line, those who stay are granted space in the order that they asked.
17. Once its backlog has been read, a ring keeps no more than its capacity and about 2 MiB. The list of
    what a deadline cut off is extra, since rule 9 needs all of it.
18. However much a read asks for, lack of memory stops at most its own task, if the ring has the memory
    that README.md says to allow.
19. After a read has been stopped, the records that are left are read whole, once and in order, and the
    ring takes new ones.

## Other rules
- A ring's capacity counts only the records' bytes, so one record can fill it. An empty record is
  allowed, and takes one byte.
- A request that's larger than the ring fails at once, and doesn't join the line.
- Padding is reclaimed as soon as the head comes back to it, or the tail reaches it.
- An empty ring starts over at offset 0.
- While anyone is waiting, an extension can use padding but not free space. That may be padding that
  the waiting writer would later have got.
- A reservation has no time limit of its own. Only `expire`, a drop of its ring or the ring's deadline
  expires it.
- A batch is the consumer's once it's taken, and its bytes are only limited if the read asks for that.
  A consumer that a memory or CPU limit stops inside either read loses all of that batch.
- A record that's over a read's byte limit shares its batch with nothing, not even an empty record.
- A `reserve` that's canceled as it waits may still succeed, if it's granted space at the same moment.
- `reserve` lets other tasks run before it asks for space. Its place in line and its timeout count from
  when it asks.
- A canceled task's `reserve` or `read` fails as canceled even under the wrong provider.
- While records are pouring in, `read` spins for up to 0.2 ms or so to let a small batch grow. It
  doesn't if a writer is in line, the ring is closed, its timeout is under 1 ms or the ready records
  already meet its byte limit, and `try_read` never does.
- While writers compete flat out, they take turns of 0.2 ms or so. A commit then holds its thread,
  after its record is in, until that writer's next turn. The turns have no fixed order, and nobody
  steps aside while a writer is in line for space.
- A report's `stuck_for` counts from the first report that named that reservation, so it starts at 0.
- A request can be expired after it's granted and before its writer wakes. `reserve` then fails with
  `:expired`. If the deadline did that, it's listed as expired and not as turned away.
- A writer is in line until its task runs and leaves. If the deadline comes first, or at the same
  moment, the writer is listed and is told so, even if it has also timed out or been canceled.
- Leaving the line is quick, from anywhere in it.
- Extending past an abandoned neighbor takes time in proportion to the backlog. If 100,000 writers all
  do that, it adds up to some 10 s.
- Dropping a ring discards its unread records, and expires its reservations.
- Nothing stops a second consumer. Each record would still be read once, by one of them.
