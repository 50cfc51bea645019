# Notes

## Open questions about the spec
None.

## Rules that must always hold
1. Each record that I commit is read whole and once, in the order of the reservations, unless its ring
   is dropped or the read that took it is stopped.
2. Nobody else is given any of the space that I've reserved.
3. Once my ticket has expired, nothing that I do with it reaches the consumer or harms another record.
4. While I wait for space, nobody who asked later is granted any first, however others leave the line.
5. Space that I give up is never lost: it's free at once at the head, and is skipped elsewhere.
6. When the consumer is held up, the report names the reservation that's to blame.
7. Nobody sleeps on when the space or the record that they're waiting for is there, when the ring is
   finished, or after its deadline.
8. Once a ring is finished, every record whose commit succeeded has been taken by a read, and no commit
   ever succeeds again.
9. Each reservation or request that a ring's deadline ended is listed exactly once.
10. A read with a byte limit takes as many of the oldest ready records as its two limits allow, and
    always at least one if any is ready.
11. A writer that keeps calling `reserve` notices a cancel, whether or not it has to wait.
12. A call on a ring under the wrong provider stops only its own task, and changes no ring.
13. A read's memory goes by the records that it returns, however much padding lies between them.
14. Once its backlog has been read, a ring keeps no more than its capacity and about 2 MiB. The list of
    what a deadline cut off is extra, since rule 9 needs all of it.
15. A read that runs out of memory stops only its own task, and loses only its own batch. The ring
    carries on with the records that are left, and takes new ones. This holds if the read is in an
    isolated task or a server's request, `Rings` is provided outside any isolated task, and the ring has
    the memory that README.md says to allow. Even then, a batch of up to 4 MiB could crowd another task
    in a process that's nearly full.

## Other rules
- A ring's capacity counts only the records' bytes, so one record can fill it. An empty record is
  allowed, and takes one byte.
- A request that's larger than the ring fails at once, and doesn't join the line.
- Padding is reclaimed as soon as the head comes back to it, or the tail reaches it.
- An empty ring starts over at offset 0.
- An extension may take padding that a waiting writer would later have got.
- Extending past an abandoned neighbor takes time in proportion to the backlog. If 100,000 writers all
  do that, it adds up to some 10 s.
- A reservation has no time limit of its own. Only `expire`, a drop of its ring or the ring's deadline
  expires it.
- A `reserve` that's canceled as it waits may still succeed, if it's granted space at the same moment.
- `reserve` lets other tasks run before it asks for space. Its place in line and its timeout count from
  when it asks.
- A request can be expired after it's granted and before its writer wakes. `reserve` then fails with
  `:expired`. If the deadline did that, it's listed as expired and not as turned away.
- A writer is in line until its task runs and leaves. If the deadline comes first, or at the same
  moment, the writer is listed and is told so, even if it has also timed out or been canceled.
- Leaving the line is quick, from anywhere in it.
- A canceled task's `reserve` or `read` fails as canceled even under the wrong provider.
- `read` doesn't spin to let a batch grow if a writer is in line, the ring is closed, its timeout is
  under 1 ms or the ready records already meet its byte limit. `try_read` never does.
- The turns that competing writers take last 0.2 ms or so, and have no fixed order. A commit's record is
  in before it waits for one, and nobody steps aside while a writer is in line for space.
- A report's `stuck_for` counts from the first report that named that reservation, so it starts at 0.
- Dropping a ring discards its unread records, and expires its reservations.
- Nothing stops a second consumer. Each record would still be read once, by one of them.
