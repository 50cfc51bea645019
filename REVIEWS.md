# Reviews

## 2027-01-07, after the byte limit (9b9e75d)
**No bug found.** Some gaps that README.md or NOTES.md name could hurt a user, and are listed below.

### What I tried
All of it ran in built programs that call the package, and aren't committed.
- 10,000 random runs of 2,000 steps against a model of my own, in rings of 1 byte to 1 MiB: trims,
  extensions, expiries, reports, closes, and both reads with limits at and beside a batch's exact size.
- 1,500 rings on real threads, with 18 writers and one or two consumers, under timeouts, cancels,
  expiries and deadlines. Each of the 5.4 million committed records was read once, whole and in order.
- Timeouts and grace periods from hugely negative to `forever`, and a ring of the largest capacity.
- Backlogs of up to 2,000,000 records (empty, tiny, heavily trimmed or large), read with no byte limit
  and with limits from 1 to the largest. None took over 0.2 s.
- 1,500 tasks that a CPU limit stopped as they wrote, and writers under a memory limit. None left a
  reservation open. With 1 to 32 writers flat out, none was held up for as much as 0.5 s.

### For the owner to decide, worst first
1. **A byte limit doesn't keep a consumer within a memory limit, and each stop loses a batch.**
   - In an 8 MiB ring, reserve 8,000 bytes 1,000 times. Finish each with `commit_first(8)` once the
     next has been reserved, so that the rest of it is padding. Close the ring. Then call
     `read(max_bytes: 1400)` until it's finished, each time in `tasks.isolated` with 1 MiB of memory.
   - Five reads were stopped for holding about 1.4 MB, though each batch had only 1,400 bytes. The
     consumer got 125 of the 1,000 records, and the ring finished. With no padding it got them all.
     Reserving 4,096 bytes, keeping 60 and reading 16 KiB at a time gave 181 of 1,000.
   - NOTES.md allows a stopped consumer to lose its batch, so I don't call this a bug. But it reads as
     if a byte limit were the protection. Should a read's memory follow its byte limit?
2. **A batch can be over its byte limit, with nothing to say so.** Commit 5,000 bytes, and
   `read(max_bytes: 1400)` returns them. A consumer that sends each batch as a datagram has to check
   its size. This departs from the ticket's words, and is the open question in NOTES.md.
3. **An extension can take the space that a waiting writer would have got.** In a 16-byte ring, A
   reserves 12 and B reserves 4. A trims to 2, and C waits for 10. If B then expires, C is granted.
   But if A first extends back to 12, C stays in line, and in my run it timed out. NOTES.md allows
   this. Does it count as overtaking a large request?
4. **The wrong provider can end the program.** Under a second provider, `try_read` ended the process
   with code 101, even inside `tasks.isolated`. A commit there failed as `:expired`, and left its
   reservation open and holding up the ring. README.md warns of both.
5. **Two jobs slow down with the square of the backlog or the line,** as NOTES.md says. 100,000
   extensions, each past an expired neighbor, took 8 s. 100,000 writers that timed out in a random
   order, all within 1.5 s, took 5.6 s to leave the line.

## 2027-01-07, a second look (ee0ed6d)
**No bug found.** This looked where the review above didn't: at how a ring gets on with the program
around it. Three more gaps are listed below, and the five above still stand.

### What I tried
All of it ran on four cores, in a separate project that adds the package as README.md says.
- README.md's example as written: built, run on 1 and 2 cores, and released. The demo too.
- Writers started by `cores.map` and by `cores.with_threads`, up to 250 writing threads, a consumer that
  only polls, and a line of 100,000 writers over four threads. Nobody was left asleep.
- A `tasks.race` between reads of two rings and a timer, and a pipeline of 200 rings that share locks,
  closed from its first ring. Every record came once, whole and in order.
- Each write and each read in a `tasks.isolated` of its own, as in a server, at sizes on both sides of
  8 KiB and 64 KiB. Also 16,000 tickets of rings made on different threads: none matched another's.
- A panic in a task that held 400,000 reservations, with 40,000 more in line, and 1,500 CPU stops of a
  writer that kept joining and leaving the line. Neither left anything open or in line.
- Draining under `as_cleanup` after a deadline, and canceling 100,000 waiting writers at once (0.1 s).
- Zero and negative limits, sizes and capacities. Each stopped only its own task, and harmed no record.
- 4,000,000 rings made and dropped, and 600,000 writes through a ring that holds one. Memory didn't grow.
- Filling a ring up to the process's own memory limit.

### For the owner to decide, worst first
1. **A burst of small records can reach the process's memory limit, and the ring doesn't recover.**
   - With `STET_MEMORY=32M`, commit 16-byte records to a 16 MiB ring while nobody reads. Then drain it
     with `try_read`, and write again. Make each write and each read in `tasks.isolated`.
   - The writers were stopped after 778,753 records, before the ring was full. Then 16 reads were
     stopped, which lost 15,873 committed records. Once the ring was empty, all of 400 more writes were
     stopped too. With 100-byte records nothing was stopped.
   - With 8-byte records, every read after the first 263,168 records was stopped, and so was every
     write. Only a read outside `tasks.isolated` got the rest. A 64 MiB ring under 128 MB did both too.
   - With no limit, a 16 MiB ring of 8-byte records took 52 MB, and of 1-byte ones 276 MB. A 64 MiB ring
     that had held small records, and then held large trimmed ones, took 207 MB.
   - README.md gives these costs, and NOTES.md lets a stopped read lose its batch, so I don't call this a
     bug. Should capacity bound a ring's memory more closely, or an empty ring give its memory back?
2. **A writer that never has to wait notices no cancel or deadline, and starves its thread's other tasks.**
   - In a 1 MiB ring whose consumer keeps up on another thread, loop on `reserve(64)` and `commit` inside
     `tasks.limit_waits(100ms, …)`. It was still writing when I ended it after 10 s. In a 4 KiB ring, which
     fills, the same loop stopped at 100 ms.
   - A task on that writer's thread, which was to close the ring after 100 ms, didn't run for those 10 s.
     So a writer that loops until `:closed` would never end.
   - NOTES.md and the comment on `reserve` allow this, but README.md doesn't warn of it, and `read` does
     notice. Should `reserve` notice too?
3. **Far more writing threads than cores slow the ring down a lot.** With 64-byte records in a 1 MiB ring,
   8 threads wrote 3.5 million a second, 64 wrote 0.9 million and 250 wrote 0.27 million. In a few runs
   with 250, one write took 0.7 to 1 s. It's no better without the turns. README.md only times up to 8.
