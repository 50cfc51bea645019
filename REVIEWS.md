# Reviews

## 2027-01-07, after the byte limit (9b9e75d)
**No bug found.** Some gaps that README.md or NOTES.md name could hurt a user, and are listed below.

### What I tried
All of it ran in built programs that call the package, and aren't committed.
- 10,000 random runs of 2,000 steps against a model of my own, in rings of 1 byte to 1 MiB: trims,
  extensions, expiries, reports, closes, and both reads with limits at and beside a batch's exact size.
- 1,500 rings on real threads, with 18 writers and one or two consumers, under timeouts, cancels,
  expiries and deadlines. Each of the 5.4 million committed records was read once, whole and in order.
- Timeouts and grace periods from hugely negative to `forever`, and a ring of the largest capacity.
- Backlogs of up to 2,000,000 records (empty, tiny, heavily trimmed or large), read with no byte limit
  and with limits from 1 to the largest. None took over 0.2 s.
- 1,500 tasks that a CPU limit stopped as they wrote, and writers under a memory limit. None left a
  reservation open. With 1 to 32 writers flat out, none was held up for as much as 0.5 s.

### For the owner to decide, worst first
1. **A byte limit doesn't keep a consumer within a memory limit, and each stop loses a batch.**
   - In an 8 MiB ring, reserve 8,000 bytes 1,000 times. Finish each with `commit_first(8)` once the
     next has been reserved, so that the rest of it is padding. Close the ring. Then call
     `read(max_bytes: 1400)` until it's finished, each time in `tasks.isolated` with 1 MiB of memory.
   - Five reads were stopped for holding about 1.4 MB, though each batch had only 1,400 bytes. The
     consumer got 125 of the 1,000 records, and the ring finished. With no padding it got them all.
     Reserving 4,096 bytes, keeping 60 and reading 16 KiB at a time gave 181 of 1,000.
   - NOTES.md allows a stopped consumer to lose its batch, so I don't call this a bug. But it reads as
     if a byte limit were the protection. Should a read's memory follow its byte limit?
2. **A batch can be over its byte limit, with nothing to say so.** Commit 5,000 bytes, and
   `read(max_bytes: 1400)` returns them. A consumer that sends each batch as a datagram has to check
   its size. This departs from the ticket's words, and is the open question in NOTES.md.
3. **An extension can take the space that a waiting writer would have got.** In a 16-byte ring, A
   reserves 12 and B reserves 4. A trims to 2, and C waits for 10. If B then expires, C is granted.
   But if A first extends back to 12, C stays in line, and in my run it timed out. NOTES.md allows
   this. Does it count as overtaking a large request?
4. **The wrong provider can end the program.** Under a second provider, `try_read` ended the process
   with code 101, even inside `tasks.isolated`. A commit there failed as `:expired`, and left its
   reservation open and holding up the ring. README.md warns of both.
5. **Two jobs slow down with the square of the backlog or the line,** as NOTES.md says. 100,000
   extensions, each past an expired neighbor, took 8 s. 100,000 writers that timed out in a random
   order, all within 1.5 s, took 5.6 s to leave the line.
