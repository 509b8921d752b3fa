# Reviews

## 2027-01-08, at 0e1d0eb (after `pulse_event`)

**No bug was found.**

### What was tried
- The package was added to a fresh program. README.md's example prints the trace that it shows.
- That program was compared with a new model in Python, over 20,000 random runs and 8.7 million
  steps. They mixed all the calls with damaged packets, stale and made-up handles and ids, counts
  and timeouts at their limits, early wakes, late resumes, tasks stopped in their sleep, host
  errors, hang-ups, several readers and writers on one channel, memory that shrank during a
  transfer, and tracing on and off. They agreed on every reply, the order of waking, the number of
  host calls and of open channels, and the guest's memory. The model was written after reading the
  code, so it could share a misreading.
- The demo and test/large.stet ran, and the gaps that the documents name were tried, as below.
- Six slips were put into a scratch copy, and all its claims were still proved: `open_stream`'s read
  and write flags swapped, a write allowed on a read-only stream, `start_task` returning the same id
  every time, an ending task's unwanted lock left free and not `abandoned`, and the wrong error for
  an unknown call and for releasing another task's lock. The real program gets all six right, and
  has tests for them.

### For the owner to decide
README.md or NOTES.md allows each of these, but each could hurt a user. A and B wait in that order.

1. **Should a pulse of a self-resetting event release every waiter?** A and B wait for any of [E].
   A pulse wakes A, and B misses the tick. The ticket says that every waiter goes on, and SPEC.md
   that a setting releases at most one. NOTES.md asks this too.
2. **Should a wait for all miss a tick because an older waiter took its lock?** E is a manual event,
   L is a free lock, and A and B wait for all of [E, L]. A pulse wakes A. When A releases L, B stays
   asleep, though L was free when the pulse came. NOTES.md's second question only mentions objects
   that aren't ready. Workers that need every tick have to wait for E first, and then for L.
3. **Should a wait whose time has run out still take a tick?** E resets itself. A waits for it for
   50 ms, and B with no timeout. An hour passes in which the scheduler doesn't resume A, and then E
   is pulsed. A gets `ok` and not `timed_out`, and B sleeps on.
4. **Does a large pool that waits as the demo's does have to be fast?** Each worker waits for all of
   [jobs, printer], and 100,000 jobs are posted one at a time. That took 0.17 s with 100 workers,
   1.3 s with 1,000 and 16 s with 10,000. When they waited for the job and then for the printer, it
   took under 0.05 s at each size.
5. **Does the simulated host have to serve thousands of readers on one channel?** Giving a byte to
   each of 1,000 blocked readers took 0.09 s, and to each of 10,000 took 9 s.
6. **Should a write's bytes stay together?** Two tasks wrote `AAAA` and `BBBB` to a channel that
   holds 2 bytes. Both got `ok`, 4, and the reader got `AABBAABB`.

## 2027-01-08, at 3db823a (a second review, of what the first left out)

**No bug was found.** Question 7 below comes closest.

### What was tried
- **A real host.** A provider that follows "With a host of your own" ran two layers on threads, a
  real clock and an operating system's pipe, with short transfers and early wakes. One guest's pool
  sent 400 known records to the other's, while five more tasks competed for locks and pulses, and
  were stopped from outside. In 1,000 runs and 9.6 million calls, every record arrived once and in
  order, the exit codes added up, and nothing hung, timed out early or left a channel open. Where
  tracing was on, its host calls matched the host's own log. Sleeps weren't compared.
- **The largest transfer.** 0xffffffff bytes at the address 0xffffffff went through that pipe intact.
  With one byte less of memory, a read was `bad_address`. Three real errors were translated rightly.
- **A long life.** One handle's slot, and one task's, were each used over 4 billion times, until
  they were retired. No handle or id came twice. 20 million rounds of making every kind of object,
  blocking on it, closing it and stopping its waiters stayed under 14 MB.
- **Speed.** On test/large.stet, old calls are at most 10% slower than before either of the last two
  tickets. A lock passed through a million waiters in under 2 s, traced or not.
- The trace of odd timeouts and handles, a copy of a simulator made during a wait, and `stet release`
  of the package and of a library that imports it.

### For the owner to decide
No document rules these out, but each was seen, and could hurt a user.

7. **Should tasks that are blocked on one simulated channel take turns?** A channel of 8 bytes is
   full. A and then B block writing 4 bytes, and M reads 4 bytes at a time. Each writer writes again
   as soon as `next_reply` returns it, as in the demo's loop. After 100,000 reads, A had finished
   100,000 writes, and B was still in its first. Two readers fare the same. If the caller collects
   every reply before it makes another call, each gets 50,000. NOTES.md says that waiters are served
   oldest first, but its rules about waits don't cover streams.
8. **Should a task's id be refused as a handle, and a handle as an id?** The second task and the
   second handle are both 0x100000001. A guest that waited on that id, having forgotten `open_task`,
   got `ok` while the task still ran, and used up the setting of an unrelated event. `open_task` on
   an event's handle is `ok` too.
9. **Should a guest be able to learn of every abandoned lock?** W exits holding K and L. A wait for
   all of [K, L] gets `abandoned`, 0, as README.md says, and L's next taker gets `ok`. So nobody is
   told that what L guards may be half changed.
10. **Should closing a simulated channel's last writer end the stream?** A blocks reading, and B
    closes the only stream that's open for writing, and exits. A sleeps on, since only the host's
    `hang_up` ends a stream. On the real pipe, the readers got `end_of_stream`.
11. **Does passing over one long wait for all have to be fast?** M waits for all of two locks and
    many workers that have ended. A always takes one lock before it releases the other. 200,000
    releases took 0.01 s with 100 workers in M's list, 0.8 s with 10,000 and 7 s with 100,000.
