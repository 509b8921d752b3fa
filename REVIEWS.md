# Reviews

## 2027-01-08, at 0e1d0eb (after `pulse_event`)

**No bug was found.**

### What was tried
- The package was added to a fresh program. README.md's example prints the trace that it shows.
- That program was compared with a new model in Python, over 20,000 random runs and 8.7 million
  steps. They mixed all the calls with damaged packets, stale and made-up handles and ids, counts
  and timeouts at their limits, early wakes, late resumes, tasks stopped in their sleep, host
  errors, hang-ups, several readers and writers on one channel, memory that shrank during a
  transfer, and tracing on and off. They agreed on every reply, the order of waking, the number of
  host calls and of open channels, and the guest's memory. The model was written after reading the
  code, so it could share a misreading.
- The demo and test/large.stet ran, and the gaps that the documents name were tried, as below.
- Six slips were put into a scratch copy, and all its claims were still proved: `open_stream`'s read
  and write flags swapped, a write allowed on a read-only stream, `start_task` returning the same id
  every time, an ending task's unwanted lock left free and not `abandoned`, and the wrong error for
  an unknown call and for releasing another task's lock. The real program gets all six right, and
  has tests for them.

### For the owner to decide
README.md or NOTES.md allows each of these, but each could hurt a user. A and B wait in that order.

1. **Should a pulse of a self-resetting event release every waiter?** A and B wait for any of [E].
   A pulse wakes A, and B misses the tick. The ticket says that every waiter goes on, and SPEC.md
   that a setting releases at most one. NOTES.md asks this too.
2. **Should a wait for all miss a tick because an older waiter took its lock?** E is a manual event,
   L is a free lock, and A and B wait for all of [E, L]. A pulse wakes A. When A releases L, B stays
   asleep, though L was free when the pulse came. NOTES.md's second question only mentions objects
   that aren't ready. Workers that need every tick have to wait for E first, and then for L.
3. **Should a wait whose time has run out still take a tick?** E resets itself. A waits for it for
   50 ms, and B with no timeout. An hour passes in which the scheduler doesn't resume A, and then E
   is pulsed. A gets `ok` and not `timed_out`, and B sleeps on.
4. **Does a large pool that waits as the demo's does have to be fast?** Each worker waits for all of
   [jobs, printer], and 100,000 jobs are posted one at a time. That took 0.17 s with 100 workers,
   1.3 s with 1,000 and 16 s with 10,000. When they waited for the job and then for the printer, it
   took under 0.05 s at each size.
5. **Does the simulated host have to serve thousands of readers on one channel?** Giving a byte to
   each of 1,000 blocked readers took 0.09 s, and to each of 10,000 took 9 s.
6. **Should a write's bytes stay together?** Two tasks wrote `AAAA` and `BBBB` to a channel that
   holds 2 bytes. Both got `ok`, 4, and the reader got `AABBAABB`.
