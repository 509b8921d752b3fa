# Notes

## Open question
**Should a task leave a simulated channel's line when it goes to sleep for anything else?** Today it
doesn't, and that can hang a caller that uses `host.next_wakeup` itself. Such a caller resumes A,
which gets `bad_address` from a blocked read, and so is still in line. A at once waits for an event
for 50 ms, and the channel is hung up. The host wakes A as a reader, and leaves its deadline behind.
Then `host.advance(60ms)` never returns. `Simulator.next_reply` doesn't lead to this. The fault was
found during a ticket that allowed no change of behavior, so it's still there.

## Rules that always hold
The rules about waits cover events, locks, semaphores and tasks, in any mix.

1. A wait for all objects consumes nothing until it can take every one.
2. A wait for any reports the first ready object in the caller's list, and takes only that one.
3. Setting a self-resetting event releases at most one waiter, and so does pulsing it.
4. Host error numbers never reach the guest.
5. A lock has one owner at a time, until that task has released it as often as it took it, or ends.
6. No task stays asleep when it could have what it waits for. On a simulated channel, that holds
   once every reply has been collected.
7. A call that needn't block, wakes nobody and uses no stream doesn't touch the host.
8. A valid wait is accepted, however long its list is, unless the host won't let the task sleep.
9. A wait doesn't time out until it has slept for its whole timeout.
10. A status's code never changes, since old programs compare with it.
11. No unit is lost or made up. A semaphore's count is its first count, plus the amounts accepted,
    less the waits that took it, and lies between 0 and its limit.
12. A task's handle is ready just when that task has ended, and from then on its exit code never
    changes.
13. When a pulse returns, its event is unset, so no wait that begins afterwards is met by it.
14. Within a layer, no number is ever both a task's id and a handle.
15. Tasks that are blocked on a simulated channel take turns, within the limits in README.md.

## Other rules
- Waiters are served oldest first. A wait for all that can't be met is passed over, and may starve.
  When a task ends, its handles become ready and all its locks are abandoned at once, and the
  waiters on all of these are served together in that order.
- A waiter gets its objects during the call that releases it, so a later reset doesn't undo that. An
  event's setting or a semaphore's unit stays used up when its taker ends, even if that task was
  never resumed.
- Setting an event that's already set does nothing. Settings aren't counted.
- Any task may pulse either kind of event, or post to a semaphore. Both calls are checked for
  `bad_handle` and then `wrong_type`. A post is next checked for `bad_argument` (an amount of 0),
  and then `limit_exceeded`, which applies even if sleepers would take the excess.
- A semaphore's limit is at least 1, and at least its first count, or it's `bad_argument`.
- A wait's whole list is checked, in order, before anything is taken. An empty list is
  `bad_argument`, and so is a wait for all that names one object twice. A stream is `wrong_type`.
- A packet with too few or too many bytes, an unknown flag, or a stream opened for neither reading
  nor writing is `bad_packet`.
- A layer's tasks share its handles, which outlive the task that made them. Handles have no limit.
- Closing a handle doesn't disturb a call that's blocked on its object, release a lock, or affect a
  task. What's kept of an ended task is freed once no handle or wait uses it.
- Opening a task that has ended, or an id that was never issued, is `not_found`. A task may open
  itself, and wait for itself.
- A read or a write of 0 bytes succeeds at once, if its handle and its address are good. Neither has
  a timeout.
