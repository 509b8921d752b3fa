# Notes

## Rules that always hold
The rules about waits cover events, locks, semaphores and tasks, in any mix.

1. A wait for all objects consumes nothing until it can take every one.
2. A wait for any reports the first ready object in the caller's list, and takes only that one.
3. Setting a self-resetting event releases at most one waiter, and so does pulsing it.
4. Host error numbers never reach the guest.
5. A lock has one owner at a time, until that task has released it as often as it took it, or ends.
6. No task stays asleep when it could have what it waits for.
7. A call that needn't block, wakes nobody and uses no stream doesn't touch the host.
8. A valid wait is accepted, however long its list is, unless the host won't let the task sleep.
9. A wait doesn't time out until it has slept for its whole timeout.
10. A status's code never changes, since old programs compare with it.
11. No unit is lost or made up. A semaphore's count is its first count, plus the amounts accepted,
    less the waits that took it, and lies between 0 and its limit.
12. A task's handle is ready just when that task has ended, and from then on its exit code never
    changes.
13. When a pulse returns, its event is unset, so no wait that begins afterwards is met by it.
14. Within a layer, no number is ever both a task's id and a handle.
15. Tasks that are blocked on a simulated channel take turns, as README.md says. Once every reply
    has been collected, none is left asleep that could go on.

## Other rules
- Waiters are served oldest first. A wait for all that can't be met is passed over, and may starve.
- A waiter gets its objects during the call that releases it. So a later reset, or a timeout that it
  hasn't been resumed for, doesn't undo that.
- An event's setting or a semaphore's unit stays used up when its taker ends, even if that task was
  never resumed.
- Setting an event that's already set does nothing. Settings aren't counted.
- A pulse is a set and then a reset, with nothing between them. So it releases just the waiters that
  a set would, with the same replies, and they keep those however late they're resumed.
- Any task may pulse either kind of event. A pulse is checked for `bad_handle` and then
  `wrong_type`, and one that's refused changes nothing.
- A semaphore's limit is at least 1, and at least its first count, or it's `bad_argument`.
- Any task may post. A post is checked for `bad_handle`, `wrong_type`, `bad_argument` (an amount of
  0) and `limit_exceeded`, in that order. The limit applies even if sleepers would take the excess.
- A post's time doesn't grow with its amount, or with the waiters behind the last unit's taker.
- A wait's whole list is checked, in order, before anything is taken. An empty list is
  `bad_argument`, and so is a wait for all that names one object twice. A stream is `wrong_type`.
- A packet with too few or too many bytes, an unknown flag, or a stream opened for neither reading
  nor writing is `bad_packet`.
- A layer's tasks share its handles, which outlive the task that made them. Handles have no limit.
- Each layer has its own provider of `Host`. Streams that are left open are the provider's to close.
- Closing a handle doesn't disturb a call that's blocked on its object, and doesn't release a lock.
- When a task ends, its handles become ready and all its locks are abandoned at once. The waiters on
  all of these are then served together, oldest first.
- Opening a task that has ended, or an id that was never issued, is `not_found`. All handles to one
  task name the same object. A task may open itself, and wait for itself.
- Closing a task's handle doesn't affect the task. What's kept of an ended task is freed once no
  handle or wait uses it.
- A read or a write of 0 bytes succeeds at once, if its handle and its address are good. Neither has
  a timeout.
- A blocked read or write that fails gives up its place on a simulated channel, even if it moved
  nothing. The one exception is in README.md, for a caller that uses `host.next_wakeup` itself.
- Interrupting a task that has already been woken does nothing, so it keeps its place.
