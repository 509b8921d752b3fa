# Notes

## Open questions
- **Does "calls that needn't block avoid the host entirely" cover every call?** Two kinds of call
  can't do their job without the host, even when the caller doesn't block. One that releases a
  sleeping task has to wake it, and one that opens, reads, writes or closes a stream has to use the
  host's channel. We take the sentence to cover all other calls.
- **What did the guest's calls look like?** The spec gives no numbers or layouts, so the ones in
  README.md are invented here, as are the host's error numbers.
- **Should a self-resetting event go to the next waiter if the one that it released is ended before
  it runs?** Today the setting is used up, and the other waiters sleep on. That keeps "at most one"
  to the letter, but a job that was posted this way is never picked up.
- **Should a wait for all be kept from starving?** Today later waits can take its objects one at a
  time for ever. Holding them for it would stop that, but then others would wait on a ready object.
- **Should the layer close a program's streams when it's over?** Today a channel stays open until
  the guest closes it, even after the last task has ended. The alternative is a `Layer.shut_down`.
- **Should there be a limit on handles?** Today there's none, so a guest that creates objects in a
  loop can use up the memory of the program that runs it, at about 55 bytes each. With a limit, it
  would get `no_resources`, but the spec gives no number.
- **Will several programs share one host?** Today each layer issues the same task ids, so each needs
  its own `Host` provider. The alternative is for the caller to choose the ids.

## Rules that always hold
1. A wait for all objects consumes nothing until it can take every one.
2. A wait for any reports the first ready object in the caller's list, and takes only that one.
3. Setting a self-resetting event releases at most one waiter.
4. Host error numbers never reach the guest.
5. A lock has one owner at a time, until that task has released it as often as it took it, or ends.
6. No task stays asleep when it could have what it waits for.
7. A call that needn't block, wakes nobody and uses no stream doesn't touch the host.
8. A valid wait is accepted, however long its list is, unless the host won't let the task sleep.
9. A wait doesn't time out until it has slept for its whole timeout.
10. A status's code never changes, since old programs compare with it.

## Other rules
- Waiters are served oldest first. A wait for all that can't be met is passed over.
- A waiter gets its objects during the call that releases it. So a later reset, or a timeout that it
  hasn't been resumed for, doesn't undo that.
- Setting an event that's already set does nothing. Settings aren't counted.
- A wait's whole list is checked, in order, before anything is taken. An empty list is
  `bad_argument`, and so is a wait for all that names one object twice. A stream is `wrong_type`.
- A packet with too few or too many bytes, an unknown flag, or a stream opened for neither reading
  nor writing is `bad_packet`.
- A layer's tasks share its handles, which outlive the task that made them.
- Closing a handle doesn't disturb a call that's blocked on its object, and doesn't release a lock.
- A task that ends gives up all its locks at once, before any waiter is served.
- A read or a write of 0 bytes succeeds at once, if its handle and its address are good. Neither has
  a timeout. If a write blocks partway, another task's bytes may come between its pieces.
