# Notes

## Open questions
- **Does "calls that needn't block avoid the host entirely" cover every call?** Two kinds of call
  can't do their job without the host, even when the caller doesn't block. One that releases a
  sleeping task has to wake it, and one that opens, reads, writes or closes a stream has to use the
  host's channel. We take the sentence to cover all other calls.
- **What did the guest's calls look like?** The spec gives no numbers or layouts, so the ones in
  README.md are invented here, as are the host's error numbers.

## Rules that always hold
1. A wait for all objects consumes nothing until it can take every one.
2. A wait for any reports the first ready object in the caller's list, and takes only that one.
3. Setting a self-resetting event releases at most one waiter.
4. Host error numbers never reach the guest.
5. A lock has one owner at a time, until that task has released it as often as it took it, or ends.
6. No task stays asleep when it could have what it waits for.
7. A call that needn't block, wakes nobody and uses no stream doesn't touch the host.
