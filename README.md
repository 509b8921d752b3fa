# personality

A compatibility layer that runs tasks written for one invented kernel, the *guest*, on another, the
*host*. The guest has handles, self-resetting events, recursive locks, semaphores, streams, and
waits for any or all of several objects, tasks included. The host can only put a task to sleep, wake
it, and move bytes through channels. The layer unpacks each guest call, carries it out, and
translates the host's errors.

## Getting started

Add the package to a program with `stet add DIR legacy/personality`, where DIR is this folder.

```stet
import legacy/personality/packets
import legacy/personality/simulator { Simulator }

fn main() {
  var sim = Simulator {}
  sim.layer.set_tracing(true)
  (ann, bo) = (sim.layer.start_task(), sim.layer.start_task())

  :done(created) = sim.call(ann, packets.create_event(:automatic)) else panic("it can't block")
  event = created.handle() else panic("it can't fail")
  _ = sim.call(bo, packets.wait_any([event], timeout_ms: 50))  // This returns :blocked.
  _ = sim.call(ann, packets.set_event(event))
  _ = sim.wait_for_reply()  // This resumes bo, and returns bo's reply.

  for translation in sim.layer.take_trace() { Console.print("{translation}") }
}
```
```text
task 0: create_event(automatic, unset) -> ok, #0
task 1: wait_any([#0], 50ms) -> blocked
    host sleep(task 1, for 50ms)
task 0: set_event(#0) -> ok, 0
    host wake(task 1)
task 1: resumed after 0s -> ok, 0
```

demo/main.stet is a longer example, a print spooler with a pool of workers.
`stet build demo/main.stet -o tmp/demo` builds it.

## Sharing a simulated channel

A channel's blocked readers take turns, oldest first, and so do its blocked writers, whichever
streams they use. That holds whether you answer each reply at once or collect them all first. A task
that moves bytes and then blocks, in that call or its next, goes behind those that are already
blocked. Once every reply has been collected, none is left asleep that could go on. There are two
limits:

- A blocked task that has moved nothing keeps its place, unless its sleep is interrupted from
  outside. It then tries again as a new call would.
- A new call that can move bytes at once does so, even ahead of tasks that are blocked.

If you call `host.next_wakeup` yourself, resume each task before you use the host again. Otherwise
that task may lose its place, and those behind it may be woken for nothing. For such a caller, a
task that gets `bad_address` and at once blocks again may keep its place.

On another host, the order is that host's.

## With a host of your own

`Simulator` is a `Layer` joined to a simulated host. To use another host, provide the `Host` port in
host.stet, and drive the `Layer` in personality.stet from your scheduler:

1. Get an id for each guest task from `layer.start_task()`.
2. When a task makes a call, pass its packet and the guest's memory to `layer.call`.
3. On `:done(reply)`, give the task `reply.status.code` and `reply.value`. On `:ended`, forget it.
4. On `:blocked`, the layer has called `Host.sleep`. When that sleep ends, for any reason, call
   `layer.resume` with how long it lasted, and treat the outcome in the same way.

A sleep until a channel is readable or writable has to end at once if the channel is so already. A
host that serves sleepers in turn may first wake those ahead, if it then goes on to this one.

Every layer issues the same task ids. So to run several guest programs on one host, give each layer
a provider of its own, which tells the host whose task it is. A `SimulatedHost` serves one layer.
A layer doesn't close the channels that its guest leaves open, so that provider should.

## The guest's calls

A packet is a byte for the call's number, a byte of flags, and the arguments, big-endian and
unpadded. A handle or a task id has 8 bytes, and any other argument has 4. packets.stet builds
each of them.

| Number | Call | Flags | Arguments | The reply's value |
|-|-|-|-|-|
| 0x01 | `exit` | | | There's no reply |
| 0x02 | `close` | | handle | 0 |
| 0x03 | `duplicate` | | handle | A handle |
| 0x04 | `open_task` | | task id | A handle |
| 0x05 | `exit_with` | | code | There's no reply |
| 0x06 | `exit_code` | | handle | The code |
| 0x10 | `create_event` | 1 manual, 2 set | | A handle |
| 0x11 | `set_event` | | handle | 1 if it was set before |
| 0x12 | `reset_event` | | handle | 1 if it was set before |
| 0x13 | `pulse_event` | | handle | 1 if it was set before |
| 0x20 | `create_lock` | 1 held | | A handle |
| 0x21 | `release_lock` | | handle | The holds that are left |
| 0x30 | `wait_any`, `wait_all` | 1 all | timeout, count, handles | See below |
| 0x40 | `open_stream` | 1 read, 2 write | channel number | A handle |
| 0x41 | `read_stream` | | handle, address, size | The bytes read |
| 0x42 | `write_stream` | | handle, address, size | The bytes written, even on an error |
| 0x50 | `create_semaphore` | | count, limit | A handle |
| 0x51 | `post_semaphore` | | handle, amount | The count before |

A task takes a lock by waiting for it. A timeout is in milliseconds: 0 never blocks, and 0xffffffff
never gives up. A wait for any replies with the position of the object that it took, and a wait for
all with 0. A wait that takes a lock whose owner has ended has the status `abandoned`, and the
position of the first such lock. A wait for all reports only that one, so the guest should distrust
the later locks in its list too. A wait whose time has run out can still be released until it's
resumed. guest.stet lists the statuses and their codes.

A pulse sets an event for just an instant, and always leaves it unset. On a manual event it releases
every waiter who can go on, oldest first, and on a self-resetting one only the oldest of those. A
wait for all misses the pulse, and stays asleep, if another of its objects isn't ready or goes to an
older waiter. A worker who isn't waiting at that instant misses it too, so one that needs every tick
should have its own semaphore.

A semaphore is ready while its count is above 0, and a wait takes one unit of it. A post that would
take the count above the limit is `limit_exceeded`, and changes nothing.

`open_task` takes an id from `start_task`. Its handle is ready from when that task ends, and a wait
takes nothing from it. `exit_code` replies `ok` with the task's code, which is 0 after `exit`. It
replies `still_running` if the task hasn't ended, and `stopped` if `Layer.end_task` ended it.

Within a layer, no number is ever both a task's id and a handle. An id that's given as a handle is
`bad_handle`, and a handle that's given as an id is treated as an id that was never issued. The
trace writes such a number in hex, and not as a name like `#1` or `task 1`.

Blocked writes may interleave: another task's bytes can come between a write's pieces. Only a
hang-up ends a simulated channel. Closing its last writer doesn't.

| The host's error number | The guest's status |
|-|-|
| 1 | `access_denied` |
| 2 | `not_found` |
| 5 | `device_error` |
| 11, from a send or a receive | None, since the task blocks |
| 12, 24 | `no_resources` |
| 32 | `broken_stream` |
| Any other | `general_failure` |

## Speed

The host is only called to put a task to sleep, to wake one, or for a stream. A call that needs none
of those takes about 13 ns with tracing off. Blocking, waking and resuming a task take about 60 ns
together on the simulated host. test/large.stet times these, and a million tasks or objects.

A wait takes time in proportion to its list. A call that makes an object ready also has to pass
over each wait for all that's ahead in the queue and still held up by something else. That may take
time in proportion to their number and length, so a pool of thousands should wait for the job, and
then for the lock.

A post stops at the waiter that takes its last unit, and its time doesn't depend on its amount. On
the simulated host, the work for a transfer doesn't grow with the number of tasks that stay blocked.

## What's proved

These hold for calls that return, with any number of tasks and objects, and lists of any length.
They start from the bytes that are given to `Layer.call`, with tracing on or off.
core/promises.stet says what each call does, and core/invariants.stet what holds between calls.

- **No task stays asleep in a wait when it could have what it waits for,** after any series of
  calls. The host is told to wake each task that's released.
- **A valid wait is accepted,** unless the host won't let it sleep. A wait is always refused if its
  list is empty, has a bad handle or a stream, or names an object twice in a wait for all.
- **A wait for all** takes each of its objects once if all are ready, and otherwise takes nothing.
  **A wait for any** reports the first ready object in the caller's list, and takes only that one. A
  wait that blocks, times out or is refused takes nothing. For a wait that has slept, part of this
  is only tested: see "What a sleeper takes" below.
- **A sleeping task goes on waiting for the objects that it listed,** even if their handles are
  closed. Once it's released, it gets that reply however late it's resumed.
- **Setting or pulsing a self-resetting event releases at most one waiter,** and wakes at most one
  task. If a set releases nobody, the event stays set.
- **When a pulse returns, its event is unset,** and the reply says whether it was set before. A
  pulse is refused just when its handle isn't an open event's, with `bad_handle` or `wrong_type`,
  and then changes nothing.
- **A pulse releases only tasks that were waiting for its event.** A manual event goes to every wait
  for any that lists it, and a self-resetting one to one waiter, if any can go on. A wait for all
  misses a pulse only if one of its objects isn't ready, or goes to another waiter.
- **Host error numbers never reach the guest in a reply.** If the host fails, the reply has that
  error's translation, which is always an error status. Its value is 0, or the bytes that a read or
  a write has moved. "Would block" from a send or a receive doesn't count as a failure. No status
  but `ok`, which is 0, has a code that could be a host's number or its negation.
- **A wait times out only after its whole timeout.** It does so when it's resumed without having
  been released, and the sleeps that the scheduler has reported add up to that time. The host is
  asked to sleep for just the time that's left.
- **No wait takes a lock that another task holds.** Only its owner can release one, and only the
  last release frees it.
- **No unit of a semaphore is lost or made up.** Its count stays between 0 and its limit. It rises
  only by the amount of a post that's accepted, and falls by just 1 for each wait that takes it,
  however many sleepers one call releases. A task's end gives no unit back. A post is refused just
  when NOTES.md says, with the status that it gives, and then changes nothing.
- **A task's handle is ready just when that task has ended,** and then its exit code never changes.
  `exit_code` gives the code that the task exited with, `stopped` or `still_running`, as above.
  `open_task` succeeds just when its id names a task, and all of a task's handles name one object.
- **A handle names one object until it's closed,** and a duplicate names the same one. Creating an
  event, a lock or a valid semaphore always gives a handle that wasn't open, to a new object of the
  kind and in the state that was asked for.
- **No number is both a task's id and a handle,** even at different times. `start_task` returns the
  id of a task, and no task had that id just before.
- **A task that's ended in its sleep is woken on the host.** Resuming an id that names no task
  returns `:ended`.
- **The host isn't called** to create an event, a lock or a semaphore, reset an event, duplicate a
  handle, open a task or read its exit code. Nor is it for a bad packet, a wait that's invalid, can
  be met at once or has a timeout of 0, or a set, a pulse, a release or a post that frees no waiter.
  For `close`, `exit` and `exit_with` this is only tested.
- **The decoder** accepts just the packets in the table above, and reads each field as the table
  says, except that the meaning of `open_stream`'s flags is only tested. No packet can make it panic
  or allocate.

### Where those proofs stop

These parts of the rules above are only tested:

- **What a sleeper takes** when it's released by a manual event, a post or a task's end. That
  includes that a wait for all gets every object, and that no lock or self-resetting event goes to
  two tasks. Even then, it's proved that a semaphore's units add up, and that a wait for any leaves
  nothing ready earlier in its list. For a sleeper released by a self-resetting event or by
  `release_lock`, all of it is proved.
- **An ending task's locks:** that it gives up all of its own and no others, and that the next task
  to take each one is told `abandoned`.
- **Ids and handles:** that `start_task` leaves other tasks alone, and that an ended task's id or a
  closed handle is never issued again.
- **Which error a call gets,** unless a rule above says. That includes the table of host errors.

The rules about calling the host are proved of the kernel inside `Layer`, which is proved to be its
only way to the host. With tracing on, each call and its result are proved to be passed on. That
tracing leaves a read's bytes alone is only tested.

The proofs don't say that a call returns, apart from the decoder's not panicking. Indexes inside the
kernel, the byte counts that a host returns, and that what an ending task gives up is a held lock,
are checked at run time. The proofs also take for granted that the host ends a sleep when it should,
and that the scheduler then resumes the task.

`stet prove` takes five to ten minutes on a new machine. Commit what it saves in proofs/found/.

## What's only tested

Besides what's named above: the order in which waiters are released, that unused objects are freed,
how long a post takes, which channel a stream uses, that a stream can only be read or written if it
was opened for that, the bytes that streams move and when they block, that a host's error leaves the
guest's memory alone, the functions that build packets, the trace's text and the simulated host.

- Each status's code is compared with a fixed list, since old programs rely on them.
- Random calls on events, locks, semaphores and tasks are compared with a plain model, including how
  often they call the host. They use up to 60 tasks, lists of up to 24 handles, and timeouts of up
  to 46 days. Others, with streams too, run on a host that fails at random.
- Random reads and writes of up to 200 KB are compared with a model of a pipe, traced and untraced,
  along with all of the guest's memory. Each of those channels has one reader and one writer.
- Random transfers by up to 60 tasks on shared channels are compared with a model of whose turn it
  is, amid stops, interrupts, host errors and hang-ups. It also counts the tasks woken for nothing.
- Queues, lists and recursive holds are tried at sizes up to 1,025, and test/large.stet tries queues
  and lists of a million.
- The whole reply is checked for each small error number, from each of the host's operations that
  can fail.
