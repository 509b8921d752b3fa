# personality

This package lets programs that were written for an old kernel, the *guest*, run on a much simpler
one, the *host*. The guest expects handles, self-resetting events, recursive locks, semaphores,
streams, and waits for any or all of several objects, tasks included. The host can only put a task
to sleep, wake it, and move bytes through channels.

Your program runs the guest's tasks, and passes each of their system calls to a `Layer`, as a packet
of bytes. The layer unpacks the call, carries it out, and translates the host's errors. A simulated
host is included, so you can try it without a real one.

## Getting started

Add the package to a program with `stet add DIR legacy/personality`, where DIR is this folder. In
this example, one task waits for an event, and another sets it. Save it as your program's
src/main.stet, and run it with `stet run src/main.stet`.

```stet
import legacy/personality/packets
import legacy/personality/simulator { Simulator }

fn main() {
  var sim = Simulator {}
  sim.layer.set_tracing(true)
  (ann, bo) = (sim.layer.start_task(), sim.layer.start_task())

  :done(created) = sim.call(ann, packets.create_event(:automatic)) else panic("it can't block")
  event = created.handle() else panic("it can't fail")
  _ = sim.call(bo, packets.wait_any([event], timeout_ms: 50))  // This returns :blocked.
  _ = sim.call(ann, packets.set_event(event))
  _ = sim.wait_for_reply()  // This resumes bo, and returns bo's reply.

  for translation in sim.layer.take_trace() { Console.print("{translation}") }
}
```

It prints the trace, which shows each call, what it asked of the host, and its reply:

```text
task 0: create_event(automatic, unset) -> ok, #0
task 1: wait_any([#0], 50ms) -> blocked
    host sleep(task 1, for 50ms)
task 0: set_event(#0) -> ok, 0
    host wake(task 1)
task 1: resumed after 0s -> ok, 0
```

demo/main.stet is a longer example, a print spooler with a pool of workers. To see its trace, run
`stet run demo/main.stet` in this folder.

## The guest's calls

A packet is a byte for the call's number, a byte of flags, and the arguments, big-endian and
unpadded. A handle or a task id has 8 bytes, and any other argument has 4. packets.stet builds
each of them.

| Number | Call | Flags | Arguments | The reply's value |
|-|-|-|-|-|
| 0x01 | `exit` | | | There's no reply |
| 0x02 | `close` | | handle | 0 |
| 0x03 | `duplicate` | | handle | A handle |
| 0x04 | `open_task` | | task id | A handle |
| 0x05 | `exit_with` | | code | There's no reply |
| 0x06 | `exit_code` | | handle | The code |
| 0x10 | `create_event` | 1 manual, 2 set | | A handle |
| 0x11 | `set_event` | | handle | 1 if it was set before |
| 0x12 | `reset_event` | | handle | 1 if it was set before |
| 0x13 | `pulse_event` | | handle | 1 if it was set before |
| 0x20 | `create_lock` | 1 held | | A handle |
| 0x21 | `release_lock` | | handle | The holds that are left |
| 0x30 | `wait_any`, `wait_all` | 1 all | timeout, count, handles | See below |
| 0x40 | `open_stream` | 1 read, 2 write | channel number | A handle |
| 0x41 | `read_stream` | | handle, address, size | The bytes read |
| 0x42 | `write_stream` | | handle, address, size | The bytes written, even on an error |
| 0x50 | `create_semaphore` | | count, limit | A handle |
| 0x51 | `post_semaphore` | | handle, amount | The count before |

Each reply also has a status. guest.stet lists the statuses and their codes, and NOTES.md has the
finer rules, such as the order in which a call's arguments are checked.

**Waits and locks.** A task takes a lock by waiting for it. A timeout is in milliseconds: 0 never
blocks, and 0xffffffff never gives up. A wait whose time has run out can still be released until
it's resumed. A wait for any replies with the position of the object that it took, and a wait for
all with 0. A wait that takes a lock whose owner has ended has the status `abandoned`, and the
position of the first such lock. A wait for all reports only that one, so the guest should distrust
the later locks in its list too.

**Pulses.** A pulse is a set and then a reset, with nothing between them. So it releases just the
waiters that a set would, with the same replies, and always leaves the event unset. On a manual
event that's every waiter who can go on, oldest first, and on a self-resetting one only the oldest
of those. A wait for all misses the pulse, and stays asleep, if another of its objects isn't ready
or goes to an older waiter. A worker who isn't waiting at that instant misses it too, so one that
has to see every signal should have its own semaphore.

**Semaphores.** A semaphore is ready while its count is above 0, and a wait takes one unit of it. A
post that would take the count above the limit is `limit_exceeded`, and changes nothing.

**Tasks.** `open_task` takes an id from `start_task`. Its handle is ready from when that task ends,
and a wait takes nothing from it. `exit_code` replies `ok` with the task's code, which is 0 after
`exit`. It replies `still_running` if the task hasn't ended, and `stopped` if `Layer.end_task` ended
it.

**Ids and handles.** Within a layer, no number is ever both a task's id and a handle. An id that's
given as a handle is `bad_handle`, and a handle that's given as an id is treated as an id that was
never issued. The trace writes such a number in hex, and not as a name like `#1` or `task 1`.

**Streams.** A read blocks until there are some bytes, and a write until all of its bytes are
written. Blocked writes may interleave: another task's bytes can come between a write's pieces.

**The host's errors** reach the guest as these statuses:

| The host's error number | The guest's status |
|-|-|
| 1 | `access_denied` |
| 2 | `not_found` |
| 5 | `device_error` |
| 11, from a send or a receive | None, since the task blocks |
| 12, 24 | `no_resources` |
| 32 | `broken_stream` |
| Any other | `general_failure` |

## With a host of your own

`Simulator` is a `Layer` joined to a simulated host. To use another host, provide the `Host` port in
host.stet, and drive the `Layer` in personality.stet from your scheduler:

1. Get an id for each guest task from `layer.start_task()`.
2. When a task makes a call, pass its packet and the guest's memory to `layer.call`.
3. On `:done(reply)`, give the task `reply.status.code` and `reply.value`. On `:ended`, forget it.
4. On `:blocked`, the layer has called `Host.sleep`. When that sleep ends, for any reason, call
   `layer.resume` with how long it lasted, and treat the outcome in the same way.

A sleep until a channel is readable or writable has to end at once if the channel is so already. A
host that serves sleepers in turn may first wake those ahead, if it then goes on to this one.

Every layer issues the same task ids. So to run several guest programs on one host, give each layer
a provider of its own, which tells the host whose task it is. A `SimulatedHost` serves one layer.
A layer doesn't close the channels that its guest leaves open, so that provider should.

## Sharing a simulated channel

Only a hang-up ends a simulated channel. Closing its last writer doesn't.

A channel's blocked readers take turns, oldest first, and so do its blocked writers, whichever
streams they use. That holds whether you answer each reply at once or collect them all first. Once
every reply has been collected, none is left asleep that could go on. On another host, the order is
that host's.

- A task that moves bytes and then blocks, in that call or its next, goes behind those that are
  already blocked. A task whose blocked read or write fails loses its place too, even if it moved
  nothing.
- Otherwise a blocked task keeps its place, unless its sleep is interrupted from outside. It then
  tries again as a new call would. Interrupting a task that has already been woken does nothing.
- A new call that can move bytes at once does so, even ahead of tasks that are blocked.

There are two limits if you call `host.next_wakeup` yourself, in place of `Simulator.next_reply`:

- Resume each task before you use the host again. Otherwise that task may lose its place, and those
  behind it may be woken for nothing.
- A task that gets `bad_address` and at once blocks again may keep its place.

## Speed

The host is only called to put a task to sleep, to wake one, or for a stream. A call that needs none
of those takes about 13 ns with tracing off. Blocking, waking and resuming a task take about 60 ns
together on the simulated host. test/large.stet times these, and a million tasks or objects.

A wait takes time in proportion to its list. A call that makes an object ready also has to pass
over each wait for all that's ahead in the queue and still held up by something else. That may take
time in proportion to their number and length, so a pool of thousands should wait for the job, and
then for the lock.

A post stops at the waiter that takes its last unit, and its time doesn't depend on its amount. On
the simulated host, the work for a transfer doesn't grow with the number of tasks that stay blocked.

## What's proved, and what's only tested

Each subject below says first what's proved of it, and then what's only tested. The proofs hold for
calls that return, with any number of tasks and objects, and lists of any length. They start from
the bytes that are given to `Layer.call`, with tracing on or off.

### Waits

These are proved:

- No task stays asleep in a wait when it could have what it waits for, after any series of calls.
  The host is told to wake each task that's released.
- A valid wait is accepted, unless the host won't let it sleep. A wait is always refused if its list
  is empty, has a bad handle or a stream, or names an object twice in a wait for all.
- A wait for all takes each of its objects once if all are ready, and otherwise takes nothing. A
  wait for any reports the first ready object in the caller's list, and takes only that one. No wait
  takes a lock that another task holds. These three are proved of a wait that doesn't sleep, and of
  a sleeper that's released by a self-resetting event or by `release_lock`.
- Whatever releases a wait for any, nothing earlier in its list is left ready.
- A wait that blocks, times out or is refused takes nothing.
- A sleeping task goes on waiting for the objects that it listed, even if their handles are closed.
  Once it's released, it gets that reply however late it's resumed.
- A wait times out only after its whole timeout. It does so when it's resumed without having been
  released, and the sleeps that the scheduler has reported add up to that time. The host is asked to
  sleep for just the time that's left.

What a sleeper takes is only tested when it's released by a manual event, a post or a task's end.
That includes that a wait for all gets every object, and that no lock or self-resetting event goes
to two tasks. The order in which waiters are released is only tested too.

### Events and pulses

These are proved:

- Setting or pulsing a self-resetting event releases at most one waiter, and wakes at most one task.
  If a set releases nobody, the event stays set.
- When a pulse returns, its event is unset, and the reply says whether it was set before. A pulse is
  refused just when its handle isn't an open event's, with `bad_handle` or `wrong_type`, and then
  changes nothing.
- A pulse releases only tasks that were waiting for its event. A manual event goes to every wait for
  any that lists it, and a self-resetting one to one waiter, if any can go on. A wait for all misses
  a pulse only if one of its objects isn't ready, or goes to another waiter.

That the oldest waiter goes first, and what a manual event's waiters take, are only tested.

### Locks

It's proved that only a lock's owner can release it, and that only the last release frees it. It
then goes to at most one waiter.

It's only tested that an ending task gives up all of its own locks and no others, and that the next
task to take each one is told `abandoned`.

### Semaphores

It's proved that no unit is lost or made up. A semaphore's count stays between 0 and its limit. It
rises only by the amount of a post that's accepted, and falls by just 1 for each wait that takes it,
however many sleepers one call releases. A task's end gives no unit back. A post is refused just
when NOTES.md says, with the status that it gives, and then changes nothing.

How long a post takes is only tested, and so is what else its sleepers take.

### Tasks and handles

These are proved:

- A task's handle is ready just when that task has ended, and then its exit code never changes.
  `exit_code` gives the code that the task exited with, `stopped` or `still_running`, as above.
- `open_task` succeeds just when its id names a task, and all of a task's handles name one object.
- A task that's ended in its sleep is woken on the host. Resuming an id that names no task returns
  `:ended`.
- A handle names one object until it's closed, and a duplicate names the same one. Creating an
  event, a lock or a valid semaphore always gives a handle that wasn't open, to a new object of the
  kind and in the state that was asked for.
- No number is both a task's id and a handle, even at different times. `start_task` returns the id
  of a task, and no task had that id just before.

It's only tested that `start_task` leaves other tasks alone, that an ended task's id or a closed
handle is never issued again, and that unused objects are freed.

### Using the host

It's proved that the host isn't called to create an event, a lock or a semaphore, reset an event,
duplicate a handle, open a task or read its exit code. Nor is it for a bad packet, a wait that's
invalid, can be met at once or has a timeout of 0, or a set, a pulse, a release or a post that frees
no waiter. These rules are proved of the kernel inside `Layer`, which is proved to be its only way
to the host. With tracing on, each call and its result are proved to be passed on.

When `close`, `exit` and `exit_with` avoid the host is only tested. So is the trace's text, and that
tracing leaves a read's bytes alone.

### Errors

It's proved that host error numbers never reach the guest in a reply. If the host fails, the reply
has that error's translation, which is always an error status. Its value is 0, or the bytes that a
read or a write has moved. "Would block" from a send or a receive doesn't count as a failure. No
status but `ok`, which is 0, has a code that could be a host's number or its negation.

Which error a call gets is only tested, unless another rule here says, and that includes the table
of host errors. It's also only tested that a host's error leaves the guest's memory alone, and that
each status keeps its code.

### Packets

It's proved that the decoder accepts just the packets in the table of calls, and reads each field as
the table says, apart from `open_stream`'s flags. No packet can make it panic or allocate.

The meaning of those flags is only tested, and so are the functions that build packets.

### Streams and the simulated host

These are only tested: which channel a stream uses, that a stream can only be read or written if it
was opened for that, the bytes that streams move and when they block, and how the simulated host
behaves, including whose turn it is.

### What the proofs take for granted

The proofs don't say that a call returns, apart from the decoder's not panicking. Indexes inside the
kernel, the byte counts that a host returns, and that what an ending task gives up is a held lock,
are checked at run time. The proofs also take for granted that the host ends a sleep when it should,
and that the scheduler then resumes the task.

### How far the tests go

- Each status's code is compared with a fixed list, since old programs rely on them.
- Random calls on events, locks, semaphores and tasks are compared with a plain model, including how
  often they call the host. They use up to 60 tasks, lists of up to 24 handles, and timeouts of up
  to 46 days. Others, with streams too, run on a host that fails at random.
- Random reads and writes of up to 200 KB are compared with a model of a pipe, traced and untraced,
  along with all of the guest's memory. Each of those channels has one reader and one writer.
- Random transfers by up to 60 tasks on shared channels are compared with a model of whose turn it
  is, amid stops, interrupts, host errors and hang-ups. It also counts the tasks woken for nothing.
- Queues, lists and recursive holds are tried at sizes up to 1,025, and test/large.stet tries queues
  and lists of a million.
- The whole reply is checked for each small error number, from each of the host's operations that
  can fail.

## Where things are

| Path | What's there |
|-|-|
| personality.stet | `Layer`, which carries out the guest's calls |
| guest.stet, packets.stet, tracing.stet | The guest's replies, the functions that build its packets, and the trace |
| host.stet | The `Host` port, and the host's error numbers |
| simulator.stet, simulated_host.stet | `Simulator`, and the host that it uses |
| simulation/ | That host's private parts: its sleeps, its pipes, and whose turn it is |
| kernel.stet, core/ | The private kernel inside `Layer`, with a file for each kind of object |
| core/promises.stet, core/invariants.stet | What's proved of each call, and what holds between calls |
| tests/ | Tests of the whole package. A module's own tests are beside it, as in kernel.tests |
| test/ | A program that's built and run with loads of a million, to check and time them |
| proofs/found/ | Long proof searches that `stet prove` has saved. Commit them |

There's both a tests/ and a test/ because Stet treats them differently. `stet test` runs the .tests
files in its sandbox. `stet test --scripts` also runs each program in test/, built and on a real
clock.

A change has to pass `stet prove --thorough`, which takes five to ten minutes on a new machine, and
then `stet test --thorough --scripts`.
