# personality

A compatibility layer that runs tasks written for one invented kernel, the *guest*, on another, the
*host*. The guest has handles, self-resetting events, recursive locks, streams, and waits for any or
all of several objects. The host can only put a task to sleep, wake it, and move bytes through
channels. The layer unpacks each guest call, carries it out, and translates the host's errors.

## Getting started

Add the package to a program with `stet add DIR legacy/personality`, where DIR is this folder.

```stet
import legacy/personality/packets
import legacy/personality/simulator { Simulator }

fn main() {
  var sim = Simulator {}
  sim.layer.set_tracing(true)
  (ann, bo) = (sim.layer.start_task(), sim.layer.start_task())

  :done(created) = sim.call(ann, packets.create_event(:automatic)) else panic("it can't block")
  event = created.handle() else panic("it can't fail")
  _ = sim.call(bo, packets.wait_any([event], timeout_ms: 50))  // This returns :blocked.
  _ = sim.call(ann, packets.set_event(event))
  _ = sim.wait_for_reply()  // This resumes bo, and returns bo's reply.

  for translation in sim.layer.take_trace() { Console.print("{translation}") }
}
```
```text
task 0: create_event(automatic, unset) -> ok, #0
task 1: wait_any([#0], 50ms) -> blocked
    host sleep(task 1, for 50ms)
task 0: set_event(#0) -> ok, 0
    host wake(task 1)
task 1: resumed after 0s -> ok, 0
```

demo/main.stet is a longer example, a print spooler. `stet build demo/main.stet -o tmp/demo` builds it.

## With a host of your own

`Simulator` is a `Layer` joined to a simulated host. To use another host, provide the `Host` port in
host.stet, and drive the `Layer` in personality.stet from your scheduler:

1. Get an id for each guest task from `layer.start_task()`.
2. When a task makes a call, pass its packet and the guest's memory to `layer.call`.
3. On `:done(reply)`, give the task `reply.status.code` and `reply.value`. On `:ended`, forget it.
4. On `:blocked`, the layer has called `Host.sleep`. When that sleep ends, for any reason, call
   `layer.resume` with how long it lasted, and treat the outcome in the same way.

## The guest's calls

A packet is a byte for the call's number, a byte of flags, and the arguments, big-endian and
unpadded. A handle has 8 bytes, and any other argument has 4. packets.stet builds each of them.

| Number | Call | Flags | Arguments | The reply's value |
|-|-|-|-|-|
| 0x01 | `exit` | | | There's no reply |
| 0x02 | `close` | | handle | 0 |
| 0x03 | `duplicate` | | handle | A handle |
| 0x10 | `create_event` | 1 manual, 2 set | | A handle |
| 0x11 | `set_event` | | handle | 1 if it was set before |
| 0x12 | `reset_event` | | handle | 1 if it was set before |
| 0x20 | `create_lock` | 1 held | | A handle |
| 0x21 | `release_lock` | | handle | The holds that are left |
| 0x30 | `wait_any`, `wait_all` | 1 all | timeout, count, handles | See below |
| 0x40 | `open_stream` | 1 read, 2 write | channel number | A handle |
| 0x41 | `read_stream` | | handle, address, size | The bytes read |
| 0x42 | `write_stream` | | handle, address, size | The bytes written, even on an error |

A task takes a lock by waiting for it. A timeout is in milliseconds: 0 never blocks, and 0xffffffff
never gives up. A wait for any replies with the position of the object that it took, and a wait for
all with 0. A wait that takes a lock whose owner has ended has the status `abandoned`, and the
position of the first such lock. guest.stet lists the statuses and their codes.

| The host's error number | The guest's status |
|-|-|
| 1 | `access_denied` |
| 2 | `not_found` |
| 5 | `device_error` |
| 11, from a send or a receive | None, since the task blocks |
| 12, 24 | `no_resources` |
| 32 | `broken_stream` |
| Any other | `general_failure` |

## Speed

The host is only called to put a task to sleep, to wake one, or for a stream. A call that needs none
of those takes about 13 ns with tracing off. Blocking, waking and resuming a task take about 60 ns
together on the simulated host. test/large.stet times these, and a million tasks or objects.

A wait takes time in proportion to its list. Setting an event or freeing a lock also has to pass
over each wait for all that's ahead in the queue and still held up by something else.

## What's proved

These hold for calls that return. They are proved of the kernel's function for each call, and getting
from a packet to that function is only tested.

- A wait that blocks or is refused consumes nothing, and nor does a sleeping one that's tried again
  and stays asleep. Unless it's refused, a wait for all is met at once exactly when every object is
  ready. Which waits are refused is only tested.
- A wait for any that's met at once reports the first ready object in the caller's list. A sleeping
  one is met by the same proved rule, which takes only that object. That its list is kept intact
  while it sleeps is only tested.
- Setting a self-resetting event wakes at most one task.
- Every host error number translates to an error status, and no status but `ok`, which is 0, has a
  code that could be a host's number or its negation. The number is also private to host.stet, so
  the code that builds replies can only translate, compare or print it.
- The rules for taking objects never change a lock that another task holds. The rule for releasing
  one accepts only its owner, and frees it only at the last release.
- Creating an event or a lock, resetting an event and duplicating a handle never call the host. Nor
  does a wait that can be met at once or has a timeout of 0, or a set or a release on an object
  whose queue is empty.
- No packet can make the decoder panic or allocate.

## What's only tested

That no task stays asleep when it could go on, the order of release, timeouts, abandoned locks,
handles and the freeing of objects, streams, the packets' layouts, the trace and the simulated host.
Random calls by five tasks on events and locks are compared with a plain model, including how often
they call the host. Others, with streams too, run on a host that fails at random.

Indexes inside the kernel, and the byte counts that a host returns, are checked at run time.
