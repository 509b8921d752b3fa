// Tasks that end while they hold locks or wait.

import ../host { Host }
import ../packets {
  close, create_event, create_lock, exit, read_stream, release_lock, set_event, wait_all, wait_any,
  write_stream,
}
import ../simulator { Simulator }
import ./helpers { make, ok, open_channel, replies, reply, start_tasks }

test "only the next task to take an abandoned lock is told, and it holds the lock once" {
  var sim = Simulator {}
  [ann, bo, cy] = start_tasks<3>(edit sim)
  lock = make(edit sim, ann, create_lock(is_held: true))
  expect sim.call(ann, wait_any([lock])) == ok()
  expect sim.call(bo, wait_any([lock])) == :blocked
  expect sim.call(cy, wait_any([lock])) == :blocked
  expect sim.call(ann, exit()) == :ended
  expect replies(edit sim) == [(bo, reply(:abandoned))]
  expect sim.call(bo, release_lock(lock)) == ok(0)
  expect replies(edit sim) == [(cy, ok())]
}

test "a wait for all reports only its first abandoned lock, and nobody is told of the others" {
  var sim = Simulator {}
  [worker, ann, bo] = start_tasks<3>(edit sim)
  first = make(edit sim, worker, create_lock(is_held: true))
  second = make(edit sim, worker, create_lock(is_held: true))
  expect sim.call(worker, exit()) == :ended
  expect sim.call(ann, wait_all([first, second])) == reply(:abandoned, 0)
  expect sim.call(ann, release_lock(second)) == ok(0)
  expect sim.call(bo, wait_any([second])) == ok(0)
}

test "a wait for any gets the first in its list of the locks that a task ends with" {
  var sim = Simulator {}
  [ann, bo] = start_tasks<2>(edit sim)
  older = make(edit sim, ann, create_lock(is_held: true))
  newer = make(edit sim, ann, create_lock(is_held: true))
  (first, second) = each((older, newer), (newer, older))
  expect sim.call(bo, wait_any([first, second])) == :blocked
  if each(false, true) { sim.end_task(ann) } else { expect sim.call(ann, exit()) == :ended }
  expect replies(edit sim) == [(bo, reply(:abandoned, 0))]
  expect sim.call(bo, release_lock(first)) == ok(0)
  expect sim.call(bo, release_lock(second)) == reply(:not_owner)
}

test "a wait for all of the locks that a task ends with isn't overtaken by a later wait" {
  var sim = Simulator {}
  [ann, bo, cy] = start_tasks<3>(edit sim)
  older = make(edit sim, ann, create_lock(is_held: true))
  newer = make(edit sim, ann, create_lock(is_held: true))
  expect sim.call(bo, wait_all([older, newer])) == :blocked
  expect sim.call(cy, wait_any([each(older, newer)])) == :blocked
  expect sim.call(ann, exit()) == :ended
  expect replies(edit sim) == [(bo, reply(:abandoned))]
}

test "a waiter who could use either of an ending task's locks doesn't take an older waiter's" {
  var sim = Simulator {}
  [ann, bo, cy] = start_tasks<3>(edit sim)
  older = make(edit sim, ann, create_lock(is_held: true))
  newer = make(edit sim, ann, create_lock(is_held: true))
  (first, second) = each((older, newer), (newer, older))
  expect sim.call(bo, wait_any([first])) == :blocked
  expect sim.call(cy, wait_any([first, second])) == :blocked
  expect sim.call(ann, exit()) == :ended
  expect replies(edit sim) == [(bo, reply(:abandoned, 0)), (cy, reply(:abandoned, 1))]
}

test "a new task inherits nothing from one that ended" {
  var sim = Simulator {}
  ann = sim.layer.start_task()
  lock = make(edit sim, ann, create_lock(is_held: true))
  expect sim.call(ann, exit()) == :ended
  bo = sim.layer.start_task()
  expect sim.call(ann, exit()) fails :no_such_task
  expect sim.end_task(ann) fails :no_such_task
  expect sim.call(bo, release_lock(lock)) == reply(:not_owner)
  expect sim.call(bo, wait_all([lock])) == reply(:abandoned)
  expect sim.host.call_count == 0
}

test "a task that's ended in its sleep takes nothing, and leaves no timer on the host" {
  var sim = Simulator {}
  [ann, bo, cy] = start_tasks<3>(edit sim)
  event = make(edit sim, ann, create_event(:automatic))
  expect sim.call(bo, wait_any([event], 50)) == :blocked
  expect sim.call(cy, wait_any([event])) == :blocked
  sim.end_task(bo)
  expect sim.call(ann, set_event(event)) == ok()
  expect replies(edit sim) == [(cy, ok())] and sim.host.time_to_next_deadline() is none
}

test "a task that's ended in any kind of sleep is woken once, and resuming it says that it ended" {
  var sim = Simulator { memory: [0, 0] }
  (ann, stream) = open_channel(edit sim, capacity: 1)
  event = make(edit sim, ann, create_event(:automatic))
  packet = each(wait_any([event]), read_stream(stream, 0, 2), write_stream(stream, 0, 2))
  expect sim.call(ann, packet) == :blocked
  sim.end_task(ann)
  expect sim.host.next_wakeup()?.task == ann and sim.host.next_wakeup() is none

  _ = sim.layer.start_task()  // This one gets ann's slot.
  with Host = edit sim.host { expect sim.layer.resume(ann, 0s, edit sim.memory) == :ended }
}

test "a lock is passed on if its new owner is ended before it runs, even with no handle left" {
  var sim = Simulator {}
  [ann, bo, cy] = start_tasks<3>(edit sim)
  lock = make(edit sim, ann, create_lock(is_held: true))
  expect sim.call(bo, wait_any([lock])) == :blocked
  expect sim.call(cy, wait_any([lock])) == :blocked
  expect sim.call(ann, release_lock(lock)) == ok()
  expect sim.call(ann, close(lock)) == ok()
  sim.end_task(bo)
  expect replies(edit sim) == [(cy, reply(:abandoned))]
  expect sim.call(cy, exit()) == :ended
}

test "a lock that was closed while held isn't confused with the next object" {
  var sim = Simulator {}
  [ann, bo] = start_tasks<2>(edit sim)
  lock = make(edit sim, ann, create_lock(is_held: true))
  expect sim.call(bo, close(lock)) == ok()
  event = make(edit sim, bo, create_event(:manual))
  expect sim.call(ann, exit()) == :ended
  expect sim.call(bo, wait_any([event], 0)) == reply(:timed_out)
}
