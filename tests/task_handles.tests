// Waiting for tasks to end, and learning how they ended.

import ../host { Host, TaskId }
import ../packets {
  close, create_event, create_lock, create_semaphore, duplicate, exit, exit_code, exit_with,
  open_stream, open_task, post_semaphore, read_stream, release_lock, reset_event, set_event,
  wait_all, wait_any,
}
import ../simulator { Simulator }
import ./helpers { make, ok, replies, reply, start_tasks }

test "all handles to a task name one object, which keeps its code after its slot is reused" {
  var sim = Simulator {}
  [ann, worker] = start_tasks<2>(edit sim)
  first = make(edit sim, ann, open_task(worker))
  second = make(edit sim, ann, open_task(worker))
  expect sim.call(ann, wait_all([first, second])) == reply(:bad_argument)
  expect sim.call(ann, exit_code(first)) == reply(:still_running)
  expect sim.call(worker, exit_with(7)) == :ended

  successor = sim.layer.start_task()
  for handle in [first, second] { expect sim.call(ann, exit_code(handle)) == ok(7) }
  for _ in 0..2 { expect sim.call(ann, wait_any([first])) == ok(0) }
  expect sim.call(ann, open_task(worker)) == reply(:not_found)
  expect sim.call(successor, exit_with(8)) == :ended
  expect sim.call(ann, exit_code(first)) == ok(7)
  expect sim.host.call_count == 0
}

test "an id that was never issued isn't found" {
  var sim = Simulator {}
  [ann, bo, cy] = start_tasks<3>(edit sim)
  sim.end_task(bo)
  for id in [0, u64(cy) + 1, u64(ann) + (1 << 32), u64(bo) + (1 << 32), u64.max_value()] {
    expect sim.call(ann, open_task(TaskId(id))) == reply(:not_found)
  }
}

test "the waiters on a task and on its lock are served together, oldest first" {
  var sim = Simulator {}
  [ann, bo, cy, clerk, worker] = start_tasks<5>(edit sim)
  lock = make(edit sim, worker, create_lock(is_held: true))
  handle = make(edit sim, clerk, open_task(worker))
  expect sim.call(ann, wait_any([handle, lock])) == :blocked
  expect sim.call(bo, wait_all([handle, lock])) == :blocked
  expect sim.call(cy, wait_any([lock, handle])) == :blocked
  expect sim.call(worker, exit()) == :ended
  expect replies(edit sim) == [(ann, ok(0)), (bo, reply(:abandoned, 1)), (cy, ok(1))]
  expect sim.call(clerk, exit_code(handle)) == ok(0)
}

test "a wait for any of a task and its lock gets whichever is first in its list" {
  var sim = Simulator {}
  [ann, worker] = start_tasks<2>(edit sim)
  lock = make(edit sim, worker, create_lock(is_held: true))
  handle = make(edit sim, ann, open_task(worker))
  (list, expected) = each(([lock, handle], reply(:abandoned, 0)), ([handle, lock], ok(0)))
  expect sim.call(ann, wait_any(list)) == :blocked
  expect sim.call(worker, exit()) == :ended
  expect replies(edit sim) == [(ann, expected)]
}

test "a task that's stopped while it waits for itself takes nothing" {
  var sim = Simulator {}
  [ann, clerk, worker] = start_tasks<3>(edit sim)
  jobs = make(edit sim, clerk, create_semaphore(1, limit: 1))
  handle = make(edit sim, each(clerk, worker), open_task(worker))
  expect sim.call(worker, wait_all([handle, jobs])) == :blocked
  expect sim.call(ann, wait_all([handle, jobs])) == :blocked
  sim.end_task(worker)
  expect sim.host.next_wakeup()?.task == worker
  with Host = edit sim.host {
    expect sim.layer.resume(worker, 0s, edit sim.memory) == :ended
  }

  expect replies(edit sim) == [(ann, ok(0))]
  expect sim.call(clerk, exit_code(handle)) == reply(:stopped)
}

test "a task that's stopped in the middle of a read releases those who wait for it" {
  var sim = Simulator { memory: [0] }
  [ann, worker] = start_tasks<2>(edit sim)
  sim.host.add_channel(7, capacity: 1)
  stream = make(edit sim, worker, open_stream(7, :read_only))
  expect sim.call(worker, read_stream(stream, 0, 1)) == :blocked
  handle = make(edit sim, ann, open_task(worker))
  expect sim.call(ann, exit_code(handle)) == reply(:still_running)
  expect sim.call(ann, wait_any([handle])) == :blocked
  sim.end_task(worker)
  expect replies(edit sim) == [(ann, ok(0))]
  expect sim.call(ann, exit_code(handle)) == reply(:stopped)
}

test "closing a task's handles disturbs neither the task nor a wait for it" {
  var sim = Simulator {}
  [ann, bo, worker] = start_tasks<3>(edit sim)
  handle = make(edit sim, ann, open_task(worker))
  alias = make(edit sim, ann, duplicate(handle))
  expect sim.call(bo, wait_any([alias])) == :blocked
  expect sim.call(ann, close(handle)) == ok()
  expect sim.call(ann, close(alias)) == ok()
  expect sim.call(ann, exit_code(handle)) == reply(:bad_handle)
  expect replies(edit sim).is_empty()

  reopened = if each(false, true) { some(make(edit sim, ann, open_task(worker))) } else { none }
  expect sim.call(worker, exit_with(0xffff_ffff)) == :ended
  expect replies(edit sim) == [(bo, ok(0))]
  if reopened is some(latest) { expect sim.call(ann, exit_code(latest)) == ok(0xffff_ffff) }
}

test "a task whose handle was closed isn't confused with the next object" {
  var sim = Simulator {}
  [ann, bo, worker] = start_tasks<3>(edit sim)
  handle = make(edit sim, ann, open_task(worker))
  expect sim.call(ann, close(handle)) == ok()
  next = make(edit sim, ann, each(create_event(:manual), open_task(bo)))
  expect sim.call(worker, exit()) == :ended
  expect sim.call(ann, wait_any([next], 0)) == reply(:timed_out)
}

test "other objects' calls refuse a task, and other objects have no exit code" {
  var sim = Simulator {}
  [ann, worker] = start_tasks<2>(edit sim)
  handle = make(edit sim, ann, open_task(worker))
  if each(false, true) { sim.end_task(worker) }
  misuses = [
    set_event(handle),
    reset_event(handle),
    release_lock(handle),
    post_semaphore(handle, 1),
    read_stream(handle, 0, 0),
  ]
  for packet in misuses { expect sim.call(ann, packet) == reply(:wrong_type) }

  sim.host.add_channel(7, capacity: 1)
  creations = [
    create_event(:manual),
    create_lock(),
    create_semaphore(0, limit: 1),
    open_stream(7, :read_only),
  ]
  for packet in creations {
    other = make(edit sim, ann, packet)
    expect sim.call(ann, exit_code(other)) == reply(:wrong_type)
  }
}
