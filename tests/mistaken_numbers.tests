// A task's id that's given as a handle, and a handle that's given as a task's id.

import ../guest { Handle }
import ../host { Host, TaskId }
import ../packets {
  close, create_event, duplicate, exit, exit_code, open_task, set_event, wait_all, wait_any,
}
import ../simulator { Simulator }
import ./helpers { make, ok, reply, start_tasks }

// Returns two tasks and the second of two events, which resets itself and is set.
fn set_up(edit sim: Simulator) -> (TaskId, TaskId, Handle) {
  [boss, ann] = start_tasks<2>(edit sim)
  _ = make(edit sim, boss, create_event(:manual))
  (boss, ann, make(edit sim, boss, create_event(:automatic, is_set: true)))
}

test "a task's id is a bad handle" {
  var sim = Simulator {}
  (boss, ann, event) = set_up(edit sim)
  id = Handle(u64(ann))
  calls = [wait_any([id]), wait_all([id]), close(id), duplicate(id), set_event(id), exit_code(id)]
  for packet in calls { expect sim.call(boss, packet) == reply(:bad_handle) }
  expect sim.call(boss, wait_any([event], 0)) == ok(0)
}

test "a handle is an id that was never issued" {
  var sim = Simulator {}
  (boss, ann, event) = set_up(edit sim)
  handle = TaskId(u64(event))
  expect sim.call(boss, open_task(handle)) == reply(:not_found)
  expect sim.end_task(handle) fails :no_such_task
  expect sim.call(handle, exit()) fails :no_such_task
  with Host = edit sim.host {
    expect sim.layer.resume(handle, 0s, edit sim.memory) == :ended
  }

  worker = make(edit sim, boss, open_task(ann))
  expect sim.call(boss, exit_code(worker)) == reply(:still_running)
}

test "ids and handles stay apart as tasks and events come and go" {
  var sim = Simulator {}
  boss = sim.layer.start_task()
  var ids = Set.of([u64(boss)]), handles = Set<u64>()
  for _ in 0..1000 {
    task = sim.layer.start_task()
    expect sim.call(task, exit()) == :ended
    event = make(edit sim, boss, create_event(:manual))
    expect sim.call(boss, close(event)) == ok()
    ids.add(u64(task))
    handles.add(u64(event))
  }

  expect ids.intersection(handles).size == 0
}

test "the trace shows a mistaken number as a number, and not as a name" {
  var sim = Simulator {}
  (boss, ann, event) = set_up(edit sim)
  sim.layer.set_tracing(true)
  _ = sim.call(boss, wait_any([event, Handle(u64(ann))], 0))
  _ = sim.call(boss, open_task(TaskId(u64(event))))
  expect sim.layer.take_trace().map(step => "{step}") == [
    "task 0: wait_any([#1, 0x{u64(ann).hex(16)}], 0s) -> bad_handle (0x80020001), 0",
    "task 0: open_task(0x{u64(event).hex(16)}) -> not_found (0x80030001), 0",
  ]
}
