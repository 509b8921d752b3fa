// Handles, events and locks, in calls that don't block.

import ../packets {
  close, create_event, create_lock, duplicate, release_lock, reset_event, set_event, wait_all,
  wait_any,
}
import ../simulator { Simulator }
import ./helpers { make, ok, reply, start_tasks }

test "a self-resetting event is taken once, however often it was set" {
  var sim = Simulator {}
  ann = sim.layer.start_task()
  event = make(edit sim, ann, create_event(:automatic))
  expect sim.call(ann, set_event(event)) == ok(0)
  expect sim.call(ann, set_event(event)) == ok(1)
  expect sim.call(ann, wait_any([event])) == ok()
  expect sim.call(ann, wait_any([event], 0)) == reply(:timed_out)
  expect sim.host.call_count == 0
}

test "a manual event stays set until it's reset" {
  var sim = Simulator {}
  ann = sim.layer.start_task()
  event = make(edit sim, ann, create_event(:manual, is_set: true))
  expect sim.call(ann, wait_any([event])) == ok()
  expect sim.call(ann, wait_all([event])) == ok()
  expect sim.call(ann, reset_event(event)) == ok(1)
  expect sim.call(ann, wait_any([event], 0)) == reply(:timed_out)
  expect sim.host.call_count == 0
}

test "a lock's owner can take it again, and nobody else can until it's fully released" {
  var sim = Simulator {}
  [ann, bo] = start_tasks<2>(edit sim)
  lock = make(edit sim, ann, create_lock(is_held: true))
  expect sim.call(ann, wait_any([lock])) == ok()
  expect sim.call(bo, release_lock(lock)) == reply(:not_owner)
  expect sim.call(ann, release_lock(lock)) == ok(1)
  expect sim.call(bo, wait_any([lock], 0)) == reply(:timed_out)
  expect sim.call(ann, release_lock(lock)) == ok(0)
  expect sim.call(bo, wait_any([lock])) == ok()
  expect sim.host.call_count == 0
}

test "an object lasts as long as any handle to it, and a closed handle stays closed" {
  var sim = Simulator {}
  ann = sim.layer.start_task()
  first = make(edit sim, ann, create_event(:automatic, is_set: true))
  second = make(edit sim, ann, duplicate(first))
  expect sim.call(ann, close(first)) == ok()
  _ = make(edit sim, ann, create_event(:automatic))
  expect sim.call(ann, set_event(first)) == reply(:bad_handle)
  expect sim.call(ann, close(first)) == reply(:bad_handle)
  expect sim.call(ann, wait_any([second])) == ok()
}

test "a call that's refused takes nothing" {
  var sim = Simulator {}
  ann = sim.layer.start_task()
  event = make(edit sim, ann, create_event(:automatic, is_set: true))
  alias = make(edit sim, ann, duplicate(event))
  lock = make(edit sim, ann, create_lock())
  expect sim.call(ann, wait_any([event, 0])) == reply(:bad_handle)
  expect sim.call(ann, wait_all([event, lock, alias])) == reply(:bad_argument)
  expect sim.call(ann, wait_any([])) == reply(:bad_argument)
  expect sim.call(ann, wait_all([])) == reply(:bad_argument)
  expect sim.call(ann, release_lock(event)) == reply(:wrong_type)
  expect sim.call(ann, set_event(lock)) == reply(:wrong_type)
  expect sim.call(ann, [0x77, 0]) == reply(:unknown_call)
  expect sim.call(ann, []) == reply(:bad_packet)
  expect sim.call(0, wait_any([event])) fails :no_such_task

  expect sim.call(ann, wait_all([event, lock])) == ok()
  expect sim.call(ann, release_lock(lock)) == ok(0)
  expect sim.host.call_count == 0
}
