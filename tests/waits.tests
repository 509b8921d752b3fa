// Waits that block.

import ../guest { Reply }
import ../host
import ../packets {
  close, create_event, create_lock, release_lock, reset_event, set_event, wait_all, wait_any,
}
import ../simulated_host { SimulatedHost }
import ../simulator { Simulator }
import ./helpers { make, ok, replies, reply, start_tasks }

test "each setting of a self-resetting event releases the one task that has waited longest" {
  var sim = Simulator {}
  [ann, bo, cy] = start_tasks<3>(edit sim)
  event = make(edit sim, ann, create_event(:automatic))
  expect sim.call(cy, wait_any([event])) == :blocked
  expect sim.call(bo, wait_all([event])) == :blocked
  expect sim.call(ann, set_event(event)) == ok()

  // The event is cy's already, though cy hasn't run yet.
  expect sim.call(ann, wait_any([event], 0)) == reply(:timed_out)
  expect replies(edit sim) == [(cy, ok())]
  expect sim.call(ann, set_event(event)) == ok()
  expect replies(edit sim) == [(bo, ok())]
  expect sim.host.call_count == 4
}

test "a manual event releases everyone, even if it's reset before they run" {
  var sim = Simulator {}
  [ann, bo, cy] = start_tasks<3>(edit sim)
  other = make(edit sim, ann, create_event(:manual))
  event = make(edit sim, ann, create_event(:manual))
  expect sim.call(bo, wait_any([other, event, event])) == :blocked
  expect sim.call(cy, wait_any([event])) == :blocked
  expect sim.call(ann, set_event(event)) == ok(0)
  expect sim.call(ann, reset_event(event)) == ok(1)
  expect replies(edit sim) == [(bo, ok(1)), (cy, ok(0))]
}

test "a sleeping wait for all leaves its objects to others until it can have every one" {
  var sim = Simulator {}
  [ann, bo, cy] = start_tasks<3>(edit sim)
  event = make(edit sim, ann, create_event(:automatic))
  lock = make(edit sim, ann, create_lock(is_held: true))
  expect sim.call(bo, wait_all([event, lock])) == :blocked
  expect sim.call(cy, wait_any([event])) == :blocked
  expect sim.call(ann, set_event(event)) == ok()
  expect replies(edit sim) == [(cy, ok())]

  expect sim.call(ann, set_event(event)) == ok()
  expect replies(edit sim).is_empty()
  expect sim.call(ann, release_lock(lock)) == ok()
  expect replies(edit sim) == [(bo, ok())]
  expect sim.call(cy, wait_any([event, lock], 0)) == reply(:timed_out)
}

test "a wait that's woken early sleeps for the rest of its time, and then takes nothing" {
  var sim = Simulator {}
  [ann, bo] = start_tasks<2>(edit sim)
  event = make(edit sim, ann, create_event(:automatic))
  expect sim.call(bo, wait_any([event], 50)) == :blocked
  sim.host.advance(49_999us)
  sim.host.interrupt(bo)
  expect replies(edit sim).is_empty()
  expect sim.wait_for_reply() == (bo, Reply { status: :timed_out }) and sim.host.now == 50ms

  expect sim.call(ann, set_event(event)) == ok()
  expect sim.call(ann, wait_any([event])) == ok()
  expect sim.wait_for_reply() is none
}

test "a timeout of any length lasts just that long, however often the task is woken early" {
  var sim = Simulator {}
  ann = sim.layer.start_task()
  event = make(edit sim, ann, create_event(:automatic))
  timeout_ms = u32(min(1 << each(0..=32), 0xffff_fffe))
  expect sim.call(ann, each(wait_any([event], timeout_ms), wait_all([event], timeout_ms)))
    == :blocked

  timeout = Int(timeout_ms) * 1ms
  for _ in 0..3 {
    expect sim.host.time_to_next_deadline() == timeout - sim.host.now
    sim.host.advance(timeout / 4)
    sim.host.interrupt(ann)
    expect replies(edit sim).is_empty()
  }

  expect sim.wait_for_reply() == (ann, Reply { status: :timed_out }) and sim.host.now == timeout
}

test "a wait with no timeout outlasts the longest one" {
  var sim = Simulator {}
  [ann, bo] = start_tasks<2>(edit sim)
  event = make(edit sim, ann, create_event(:automatic))
  expect sim.call(bo, wait_any([event], 0xffff_ffff)) == :blocked
  sim.host.advance(10_000h)
  sim.host.interrupt(bo)
  expect sim.wait_for_reply() is none
  expect sim.call(ann, set_event(event)) == ok()
  expect replies(edit sim) == [(bo, ok())]
}

test "a wait still times out after the clock has been advanced by the longest time there is" {
  var sim = Simulator {}
  ann = sim.layer.start_task()
  event = make(edit sim, ann, create_event(:automatic))
  sim.host.advance(Duration.from_ms(Int.max_value()))
  expect sim.call(ann, wait_any([event], 50)) == :blocked
  expect sim.wait_for_reply() == (ann, Reply { status: :timed_out })
}

test "an event that's set between a timeout and the task's resuming isn't lost" {
  var sim = Simulator {}
  [ann, bo] = start_tasks<2>(edit sim)
  event = make(edit sim, ann, create_event(:automatic))
  expect sim.call(bo, wait_any([event], 50)) == :blocked
  sim.host.advance(60ms)
  expect sim.call(ann, set_event(event)) == ok()
  expect replies(edit sim) == [(bo, ok())]
}

test "a waiter isn't released by the object that follows a closed one" {
  var sim = Simulator {}
  [ann, bo] = start_tasks<2>(edit sim)
  event = make(edit sim, ann, create_event(:automatic))
  expect sim.call(bo, wait_any([event], 0xffff_fffe)) == :blocked
  expect sim.call(ann, close(event)) == ok()
  newer = make(edit sim, ann, create_event(:automatic))
  expect sim.call(ann, set_event(newer)) == ok()
  expect sim.wait_for_reply() == (bo, Reply { status: :timed_out })
}

test "if the host refuses a sleep, the wait fails and leaves the queue" {
  var sim = Simulator {}
  [ann, bo, cy] = start_tasks<3>(edit sim)
  event = make(edit sim, ann, create_event(:automatic))
  expect sim.call(cy, wait_any([event])) == :blocked
  sim.host.fail_next(host.out_of_memory)
  expect sim.call(bo, wait_any([event])) == reply(:no_resources)
  sim.host.fail_next(host.Errno(999))
  sim.host.interrupt(cy)
  expect replies(edit sim) == [(cy, reply(:general_failure))]

  expect sim.call(ann, set_event(event)) == ok()
  expect sim.call(ann, wait_any([event])) == ok()
}

test "a blocked task can't call, and a running one can't be resumed"
    with host.Host = SimulatedHost() {
  var sim = Simulator {}
  [ann, bo] = start_tasks<2>(edit sim)
  event = make(edit sim, ann, create_event(:automatic))
  expect sim.call(bo, wait_any([event])) == :blocked
  expect sim.call(bo, set_event(event)) fails :task_is_blocked
  expect sim.layer.resume(ann, 0s, edit sim.memory) fails :task_is_running
}
