// Pulses, which set an event for just an instant.

import ../packets {
  close, create_event, create_lock, create_semaphore, open_stream, open_task, post_semaphore,
  pulse_event, release_lock, reset_event, set_event, wait_all, wait_any,
}
import ../simulator { Simulator }
import ./helpers { make, ok, replies, reply, start_tasks }

test "a pulse of a manual event is seen once by each waiter, oldest first" {
  var sim = Simulator {}
  [clock, ann, bo, cy] = start_tasks<4>(edit sim)
  tick = make(edit sim, clock, create_event(:manual))
  for worker in [ann, bo, cy] { expect sim.call(worker, wait_any([tick])) == :blocked }
  expect sim.call(clock, pulse_event(tick)) == ok(0)
  expect replies(edit sim) == [(ann, ok()), (bo, ok()), (cy, ok())]
  expect sim.call(ann, wait_any([tick])) == :blocked
  expect sim.call(clock, pulse_event(tick)) == ok(0)
  expect replies(edit sim) == [(ann, ok())]
}

test "a wait for any reports the position of the event that was pulsed" {
  var sim = Simulator {}
  [clock, ann] = start_tasks<2>(edit sim)
  tick = make(edit sim, clock, create_event(:automatic))
  other = make(edit sim, clock, create_event(:manual))
  expect sim.call(ann, wait_any([other, tick])) == :blocked
  expect sim.call(clock, pulse_event(tick)) == ok(0)
  expect replies(edit sim) == [(ann, ok(1))]
  expect sim.call(clock, wait_any([tick], 0)) == reply(:timed_out)
}

test "a pulse that nobody waits for leaves the event unset, without the host" {
  var sim = Simulator {}
  clock = sim.layer.start_task()
  tick = make(edit sim, clock, create_event(each(:automatic, :manual), is_set: true))
  expect sim.call(clock, pulse_event(tick)) == ok(1)
  expect sim.call(clock, pulse_event(tick)) == ok(0)
  expect sim.call(clock, wait_any([tick], 0)) == reply(:timed_out)
  expect sim.host.call_count == 0
}

test "a task that a pulse released gets its reply, even after its timeout and a close" {
  var sim = Simulator {}
  [clock, ann] = start_tasks<2>(edit sim)
  tick = make(edit sim, clock, create_event(each(:manual, :automatic)))
  expect sim.call(ann, wait_any([tick], 50)) == :blocked
  sim.host.advance(10ms)
  expect sim.call(clock, pulse_event(tick)) == ok(0)
  expect sim.call(clock, close(tick)) == ok()
  sim.host.advance(100ms)
  expect replies(edit sim) == [(ann, ok())]
}

test "a wait whose time has run out still takes a pulse, until it's resumed" {
  var sim = Simulator {}
  [clock, ann, bo] = start_tasks<3>(edit sim)
  tick = make(edit sim, clock, create_event(:automatic))
  expect sim.call(ann, wait_any([tick], 50)) == :blocked
  expect sim.call(bo, wait_any([tick])) == :blocked
  sim.host.advance(60ms)
  expect sim.call(clock, pulse_event(tick)) == ok(0)
  expect replies(edit sim) == [(ann, ok(0))]
}

test "a pulse of anything but an open event is refused" {
  var sim = Simulator {}
  clock = sim.layer.start_task()
  sim.host.add_channel(7, capacity: 4)
  other = make(
    edit sim,
    clock,
    each(
      create_lock(),
      create_semaphore(1, limit: 1),
      open_task(clock),
      open_stream(7, :read_write),
    ),
  )

  expect sim.call(clock, pulse_event(other)) == reply(:wrong_type)
  expect sim.call(clock, close(other)) == ok()
  expect sim.call(clock, pulse_event(other)) == reply(:bad_handle)
}

test "a pulse with a flag or a spare byte leaves the event set" {
  var sim = Simulator {}
  clock = sim.layer.start_task()
  tick = make(edit sim, clock, create_event(:manual, is_set: true))
  packet = pulse_event(tick)
  expect sim.call(clock, concat([[0x13, 1], packet[2..]])) == reply(:bad_packet)
  expect sim.call(clock, packet + [0]) == reply(:bad_packet)
  expect sim.call(clock, reset_event(tick)) == ok(1)
}

test "a pulse of a self-resetting event releases only the oldest waiter who can go on" {
  var sim = Simulator {}
  [clock, ann, bo, cy] = start_tasks<4>(edit sim)
  tick = make(edit sim, clock, create_event(:automatic))
  unset = make(edit sim, clock, create_event(:manual))
  expect sim.call(ann, wait_all([tick, unset])) == :blocked
  for worker in [bo, cy] { expect sim.call(worker, wait_any([tick])) == :blocked }
  for worker in [bo, cy] {
    expect sim.call(clock, pulse_event(tick)) == ok(0)
    expect replies(edit sim) == [(worker, ok())]
  }
}

test "a wait for all that's held up by something else takes nothing, and misses the pulse" {
  var sim = Simulator {}
  [clock, ann] = start_tasks<2>(edit sim)
  is_set = each(false, true)
  tick = make(edit sim, clock, create_event(each(:automatic, :manual), is_set))
  jobs = make(edit sim, clock, create_semaphore(1, limit: 2))
  lock = make(edit sim, clock, create_lock(is_held: true))
  expect sim.call(ann, wait_all([tick, jobs, lock])) == :blocked
  calls_before = sim.host.call_count
  expect sim.call(clock, pulse_event(tick)) == ok(u64(Int(is_set)))
  expect sim.call(clock, post_semaphore(jobs, 1)) == ok(1)
  expect sim.call(clock, release_lock(lock)) == ok()
  expect sim.host.call_count == calls_before

  expect sim.call(clock, pulse_event(tick)) == ok(0)
  expect replies(edit sim) == [(ann, ok())]
  expect sim.call(ann, release_lock(lock)) == ok()
  expect sim.call(clock, post_semaphore(jobs, 1)) == ok(1)
}

test "a pulse passes over a wait for all whose other object went to an older waiter" {
  var sim = Simulator {}
  [clock, ann, bo, cy] = start_tasks<4>(edit sim)
  tick = make(edit sim, clock, create_event(:manual))
  job = make(edit sim, clock, create_event(:automatic, is_set: true))
  for worker in [ann, bo] { expect sim.call(worker, wait_all([tick, job])) == :blocked }
  expect sim.call(cy, wait_any([tick, tick])) == :blocked
  expect sim.call(clock, pulse_event(tick)) == ok(0)
  expect replies(edit sim) == [(ann, ok()), (cy, ok())]
  expect sim.call(clock, set_event(job)) == ok(0)
  expect replies(edit sim).is_empty()
}
