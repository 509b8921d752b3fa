// Semaphores, alone and in waits with other objects.

import ../host
import ../packets {
  close, create_event, create_lock, create_semaphore, duplicate, exit, post_semaphore, read_stream,
  release_lock, reset_event, set_event, wait_all, wait_any,
}
import ../simulator { Simulator }
import ./helpers { make, ok, replies, reply, start_tasks }

test "each unit that's posted is taken once, without the host" {
  var sim = Simulator {}
  ann = sim.layer.start_task()
  jobs = make(edit sim, ann, create_semaphore(0, limit: 5))
  for count in 0..3 {
    expect sim.call(ann, post_semaphore(jobs, 1)) == ok(u64(count))
  }

  for _ in 0..3 { expect sim.call(ann, wait_any([jobs], 0)) == ok() }
  expect sim.call(ann, wait_any([jobs], 0)) == reply(:timed_out)
  expect sim.host.call_count == 0
}

test "a count can reach its limit but not pass it, even by overflowing" {
  var sim = Simulator {}
  ann = sim.layer.start_task()
  expect sim.call(ann, create_semaphore(3, limit: 2)) == reply(:bad_argument)
  expect sim.call(ann, create_semaphore(0, limit: 0)) == reply(:bad_argument)
  jobs = make(edit sim, ann, create_semaphore(1, limit: 0xffff_ffff))
  expect sim.call(ann, post_semaphore(jobs, 0xffff_ffff)) == reply(:limit_exceeded)
  expect sim.call(ann, post_semaphore(jobs, 0)) == reply(:bad_argument)
  expect sim.call(ann, post_semaphore(jobs, 0xffff_fffe)) == ok(1)
  expect sim.call(ann, post_semaphore(jobs, 1)) == reply(:limit_exceeded)
}

test "a post's handle is checked before its amount, and other objects' calls refuse a semaphore" {
  var sim = Simulator {}
  ann = sim.layer.start_task()
  other = make(edit sim, ann, each(create_event(:automatic), create_lock()))
  expect sim.call(ann, post_semaphore(0, 0)) == reply(:bad_handle)
  expect sim.call(ann, post_semaphore(other, 0)) == reply(:wrong_type)

  jobs = make(edit sim, ann, create_semaphore(1, limit: 2))
  for packet in [set_event(jobs), reset_event(jobs), release_lock(jobs), read_stream(jobs, 0, 0)] {
    expect sim.call(ann, packet) == reply(:wrong_type)
  }

  expect sim.call(ann, post_semaphore(jobs, 1)) == ok(1)
}

test "a post serves the oldest waiters who can go on, and its limit ignores them" {
  var sim = Simulator {}
  [ann, bo, cy, di, clerk] = start_tasks<5>(edit sim)
  jobs = make(edit sim, clerk, create_semaphore(0, limit: 3))
  lock = make(edit sim, clerk, create_lock(is_held: true))
  expect sim.call(ann, wait_all([jobs, lock])) == :blocked
  expect sim.call(bo, wait_any([jobs, jobs])) == :blocked
  expect sim.call(cy, wait_any([jobs])) == :blocked
  expect sim.call(di, wait_any([jobs])) == :blocked

  expect sim.call(clerk, post_semaphore(jobs, 4)) == reply(:limit_exceeded)
  expect replies(edit sim).is_empty()
  expect sim.call(clerk, post_semaphore(jobs, 2)) == ok(0)
  expect replies(edit sim) == [(bo, ok()), (cy, ok())]
  expect sim.call(clerk, post_semaphore(jobs, 2)) == ok(0)
  expect replies(edit sim) == [(di, ok())]
  expect sim.call(clerk, release_lock(lock)) == ok()
  expect replies(edit sim) == [(ann, ok())]
  expect sim.call(clerk, wait_any([jobs], 0)) == reply(:timed_out)
}

test "a post passes over a wait for all whose event went to an older waiter" {
  var sim = Simulator {}
  [ann, bo, cy, clerk] = start_tasks<4>(edit sim)
  jobs = make(edit sim, clerk, create_semaphore(0, limit: 5))
  event = make(edit sim, clerk, create_event(:automatic, is_set: true))
  expect sim.call(ann, wait_all([jobs, event])) == :blocked
  expect sim.call(bo, wait_all([jobs, event])) == :blocked
  expect sim.call(cy, wait_any([jobs])) == :blocked
  expect sim.call(clerk, post_semaphore(jobs, 3)) == ok(0)
  expect replies(edit sim) == [(ann, ok()), (cy, ok())]

  calls_before = sim.host.call_count
  expect sim.call(clerk, post_semaphore(jobs, 1)) == ok(1)
  expect sim.host.call_count == calls_before
}

test "a unit isn't given back when its taker ends, whether or not it was resumed" {
  var sim = Simulator {}
  [ann, bo, cy] = start_tasks<3>(edit sim)
  jobs = make(edit sim, ann, create_semaphore(0, limit: 1))
  expect sim.call(bo, wait_any([jobs])) == :blocked
  expect sim.call(cy, wait_any([jobs])) == :blocked
  expect sim.call(ann, post_semaphore(jobs, 1)) == ok(0)
  if each(false, true) {
    expect replies(edit sim) == [(bo, ok())]
    expect sim.call(bo, exit()) == :ended
  } else {
    sim.end_task(bo)
  }

  expect replies(edit sim).is_empty()
  expect sim.call(ann, post_semaphore(jobs, 1)) == ok(0)
  expect replies(edit sim) == [(cy, ok())]
}

test "a wait for all that's refused or times out leaves the unit, under any of its handles" {
  var sim = Simulator {}
  ann = sim.layer.start_task()
  jobs = make(edit sim, ann, create_semaphore(2, limit: 3))
  alias = make(edit sim, ann, duplicate(jobs))
  unset = make(edit sim, ann, create_event(:manual))
  expect sim.call(ann, wait_all([jobs, alias])) == reply(:bad_argument)
  sim.host.fail_next(host.out_of_memory)
  expect sim.call(ann, wait_all([jobs, unset])) == reply(:no_resources)
  expect sim.call(ann, wait_all([jobs, unset], 5)) == :blocked
  sim.host.advance(5ms)
  expect replies(edit sim) == [(ann, reply(:timed_out))]
  expect sim.call(ann, close(jobs)) == ok()
  expect sim.call(ann, post_semaphore(alias, 1)) == ok(2)
}
