// Long queues and long lists. Each test tries the sizes where a limit would most likely be put.

import ../guest { Handle, Outcome }
import ../host { TaskId }
import ../packets {
  create_event, create_lock, create_semaphore, exit, open_task, post_semaphore, release_lock,
  set_event, wait_all, wait_any,
}
import ../simulator { Simulator }
import ./helpers { block, block_many, make, ok, replies, reply, start_tasks }

const sizes = [5, 9, 65, 257, 1025]

fn make_many(edit sim: Simulator, task: TaskId, count: Size, packet: [u8]) -> List<Handle> {
  List.filled_by(count, _ => make(edit sim, task, packet))
}

test "a manual event releases all who can go on, oldest first, and passes over the rest" {
  var sim = Simulator {}, ready = List<TaskId>(), held_up = List<TaskId>()
  ann = sim.layer.start_task()
  event = make(edit sim, ann, create_event(:manual))
  other = make(edit sim, ann, create_event(:manual))
  for _ in 0..each(sizes) {
    held_up.push(block(edit sim, wait_all([event, other])))
    ready.push(block(edit sim, wait_any([event])))
  }

  expect sim.call(ann, set_event(event)) == ok()
  expect replies(edit sim) == ready.map(task => (task, ok()))
  expect sim.call(ann, set_event(other)) == ok()
  expect replies(edit sim) == held_up.map(task => (task, ok()))
}

test "an event or a lock goes to the first waiter who can use it, however many are held up" {
  var sim = Simulator {}
  ann = sim.layer.start_task()
  unset = make(edit sim, ann, create_event(:manual))
  event = make(edit sim, ann, create_event(:automatic))
  lock = make(edit sim, ann, create_lock(is_held: true))
  (object, packet, expected) = each(
    (event, set_event(event), ok()),
    (lock, release_lock(lock), ok()),
    (lock, exit(), reply(:abandoned)),
  )

  _ = block_many(edit sim, each(sizes), wait_all([object, unset]))
  able = block_many(edit sim, 2, wait_any([object]))
  _ = sim.call(ann, packet)
  expect replies(edit sim) == [(able[0], expected)]
}

test "each object in a long wait for any can release it" {
  var sim = Simulator {}
  [ann, bo] = start_tasks<2>(edit sim)
  events = make_many(edit sim, ann, each(sizes), create_event(:automatic))
  for position in [0, events.size / 2, events.size - 2, events.size - 1] {
    expect sim.call(bo, wait_any(events)) == :blocked
    expect sim.call(ann, set_event(events[position])) == ok(0)
    expect replies(edit sim) == [(bo, ok(u64(position)))]
  }
}

test "a long wait for any takes its ready objects one at a time, in the order of its list" {
  var sim = Simulator {}
  ann = sim.layer.start_task()
  events = make_many(edit sim, ann, each(sizes), create_event(:automatic)).reversed()
  for event in reverse events.last_items(3) { expect sim.call(ann, set_event(event)) == ok(0) }
  for position in events.size - 3..events.size {
    expect sim.call(ann, wait_any(events)) == ok(u64(position))
  }

  expect sim.call(ann, wait_any(events, 0)) == reply(:timed_out)
}

test "a long wait for all is released by whichever object comes last, and takes every one" {
  var sim = Simulator {}
  [ann, bo] = start_tasks<2>(edit sim)
  events = make_many(edit sim, ann, each(sizes), create_event(:automatic))
  last = events[each(0, events.size / 2, events.size - 1)]
  expect sim.call(bo, wait_all(events)) == :blocked
  for event in events.filter(event => event != last) + [last] {
    expect replies(edit sim).is_empty()
    expect sim.call(ann, set_event(event)) == ok(0)
  }

  expect replies(edit sim) == [(bo, ok())]
  expect sim.call(ann, wait_any(events, 0)) == reply(:timed_out)
}

test "a fault at the end of a long list is found before anything is taken" {
  var sim = Simulator {}
  ann = sim.layer.start_task()
  events = make_many(edit sim, ann, each(sizes), create_event(:automatic, is_set: true))
  expect sim.call(ann, wait_any(events + [0])) == reply(:bad_handle)
  expect sim.call(ann, wait_all(events + [events[0]])) == reply(:bad_argument)
  expect sim.call(ann, wait_all(events)) == ok()
}

test "a task that ends hands on every lock that it holds, oldest waiter first" {
  var sim = Simulator {}
  ann = sim.layer.start_task()
  locks = make_many(edit sim, ann, each(sizes), create_lock(is_held: true))
  heirs = locks.reversed().map(lock => block(edit sim, wait_any([lock])))
  expect sim.call(ann, exit()) == :ended
  expect replies(edit sim) == heirs.map(heir => (heir, reply(:abandoned)))
}

test "a lock that's taken many times takes as many releases" {
  var sim = Simulator {}
  ann = sim.layer.start_task()
  lock = make(edit sim, ann, create_lock())
  depth = each(sizes)
  for _ in 0..depth { expect sim.call(ann, wait_any([lock])) == ok() }
  heir = block(edit sim, wait_any([lock]))
  for holds in reverse 0..depth {
    expect replies(edit sim).is_empty()
    expect sim.call(ann, release_lock(lock)) == ok(u64(holds))
  }

  expect replies(edit sim) == [(heir, ok())]
}

test "a post releases as many waiters as it has units, oldest first, however many are held up" {
  var sim = Simulator {}
  ann = sim.layer.start_task()
  size = each(sizes)
  jobs = make(edit sim, ann, create_semaphore(0, limit: u32(size)))
  unset = make(edit sim, ann, create_event(:manual))
  _ = block_many(edit sim, size, wait_all([jobs, unset]))
  able = block_many(edit sim, size + 2, wait_any([jobs]))
  for served in [able[..size], able[size..]] {
    expect sim.call(ann, post_semaphore(jobs, u32(size))) == ok(0)
    expect replies(edit sim) == served.map(task => (task, ok()))
  }

  expect sim.call(ann, post_semaphore(jobs, 1)) == ok(u64(size - 2))
}

test "those who wait for a task and those who wait for its locks are woken in one order" {
  var sim = Simulator {}, expected = List<(TaskId, Outcome)>()
  ann = sim.layer.start_task()
  handle = make(edit sim, ann, open_task(ann))
  locks = make_many(edit sim, ann, each(sizes), create_lock(is_held: true))
  for lock in reverse locks {
    expected.push((block(edit sim, wait_any([lock])), reply(:abandoned)))
    for waiter in block_many(edit sim, 2, wait_any([handle])) { expected.push((waiter, ok())) }
  }

  expect sim.call(ann, exit()) == :ended
  expect replies(edit sim) == expected
}
