// Runs large loads through the built package, checks their replies, and prints what they took.

import ../guest { Handle, Outcome, Reply }
import ../host { TaskId }
import ../packets { Reset }
import ../simulator { Simulator }

const count = 1_000_000
const ok = Outcome.done(Reply {})
const one_byte = Reply { value: 1 }

fn main() {
  measure("set an event and take it", set_and_take)
  measure("take a lock and release it", lock_and_release)
  measure("block, wake and resume", set_for_one_waiter)
  measure("queue on one event, and be released in turn", set_in_turn)
  measure("queue on one event, and time out", many_timeouts)
  measure("queue on one event, and be released together", broadcast)
  measure("queue on one event, and be passed over", pass_over)
  measure("set one event of a single wait for all", long_wait)
  measure("list one event in a single wait for any", wide_wait)
  measure("create a lock, and abandon it", abandon_locks)
  measure("queue on two locks, and abandon both in turn", abandon_in_turn)
  measure("abandon one lock of a single wait for all", abandon_to_long_wait)
  measure("post a unit and take it", post_and_take)
  measure("queue on one semaphore, and be served two at a time", serve_in_pairs)
  measure("block on a new semaphore, and post the largest amount", post_largest)
  measure("queue on a task and its lock, and be released together", end_before_crowd)
  measure("end one task of a single wait for all", join_workers)
  measure("block, pulse and resume", pulse_for_one_waiter)
  measure("queue on one event, and be pulsed together", pulse_crowd)
  measure("queue on one event, and be pulsed in turn", pulse_in_turn)
  measure("write a byte and read it", write_and_read)
  measure("block on a channel, get a byte and resume", pass_byte)
  measure("queue on an empty channel, and read in turn", read_in_turn)
  measure("queue on a full channel, and write in turn", write_in_turn)
}

fn measure(title: Str, load: fn(edit Simulator, TaskId)) {
  var sim = Simulator {}
  task = sim.layer.start_task()
  start = Clock.monotonic()
  load(edit sim, task)
  nanoseconds = (Clock.monotonic() - start).micros() * 1000 / count
  Console.print("{title}: {nanoseconds} ns each, {sim.host.call_count} host calls in all")
}

fn set_and_take(edit sim: Simulator, task: TaskId) {
  event = create(edit sim, task, packets.create_event(:automatic))
  alternate(edit sim, task, packets.set_event(event), packets.wait_any([event]))
}

fn lock_and_release(edit sim: Simulator, task: TaskId) {
  lock = create(edit sim, task, packets.create_lock())
  alternate(edit sim, task, packets.wait_any([lock]), packets.release_lock(lock))
}

fn alternate(edit sim: Simulator, task: TaskId, first: [u8], second: [u8]) {
  for _ in 0..count {
    run(edit sim, task, first, ok)
    run(edit sim, task, second, ok)
  }

  if sim.host.call_count > 0 { panic("the host was called") }
}

fn set_for_one_waiter(edit sim: Simulator, task: TaskId) {
  hand_over(edit sim, task, :automatic, packets.set_event)
}

fn pulse_for_one_waiter(edit sim: Simulator, task: TaskId) {
  hand_over(edit sim, task, :manual, packets.pulse_event)
}

// `signal` builds the packet that sets or pulses the event.
fn hand_over(edit sim: Simulator, task: TaskId, reset: Reset, signal: fn(Handle) -> List<u8>) {
  event = create(edit sim, task, packets.create_event(reset))
  waiter = sim.layer.start_task()
  (blocking, freeing) = (packets.wait_any([event]), signal(event))
  for _ in 0..count {
    run(edit sim, waiter, blocking, :blocked)
    run(edit sim, task, freeing, ok)
    finish(edit sim, waiter, Reply {})
  }
}

fn set_in_turn(edit sim: Simulator, task: TaskId) { long_queue(edit sim, task, packets.set_event) }

fn pulse_in_turn(edit sim: Simulator, task: TaskId) {
  long_queue(edit sim, task, packets.pulse_event)
}

fn long_queue(edit sim: Simulator, task: TaskId, signal: fn(Handle) -> List<u8>) {
  event = create(edit sim, task, packets.create_event(:automatic))
  for waiter in block_crowd(edit sim, packets.wait_any([event])) {
    run(edit sim, task, signal(event), ok)
    finish(edit sim, waiter, Reply {})
  }
}

fn many_timeouts(edit sim: Simulator, task: TaskId) {
  event = create(edit sim, task, packets.create_event(:automatic))
  waiters = List.filled_by(count, at => block(edit sim, packets.wait_any([event], u32(count - at))))
  for waiter in reverse waiters { finish(edit sim, waiter, Reply { status: :timed_out }) }
}

fn broadcast(edit sim: Simulator, task: TaskId) {
  event = create(edit sim, task, packets.create_event(:manual))
  waiters = block_crowd(edit sim, packets.wait_any([event]))
  run(edit sim, task, packets.set_event(event), ok)
  for waiter in waiters { finish(edit sim, waiter, Reply {}) }
}

fn pass_over(edit sim: Simulator, task: TaskId) {
  event = create(edit sim, task, packets.create_event(:automatic))
  unset = create(edit sim, task, packets.create_event(:automatic))
  _ = block_crowd(edit sim, packets.wait_all([event, unset]))
  waiter = block(edit sim, packets.wait_any([event]))
  run(edit sim, task, packets.set_event(event), ok)
  finish(edit sim, waiter, Reply {})
}

fn long_wait(edit sim: Simulator, task: TaskId) {
  events = List.filled_by(count, _ => create(edit sim, task, packets.create_event(:automatic)))
  waiter = block(edit sim, packets.wait_all(events))
  for event in events { run(edit sim, task, packets.set_event(event), ok) }
  finish(edit sim, waiter, Reply {})
}

fn wide_wait(edit sim: Simulator, task: TaskId) {
  events = List.filled_by(count, _ => create(edit sim, task, packets.create_event(:automatic)))
  waiter = block(edit sim, packets.wait_any(events))
  run(edit sim, task, packets.set_event(events[count - 1]), ok)
  finish(edit sim, waiter, Reply { value: count - 1 })
}

fn abandon_locks(edit sim: Simulator, task: TaskId) {
  locks = List.filled_by(count, _ => create(edit sim, task, packets.create_lock(is_held: true)))
  run(edit sim, task, packets.exit(), :ended)
  heir = sim.layer.start_task()
  run(edit sim, heir, packets.wait_all(locks), :done(Reply { status: :abandoned }))
}

fn abandon_in_turn(edit sim: Simulator, task: TaskId) {
  locks = List.filled_by(2, _ => create(edit sim, task, packets.create_lock(is_held: true)))
  heirs = block_crowd(edit sim, packets.wait_all(locks))
  run(edit sim, task, packets.exit(), :ended)
  for heir in heirs {
    finish(edit sim, heir, Reply { status: :abandoned })
    run(edit sim, heir, packets.exit(), :ended)
  }
}

fn abandon_to_long_wait(edit sim: Simulator, task: TaskId) {
  locks = List.filled_by(count, _ => create(edit sim, task, packets.create_lock(is_held: true)))
  unset = create(edit sim, task, packets.create_event(:automatic))
  _ = block(edit sim, packets.wait_all(locks + [unset]))
  heir = block(edit sim, packets.wait_all(locks))
  run(edit sim, task, packets.exit(), :ended)
  finish(edit sim, heir, Reply { status: :abandoned })
}

fn post_and_take(edit sim: Simulator, task: TaskId) {
  jobs = create(edit sim, task, packets.create_semaphore(0, limit: 1))
  alternate(edit sim, task, packets.post_semaphore(jobs, 1), packets.wait_any([jobs]))
}

// This would take hours if a post looked at the waiters behind its last unit's taker.
fn serve_in_pairs(edit sim: Simulator, task: TaskId) {
  jobs = create(edit sim, task, packets.create_semaphore(0, limit: 2))
  workers = block_crowd(edit sim, packets.wait_any([jobs]))
  for pair in workers.chunks(2) {
    run(edit sim, task, packets.post_semaphore(jobs, 2), ok)
    for worker in pair { finish(edit sim, worker, Reply {}) }
  }
}

fn post_largest(edit sim: Simulator, task: TaskId) {
  worker = sim.layer.start_task()
  for _ in 0..count {
    jobs = create(edit sim, task, packets.create_semaphore(0, limit: u32.max_value()))
    run(edit sim, worker, packets.wait_any([jobs]), :blocked)
    run(edit sim, task, packets.post_semaphore(jobs, u32.max_value()), ok)
    finish(edit sim, worker, Reply {})
  }
}

fn end_before_crowd(edit sim: Simulator, task: TaskId) {
  lock = create(edit sim, task, packets.create_lock(is_held: true))
  wait = packets.wait_any([lock, create(edit sim, task, packets.open_task(task))])
  waiters = block_crowd(edit sim, wait)
  run(edit sim, task, packets.exit(), :ended)
  finish(edit sim, waiters[0], Reply { status: :abandoned })
  for waiter in waiters[1..] { finish(edit sim, waiter, Reply { value: 1 }) }
}

fn join_workers(edit sim: Simulator, task: TaskId) {
  workers = List.filled_by(count, _ => sim.layer.start_task())
  handles = workers.map(worker => create(edit sim, task, packets.open_task(worker)))
  run(edit sim, task, packets.wait_all(handles), :blocked)
  for code, worker in workers { run(edit sim, worker, packets.exit_with(u32(code)), :ended) }
  finish(edit sim, task, Reply {})
  for code, handle in handles {
    run(edit sim, task, packets.exit_code(handle), :done(Reply { value: u64(code) }))
  }
}

// Each worker waits again as soon as it's resumed, while the others still have the pulse to see.
fn pulse_crowd(edit sim: Simulator, task: TaskId) {
  event = create(edit sim, task, packets.create_event(:manual))
  wait = packets.wait_any([event])
  workers = block_crowd(edit sim, wait)
  run(edit sim, task, packets.pulse_event(event), ok)
  for worker in workers {
    finish(edit sim, worker, Reply {})
    run(edit sim, worker, wait, :blocked)
  }
}

fn write_and_read(edit sim: Simulator, task: TaskId) {
  (reading, writing) = open_channel(edit sim, task)
  for _ in 0..count {
    run(edit sim, task, writing, :done(one_byte))
    run(edit sim, task, reading, :done(one_byte))
  }
}

fn pass_byte(edit sim: Simulator, task: TaskId) {
  (reading, writing) = open_channel(edit sim, task)
  reader = sim.layer.start_task()
  for _ in 0..count {
    run(edit sim, reader, reading, :blocked)
    run(edit sim, task, writing, :done(one_byte))
    finish(edit sim, reader, one_byte)
  }
}

fn read_in_turn(edit sim: Simulator, task: TaskId) {
  (reading, writing) = open_channel(edit sim, task)
  take_turns(edit sim, task, blocking: reading, freeing: writing)
}

fn write_in_turn(edit sim: Simulator, task: TaskId) {
  (reading, writing) = open_channel(edit sim, task)
  run(edit sim, task, writing, :done(one_byte))
  take_turns(edit sim, task, blocking: writing, freeing: reading)
}

// This would take hours if a transfer looked at the tasks that stay blocked.
fn take_turns(edit sim: Simulator, task: TaskId, blocking: [u8], freeing: [u8]) {
  workers = block_crowd(edit sim, blocking)
  for worker in workers {
    run(edit sim, task, freeing, :done(one_byte))
    finish(edit sim, worker, one_byte)
    run(edit sim, worker, blocking, :blocked)
  }
}

// Opens a channel that holds one byte, and returns the packets that read it and write it.
fn open_channel(edit sim: Simulator, task: TaskId) -> (List<u8>, List<u8>) {
  sim.memory = [0]
  sim.host.add_channel(7, capacity: 1)
  stream = create(edit sim, task, packets.open_stream(7, :read_write))
  (packets.read_stream(stream, 0, 1), packets.write_stream(stream, 0, 1))
}

fn call(edit sim: Simulator, task: TaskId, packet: [u8]) -> Outcome {
  sim.call(task, packet) catch misuse { panic("{misuse}") }
}

fn run(edit sim: Simulator, task: TaskId, packet: [u8], expected: Outcome) {
  if call(edit sim, task, packet) != expected { panic("a call had the wrong outcome") }
}

fn create(edit sim: Simulator, task: TaskId, packet: [u8]) -> Handle {
  :done(reply) = call(edit sim, task, packet) else panic("the call has no reply")
  reply.handle() else panic("the call failed")
}

// Starts a task, and has it make a call that should block.
fn block(edit sim: Simulator, packet: [u8]) -> TaskId {
  task = sim.layer.start_task()
  run(edit sim, task, packet, :blocked)
  task
}

fn block_crowd(edit sim: Simulator, packet: [u8]) -> List<TaskId> {
  List.filled_by(count, _ => block(edit sim, packet))
}

fn finish(edit sim: Simulator, task: TaskId, expected: Reply) {
  finished = sim.wait_for_reply() catch misuse { panic("{misuse}") }
  if finished != (task, expected) { panic("a blocked call had the wrong reply") }
}
