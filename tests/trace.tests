import ../host
import ../packets
import ../simulator { Simulator }
import ./helpers { make, replies, start_tasks }

fn take_text(edit sim: Simulator) -> Text {
  sim.layer.take_trace().map(step => "{step}").join("\n")
}

test "the trace shows each call, what it asked of the host, and its reply" {
  var sim = Simulator {}
  [ann, bo] = start_tasks<2>(edit sim)
  sim.layer.set_tracing(true)
  event = make(edit sim, ann, packets.create_event(:automatic))
  lock = make(edit sim, ann, packets.create_lock(is_held: true))
  _ = sim.call(bo, packets.wait_all([event, lock], 50))
  sim.host.advance(20ms)
  _ = sim.call(ann, packets.set_event(event))
  _ = sim.call(ann, packets.release_lock(lock))
  _ = replies(edit sim)
  _ = sim.call(bo, packets.close(event))
  _ = sim.call(bo, packets.duplicate(lock))
  _ = sim.call(bo, packets.reset_event(event))
  _ = sim.call(bo, [0x77, 0])
  _ = sim.call(ann, packets.wait_any([lock]))
  sim.end_task(ann)
  _ = sim.call(bo, packets.exit())
  expect take_text(edit sim) == """
    task 0: create_event(automatic, unset) -> ok, #0
    task 0: create_lock(held) -> ok, #1
    task 1: wait_all([#0, #1], 50ms) -> blocked
        host sleep(task 1, for 50ms)
    task 0: set_event(#0) -> ok, 0
    task 0: release_lock(#1) -> ok, 0
        host wake(task 1)
    task 1: resumed after 20ms -> ok, 0
    task 1: close(#0) -> ok, 0
    task 1: duplicate(#1) -> ok, #0.2
    task 1: reset_event(#0) -> bad_handle (0x80020001), 0
    task 1: packet [7700] -> unknown_call (0x80010001), 0
    task 0: wait_any([#1], infinite) -> blocked
        host sleep(task 0, until woken)
    task 0: stopped from outside -> ended
        host wake(task 0)
    task 1: exit() -> ended
    """
}

test "the trace shows a host's error number beside the status that it became" {
  var sim = Simulator { memory: List.filled(8, 0) }
  ann = sim.layer.start_task()
  sim.host.add_channel(7, capacity: 4)
  sim.layer.set_tracing(true)
  _ = sim.call(ann, packets.open_stream(8, :read_only))
  stream = make(edit sim, ann, packets.open_stream(7, :read_write))
  _ = sim.call(ann, packets.write_stream(stream, 2, 6))
  sim.host.hang_up(7)
  _ = replies(edit sim)
  _ = sim.call(ann, packets.read_stream(stream, 0, 8))
  sim.host.fail_next(host.io_error)
  _ = sim.call(ann, packets.read_stream(stream, 0, 8))
  _ = sim.call(ann, packets.close(stream))
  expect take_text(edit sim) == """
    task 0: open_stream(8, read_only) -> not_found (0x80030001), 0
        host open(8) = errno 2
    task 0: open_stream(7, read_write) -> ok, #0
        host open(7) = channel 1
    task 0: write_stream(#0, 6 bytes at 2) -> blocked
        host send(channel 1, 6 bytes) = 4
        host send(channel 1, 2 bytes) = errno 11
        host sleep(task 0, until channel 1 is writable)
    task 0: resumed after 0s -> broken_stream (0x80030004), 4
        host send(channel 1, 2 bytes) = errno 32
    task 0: read_stream(#0, 8 bytes at 0) -> ok, 4
        host receive(channel 1, 8 bytes) = 4
    task 0: read_stream(#0, 8 bytes at 0) -> device_error (0x80030005), 0
        host receive(channel 1, 8 bytes) = errno 5
    task 0: close(#0) -> ok, 0
        host close(channel 1)
    """

  sim.layer.set_tracing(false)
  _ = sim.call(ann, packets.exit())
  expect sim.layer.take_trace().is_empty()
}

test "the trace shows calls on semaphores and tasks" {
  var sim = Simulator {}
  [ann, bo] = start_tasks<2>(edit sim)
  sim.layer.set_tracing(true)
  jobs = make(edit sim, ann, packets.create_semaphore(0, limit: 5))
  for _ in 0..2 { _ = sim.call(ann, packets.post_semaphore(jobs, 3)) }
  worker = make(edit sim, ann, packets.open_task(bo))
  _ = sim.call(bo, packets.exit_with(7))
  _ = sim.call(ann, packets.exit_code(worker))
  expect take_text(edit sim) == """
    task 0: create_semaphore(0, limit 5) -> ok, #0
    task 0: post_semaphore(#0, 3) -> ok, 0
    task 0: post_semaphore(#0, 3) -> limit_exceeded (0x80020004), 0
    task 0: open_task(task 1) -> ok, #1
    task 1: exit_with(7) -> ended
    task 0: exit_code(#1) -> ok, 7
    """
}

test "the trace shows a pulse" {
  var sim = Simulator {}
  [clock, ann] = start_tasks<2>(edit sim)
  sim.layer.set_tracing(true)
  tick = make(edit sim, clock, packets.create_event(:manual))
  _ = sim.call(ann, packets.wait_any([tick]))
  _ = sim.call(clock, packets.pulse_event(tick))
  _ = replies(edit sim)
  _ = sim.call(ann, packets.wait_any([tick], 50))
  expect take_text(edit sim) == """
    task 0: create_event(manual, unset) -> ok, #0
    task 1: wait_any([#0], infinite) -> blocked
        host sleep(task 1, until woken)
    task 0: pulse_event(#0) -> ok, 0
        host wake(task 1)
    task 1: resumed after 0s -> ok, 0
    task 1: wait_any([#0], 50ms) -> blocked
        host sleep(task 1, for 50ms)
    """
}
