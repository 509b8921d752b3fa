// Tasks that are blocked on one simulated channel take turns. These are worked cases, and
// random_channel_turns.tests tries the same rules against a model.

import ../guest { Handle, Reply }
import ../host { Host, TaskId }
import ../packets { read_stream, write_stream }
import ../simulator { Simulator }
import ./helpers { block, block_many, ok, open_channel, replies, reply }

const memory: List<u8> = copy "...xyz..".bytes

// Each reads one byte, in place of one of the first three dots.
fn block_three_readers(edit sim: Simulator, stream: Handle) -> (TaskId, TaskId, TaskId) {
  readers = List.filled_by(3, address => block(edit sim, read_stream(stream, u32(address), 1)))
  (readers[0], readers[1], readers[2])
}

// Tries a channel of eight bytes both empty and full. Returns a call that blocks, and one that lets
// it go on.
fn each_direction(
  edit sim: Simulator,
  boss: TaskId,
  stream: Handle,
  size: u32,
) -> (List<u8>, List<u8>) {
  (reading, writing) = (read_stream(stream, 0, size), write_stream(stream, 0, size))
  if each(true, false) { return (reading, writing) }
  expect sim.call(boss, write_stream(stream, 0, 8)) == ok(8)
  (writing, reading)
}

test "tasks take turns, whether each calls again at once or after all the replies" {
  var sim = Simulator { memory }
  (boss, stream) = open_channel(edit sim, capacity: 8)
  (blocking, freeing) = each_direction(edit sim, boss, stream, size: 4)
  workers = block_many(edit sim, 3, blocking)
  collects_first = each(true, false)
  for round in 0..3000 {
    expect sim.call(boss, freeing) == ok(4)
    (task, answer) = sim.next_reply() else panic("nobody went on")
    expect workers.find(task) == round % 3 and ok(4) == :done(answer)
    if collects_first { expect sim.next_reply() is none }
    expect sim.call(task, blocking) == :blocked
    expect sim.next_reply() is none
  }
}

test "one write serves as many readers as it can, oldest first" {
  var sim = Simulator { memory }
  (boss, stream) = open_channel(edit sim, capacity: 8)
  (ann, bo, cy) = block_three_readers(edit sim, stream)
  expect sim.call(boss, write_stream(stream, 3, 3)) == ok(3)
  expect replies(edit sim) == [(ann, ok(1)), (bo, ok(1)), (cy, ok(1))]
  expect sim.memory.starts_with("xyz")
}

test "a reader whose sleep is interrupted goes to the back" {
  var sim = Simulator { memory }
  (boss, stream) = open_channel(edit sim, capacity: 8)
  (ann, bo) =
    (block(edit sim, read_stream(stream, 0, 1)), block(edit sim, read_stream(stream, 1, 1)))
  sim.host.interrupt(ann)
  expect replies(edit sim).is_empty()
  expect sim.call(boss, write_stream(stream, 3, 2)) == ok(2)
  expect replies(edit sim) == [(bo, ok(1)), (ann, ok(1))] and sim.memory.starts_with("yx")
}

test "a reader that's woken for nothing keeps its place, even if it's then interrupted" {
  var sim = Simulator { memory }
  (boss, stream) = open_channel(edit sim, capacity: 8)
  ann = block(edit sim, read_stream(stream, 0, 1))
  _ = block(edit sim, read_stream(stream, 1, 1))
  expect sim.call(boss, write_stream(stream, 3, 1)) == ok(1)
  if each(false, true) { sim.host.interrupt(ann) }
  expect sim.call(boss, read_stream(stream, 2, 1)) == ok(1)
  expect replies(edit sim).is_empty()
  expect sim.call(boss, write_stream(stream, 4, 1)) == ok(1)
  expect replies(edit sim) == [(ann, ok(1))] and sim.memory.starts_with("y.x")
}

test "a writer goes to the back each time that it moves some bytes" {
  var sim = Simulator { memory: copy "AAAABBBB........".bytes }
  (boss, stream) = open_channel(edit sim, capacity: 2)
  ann = block(edit sim, write_stream(stream, 0, 4))
  bo = block(edit sim, write_stream(stream, 4, 4))
  var finished = replies(edit sim)
  for address in 8..16 {
    expect sim.call(boss, read_stream(stream, u32(address), 1)) == ok(1)
    finished.append(replies(edit sim))
  }

  expect sim.memory.ends_with("AAABABBB") and finished == [(ann, ok(4)), (bo, ok(4))]
}

test "a reader that's stopped before it's resumed leaves its byte to the next" {
  var sim = Simulator { memory }
  (boss, stream) = open_channel(edit sim, capacity: 8)
  (ann, bo, cy) = block_three_readers(edit sim, stream)
  expect sim.call(boss, write_stream(stream, 3, 1)) == ok(1)
  sim.end_task(ann)
  expect replies(edit sim) == [(bo, ok(1))] and sim.memory.starts_with(".x.")
  sim.host.hang_up(7)
  expect replies(edit sim) == [(cy, reply(:end_of_stream))]
}

test "a reader that the host fails leaves its byte to the next" {
  var sim = Simulator { memory }
  (boss, stream) = open_channel(edit sim, capacity: 8)
  (ann, bo, _) = block_three_readers(edit sim, stream)
  expect sim.call(boss, write_stream(stream, 3, 1)) == ok(1)
  sim.host.fail_next(host.io_error)
  expect replies(edit sim) == [(ann, reply(:device_error)), (bo, ok(1))]
  expect sim.memory.starts_with(".x.")
}

test "a reader whose buffer is gone leaves its byte to the next" {
  var sim = Simulator { memory }
  (boss, stream) = open_channel(edit sim, capacity: 8)
  readers = [u32(7), 1, 2].map(address => block(edit sim, read_stream(stream, address, 1)))
  expect sim.call(boss, write_stream(stream, 3, 1)) == ok(1)
  sim.memory.truncate(7)
  expect replies(edit sim) == [(readers[0], reply(:bad_address)), (readers[1], ok(1))]
  expect sim.memory.starts_with(".x.")
}

test "a reader whose buffer is gone only loses its place if the simulator resumed it" {
  var sim = Simulator { memory }
  (boss, stream) = open_channel(edit sim, capacity: 8)
  ann = block(edit sim, read_stream(stream, 7, 1))
  bo = block(edit sim, read_stream(stream, 1, 1))
  expect sim.call(boss, write_stream(stream, 3, 1)) == ok(1)
  expect sim.call(boss, read_stream(stream, 2, 1)) == ok(1)
  sim.memory.truncate(7)

  is_resumed_by_hand = each(false, true)
  if is_resumed_by_hand {
    expect sim.host.next_wakeup()?.task == ann
    with Host = edit sim.host {
      expect sim.layer.resume(ann, 0s, edit sim.memory) == reply(:bad_address)
    }
  } else {
    expect sim.next_reply() == (ann, Reply { status: :bad_address })
  }

  expect sim.call(ann, read_stream(stream, 0, 1)) == :blocked
  expect sim.call(boss, write_stream(stream, 3, 1)) == ok(1)
  expect replies(edit sim) == [(if is_resumed_by_hand { ann } else { bo }, ok(1))]
  expect sim.memory.starts_with(if is_resumed_by_hand { "x." } else { ".x" })
}

test "10,000 tasks are served a byte at a time, with a few host calls each" {
  var sim = Simulator { memory }
  (boss, stream) = open_channel(edit sim, capacity: 8)
  (blocking, freeing) = each_direction(edit sim, boss, stream, size: 1)
  workers = block_many(edit sim, 10_000, blocking)
  for worker in workers {
    expect sim.call(boss, freeing) == ok(1)
    expect replies(edit sim) == [(worker, ok(1))]
    expect sim.host.call_count < 100_000
  }
}
