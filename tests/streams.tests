import ../guest { Status }
import ../host { Errno, Host, TaskId, Until }
import ../packets {
  close, create_lock, exit, open_stream, read_stream, release_lock, set_event, wait_any,
  write_stream,
}
import ../simulator { Simulator }
import ./helpers { make, ok, open_channel, replies, reply }

const memory: List<u8> = copy "abcdefghij..........".bytes

test "a long write finishes in pieces, as a reader makes room" {
  var sim = Simulator { memory }
  (ann, stream) = open_channel(edit sim, capacity: 4)
  bo = sim.layer.start_task()
  expect sim.call(bo, read_stream(stream, 10, 10)) == :blocked
  sim.host.interrupt(bo)
  expect replies(edit sim).is_empty()

  expect sim.call(ann, write_stream(stream, 0, 10)) == :blocked
  expect replies(edit sim) == [(bo, ok(4))]
  expect sim.call(bo, read_stream(stream, 14, 6)) == ok(4)
  expect replies(edit sim) == [(ann, ok(10))]
  expect sim.call(bo, read_stream(stream, 18, 2)) == ok(2)
  expect sim.memory == "abcdefghijabcdefghij".bytes
  expect sim.call(bo, close(stream)) == ok() and sim.host.open_count() == 0
}

test "after a hang-up, a writer learns how much it wrote, and a reader gets the rest" {
  var sim = Simulator { memory }
  (ann, stream) = open_channel(edit sim, capacity: 4)
  bo = sim.layer.start_task()
  expect sim.call(ann, write_stream(stream, 0, 10)) == :blocked
  sim.host.hang_up(7)
  expect replies(edit sim) == [(ann, reply(:broken_stream, 4))]
  expect sim.call(bo, read_stream(stream, 10, 10)) == ok(4)
  expect sim.call(bo, read_stream(stream, 10, 10)) == reply(:end_of_stream)
}

test "only a hang-up ends a channel, and closing its last writer doesn't" {
  var sim = Simulator { memory }
  (ann, stream) = open_channel(edit sim, capacity: 4)
  bo = sim.layer.start_task()
  input = make(edit sim, ann, open_stream(7, :read_only))
  expect sim.call(ann, read_stream(input, 10, 1)) == :blocked
  expect sim.call(bo, close(stream)) == ok() and sim.call(bo, exit()) == :ended
  expect replies(edit sim).is_empty()
  sim.host.hang_up(7)
  expect replies(edit sim) == [(ann, reply(:end_of_stream))]
}

test "a transfer that's refused or empty doesn't reach the host" {
  var sim = Simulator { memory }
  (ann, stream) = open_channel(edit sim, capacity: 4)
  input = make(edit sim, ann, open_stream(7, :read_only))
  output = make(edit sim, ann, open_stream(7, :write_only))
  lock = make(edit sim, ann, create_lock())
  expect sim.call(ann, write_stream(input, 0, 1)) == reply(:access_denied)
  expect sim.call(ann, read_stream(output, 0, 1)) == reply(:access_denied)
  expect sim.call(ann, read_stream(lock, 0, 1)) == reply(:wrong_type)
  expect sim.call(ann, wait_any([lock, stream])) == reply(:wrong_type)
  expect sim.call(ann, release_lock(stream)) == reply(:wrong_type)
  expect sim.call(ann, set_event(stream)) == reply(:wrong_type)
  expect sim.call(ann, write_stream(stream, 21, 0)) == reply(:bad_address)
  expect sim.call(ann, write_stream(stream, 11, 10)) == reply(:bad_address)
  expect sim.call(ann, read_stream(stream, 0xffff_ffff, 0xffff_ffff)) == reply(:bad_address)
  expect sim.call(ann, read_stream(input, 20, 0)) == ok(0)
  expect sim.call(ann, write_stream(output, 0, 0)) == ok(0)
  expect sim.host.call_count == 3
}

test "each of the host's failures is translated" {
  var sim = Simulator { memory }
  (ann, stream) = open_channel(edit sim, capacity: 4)
  expect sim.call(ann, open_stream(8, :read_only)) == reply(:not_found)

  (errno, status) =
    each<(Errno, Status)>((host.io_error, :device_error), (Errno(77), :general_failure))
  sim.host.fail_next(errno)
  packet = each(open_stream(7, :read_only), read_stream(stream, 0, 1), write_stream(stream, 0, 1))
  expect sim.call(ann, packet) == reply(status)
}

test "a transfer goes on if its channel is ready by the time that the task sleeps" {
  var sim = Simulator { memory }
  (ann, stream) = open_channel(edit sim, capacity: 4)
  for packet in [write_stream(stream, 0, 2), read_stream(stream, 10, 2)] {
    sim.host.fail_next(host.would_block)
    expect sim.call(ann, packet) == :blocked
    expect replies(edit sim) == [(ann, ok(2))]
  }
}

test "a channel stays open for a blocked transfer, until that ends in any way" {
  var sim = Simulator { memory }
  (ann, stream) = open_channel(edit sim, capacity: 4)
  bo = sim.layer.start_task()
  expect sim.call(bo, read_stream(stream, 10, 10)) == :blocked
  expect sim.call(ann, close(stream)) == ok() and sim.host.open_count() == 1
  match each(0..3) {
    0 => {
      sim.host.hang_up(7)
      expect replies(edit sim) == [(bo, reply(:end_of_stream))]
    }
    1 => {
      sim.memory.truncate(15)
      sim.host.interrupt(bo)
      expect replies(edit sim) == [(bo, reply(:bad_address))]
    }
    else => {
      sim.end_task(bo)
      expect replies(edit sim).is_empty()
    }
  }

  expect sim.host.open_count() == 0
}

type Sleepless {}

Sleepless is Host {
  fn sleep(self, _task: TaskId, _until: Until) fails Errno { fail host.out_of_memory }

  forward wake, open, send, receive, close
}

test "if the host refuses a sleep, a transfer reports what it moved, and lets go of the channel" {
  var sim = Simulator { memory }
  (ann, stream) = open_channel(edit sim, capacity: 4)
  sim.layer.set_tracing(true)
  with Host = edit sim.host {
    with Host = Sleepless {} {
      expect sim.layer.call(ann, read_stream(stream, 10, 10), edit sim.memory)
        == reply(:no_resources)
      expect sim.layer.call(ann, write_stream(stream, 0, 10), edit sim.memory)
        == reply(:no_resources, 4)
    }
  }

  translations = sim.layer.take_trace()
  expect translations[0].host_calls[1] == "sleep(task 0, until channel 1 is readable) = errno 12"
  expect sim.call(ann, close(stream)) == ok() and sim.host.open_count() == 0
}
