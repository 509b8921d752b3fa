// Random reads and writes on two channels, compared with a plain model of a pipe. The host often
// interrupts a sleep, or says that a transfer would block when it wouldn't. Neither may show.

import random { Rng }
import ../guest { Handle, Outcome }
import ../host { TaskId }
import ../packets { open_stream, read_stream, write_stream }
import ../simulator { Simulator }
import ./helpers { make, ok, replies, reply }

// A channel with a task at each end, and the call that each is in the middle of.
data Pipe {
  capacity: Size,
  writer: TaskId,
  reader: TaskId,
  input: Handle,
  output: Handle,
  bytes: List<u8> = [],  // Those beyond the capacity are still to be sent.
  write_size: Size? = none,
  read_range: (Size, Size)? = none,
}

// Writes come from the first half of the guest's memory, and reads go to the second.
type ByteChecker { rng: Rng, sim: Simulator, half: Size, expected_memory: List<u8> }

test "a stream carries its bytes in order, and only blocks while it's full or empty" (
  seed: u64,
  is_tracing: Bool,
) {
  run(seed, is_tracing, half: 12, steps: 100)
}

test "it carries large transfers too" { run(1, each(false, true), half: 200_000, steps: 30) }

fn run(seed: u64, is_tracing: Bool, half: Size, steps: Size) {
  var rng = random.new(seed)
  memory = List.filled_by(2 * half, _ => u8(rng.below(256)))
  var checker = ByteChecker { rng, sim: Simulator { memory }, half, expected_memory: memory }
  checker.sim.layer.set_tracing(is_tracing)
  var pipes = [checker.open(7), checker.open(0xffff_ff07)]
  for _ in 0..steps {
    edit pipe = pipes[checker.rng.below(2)]
    checker.step(edit pipe)
    expect checker.sim.memory == checker.expected_memory
  }
}

fn ByteChecker.open(edit self, number: u32) -> Pipe {
  capacity = 1 + @rng.below(@half)
  @sim.host.add_channel(number, capacity)
  (writer, reader) = (@sim.layer.start_task(), @sim.layer.start_task())
  input = make(edit @sim, reader, open_stream(number, :read_only))
  output = make(edit @sim, writer, open_stream(number, :write_only))
  Pipe { capacity, writer, reader, input, output }
}

fn ByteChecker.step(edit self, edit pipe: Pipe) {
  is_write = @rng.below(2) == 0
  task = if is_write { pipe.writer } else { pipe.reader }
  is_blocked = if is_write { pipe.write_size is not none } else { pipe.read_range is not none }
  if is_blocked {
    @sim.host.interrupt(task)
    expect replies(edit @sim).is_empty()
    return
  }

  size = 1 + @rng.below(@half)
  address = @rng.below(@half - size + 1) + if is_write { 0 } else { @half }
  packet = if is_write {
    write_stream(pipe.output, u32(address), u32(size))
  } else {
    read_stream(pipe.input, u32(address), u32(size))
  }

  match @rng.below(8) {
    0 => {
      @sim.host.fail_next(host.io_error)
      expect @sim.call(task, packet) == reply(:device_error)
      return
    }
    1 | 2 => @sim.host.fail_next(host.would_block)
    else => {}
  }

  if is_write {
    pipe.bytes.extend(@expected_memory[address..address + size])
    pipe.write_size = size
  } else {
    pipe.read_range = (address, size)
  }

  outcome = @sim.call(task, packet)
  var finished = Map.of_pairs(replies(edit @sim))
  if outcome is not :blocked { finished[task] = outcome }
  expect finished == pipe.settle(edit @expected_memory)
}

// Returns the replies to the calls that can finish.
fn Pipe.settle(edit self, edit memory: [u8]) -> Map<TaskId, Outcome> {
  var finished = Map<TaskId, Outcome>()
  if not @bytes.is_empty() and @read_range.take() is some((address, size)) {
    count = min(size, min(@bytes.size, @capacity))
    memory[address..address + count].copy_from(@bytes[..count])
    @bytes.remove_range(0, count)
    finished[@reader] = ok(u64(count))
  }

  if @bytes.size <= @capacity and @write_size.take() is some(size) {
    finished[@writer] = ok(u64(size))
  }

  finished
}
