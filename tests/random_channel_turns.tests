// Many tasks read and write two channels at random. Each call, and each resume that the trace
// shows, is played on a plain model, which knows whose turn it is.

import random { Rng }
import ../guest { Handle, Outcome }
import ../host { Errno, TaskId }
import ../packets { close, open_stream, read_stream, write_stream }
import ../simulator { Simulator }
import ./helpers { make, ok, reply }

const largest_transfer = 6

data Transfer {
  task: TaskId,
  channel: Int,
  is_write: Bool,
  address: Int,
  size: Int,
  moved: Int = 0,
  is_interrupted: Bool = false,
}

data Pipe { capacity: Int, stream: Handle, held: Int = 0, is_hung_up: Bool = false }

type TurnChecker {
  rng: Rng,
  sim: Simulator = Simulator { memory: List.filled(2 * largest_transfer, 0) },
  tasks: List<TaskId> = [],
  pipes: List<Pipe> = [],
  blocked: List<Transfer> = [],  // The oldest is first.
  next_error: Errno? = none,
  wasted_resumes: Int = 0,  // The task moved nothing, and blocked again.
  upsets: Int = 0,  // Interrupts, a false "would block", and bytes that were moved out of turn.
}

test "blocked tasks take turns, and none is left asleep that could go on" (seed: u64) {
  for task_count in [4, 20, 60] { run(seed, task_count) }
}

fn run(seed: u64, task_count: Size) {
  var checker = TurnChecker { rng: random.new(seed) }
  checker.sim.layer.set_tracing(true)
  for _ in 0..task_count { checker.tasks.push(checker.sim.layer.start_task()) }
  for channel in 0..2 {
    capacity = 1 + checker.rng.below(8)
    checker.sim.host.add_channel(u32(channel), capacity)
    stream = make(edit checker.sim, checker.tasks[0], open_stream(u32(channel), :read_write))
    checker.pipes.push(Pipe { capacity, stream })
  }

  for _ in 0..300 { checker.step() }
  checker.collect_replies()

  // Tasks that stay blocked cost nothing, however many there are.
  expect checker.wasted_resumes <= checker.upsets
}

fn TurnChecker.step(edit self) {
  which = @rng.below(@tasks.size)
  task = @tasks[which]
  match @rng.below(30) {
    0 => {
      @sim.end_task(task)
      @blocked.retain(transfer => transfer.task != task)
      @tasks[which] = @sim.layer.start_task()
    }
    1 => {
      @collect_replies()  // After this, every blocked task is asleep.
      @sim.host.interrupt(task)
      if @position_of(task) is some(position) {
        @blocked[position].is_interrupted = true
        @upsets += 1
      }
    }
    2 => {
      errno = if @rng.below(2) == 0 { host.io_error } else { host.would_block }
      @sim.host.fail_next(errno)
      @next_error = errno
    }
    3 => @sim.memory = List.filled(2 * largest_transfer - @rng.below(6), 0)
    4 if @rng.below(20) == 0 => {
      @sim.host.hang_up(u32(which % 2))
      @pipes[which % 2].is_hung_up = true
    }
    5..=7 => @collect_replies()
    8..=14 => if @take_reply() is some(finished) and @rng.below(4) > 0 { @call(finished) }
    else => if @position_of(task) is none { @call(task) }
  }
}

// Readers tend to pile up on channel 0, and writers on channel 1.
fn TurnChecker.call(edit self, task: TaskId) {
  channel = @rng.below(2)
  is_write = @rng.below(3) <= channel
  (address, size) = (@rng.below(largest_transfer), 1 + @rng.below(largest_transfer))
  stream = @pick_stream(task, channel)
  packet = if is_write {
    write_stream(stream, u32(address), u32(size))
  } else {
    read_stream(stream, u32(address), u32(size))
  }

  var transfer = Transfer { task, channel, is_write, address, size }
  outcome = @advance(edit transfer)
  expect @sim.call(task, packet) == outcome
  if transfer.moved > 0 and @blocked.any(older => older.is_in_line_with(transfer)) { @upsets += 1 }
  if outcome is :blocked { @blocked.push(transfer) }
}

// The channel's stream is often closed and replaced, even while tasks are blocked on it.
fn TurnChecker.pick_stream(edit self, task: TaskId, channel: Int) -> Handle {
  if @next_error is none and @rng.below(3) == 0 {
    expect @sim.call(task, close(@pipes[channel].stream)) == ok()
    @pipes[channel].stream = make(edit @sim, task, open_stream(u32(channel), :read_write))
  }

  @pipes[channel].stream
}

fn TurnChecker.collect_replies(edit self) {
  while @take_reply() is not none {}
}

// Returns the task that got the reply.
fn TurnChecker.take_reply(edit self) -> TaskId? {
  finished = @sim.next_reply()
  for step in @sim.layer.take_trace() {
    if step.cause is :resume(_) { @resume(step.task, step.outcome) }
  }

  if finished is some((task, _)) { return task }
  expect not @blocked.any(transfer => @can_go_on(transfer))
  none
}

fn TurnChecker.resume(edit self, task: TaskId, outcome: Outcome) {
  position = @position_of(task) else panic("only a blocked task is resumed")
  before = @blocked[position]
  var transfer = Transfer { ..before, is_interrupted: false }
  expect outcome == @advance(edit transfer)

  has_moved = transfer.moved > before.moved
  if has_moved and not before.is_interrupted {
    expect not @blocked[..position].any(older => older.is_in_line_with(transfer))
  }

  if outcome is :blocked and not has_moved { @wasted_resumes += 1 }
  if outcome is :blocked and not has_moved and not before.is_interrupted { return }
  @blocked.remove(position)
  if outcome is :blocked { @blocked.push(transfer) }
}

// Takes a transfer as far as it can go.
fn TurnChecker.advance(edit self, edit transfer: Transfer) -> Outcome {
  earlier = u64(transfer.moved)
  if transfer.address + transfer.size > @sim.memory.size { return reply(:bad_address, earlier) }
  if @next_error.take() is some(errno) {
    if errno != host.would_block { return reply(:device_error, earlier) }
    @upsets += 1
    return :blocked
  }

  if not @can_go_on(transfer) { return :blocked }
  edit pipe = @pipes[transfer.channel]
  if transfer.is_write {
    if pipe.is_hung_up { return reply(:broken_stream, earlier) }
    count = min(transfer.size - transfer.moved, pipe.capacity - pipe.held)
    pipe.held += count
    transfer.moved += count
    if transfer.moved == transfer.size { ok(u64(transfer.size)) } else { :blocked }
  } else {
    transfer.moved = min(transfer.size, pipe.held)
    pipe.held -= transfer.moved
    if transfer.moved > 0 { ok(u64(transfer.moved)) } else { reply(:end_of_stream) }
  }
}

fn TurnChecker.can_go_on(self, transfer: Transfer) -> Bool {
  pipe = @pipes[transfer.channel]
  pipe.is_hung_up or if transfer.is_write { pipe.held < pipe.capacity } else { pipe.held > 0 }
}

fn TurnChecker.position_of(self, task: TaskId) -> Size? {
  @blocked.find_where(transfer => transfer.task == task)
}

fn Transfer.is_in_line_with(self, other: Transfer) -> Bool {
  not @is_interrupted and @channel == other.channel and @is_write == other.is_write
}
