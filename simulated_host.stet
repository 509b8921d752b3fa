// A host kernel in memory, with a clock that only moves when it's told to.
//
// A channel's blocked readers stand in one line, and its writers in another. Only the first in a
// line is woken. It stays there until its turn is over, and the next is woken if it can go on too.

pub module

import sorted { SortedSet }
import ./core/queues { Place, Pool, Queue }
import ./host { Channel, Errno, Host, TaskId, Until }

// A sleep that has ended, and how long it lasted.
pub data Wakeup { task: TaskId, slept: Duration }

// A reading of the clock. A Duration wouldn't do, since its sums stop growing at its limit.
type Micros = i128

type Sleep { until: Until, since: Micros }

// The bytes in a channel. Every descriptor that's opened on it can both send and receive.
type Pipe {
  capacity: Size,
  bytes: Deque<u8> = Deque(),
  is_hung_up: Bool = false,
  blocked: Pool<TaskId> = Pool.new(),
  lines: [Queue; 2] = [Queue.new(); 2],  // One for each Side.
}

type Side = readers | writers

// Where a task stands, on the channel with that number.
type Spot { number: u32, side: Side, place: Place }

pub type SimulatedHost {
  pub readonly now: Duration = 0s,
  pub readonly call_count: Int = 0,  // How many of the host's operations have been called.
  clock: Micros = 0,                 // The same as `now`, but with no limit.
  sleeps: Map<TaskId, Sleep> = Map(),
  deadlines: SortedSet<(Micros, TaskId)> = SortedSet.new(),
  woken: Deque<(TaskId, Sleep)> = Deque(),
  pipes: Map<u32, Pipe> = Map(),
  spots: Map<TaskId, Spot> = Map(),
  turn: TaskId? = none,  // The task that's being resumed, if it slept on a channel.
  open_channels: Map<Channel, u32> = Map(),
  next_channel: Channel = 1,
  next_error: Errno? = none,
}

pub fn SimulatedHost.new() -> SimulatedHost { SimulatedHost {} }

// Returns the task that has been ready to resume for longest. Resume it before you use the host
// again, or it may lose its place on a channel: a `send` or a `receive` doesn't say whose it is, so
// the next one is taken to be this task's.
pub fn SimulatedHost.next_wakeup(edit self) -> Wakeup? {
  @end_turn()
  (task, sleep) = try @woken.pop_front()
  if sleep.until is :readable(_) | :writable(_) { @turn = task }
  Wakeup { task, slept: to_duration(@clock - sleep.since) }
}

// The task that was being resumed has moved bytes, or its call is over, so it gives up its place.
internal fn SimulatedHost.end_turn(edit self) {
  if @turn.take() is some(task) { @leave_line(task) }
}

// Returns how far the clock has to advance for a timed sleep to end.
pub fn SimulatedHost.time_to_next_deadline(self) -> Duration? {
  to_duration((try @deadlines.first()).0 - @clock)
}

pub fn SimulatedHost.advance(edit self, time: Duration) {
  require time >= 0s

  @now += time
  @clock += time.micros()
  while @deadlines.first() is some((deadline, task)) and deadline <= @clock { @interrupt(task) }
}

// Ends a task's sleep, whatever it's waiting for. If that's a channel, it loses its place.
pub fn SimulatedHost.interrupt(edit self, task: TaskId) {
  sleep = @sleeps.swap_remove(task) else return
  match sleep.until {
    :woken => {}
    :elapsed(time) => _ = @deadlines.remove((sleep.since + time.micros(), task))
    :readable(_) | :writable(_) => @leave_line(task)
  }

  @woken.push_back((task, sleep))
}

// Makes the next `sleep`, `open`, `send` or `receive` fail.
pub fn SimulatedHost.fail_next(edit self, errno: Errno) { @next_error = errno }

// Adds a channel that can be opened by its number, and that holds up to `capacity` bytes.
pub fn SimulatedHost.add_channel(edit self, number: u32, capacity: Size) {
  require capacity > 0 and not @has_channel(number)

  @pipes[number] = Pipe { capacity }
}

pub fn SimulatedHost.has_channel(self, number: u32) -> Bool { @pipes.has(number) }

// Makes a channel refuse any more bytes. Those that it holds can still be read.
pub fn SimulatedHost.hang_up(edit self, number: u32) {
  require @has_channel(number)

  @pipe(number).is_hung_up = true
  @wake_first(number, :readers)
  @wake_first(number, :writers)
}

pub fn SimulatedHost.open_count(self) -> Size { @open_channels.size }

pub SimulatedHost is Host {
  fn sleep(edit self, task: TaskId, until: Until) fails Errno {
    @begin_call()
    if @sleeps.has(task) { panic("a task that's asleep can't go to sleep") }
    @sleeps[task] = Sleep { until, since: @clock }
    match until {
      :woken => {}
      :elapsed(time) => _ = @deadlines.add((@clock + time.micros(), task))
      :readable(channel) => @stand_in_line(task, @number_of(channel), :readers)
      :writable(channel) => @stand_in_line(task, @number_of(channel), :writers)
    }
  }

  fn wake(edit self, task: TaskId) {
    @call_count += 1
    @interrupt(task)
  }

  fn open(edit self, number: u32) -> Channel fails Errno {
    @begin_call()
    if not @has_channel(number) { fail host.no_such_channel }
    channel = @next_channel
    if channel == 0xffff_ffff { fail host.too_many_channels }
    @next_channel += 1
    @open_channels[channel] = number
    channel
  }

  fn send(edit self, channel: Channel, bytes: [u8]) -> Size fails Errno {
    @begin_call()
    edit pipe = @pipe_of(channel)
    if pipe.is_hung_up { fail host.hung_up }
    count = min(bytes.size, pipe.capacity - pipe.bytes.size)
    if count == 0 { fail host.would_block }
    for byte in bytes[..count] { pipe.bytes.push_back(byte) }
    @end_turn()
    @wake_first(@number_of(channel), :readers)
    count
  }

  fn receive(edit self, channel: Channel, edit buffer: [u8]) -> Size fails Errno {
    @begin_call()
    edit pipe = @pipe_of(channel)
    if pipe.bytes.is_empty() and not pipe.is_hung_up { fail host.would_block }
    var count: Size = 0
    while count < buffer.size and pipe.bytes.pop_front() is some(byte) {
      buffer[count] = byte
      count += 1
    }

    @end_turn()
    @wake_first(@number_of(channel), :writers)
    count
  }

  fn close(edit self, channel: Channel) {
    @call_count += 1
    _ = @open_channels.swap_remove(channel)
  }
}

fn SimulatedHost.begin_call(edit self) fails Errno {
  @call_count += 1
  errno = @next_error.take() else return
  if errno != host.would_block { @end_turn() }
  fail errno
}

// A task that goes back to sleep during its turn has moved nothing, so it keeps its place.
fn SimulatedHost.stand_in_line(edit self, task: TaskId, number: u32, side: Side) {
  if @turn == task { @turn = none }
  if not (@spots.get(task) is some(spot) and spot.number == number and spot.side == side) {
    @leave_line(task)
    @spots[task] = Spot { number, side, place: @pipe(number).join(side, task) }
  }

  @wake_first(number, side)
}

fn SimulatedHost.leave_line(edit self, task: TaskId) {
  spot = @spots.swap_remove(task) else return
  @pipe(spot.number).leave(spot.side, spot.place)
  @wake_first(spot.number, spot.side)
}

// Wakes the first task in a line, if it can go on and hasn't been woken already.
fn SimulatedHost.wake_first(edit self, number: u32, side: Side) {
  task = @pipe(number).next_to_serve(side) else return
  if @sleeps.swap_remove(task) is some(sleep) { @woken.push_back((task, sleep)) }
}

fn SimulatedHost.number_of(self, channel: Channel) -> u32 {
  @open_channels.get(channel) else panic("the channel isn't open")
}

fn SimulatedHost.pipe(self, number: u32) -> edit Pipe {
  @pipes.get(number) else panic("a channel is never removed")
}

fn SimulatedHost.pipe_of(self, channel: Channel) -> edit Pipe { @pipe(@number_of(channel)) }

fn Pipe.join(edit self, side: Side, task: TaskId) -> Place {
  @blocked.push(edit @lines[Int(side)], task, proof_only(u32(Int(side))))
}

fn Pipe.leave(edit self, side: Side, place: Place) {
  @blocked.remove(edit @lines[Int(side)], place, proof_only(u32(Int(side))))
}

// Returns the first task in a line, unless its transfer would block.
fn Pipe.next_to_serve(self, side: Side) -> TaskId? {
  first = try @lines[Int(side)].first
  can_move = if side is :readers { @bytes.size > 0 } else { @bytes.size < @capacity }
  if can_move or @is_hung_up { @blocked.item(first) } else { none }
}

// A time that's too long for a Duration becomes the longest one, which outlasts any timeout.
fn to_duration(time: Micros) -> Duration { Int(min(time, Int.max_value())) * 1us }
