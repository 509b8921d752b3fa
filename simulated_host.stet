// A host kernel in memory, with a clock that only moves when it's told to.
//
// A channel's blocked readers stand in one line, and its writers in another. Only the first in a
// line is woken. It stays there until its turn is over, and the next is woken if it can go on too.

pub module

import ./core/queues { Place, Pool, Queue }
import ./host { Channel, Errno, Host, TaskId, Until }
import ./simulation/pipes { Pipe }
import ./simulation/sleeps { Sleeps }

// A sleep that has ended, and how long it lasted.
pub data Wakeup { task: TaskId, slept: Duration }

// Every descriptor that's opened on a channel can both send and receive.
type SharedPipe {
  pipe: Pipe,
  blocked: Pool<TaskId> = Pool.new(),
  lines: [Queue; 2] = [Queue.new(); 2],  // One for each Side.
}

type Side = readers | writers

// Where a task stands, on the channel with that number.
type Spot { number: u32, side: Side, place: Place }

pub type SimulatedHost {
  pub readonly now: Duration = 0s,
  pub readonly call_count: Int = 0,  // How many of the host's operations have been called.
  sleeps: Sleeps = Sleeps.new(),
  channels: Map<u32, SharedPipe> = Map(),
  spots: Map<TaskId, Spot> = Map(),
  turn: TaskId? = none,  // The task that's being resumed, if it slept on a channel.
  open_channels: Map<Channel, u32> = Map(),
  next_channel: Channel = 1,
  next_error: Errno? = none,
}

pub fn SimulatedHost.new() -> SimulatedHost { SimulatedHost {} }

// Returns the task that has been ready to resume for longest. Resume it before you use the host
// again, or it may lose its place on a channel: a `send` or a `receive` doesn't say whose it is, so
// the next one is taken to be this task's.
pub fn SimulatedHost.next_wakeup(edit self) -> Wakeup? {
  @end_turn()
  (task, sleep) = try @sleeps.take_woken()
  if sleep.until is :readable(_) | :writable(_) { @turn = task }
  Wakeup { task, slept: @sleeps.length_of(sleep) }
}

// The task that was being resumed has moved bytes, or its call is over, so it gives up its place.
internal fn SimulatedHost.end_turn(edit self) {
  if @turn.take() is some(task) { @leave_line(task) }
}

// Returns how far the clock has to advance for a timed sleep to end.
pub fn SimulatedHost.time_to_next_deadline(self) -> Duration? { @sleeps.time_to_next_deadline() }

pub fn SimulatedHost.advance(edit self, time: Duration) {
  require time >= 0s

  @now += time
  @sleeps.advance_clock(time)
  while @sleeps.first_overdue() is some(task) { @interrupt(task) }
}

// Ends a task's sleep, whatever it's waiting for. If that's a channel, it loses its place.
pub fn SimulatedHost.interrupt(edit self, task: TaskId) {
  sleep = @sleeps.cancel(task) else return
  if sleep.until is :readable(_) | :writable(_) { @leave_line(task) }
  @sleeps.add_woken(task, sleep)
}

// Makes the next `sleep`, `open`, `send` or `receive` fail.
pub fn SimulatedHost.fail_next(edit self, errno: Errno) { @next_error = errno }

// Adds a channel that can be opened by its number, and that holds up to `capacity` bytes.
pub fn SimulatedHost.add_channel(edit self, number: u32, capacity: Size) {
  require capacity > 0 and not @has_channel(number)

  @channels[number] = SharedPipe { pipe: Pipe(capacity) }
}

pub fn SimulatedHost.has_channel(self, number: u32) -> Bool { @channels.has(number) }

// Makes a channel refuse any more bytes. Those that it holds can still be read.
pub fn SimulatedHost.hang_up(edit self, number: u32) {
  require @has_channel(number)

  @channel(number).pipe.hang_up()
  @wake_first(number, :readers)
  @wake_first(number, :writers)
}

pub fn SimulatedHost.open_count(self) -> Size { @open_channels.size }

pub SimulatedHost is Host {
  fn sleep(edit self, task: TaskId, until: Until) fails Errno {
    @begin_call()
    @sleeps.begin(task, until)
    match until {
      :woken | :elapsed(_) => {}
      :readable(channel) => @stand_in_line(task, @number_of(channel), :readers)
      :writable(channel) => @stand_in_line(task, @number_of(channel), :writers)
    }
  }

  fn wake(edit self, task: TaskId) {
    @call_count += 1
    @interrupt(task)
  }

  fn open(edit self, number: u32) -> Channel fails Errno {
    @begin_call()
    if not @has_channel(number) { fail host.no_such_channel }
    channel = @next_channel
    if channel == 0xffff_ffff { fail host.too_many_channels }
    @next_channel += 1
    @open_channels[channel] = number
    channel
  }

  fn send(edit self, channel: Channel, bytes: [u8]) -> Size fails Errno {
    @begin_call()
    number = @number_of(channel)
    count = @channel(number).pipe.send(bytes)
    @end_turn()
    @wake_first(number, :readers)
    count
  }

  fn receive(edit self, channel: Channel, edit buffer: [u8]) -> Size fails Errno {
    @begin_call()
    number = @number_of(channel)
    count = @channel(number).pipe.receive(edit buffer)
    @end_turn()
    @wake_first(number, :writers)
    count
  }

  fn close(edit self, channel: Channel) {
    @call_count += 1
    _ = @open_channels.swap_remove(channel)
  }
}

fn SimulatedHost.begin_call(edit self) fails Errno {
  @call_count += 1
  errno = @next_error.take() else return
  if errno != host.would_block { @end_turn() }
  fail errno
}

// A task that goes back to sleep during its turn has moved nothing, so it keeps its place.
fn SimulatedHost.stand_in_line(edit self, task: TaskId, number: u32, side: Side) {
  if @turn == task { @turn = none }
  if not (@spots.get(task) is some(spot) and spot.number == number and spot.side == side) {
    @leave_line(task)
    @spots[task] = Spot { number, side, place: @channel(number).join(side, task) }
  }

  @wake_first(number, side)
}

fn SimulatedHost.leave_line(edit self, task: TaskId) {
  spot = @spots.swap_remove(task) else return
  @channel(spot.number).leave(spot.side, spot.place)
  @wake_first(spot.number, spot.side)
}

// Wakes the first task in a line, if it can go on and hasn't been woken already.
fn SimulatedHost.wake_first(edit self, number: u32, side: Side) {
  task = @channel(number).next_to_serve(side) else return
  @sleeps.wake_for_channel(task)
}

fn SimulatedHost.number_of(self, channel: Channel) -> u32 {
  @open_channels.get(channel) else panic("the channel isn't open")
}

fn SimulatedHost.channel(self, number: u32) -> edit SharedPipe {
  @channels.get(number) else panic("a channel is never removed")
}

fn SharedPipe.join(edit self, side: Side, task: TaskId) -> Place {
  @blocked.push(edit @lines[Int(side)], task, proof_only(u32(Int(side))))
}

fn SharedPipe.leave(edit self, side: Side, place: Place) {
  @blocked.remove(edit @lines[Int(side)], place, proof_only(u32(Int(side))))
}

// Returns the first task in a line, unless its transfer would block.
fn SharedPipe.next_to_serve(self, side: Side) -> TaskId? {
  first = try @lines[Int(side)].first
  can_go_on = if side is :readers { @pipe.is_readable() } else { @pipe.is_writable() }
  if can_go_on { @blocked.item(first) } else { none }
}
