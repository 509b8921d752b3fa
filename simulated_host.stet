// A host kernel in memory, with a clock that only moves when it's told to.
//
// Tasks that are blocked on one channel take turns, as simulation/turns.stet says.

pub module

part simulation/turns

import ./core/queues { Place, Pool, Queue }
import ./host { Channel, Errno, Host, TaskId, Until }
import ./simulation/pipes { Pipe }
import ./simulation/sleeps { Sleeps }

// A sleep that has ended, and how long it lasted.
pub data Wakeup { task: TaskId, slept: Duration }

// Every descriptor that's opened on a channel can both send and receive.
type SharedPipe { pipe: Pipe, lines: Lines = Lines {} }

pub type SimulatedHost {
  pub readonly now: Duration = 0s,
  pub readonly call_count: Int = 0,  // How many of the host's operations have been called.
  sleeps: Sleeps = Sleeps.new(),
  channels: Map<u32, SharedPipe> = Map(),
  turns: Turns = Turns {},
  open_channels: Map<Channel, u32> = Map(),
  next_channel: Channel = 1,
  next_error: Errno? = none,
}

pub fn SimulatedHost.new() -> SimulatedHost { SimulatedHost {} }

// Returns the task that has been ready to resume for longest. Resume it before you use the host
// again, or it may lose its place on a channel: a `send` or a `receive` doesn't say whose it is, so
// the next one is taken to be this task's. If it gets `bad_address` and at once blocks again, it
// may keep its place.
pub fn SimulatedHost.next_wakeup(edit self) -> Wakeup? {
  @end_resume()
  (task, sleep) = try @sleeps.take_woken()
  if sleep.until is :readable(_) | :writable(_) { @update_turns(:resumed(task)) }
  Wakeup { task, slept: @sleeps.length_of(sleep) }
}

// The host can't see a resumed call end without using it, as on a bad address. So Simulator tells
// it at once, and otherwise it finds out at the next `next_wakeup`.
internal fn SimulatedHost.end_resume(edit self) { @update_turns(:resume_ended) }

// Returns how far the clock has to advance for a timed sleep to end.
pub fn SimulatedHost.time_to_next_deadline(self) -> Duration? { @sleeps.time_to_next_deadline() }

pub fn SimulatedHost.advance(edit self, time: Duration) {
  require time >= 0s

  @now += time
  @sleeps.advance_clock(time)
  while @sleeps.first_overdue() is some(task) { @interrupt(task) }
}

// Ends a task's sleep, whatever it's waiting for. If that's a channel, it loses its place.
pub fn SimulatedHost.interrupt(edit self, task: TaskId) {
  sleep = @sleeps.cancel(task) else return
  if sleep.until is :readable(_) | :writable(_) { @update_turns(:interrupted(task)) }
  @sleeps.add_woken(task, sleep)
}

// Makes the next `sleep`, `open`, `send` or `receive` fail.
pub fn SimulatedHost.fail_next(edit self, errno: Errno) { @next_error = errno }

// Adds a channel that can be opened by its number, and that holds up to `capacity` bytes.
pub fn SimulatedHost.add_channel(edit self, number: u32, capacity: Size) {
  require capacity > 0 and not @has_channel(number)

  @channels[number] = SharedPipe { pipe: Pipe(capacity) }
}

pub fn SimulatedHost.has_channel(self, number: u32) -> Bool { @channels.has(number) }

// Makes a channel refuse any more bytes. Those that it holds can still be read.
pub fn SimulatedHost.hang_up(edit self, number: u32) {
  require @has_channel(number)

  @channel(number).pipe.hang_up()
  @update_turns(:hung_up(number))
}

pub fn SimulatedHost.open_count(self) -> Size { @open_channels.size }

pub SimulatedHost is Host {
  fn sleep(edit self, task: TaskId, until: Until) fails Errno {
    @begin_call()
    @sleeps.begin(task, until)
    match until {
      :woken | :elapsed(_) => {}
      :readable(channel) => @update_turns(:blocked(task, @line_of(channel, :readers)))
      :writable(channel) => @update_turns(:blocked(task, @line_of(channel, :writers)))
    }
  }

  fn wake(edit self, task: TaskId) {
    @call_count += 1
    @interrupt(task)
  }

  fn open(edit self, number: u32) -> Channel fails Errno {
    @begin_call()
    if not @has_channel(number) { fail host.no_such_channel }
    channel = @next_channel
    if channel == 0xffff_ffff { fail host.too_many_channels }
    @next_channel += 1
    @open_channels[channel] = number
    channel
  }

  fn send(edit self, channel: Channel, bytes: [u8]) -> Size fails Errno {
    @begin_call()
    number = @number_of(channel)
    count = @channel(number).pipe.send(bytes)
    @update_turns(:sent(number))
    count
  }

  fn receive(edit self, channel: Channel, edit buffer: [u8]) -> Size fails Errno {
    @begin_call()
    number = @number_of(channel)
    count = @channel(number).pipe.receive(edit buffer)
    @update_turns(:received(number))
    count
  }

  fn close(edit self, channel: Channel) {
    @call_count += 1
    _ = @open_channels.swap_remove(channel)
  }
}

// Counts an operation that can fail, and fails it if `fail_next` asked for that.
fn SimulatedHost.begin_call(edit self) fails Errno {
  @call_count += 1
  errno = @next_error.take() else return
  @update_turns(:failed(errno))
  fail errno
}

fn SimulatedHost.number_of(self, channel: Channel) -> u32 {
  @open_channels.get(channel) else panic("the channel isn't open")
}

fn SimulatedHost.line_of(self, channel: Channel, side: Side) -> Line {
  Line { number: @number_of(channel), side }
}

fn SimulatedHost.channel(self, number: u32) -> edit SharedPipe {
  @channels.get(number) else panic("a channel is never removed")
}
