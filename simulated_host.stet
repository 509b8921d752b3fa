// A host kernel in memory, with a clock that only moves when it's told to.

pub module

import sorted { SortedSet }
import ./host { Channel, Errno, Host, TaskId, Until }

// A sleep that has ended, and how long it lasted.
pub data Wakeup { task: TaskId, slept: Duration }

// A reading of the clock. A Duration wouldn't do, since its sums stop growing at its limit.
type Micros = i128

type Sleep { until: Until, since: Micros }

// The bytes in a channel. Every descriptor that's opened on it can both send and receive.
type Pipe {
  capacity: Size,
  bytes: Deque<u8> = Deque(),
  is_hung_up: Bool = false,
  watchers: Set<TaskId> = Set(),
}

pub type SimulatedHost {
  pub readonly now: Duration = 0s,
  pub readonly call_count: Int = 0,  // How many of the host's operations have been called.
  clock: Micros = 0,                 // The same as `now`, but with no limit.
  sleeps: Map<TaskId, Sleep> = Map(),
  deadlines: SortedSet<(Micros, TaskId)> = SortedSet.new(),
  woken: Deque<(TaskId, Sleep)> = Deque(),
  pipes: Map<u32, Pipe> = Map(),
  open_channels: Map<Channel, u32> = Map(),
  next_channel: Channel = 1,
  next_error: Errno? = none,
}

pub fn SimulatedHost.new() -> SimulatedHost { SimulatedHost {} }

// Returns the task that has been ready to resume for longest.
pub fn SimulatedHost.next_wakeup(edit self) -> Wakeup? {
  (task, sleep) = try @woken.pop_front()
  Wakeup { task, slept: to_duration(@clock - sleep.since) }
}

// Returns how far the clock has to advance for a timed sleep to end.
pub fn SimulatedHost.time_to_next_deadline(self) -> Duration? {
  to_duration((try @deadlines.first()).0 - @clock)
}

pub fn SimulatedHost.advance(edit self, time: Duration) {
  require time >= 0s

  @now += time
  @clock += time.micros()
  while @deadlines.first() is some((deadline, task)) and deadline <= @clock { @interrupt(task) }
}

// Ends a task's sleep, whatever it's waiting for.
pub fn SimulatedHost.interrupt(edit self, task: TaskId) {
  sleep = @sleeps.swap_remove(task) else return
  match sleep.until {
    :woken => {}
    :elapsed(time) => _ = @deadlines.remove((sleep.since + time.micros(), task))
    :readable(channel) | :writable(channel) => _ = @pipe_of(channel).watchers.swap_remove(task)
  }

  @woken.push_back((task, sleep))
}

// Makes the next `sleep`, `open`, `send` or `receive` fail.
pub fn SimulatedHost.fail_next(edit self, errno: Errno) { @next_error = errno }

// Adds a channel that can be opened by its number, and that holds up to `capacity` bytes.
pub fn SimulatedHost.add_channel(edit self, number: u32, capacity: Size) {
  require capacity > 0 and not @has_channel(number)

  @pipes[number] = Pipe { capacity }
}

pub fn SimulatedHost.has_channel(self, number: u32) -> Bool { @pipes.has(number) }

// Makes a channel refuse any more bytes. Those that it holds can still be read.
pub fn SimulatedHost.hang_up(edit self, number: u32) {
  require @has_channel(number)

  @pipe(number).is_hung_up = true
  @wake_watchers(number)
}

pub fn SimulatedHost.open_count(self) -> Size { @open_channels.size }

pub SimulatedHost is Host {
  fn sleep(edit self, task: TaskId, until: Until) fails Errno {
    @begin_call()
    if @sleeps.has(task) { panic("a task that's asleep can't go to sleep") }
    @sleeps[task] = Sleep { until, since: @clock }
    match until {
      :woken => {}
      :elapsed(time) => _ = @deadlines.add((@clock + time.micros(), task))
      :readable(channel) | :writable(channel) => @pipe_of(channel).watchers.add(task)
    }

    if @is_ready(until) { @interrupt(task) }
  }

  fn wake(edit self, task: TaskId) {
    @call_count += 1
    @interrupt(task)
  }

  fn open(edit self, number: u32) -> Channel fails Errno {
    @begin_call()
    if not @has_channel(number) { fail host.no_such_channel }
    channel = @next_channel
    if channel == 0xffff_ffff { fail host.too_many_channels }
    @next_channel += 1
    @open_channels[channel] = number
    channel
  }

  fn send(edit self, channel: Channel, bytes: [u8]) -> Size fails Errno {
    @begin_call()
    edit pipe = @pipe_of(channel)
    if pipe.is_hung_up { fail host.hung_up }
    count = min(bytes.size, pipe.capacity - pipe.bytes.size)
    if count == 0 { fail host.would_block }
    for byte in bytes[..count] { pipe.bytes.push_back(byte) }
    @wake_watchers(@number_of(channel))
    count
  }

  fn receive(edit self, channel: Channel, edit buffer: [u8]) -> Size fails Errno {
    @begin_call()
    edit pipe = @pipe_of(channel)
    if pipe.bytes.is_empty() and not pipe.is_hung_up { fail host.would_block }
    var count: Size = 0
    while count < buffer.size and pipe.bytes.pop_front() is some(byte) {
      buffer[count] = byte
      count += 1
    }

    @wake_watchers(@number_of(channel))
    count
  }

  fn close(edit self, channel: Channel) {
    @call_count += 1
    @wake_watchers(@number_of(channel))
    _ = @open_channels.swap_remove(channel)
  }
}

fn SimulatedHost.begin_call(edit self) fails Errno {
  @call_count += 1
  if @next_error.take() is some(errno) { fail errno }
}

// Whether a sleep is for a channel on which the transfer wouldn't block.
fn SimulatedHost.is_ready(self, until: Until) -> Bool {
  :readable(channel) | :writable(channel) = until else return false
  pipe = @pipe_of(channel)
  pipe.is_hung_up
    or if until is :readable(_) { pipe.bytes.size > 0 } else { pipe.bytes.size < pipe.capacity }
}

// Any change to a channel wakes all who watch it, and those that still can't go on sleep again.
fn SimulatedHost.wake_watchers(edit self, number: u32) {
  for task in @pipe(number).watchers.keys() { @interrupt(task) }
}

fn SimulatedHost.number_of(self, channel: Channel) -> u32 {
  @open_channels.get(channel) else panic("the channel isn't open")
}

fn SimulatedHost.pipe(self, number: u32) -> edit Pipe {
  @pipes.get(number) else panic("a channel is never removed")
}

fn SimulatedHost.pipe_of(self, channel: Channel) -> edit Pipe { @pipe(@number_of(channel)) }

// A time that's too long for a Duration becomes the longest one, which outlasts any timeout.
fn to_duration(time: Micros) -> Duration { Int(min(time, Int.max_value())) * 1us }
