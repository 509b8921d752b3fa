test "timed sleeps end in the order of their deadlines" with Host = SimulatedHost() {
  Host.sleep(1, :elapsed(30ms))
  Host.sleep(2, :elapsed(10ms))
  Host.sleep(3, :woken)
  Host.advance(9ms)
  expect Host.next_wakeup() is none and Host.time_to_next_deadline() == 1ms

  Host.advance(21ms)
  expect Host.next_wakeup() == Wakeup { task: 2, slept: 30ms }
  expect Host.next_wakeup() == Wakeup { task: 1, slept: 30ms }
  expect Host.next_wakeup() is none and Host.time_to_next_deadline() is none
}

test "a wake ends a sleep once, and cancels its deadline" with Host = SimulatedHost() {
  Host.sleep(1, :elapsed(30ms))
  Host.wake(1)
  Host.wake(1)
  expect Host.next_wakeup() == Wakeup { task: 1, slept: 0ms }
  expect Host.next_wakeup() is none and Host.time_to_next_deadline() is none
  expect Host.call_count == 3
}

test "a channel carries what fits, in order, until it's hung up" with Host = SimulatedHost() {
  var buffer = [u8(0); 2]
  expect Host.open(7) fails Errno(_)
  Host.add_channel(7, capacity: 3)
  channel = Host.open(7)
  expect Host.send(channel, "abcd") == 3

  Host.sleep(1, :writable(channel))
  expect Host.receive(channel, edit buffer) == 2 and buffer == ['a', 'b']
  expect Host.next_wakeup()?.task == TaskId(1)

  Host.hang_up(7)
  expect Host.receive(channel, edit buffer) == 1 and buffer[0] == 'c'
  expect Host.receive(channel, edit buffer) == 0
  Host.close(channel)
  expect Host.open_count() == 0
}

test "a sleep on a channel lasts just until it's ready" with Host = SimulatedHost() {
  Host.add_channel(7, capacity: 2)
  channel = Host.open(7)
  count = each(0..=2)
  if count > 0 { _ = Host.send(channel, "ab".bytes[..count]) }
  is_hung_up = each(false, true)
  if is_hung_up { Host.hang_up(7) }

  Host.sleep(1, :readable(channel))
  expect (Host.next_wakeup() is not none) == (count > 0 or is_hung_up)
  Host.sleep(2, :writable(channel))
  expect (Host.next_wakeup() is not none) == (count < 2 or is_hung_up)
}

test "a timed sleep lasts just its time, whatever the clock says" (
  past: List<Duration>,
  any_time: Duration,
) with Host = SimulatedHost() {
  for time in past { Host.advance(time.abs()) }
  time = max(any_time.abs(), 1us)
  Host.sleep(1, :elapsed(time))
  Host.advance(time - 1us)
  expect Host.next_wakeup() is none and Host.time_to_next_deadline() == 1us
  Host.advance(1us)
  expect Host.next_wakeup() == Wakeup { task: 1, slept: time }
}

test "a scheduler that takes every wakeup before it resumes any gets them all, oldest first"
    with Host = SimulatedHost() {
  Host.add_channel(7, capacity: 2)
  channel = Host.open(7)
  for task in [TaskId(3), 1] { Host.sleep(task, :readable(channel)) }
  if each(true, false) { _ = Host.send(channel, "a") } else { Host.hang_up(7) }
  Host.sleep(2, :readable(channel))
  for task in [TaskId(3), 1, 2] { expect Host.next_wakeup()?.task == task }
  expect Host.next_wakeup() is none
}

test "a resumed task keeps its place if it would block, but not if its call fails"
    with Host = SimulatedHost() {
  var buffer = [u8(0)]
  Host.add_channel(7, capacity: 2)
  channel = Host.open(7)
  for task in [TaskId(1), 2] { Host.sleep(task, :readable(channel)) }
  _ = Host.send(channel, "a")
  expect Host.next_wakeup()?.task == TaskId(1)

  (errno, next) = each((host.would_block, TaskId(1)), (host.io_error, TaskId(2)))
  Host.fail_next(errno)
  expect Host.receive(channel, edit buffer) fails Errno(_)
  Host.sleep(1, :readable(channel))
  expect Host.next_wakeup()?.task == next
}
