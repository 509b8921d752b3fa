// The simulated host's clock, the tasks that are asleep, and those that are ready to resume.

import sorted { SortedSet }
import ../host { TaskId, Until }

// A reading of the clock. A Duration wouldn't do, since its sums stop growing at its limit.
type Micros = i128

pub type Sleep { pub readonly until: Until, since: Micros }

pub type Sleeps {
  clock: Micros = 0,
  asleep: Map<TaskId, Sleep> = Map(),
  deadlines: SortedSet<(Micros, TaskId)> = SortedSet.new(),
  woken: Deque<(TaskId, Sleep)> = Deque(),
}

pub fn Sleeps.new() -> Sleeps { Sleeps {} }

// Without `inline`, each wait that blocks would take longer.
pub inline fn Sleeps.begin(edit self, task: TaskId, until: Until) {
  if @asleep.has(task) { panic("a task that's asleep can't go to sleep") }
  @asleep[task] = Sleep { until, since: @clock }
  if until is :elapsed(time) { _ = @deadlines.add((@clock + time.micros(), task)) }
}

// Ends a sleep of any kind, or returns none if the task isn't asleep. Pass it on to `add_woken`.
pub fn Sleeps.cancel(edit self, task: TaskId) -> Sleep? {
  sleep = try @asleep.swap_remove(task)
  if sleep.until is :elapsed(time) { _ = @deadlines.remove((sleep.since + time.micros(), task)) }
  sleep
}

pub fn Sleeps.add_woken(edit self, task: TaskId, sleep: Sleep) { @woken.push_back((task, sleep)) }

// Ends a sleep on a channel, unless the task has been woken already.
pub fn Sleeps.wake_for_channel(edit self, task: TaskId) {
  if @asleep.swap_remove(task) is some(sleep) { @add_woken(task, sleep) }
}

pub fn Sleeps.take_woken(edit self) -> (TaskId, Sleep)? { @woken.pop_front() }

pub fn Sleeps.length_of(self, sleep: Sleep) -> Duration { to_duration(@clock - sleep.since) }

pub fn Sleeps.advance_clock(edit self, time: Duration) { @clock += time.micros() }

// Returns the task with the earliest deadline, if the clock has reached it.
pub fn Sleeps.first_overdue(self) -> TaskId? {
  (deadline, task) = try @deadlines.first()
  if deadline <= @clock { task } else { none }
}

pub fn Sleeps.time_to_next_deadline(self) -> Duration? {
  to_duration((try @deadlines.first()).0 - @clock)
}

// A time that's too long for a Duration becomes the longest one, which outlasts any timeout.
fn to_duration(time: Micros) -> Duration { Int(min(time, Int.max_value())) * 1us }
