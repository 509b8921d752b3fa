// Runs tasks that were written for one kernel, the guest, on a much simpler one, the host.
//
// Pass each packet that a task traps with to `Layer.call`. If the task blocks, pass it to
// `Layer.resume` when the host ends its sleep. simulator.stet does both for a simulated host.

pub module

import ./core/calls
import ./core/kernel { Kernel }
import ./guest { Outcome, Reply }
import ./host { Host, TaskId }

// One guest process, whose tasks share its handles.
pub type Layer { kernel: Kernel }

// A mistake by the program that runs the tasks. The guest's own mistakes get a Status instead.
pub type Misuse = no_such_task | task_is_blocked | task_is_running

pub Misuse is Shown {
  fn text(self) -> Text {
    match self {
      :no_such_task => "the task has ended, or was never started"
      :task_is_blocked => "a blocked task can't make a call"
      :task_is_running => "a task that isn't blocked can't be resumed"
    }
  }
}

pub fn Layer.new() -> Layer { Layer { kernel: Kernel.new() } }

pub fn Layer.start_task(edit self) -> TaskId { @kernel.start_task() }

// Ends a task, even one that's blocked, and abandons its locks. If it's asleep, the host is told to
// wake it, and resuming it then returns `:ended`.
pub fn Layer.end_task(edit self, task: TaskId) fails Misuse uses Host {
  @kernel.end_task(@kernel.find_task(task) else fail :no_such_task)
}

// Carries out one of a task's calls. `memory` is the guest's, which only reads and writes use.
pub fn Layer.call(edit self, task: TaskId, packet: [u8], edit memory: [u8]) -> Outcome fails Misuse
    uses Host {
  slot = @kernel.find_task(task) else fail :no_such_task
  if @kernel.is_blocked(slot) { fail :task_is_blocked }
  @kernel.execute(slot, calls.decode(packet), edit memory) catch status { :done(Reply { status }) }
}

// Goes on with a blocked task's call. Call it once each time that the host ends the task's sleep,
// with how long that sleep lasted. The task may block again.
pub fn Layer.resume(edit self, task: TaskId, slept: Duration, edit memory: [u8]) -> Outcome
    fails Misuse uses Host {
  require slept >= 0s

  slot = @kernel.find_task(task) else return :ended
  if not @kernel.is_blocked(slot) { fail :task_is_running }
  @kernel.resume(slot, slept, edit memory) catch status { :done(Reply { status }) }
}
