// Runs tasks that were written for one kernel, the guest, on a much simpler one, the host.
//
// Pass each packet that a task traps with to `Layer.call`. If the task blocks, pass it to
// `Layer.resume` when the host ends its sleep. simulator.stet does both for a simulated host.

pub module

import ./core/calls
import ./kernel { Kernel }
import ./core/recorder { Recorder }
import ./guest { Handle, Outcome }
import ./host { Host, TaskId }
import ./tracing { Cause, Translation }

// One guest process, whose tasks share its handles. Its task ids are only unique within it, so two
// layers can't share one provider of Host.
pub type Layer { kernel: Kernel, is_tracing: Bool = false, translations: List<Translation> = [] }
  // Whatever calls are made, no task is left asleep when it could go on.
  claim @kernel.is_sound()
  claim @kernel.has_separate_keys()
  claim every pub method { @kernel.keeps_sleepers_lists(old @kernel) }
  claim every pub method { @kernel.skips_nothing_ready(old @kernel) }
  claim every pub method except [call] { @kernel.keeps_handles(old @kernel) }
  claim every pub method except [call, end_task] { @kernel.keeps_states(old @kernel) }

// No number is ever both a task's id and a handle. These two may be one layer at different times.
pub proof fn ids_are_never_handles(one: Layer, other: Layer, number: u64) {
  claim one.kernel.find_task(TaskId(number)) is none
    or other.kernel.object_named(Handle(number)) is none
}

// A mistake by the program that runs the tasks. The guest's own mistakes get a Status instead.
pub type Misuse = no_such_task | task_is_blocked | task_is_running

pub Misuse is Shown {
  fn text(self) -> Text {
    match self {
      :no_such_task => "the task has ended, or was never started"
      :task_is_blocked => "a blocked task can't make a call"
      :task_is_running => "a task that isn't blocked can't be resumed"
    }
  }
}

pub fn Layer.new() -> Layer { Layer { kernel: Kernel.new() } }

pub fn Layer.start_task(edit self) -> TaskId {
  claim (old @kernel).find_task(result) is none and @kernel.find_task(result) is not none

  @kernel.start_task()
}

// Ends a task, even one that's blocked, and abandons its locks. If it's asleep, the host is told to
// wake it, and resuming it then returns `:ended`. Its handles report that it was `stopped`.
pub fn Layer.end_task(edit self, task: TaskId) fails Misuse uses Host {
  claim if (old @kernel).find_task(task) is some(slot) {
    succeeds
      and @kernel.only_releases_others(old @kernel, slot)
      and @kernel.has_marked_ended(old @kernel, slot, :stopped)
      and @kernel.gives_back_no_unit(old @kernel, slot)
  }

  claim never uses Host except [Kernel.end_task]
  claim Kernel.end_task.calls.size == Int(succeeds)

  slot = @kernel.find_task(task) else fail :no_such_task
  if not @is_tracing { return @kernel.end_task(slot, :stopped) }

  var recording = Recorder {}
  with Host = edit recording { @kernel.end_task(slot, :stopped) }
  @record(task, :end_task, recording, :ended)
}

// Carries out one of a task's calls. `memory` is the guest's, which only reads and writes use.
pub fn Layer.call(edit self, task: TaskId, packet: [u8], edit memory: [u8]) -> Outcome fails Misuse
    uses Host {
  spec before = old @kernel

  // A running task's packet is always answered as core/promises.stet says, traced or not.
  claim succeeds == (before.find_task(task) is some(slot) and before.is_running(slot))
  claim if fails { identical(@kernel, before) }
  claim if succeeds and before.find_task(task) is some(slot) and calls.decode(packet) returns call {
    @kernel.has_carried_out(before, slot, call, result)
      and @kernel.has_updated_handles(before, slot, call, result)
      and @kernel.has_updated_task_objects(before, slot, call)
  }

  claim if succeeds and calls.decode(packet) fails _ { @kernel.has_refused(before, result) }

  // The rules for using the host are claims on Kernel.call, since a claim here couldn't see past
  // the Recorder. These say that it's the only way to the host, and that its outcome is ours.
  claim never uses Host except [Kernel.call]
  claim Kernel.call.calls.size <= 1
  claim before Kernel.call(_, slot, passed, _) {
    (old @kernel).find_task(task) == slot and passed == packet
  }

  claim if succeeds { Kernel.call returned result }

  slot = @kernel.find_task(task) else fail :no_such_task
  if @kernel.is_blocked(slot) { fail :task_is_blocked }
  if not @is_tracing { return @kernel.call(slot, packet, edit memory) }

  var recording = Recorder {}
  outcome = with Host = edit recording { @kernel.call(slot, packet, edit memory) }
  @record(task, :call(packet), recording, outcome)
  outcome
}

// Goes on with a blocked task's call. Call it once each time that the host ends the task's sleep,
// with how long that sleep lasted. The task may block again.
pub fn Layer.resume(edit self, task: TaskId, slept: Duration, edit memory: [u8]) -> Outcome
    fails Misuse uses Host {
  require slept >= 0s
  spec before = old @kernel

  claim fails == (before.find_task(task) is some(slot) and before.is_running(slot))
  claim if succeeds and before.find_task(task) is some(slot) {
    @kernel.has_resumed(before, slot, slept, result)
  } else {
    identical(@kernel, before)
  }

  claim if before.find_task(task) is none { succeeds and result is :ended }

  claim never uses Host except [Kernel.resume]
  claim Kernel.resume.calls.size == Int(succeeds and before.find_task(task) is not none)
  claim every Kernel.resume(_, slot, time, _) returned outcome {
    before.find_task(task) == slot and time == slept and succeeds and result == outcome
  }

  slot = @kernel.find_task(task) else return :ended
  if not @kernel.is_blocked(slot) { fail :task_is_running }
  if not @is_tracing { return @kernel.resume(slot, slept, edit memory) }

  var recording = Recorder {}
  outcome = with Host = edit recording { @kernel.resume(slot, slept, edit memory) }
  @record(task, :resume(slept), recording, outcome)
  outcome
}

// Tracing is off at first. While it's on, the trace grows until it's taken.
pub fn Layer.set_tracing(edit self, is_on: Bool) { @is_tracing = is_on }

// Returns the translations that have been traced since it was last called, oldest first.
pub fn Layer.take_trace(edit self) -> List<Translation> { replace(edit @translations, []) }

fn Layer.record(
  edit self,
  task: TaskId,
  take cause: Cause,
  take recording: Recorder,
  outcome: Outcome,
) {
  @translations.push(Translation { task, cause, host_calls: recording.lines, outcome })
}
