// A layer that's already joined to a simulated host, for running guest tasks in a test or a demo.

pub module

import ./guest { Outcome, Reply }
import ./host { Host, TaskId }
import ./personality { Layer, Misuse }
import ./simulated_host { SimulatedHost }

pub data Simulator {
  layer: Layer = Layer.new(),
  host: SimulatedHost = SimulatedHost.new(),
  memory: List<u8> = [],
}

pub fn Simulator.call(edit self, task: TaskId, packet: [u8]) -> Outcome fails Misuse {
  with Host = edit @host { @layer.call(task, packet, edit @memory) }
}

pub fn Simulator.end_task(edit self, task: TaskId) fails Misuse {
  with Host = edit @host { @layer.end_task(task) }
}

// Resumes woken tasks until one's call finishes, and returns its reply. Returns none if no call can
// finish without time passing.
pub fn Simulator.next_reply(edit self) -> (TaskId, Reply)? fails Misuse {
  while @host.next_wakeup() is some(wakeup) {
    outcome = with Host = edit @host { @layer.resume(wakeup.task, wakeup.slept, edit @memory) }
    @host.end_resume()
    if outcome is :done(reply) { return (wakeup.task, reply) }
  }

  none
}

// Like `next_reply`, but lets time pass if it has to. Returns none if no blocked call will finish
// until some task makes another call.
pub fn Simulator.wait_for_reply(edit self) -> (TaskId, Reply)? fails Misuse {
  if @next_reply() is some(finished) { return finished }
  @host.advance(try @host.time_to_next_deadline())
  @next_reply()
}
