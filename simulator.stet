// A layer that's already joined to a simulated host, for running guest tasks in a test or a demo.

pub module

import ./guest { Outcome }
import ./host { Host, TaskId }
import ./personality { Layer, Misuse }
import ./simulated_host { SimulatedHost }

pub data Simulator { layer: Layer = Layer.new(), host: SimulatedHost = SimulatedHost.new() }

pub fn Simulator.call(edit self, task: TaskId, packet: [u8]) -> Outcome fails Misuse {
  with Host = edit @host { @layer.call(task, packet) }
}
