// An old print spooler, with its trace. Two workers each wait for a job and the printer together.
// The clerk posts one job, so one worker prints it, and the other gives up.

import ../guest { Handle }
import ../host { TaskId }
import ../packets
import ../simulator { Simulator }

const printer_channel = 7
const job = "PAYROLL"

fn create(edit sim: Simulator, task: TaskId, packet: [u8]) -> Handle {
  :done(reply) = sim.call(task, packet) else panic("making a handle never blocks")
  reply.handle() else panic("the handle was refused")
}

fn main() {
  var sim = Simulator { memory: copy job.bytes }
  sim.host.add_channel(printer_channel, capacity: 64)
  sim.layer.set_tracing(true)

  clerk = sim.layer.start_task()
  job_posted = create(edit sim, clerk, packets.create_event(:automatic))
  printer_lock = create(edit sim, clerk, packets.create_lock(is_held: true))
  printer = create(edit sim, clerk, packets.open_stream(printer_channel, :write_only))
  for _ in 0..2 {
    worker = sim.layer.start_task()
    _ = sim.call(worker, packets.wait_all([job_posted, printer_lock], timeout_ms: 500))
  }

  // Nobody takes the job until the printer is free too.
  _ = sim.call(clerk, packets.set_event(job_posted))
  _ = sim.call(clerk, packets.release_lock(printer_lock))

  while sim.wait_for_reply() is some((worker, reply)) {
    if reply.status is :ok {
      _ = sim.call(worker, packets.write_stream(printer, address: 0, size: u32(job.size)))
      _ = sim.call(worker, packets.release_lock(printer_lock))
    }

    _ = sim.call(worker, packets.exit())
  }

  // The printer is unplugged. The clerk hears of it in the guest's terms, and not the host's.
  sim.host.hang_up(printer_channel)
  _ = sim.call(clerk, packets.write_stream(printer, address: 0, size: u32(job.size)))

  for translation in sim.layer.take_trace() { Console.print("{translation}") }
}
