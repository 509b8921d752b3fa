// An old print spooler, with its trace. Two workers each wait for a job and the printer together.
// The clerk posts three jobs at once, and waits for the workers. Each exits when it has been idle
// for a while, and its code is the number of jobs that it printed.

import ../guest { Handle }
import ../host { TaskId }
import ../packets
import ../simulator { Simulator }

const printer_channel = 7
const job_size = 7
const jobs = ["PAYROLL", "INVOICE", "LETTERS"]

fn create(edit sim: Simulator, task: TaskId, packet: [u8]) -> Handle {
  :done(reply) = sim.call(task, packet) else panic("making a handle never blocks")
  reply.handle() else panic("the handle was refused")
}

fn print_job(printer: Handle, number: Int) -> List<u8> {
  packets.write_stream(printer, address: u32(number * job_size), size: job_size)
}

fn main() {
  var sim = Simulator { memory: jobs.join("").into_bytes() }
  sim.host.add_channel(printer_channel, capacity: 64)
  sim.layer.set_tracing(true)

  clerk = sim.layer.start_task()
  jobs_posted = create(edit sim, clerk, packets.create_semaphore(0, limit: 10))
  printer_lock = create(edit sim, clerk, packets.create_lock(is_held: true))
  printer = create(edit sim, clerk, packets.open_stream(printer_channel, :write_only))
  wait_for_job = packets.wait_all([jobs_posted, printer_lock], timeout_ms: 500)
  var workers = List<Handle>()
  for _ in 0..2 {
    worker = sim.layer.start_task()
    workers.push(create(edit sim, clerk, packets.open_task(worker)))
    _ = sim.call(worker, wait_for_job)
  }

  // Nobody takes a job until the printer is free too.
  _ = sim.call(clerk, packets.post_semaphore(jobs_posted, u32(jobs.size)))
  _ = sim.call(clerk, packets.release_lock(printer_lock))
  _ = sim.call(clerk, packets.wait_all(workers))

  var printed_by = List<TaskId>()
  while sim.wait_for_reply() is some((task, reply)) and task != clerk {
    if reply.status is :ok {
      _ = sim.call(task, print_job(printer, printed_by.size))
      printed_by.push(task)

      // Any job that's left goes to the other worker with the printer, so this one sleeps again.
      _ = sim.call(task, packets.release_lock(printer_lock))
      _ = sim.call(task, wait_for_job)
    } else {
      _ = sim.call(task, packets.exit_with(u32(printed_by.count(worker => worker == task))))
    }
  }

  for worker in workers { _ = sim.call(clerk, packets.exit_code(worker)) }

  // The printer is unplugged. The clerk hears of it in the guest's terms, and not the host's.
  sim.host.hang_up(printer_channel)
  _ = sim.call(clerk, print_job(printer, 0))

  for translation in sim.layer.take_trace() { Console.print("{translation}") }
}
