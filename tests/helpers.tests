import ../guest { Handle, Outcome, Reply, Status }
import ../host { TaskId }
import ../packets { open_stream }
import ../simulator { Simulator }

pub fn ok(value: u64 = 0) -> Outcome { :done(Reply { value }) }

pub fn reply(status: Status, value: u64 = 0) -> Outcome { :done(Reply { status, value }) }

pub fn start_tasks<count>(edit sim: Simulator) -> [TaskId; count] {
  var tasks = [TaskId(0); count]
  for edit task in tasks { task = sim.layer.start_task() }
  tasks
}

// Makes a call that should reply with a handle.
pub fn make(edit sim: Simulator, task: TaskId, packet: [u8]) -> Handle {
  :done(answer) = sim.call(task, packet) else panic("the call has no reply")
  answer.handle() else panic("the call failed")
}

// Adds channel 7. Returns a new task, and a stream that it has opened to read and write the
// channel.
pub fn open_channel(edit sim: Simulator, capacity: Size) -> (TaskId, Handle) {
  sim.host.add_channel(7, capacity)
  task = sim.layer.start_task()
  (task, make(edit sim, task, open_stream(7, :read_write)))
}

// Starts a task, and has it make a call that should block.
pub fn block(edit sim: Simulator, packet: [u8]) -> TaskId {
  task = sim.layer.start_task()
  expect sim.call(task, packet) == :blocked
  task
}

pub fn block_many(edit sim: Simulator, count: Size, packet: [u8]) -> List<TaskId> {
  List.filled_by(count, _ => block(edit sim, packet))
}

// Returns the replies to all the blocked calls that can finish now, in the order that they woke.
pub fn replies(edit sim: Simulator) -> List<(TaskId, Outcome)> {
  var finished = List<(TaskId, Outcome)>()
  while sim.next_reply() is some((task, answer)) { finished.push((task, :done(answer))) }
  finished
}
