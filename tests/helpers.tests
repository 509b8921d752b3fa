import ../guest { Handle, Outcome, Reply, Status }
import ../host { TaskId }
import ../simulator { Simulator }

pub fn ok(value: u64 = 0) -> Outcome { :done(Reply { value }) }

pub fn reply(status: Status, value: u64 = 0) -> Outcome { :done(Reply { status, value }) }

pub fn start_tasks<count>(edit sim: Simulator) -> [TaskId; count] {
  var tasks = [TaskId(0); count]
  for edit task in tasks { task = sim.layer.start_task() }
  tasks
}

// Makes a call that should reply with a handle.
pub fn make(edit sim: Simulator, task: TaskId, packet: [u8]) -> Handle {
  :done(answer) = sim.call(task, packet) else panic("the call has no reply")
  answer.handle() else panic("the call failed")
}

// Returns the replies to all the blocked calls that can finish now, in the order that they woke.
pub fn replies(edit sim: Simulator) -> List<(TaskId, Outcome)> {
  var finished = List<(TaskId, Outcome)>()
  while sim.next_reply() is some((task, answer)) { finished.push((task, :done(answer))) }
  finished
}
