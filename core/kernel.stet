// The guest's kernel, rebuilt on the host's. Events, locks and their queues all live here, so the
// host is only needed to stop and start tasks.

part handles, locks, waits

import ../guest { Handle, Outcome, Reply, Status }
import ../host { Errno, Host, TaskId, Until }
import ./calls { Call, Mode, WaitCall }
import ./slots { Slots }
import ./states { ObjectId, State, TaskSlot }

pub type Kernel {
  tasks: Slots<Task> = Slots.new(),
  handles: Slots<ObjectId> = Slots.new(),

  // An ObjectId indexes both of these lists.
  states: List<State> = [],
  objects: List<Object> = [],
  vacant_objects: List<ObjectId> = [],
  waits_begun: Int = 0,
}

type Task { wait: Wait = Wait {} }

pub fn Kernel.new() -> Kernel { Kernel {} }

pub fn Kernel.start_task(edit self) -> TaskId { TaskId(@tasks.insert(Task {})) }

// Returns none if the task has ended, or was never started.
pub fn Kernel.find_task(self, id: TaskId) -> TaskSlot? {
  if @tasks.get(u64(id)) is none { none } else { TaskSlot(slots.index_of(u64(id))) }
}

fn Kernel.task(self, task: TaskSlot) -> edit Task { @tasks.at(u32(task)) }

// Carries out a call for a task that's running.
pub fn Kernel.execute(edit self, task: TaskSlot, call: Call) -> Outcome fails Status {
  value: u64 = match call {
    :exit => fail :unknown_call
    :close(handle) => {
      @close(handle)
      0
    }
    :duplicate(handle) => u64(@open_handle(@resolve(handle)))
    :create_event(reset, is_set) => u64(@open_handle(@create(:event(reset, is_set))))
    :set_event(handle) => u64(Int(@set_event(@resolve(handle))))
    :reset_event(handle) => u64(Int(@states[@resolve(handle)].change_event(false)))
    :create_lock(is_held) => u64(@open_handle(@create_lock(task, is_held)))
    :release_lock(handle) => u64(@release_lock(task, @resolve(handle)))
    :wait(wait) => return @wait(task, wait)
  }

  :done(Reply { value })
}
