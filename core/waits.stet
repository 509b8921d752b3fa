// Waits for any or all of several objects.

part of kernel

// A task's latest wait. Its lists are used again by the next one, which then needn't allocate.
type Wait { mode: Mode = :any_one, wanted: List<ObjectId> = [], blocker: Size = 0 }

fn Kernel.wait(edit self, task: TaskSlot, call: WaitCall) -> Outcome fails Status {
  @prepare_wait(task, call)
  :done(@try_to_take(task) else Reply { status: :timed_out })
}

// Checks the whole list before anything is taken, and stores it as the task's wait.
fn Kernel.prepare_wait(edit self, task: TaskSlot, call: WaitCall) fails Status {
  if call.count() == 0 { fail :bad_argument }
  @waits_begun += 1
  edit wait = @tasks.at(u32(task)).wait
  wait.mode = call.mode
  wait.blocker = 0
  wait.wanted.clear()
  for position in 0..call.count() {
    id = @handles.get(u64(call.handle(position))) else fail :bad_handle
    if call.mode is :all {
      // One setting of an event can't be taken twice, even through two handles.
      if @objects[id].last_listed_in == @waits_begun { fail :bad_argument }
      @objects[id].last_listed_in = @waits_begun
    }

    wait.wanted.push(id)
  }
}

// Gives a task what it's waiting for, or returns none if that isn't ready.
fn Kernel.try_to_take(edit self, task: TaskSlot) -> Reply? {
  edit wait = @tasks.at(u32(task)).wait
  match wait.mode {
    :any_one => states.take_any(edit @states, wait.wanted, task)
    :all => states.take_all(edit @states, wait.wanted, task, edit wait.blocker)
  }
}

// Returns whether the event was set already.
fn Kernel.set_event(edit self, id: ObjectId) -> Bool fails Status { @states[id].change_event(true) }
