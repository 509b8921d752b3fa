// Recursive locks. A task takes one by waiting for it.

part of kernel

fn Kernel.create_lock(edit self, task: TaskSlot, is_held: Bool) -> ObjectId {
  @create(if is_held { :held_lock(task, 1) } else { :free_lock })
}

// Returns how many holds the task still has.
fn Kernel.release_lock(edit self, task: TaskSlot, id: ObjectId) -> Int fails Status {
  holds = @states[id].release(task)
  if holds == 0 { @release_first_waiter(id) }
  holds
}
