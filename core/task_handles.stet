// Handles to tasks. A task only has an object while a handle or a wait uses one, and that object is
// all that's kept of the task after it ends.

part of kernel

fn Kernel.open_task(edit self, id: TaskId) -> Handle fails Status {
  proved require @is_sound()
  claim @is_sound() and @keeps_tasks(old self) and @keeps_objects_in_use(old self)
  claim if (old self).find_task(id) is some(slot) {
    succeeds
      and @newly_named(old self, :done(Reply { value: u64(result) })) is some(named)
      and @states.get(named) == State.live_task(slot)
  } else {
    fails status and status is :not_found and identical(self, old self)
  }

  task = @find_task(id) else fail :not_found
  object = @task(task).object else @create(:live_task(task))
  @task(task).object = object
  @open_handle(object)
}
