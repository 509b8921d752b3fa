// Handles to tasks. A task only has an object while a handle or a wait uses one, and that object is
// all that's kept of the task after it ends.

part of kernel

fn Kernel.open_task(edit self, id: TaskId) -> Handle fails Status {
  proved require @is_sound()

  task = @find_task(id) else fail :not_found
  object = @task(task).object else @create(:live_task(task))
  @task(task).object = object
  @open_handle(object)
}
