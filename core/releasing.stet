// Walks the queue of an object that has just become ready, and releases its waiters.
//
// The call that makes an object ready also takes it on behalf of the tasks that it releases. So a
// woken task never has to compete for it, and nothing depends on when the host resumes that task.

part of kernel

// Releases the task that has waited longest, of those whose waits can now be met.
fn Kernel.release_first_waiter(edit self, id: ObjectId) {
  proved require @is_consistent() and @strands_nobody_without(id) and id < @states.size
  proved require not @states[id].can_serve_many()
  claim @is_sound() and @releases_properly(old self)
  claim @uses_host_for_the_released(old self)
  claim Host.wake.calls.size <= 1
  claim @has_offered_to_one(old self, old @states)

  var cursor = @objects[id].waiters.first
  while cursor is some(place) {
    invariant avoids_host()
    invariant @is_consistent() and @only_releases(old self)
    invariant @strands_nobody_without(id)
    invariant @states == old @states and @keeps_tasks(old self)
    invariant @has_served(id, cursor)
    invariant if cursor is some(next) { @waiters.is_in(next, id) }

    spec before = self
    waiter = @waiters.item(place)
    if @try_to_release(waiter) {
      // It was held up by this object alone, so it has used it up, and nobody else can have it.
      prove before.is_held_up_without(id, waiter) and @states[id].is_used_up_by(waiter)
      proof one_task_took(before, self, waiter, id)
      prove every task: TaskSlot { before.is_waiting(task) == (old self).is_waiting(task) }
      prove @has_woken_the_released(before)
      prove @has_woken_the_released(old self)
      return
    }

    prove @stands_at(waiter, id, place) and not @can_go_on(waiter)
    prove @has_served(id, place)
    cursor = @waiters.next(place)
    prove @has_served(id, cursor)
  }

  proof walk_is_over(self, id, cursor)
}

// Releases each task whose wait can now be met, oldest first. A manual event stays ready for all of
// them, and a semaphore until its units run out.
fn Kernel.release_waiters_while_ready(edit self, id: ObjectId) {
  proved require @is_consistent() and @strands_nobody_without(id) and id < @states.size
  proved require @states[id] is :event(:manual, true) | :semaphore(_)
  claim @is_sound() and @releases_properly(old self)
  claim @uses_host_for_the_released(old self)
  claim @has_offered_to_all(old self, old @states, id)
  claim @only_releases_waiters_for(old self, id)
  claim @keeps_units(old self)

  var cursor = @objects[id].waiters.first
  while cursor is some(place) and not @states[id].is_out_of_units() {
    invariant @is_consistent()
    invariant @releases_properly(old self)
    invariant @uses_host_for_the_released(old self)
    invariant @strands_nobody_without(id)
    invariant @has_offered_to_all(old self, old @states, id)
    invariant @only_releases_waiters_for(old self, id)
    invariant @keeps_units(old self)
    invariant @has_served(id, cursor)
    invariant if cursor is some(next) { @waiters.is_in(next, id) }

    cursor = @waiters.next(place)  // A task that's released gives up its place.
    prove if cursor is some(next) { @waiters.item(next) != @waiters.item(place) }
    spec before = self
    _ = @try_to_release(@waiters.item(place))
    proof still_served(before, self, id, place, cursor, before.waiters.item(place))
    proof still_offered_to_all(old self, before, self, before.waiters.item(place), id)
    prove @readies_nothing(before)
    proof still_skips_nothing(old self, before, self, before.waiters.item(place))
  }

  proof walk_is_over(self, id, cursor)
}

fn Kernel.try_to_release(edit self, task: TaskSlot) -> Bool {
  proved require @is_consistent() and @is_waiting(task)
  claim @is_consistent()
  claim @only_serves_waiters(old self)
  claim @has_woken_the_released(old self)
  claim if result { @keeps_other_tasks(old self, task) } else { @keeps_tasks(old self) }
  claim @keeps_others_in_line(old self, task)
  claim result == (old self).can_go_on(task) and result != @is_waiting(task)
  claim states.only_uses_up(old @states, @states, task)
  claim if result { @has_used_up_what_it_needed(old self, task) }

  // A task that stays asleep consumes nothing, and one that's released is woken.
  claim result or @states == old @states
  claim Host.wake.calls.size == Int(result)
  claim result or avoids_host()
  claim every Host.wake(woken) returned _ { @find_task(woken) == task }
  claim if result {
    @activity_of(task) is some(:released(reply)) and @has_taken(old @states, task, reply)
  }

  reply = @try_to_take(task) else return false
  @leave_queues(task)
  spec before = self
  @task(task).activity = :released(reply)
  prove every id: ObjectId {
    @handed_out(id) == before.handed_out(id) + Int(@was_handed(task, id))
  }

  proof took_what_it_was_handed(old self, self, task, reply)
  Host.wake(@id_of(task))
  true
}
