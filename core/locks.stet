// Recursive locks. A task takes one by waiting for it.

part of kernel

fn Kernel.create_lock(edit self, task: TaskSlot, is_held: Bool) -> ObjectId {
  proved require @is_well_formed()
  claim @is_well_formed() and @keeps_tasks(old self)
  claim not @vacant_objects.has(result) and @keeps_objects_in_use(old self)
  claim if (old self).is_sound() { @is_sound() }

  if not is_held { return @create(:free_lock) }
  id = @create(:held_lock(task, 1))
  @add_to_held(task, id)
  id
}

// Returns how many holds the task still has.
fn Kernel.release_lock(edit self, task: TaskSlot, id: ObjectId) -> Int fails Status {
  proved require @is_sound() and @is_running(task)
  claim @is_sound() and @releases_properly(old self)
  claim @uses_host_for_the_released(old self)
  claim succeeds == (old self).owns(task, id)
  claim if succeeds { @has_released_lock(old self, id, result) }
  claim if fails status { @has_refused(old self, :done(Reply { status })) }

  holds = @states[id].release(task)
  if holds == 0 {
    proof one_state_changed(old self, self, id)
    @remove_from_held(task, id)
    @release_first_waiter(id)
  }

  holds
}

// Call this for each object that a task has just taken. It only acts on a lock's first hold.
fn Kernel.add_to_held(edit self, task: TaskSlot, id: ObjectId) {
  proved require @is_well_formed()
  claim @is_well_formed() and @keeps_tasks(old self) and @keeps_references(old self)
  claim @opens_no_task(old self) and @hands_out_nothing(old self)

  if @states[id] is :held_lock(_, 1) {
    @objects[id].held_at =
      @held_locks.push(edit @tasks.at(u32(task)).held_locks, id, proof_only(u32(task)))
  }
}

fn Kernel.remove_from_held(edit self, task: TaskSlot, id: ObjectId) {
  proved require @is_well_formed()
  claim @is_well_formed() and @keeps_tasks(old self) and @keeps_references(old self)
  claim @hands_out_nothing(old self)

  place = @objects[id].held_at.take() else panic("a held lock is in its owner's list")
  @held_locks.remove(edit @tasks.at(u32(task)).held_locks, place, proof_only(u32(task)))
}
