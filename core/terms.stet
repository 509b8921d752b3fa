// The terms that the kernel's claims are written in. None of this is compiled.

part of kernel

// These are about objects, and what a wait could take of them.

spec fn Kernel.is_ready(self, handle: Handle, task: TaskSlot) -> Bool {
  @object_named(handle) is some(id) and @can_take(id, task)
}

spec fn Kernel.can_meet(self, call: WaitCall, task: TaskSlot) -> Bool {
  match call.mode {
    :any_one => any position in 0..call.count() { @is_ready(call.handle(position), task) }
    :all => every position in 0..call.count() { @is_ready(call.handle(position), task) }
  }
}

// A list has at least one handle, and no stream. A wait for all names none twice.
spec fn Kernel.is_valid_wait(self, call: WaitCall) -> Bool {
  call.count() > 0 and every position in 0..call.count() {
    @object_named(call.handle(position)) is some(id)
      and id < @states.size
      and @states[id] is not :stream(_, _)
      and if call.mode is :all {
        every earlier in 0..position { @object_named(call.handle(earlier)) != id }
      }
  }
}

pub spec fn Kernel.object_named(self, handle: Handle) -> ObjectId? { @handles.get(u64(handle)) }

spec fn Kernel.is_event(self, id: ObjectId) -> Bool { @states.get(id) is some(:event(_, _)) }

// The state of a task's object, if that's what this is, and a handle or a wait still uses it.
spec fn Kernel.task_state(self, id: ObjectId) -> State? {
  if @references_to(id) > 0 and @states.get(id) is some(state) and state.is_task() {
    state
  } else {
    none
  }
}

spec fn Kernel.owns(self, task: TaskSlot, id: ObjectId) -> Bool {
  @states.get(id) is some(:held_lock(owner, _)) and owner == task
}

// Whether a task's stored wait is the one in the call, with each handle resolved.
spec fn Kernel.has_stored(self, call: WaitCall, task: TaskSlot) -> Bool {
  @mode_of(task) == call.mode
    and @wanted_by(task).size == call.count()
    and every position, id in @wanted_by(task) { @object_named(call.handle(position)) == id }
}

spec fn Kernel.wants(self, task: TaskSlot, id: ObjectId) -> Bool {
  any wanted in @wanted_by(task) { wanted == id }
}

// Whether a task could have what its stored wait asks for.
spec fn Kernel.can_go_on(self, task: TaskSlot) -> Bool {
  if @mode_of(task) == :all {
    every id in @wanted_by(task) { @can_take(id, task) }
  } else {
    any id in @wanted_by(task) { @can_take(id, task) }
  }
}

// Whether a task couldn't go on if one object weren't ready.
spec fn Kernel.is_held_up_without(self, missing: ObjectId, task: TaskSlot) -> Bool {
  if @mode_of(task) == :all {
    any id in @wanted_by(task) { id == missing or not @can_take(id, task) }
  } else {
    every id in @wanted_by(task) { id == missing or not @can_take(id, task) }
  }
}

// Whether each waiter that a walk through an object's queue has passed is unable to go on.
spec fn Kernel.has_served(self, id: ObjectId, cursor: Place?) -> Bool {
  every place: Place {
    if @waiters.is_passed(place, id, cursor) and @waiters.entry(place) is some(entry) {
      not @can_go_on(entry.item)
    }
  }
}

// Whether a task has used up each object that it couldn't have gone on without.
spec fn Kernel.has_used_up_what_it_needed(self, before: Kernel, task: TaskSlot) -> Bool {
  @states.size == before.states.size and every id: ObjectId {
    if id < @states.size and before.is_held_up_without(id, task) {
      before.states[id].can_serve_many() or @states[id].is_used_up_by(task)
    }
  }
}

spec fn Kernel.can_take(self, id: ObjectId, task: TaskSlot) -> Bool {
  id < @states.size and @states[id].is_ready(task)
}

// Whether a task has taken just what its stored wait asks for, and the reply says so.
spec fn Kernel.has_taken(self, before: [State], task: TaskSlot, reply: Reply) -> Bool {
  if @mode_of(task) == :all {
    states.took_every_one(before, @states, @wanted_by(task), task, reply)
  } else {
    states.took_first_ready(before, @states, @wanted_by(task), task, reply)
  }
}

spec fn Kernel.has_valid_list(self, task: TaskSlot) -> Bool {
  if @mode_of(task) == :all { states.has_no_repeats(@wanted_by(task)) }
}

// Each of these gives a part of a task, or nothing if the slot is vacant.

pub spec fn Kernel.is_running(self, task: TaskSlot) -> Bool { @activity_of(task) is some(:running) }

spec fn Kernel.is_waiting(self, task: TaskSlot) -> Bool { @activity_of(task) is some(:waiting) }

spec fn Kernel.activity_of(self, task: TaskSlot) -> Activity? {
  @tasks.value_at(u32(task))?.activity
}

spec fn Kernel.mode_of(self, task: TaskSlot) -> Mode? { @tasks.value_at(u32(task))?.wait.mode }

spec fn Kernel.wanted_by(self, task: TaskSlot) -> [ObjectId] {
  if @tasks.value_at(u32(task)) is some(found) { found.wait.wanted } else { [] }
}

spec fn Kernel.time_left_for(self, task: TaskSlot) -> Duration? {
  if @tasks.value_at(u32(task)) is some(found) { found.wait.time_left } else { none }
}

spec fn Kernel.object_of(self, task: TaskSlot) -> ObjectId? {
  if @tasks.value_at(u32(task)) is some(found) { found.object } else { none }
}

spec fn Kernel.places_of(self, task: TaskSlot) -> [(ObjectId, Place)] {
  if @tasks.value_at(u32(task)) is some(found) { found.wait.places } else { [] }
}

// These say what a step has left alone.

spec fn Kernel.keeps_tasks(self, before: Kernel) -> Bool {
  every task: TaskSlot { @keeps_task(before, task) }
}

spec fn Kernel.keeps_other_tasks(self, before: Kernel, task: TaskSlot) -> Bool {
  every other: TaskSlot { other == task or @keeps_task(before, other) }
}

// All that has happened to any task is that it may have been released from its wait.
spec fn Kernel.only_releases(self, before: Kernel) -> Bool {
  every task: TaskSlot { @keeps_or_releases(before, task) }
}

pub spec fn Kernel.only_releases_others(self, before: Kernel, task: TaskSlot) -> Bool {
  every other: TaskSlot { other == task or @keeps_or_releases(before, other) }
}

spec fn Kernel.keeps_or_releases(self, before: Kernel, task: TaskSlot) -> Bool {
  @keeps_wait(before, task)
    and (@activity_of(task) == before.activity_of(task)
      or (before.is_waiting(task) and @activity_of(task) is some(:released(_))))
}

spec fn Kernel.keeps_task(self, before: Kernel, task: TaskSlot) -> Bool {
  @activity_of(task) == before.activity_of(task)
    and identical(@places_of(task), before.places_of(task))
    and @keeps_wait(before, task)
}

spec fn Kernel.keeps_wait(self, before: Kernel, task: TaskSlot) -> Bool {
  @mode_of(task) == before.mode_of(task)
    and identical(@wanted_by(task), before.wanted_by(task))
    and @time_left_for(task) == before.time_left_for(task)
}

// Each task that's still asleep is waiting for the same objects, in the same order.
pub spec fn Kernel.keeps_sleepers_lists(self, before: Kernel) -> Bool {
  every task: TaskSlot {
    if before.is_waiting(task) and @is_waiting(task) {
      @mode_of(task) == before.mode_of(task) and identical(@wanted_by(task), before.wanted_by(task))
    }
  }
}

pub spec fn Kernel.keeps_handles(self, before: Kernel) -> Bool {
  identical(@handles, before.handles)
}

pub spec fn Kernel.keeps_states(self, before: Kernel) -> Bool { @states == before.states }

spec fn Kernel.keeps_objects_in_use(self, before: Kernel) -> Bool {
  every id: ObjectId {
    if before.references_to(id) > 0 { @states.get(id) == before.states.get(id) }
  }
}

spec fn Kernel.opens_no_task(self, before: Kernel) -> Bool {
  every task: TaskSlot {
    if before.object_of(task) is none { @object_of(task) is none }
  }
}

spec fn Kernel.keeps_references(self, before: Kernel) -> Bool {
  every id: ObjectId {
    @references_to(id) == before.references_to(id) and @transfers_on(id) == before.transfers_on(id)
  }
}

// The queues are as they were, except that one task may have left some.
spec fn Kernel.keeps_others_in_line(self, before: Kernel, task: TaskSlot) -> Bool {
  every place: Place {
    identical(@waiters.entry(place), before.waiters.entry(place))
      or (@waiters.entry(place) is none
        and before.waiters.entry(place) is some(entry)
        and entry.item == task)
  }
}

// All that has happened to any task is that this one may have left some queues.
spec fn Kernel.only_leaves_queues(self, before: Kernel, task: TaskSlot) -> Bool {
  @keeps_other_tasks(before, task)
    and @keeps_wait(before, task)
    and @activity_of(task) == before.activity_of(task)
    and @keeps_others_in_line(before, task)
    and @opens_no_task(before)
    and @hands_out_nothing(before)
}

// These count a semaphore's units. One that a sleeper is released with counts as handed out until
// that task is resumed or ends, so releasing a sleeper leaves the total as it was.

spec fn Kernel.keeps_units(self, before: Kernel) -> Bool {
  every id: ObjectId { @has_gained_units(before, id, 0) }
}

spec fn Kernel.has_gained_units(self, before: Kernel, id: ObjectId, gain: Int) -> Bool {
  if before.states.get(id) is some(:semaphore(earlier)) {
    @states.get(id) is some(:semaphore(later))
      and later.limit == earlier.limit
      and later.count + @handed_out(id) == earlier.count + before.handed_out(id) + gain
  }
}

spec fn Kernel.hands_out_nothing(self, before: Kernel) -> Bool {
  every id: ObjectId { @handed_out(id) == before.handed_out(id) }
}

spec fn Kernel.handed_out(self, id: ObjectId) -> Int { @tasks.count(task => task.was_handed(id)) }

spec fn Kernel.was_handed(self, task: TaskSlot, id: ObjectId) -> Bool {
  @tasks.value_at(u32(task)) is some(found) and found.was_handed(id)
}

// Whether the task has been released from a wait, with a reply that says it took the object.
spec fn Task.was_handed(self, id: ObjectId) -> Bool {
  @activity is :released(reply)
    and if @wait.mode is :all {
      @wait.wanted.has(id)
    } else {
      @wait.wanted.get(Int(reply.value)) == id
    }
}
