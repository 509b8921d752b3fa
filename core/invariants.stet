// What's true of the kernel between calls, whatever they were. None of this is compiled.
//
// Why nobody is stranded: a sleeper stands in the queue of each object that it wants, and its
// reference keeps that object from being reused. A call makes one object ready at a time, and then
// walks that object's queue until it's used up or everyone has been tried. A task's end can make
// several ready at once, and core/endings.stet has its own terms for that.

part of kernel

// Layer claims this of its kernel, so every call has to keep it.
pub spec fn Kernel.is_sound(self) -> Bool { @is_consistent() and @strands_nobody() }

// Layer claims this too. It's why an id is never a handle.
pub spec fn Kernel.has_separate_keys(self) -> Bool {
  @tasks.kind is :task and @handles.kind is :handle
}

// No task is waiting for something that it could have.
pub spec fn Kernel.strands_nobody(self) -> Bool {
  every task: TaskSlot {
    if @is_waiting(task) { not @can_go_on(task) }
  }
}

// The same, while an object that has just become ready is being offered to its waiters.
spec fn Kernel.strands_nobody_without(self, id: ObjectId) -> Bool {
  every task: TaskSlot {
    if @is_waiting(task) { @is_held_up_without(id, task) }
  }
}

spec fn Kernel.is_consistent(self) -> Bool {
  @is_well_formed() and every task: TaskSlot { @is_in_right_queues(task) }
}

// This holds while one task is in the middle of going to sleep or waking.
spec fn Kernel.is_sound_apart_from(self, task: TaskSlot) -> Bool {
  @is_well_formed()
    and @strands_nobody()
    and every other: TaskSlot { other == task or @is_in_right_queues(other) }
}

// This part also holds between the steps of a call.
spec fn Kernel.is_well_formed(self) -> Bool {
  @tasks.is_valid()
    and @handles.is_valid()
    and @has_linked_queues()
    and @has_counted_references()
    and @has_linked_task_objects()
    and @waits_begun >= 0
    and every object in @objects { object.last_listed_in <= @waits_begun }
}

// The queues and the tasks agree on who stands where, and no task is in one queue twice.
spec fn Kernel.has_linked_queues(self) -> Bool {
  @waiters.is_valid()
    and (every id, object in @objects { @waiters.has_ends(object.waiters, id) })
    and (every place: Place {
      if @waiters.entry(place) is some(entry) {
        entry.queue < @objects.size and @places_of(entry.item).has((entry.queue, place))
      }
    })
    and every task: TaskSlot {
      places = @places_of(task)
      every at, spot in places {
        @stands_at(task, spot.0, spot.1) and every earlier in 0..at { places[earlier].0 != spot.0 }
      }
    }
}

// Nothing uses an object without holding a reference, and a vacant object has no references.
spec fn Kernel.has_counted_references(self) -> Bool {
  @states.size == @objects.size
    and (every id: ObjectId { @spare_references(id) >= 0 })
    and every at, id in @vacant_objects {
      id < @objects.size
        and @objects[id].references == 0
        and every earlier in 0..at { @vacant_objects[earlier] != id }
    }
}

// A task and its object name each other. So a handle that says "still running" is to a task that's
// there, and all the handles to a task name one object.
spec fn Kernel.has_linked_task_objects(self) -> Bool {
  opaque

  (every task: TaskSlot {
    if @object_of(task) is some(id) {
      @states.get(id) == State.live_task(task) and not @vacant_objects.has(id)
    }
  })
    and every id: ObjectId {
      if @task_state(id) is some(:live_task(task)) { @object_of(task) == id }
    }
}

spec fn Kernel.spare_references(self, id: ObjectId) -> Int {
  @references_to(id) - @handles_to(id) - @waiters.size_of(id) - @transfers_on(id)
}

spec fn Kernel.references_to(self, id: ObjectId) -> Int {
  if id < @objects.size { @objects[id].references } else { 0 }
}

spec fn Kernel.handles_to(self, id: ObjectId) -> Int { @handles.count(named => named == id) }

spec fn Kernel.transfers_on(self, id: ObjectId) -> Int {
  @tasks.count(task => task.activity is :transferring(transfer) and transfer.stream == id)
}

// A waiting task is in the queue of each object that it wants, and no other task is in any.
spec fn Kernel.is_in_right_queues(self, task: TaskSlot) -> Bool {
  if @is_waiting(task) {
    @is_queued(task) and @has_valid_list(task)
  } else {
    @places_of(task).size == 0
  }
}

spec fn Kernel.is_queued(self, task: TaskSlot) -> Bool {
  every id in @wanted_by(task) {
    any spot in @places_of(task) { spot.0 == id }
  }
}

spec fn Kernel.stands_at(self, task: TaskSlot, id: ObjectId, place: Place) -> Bool {
  @waiters.entry(place) is some(entry) and entry.item == task and entry.queue == id
}

// A change to one object's state can only help the tasks that were held up by that object.
proof fn one_state_changed(before: Kernel, after: Kernel, id: ObjectId) {
  require before.is_sound() and id < before.states.size == after.states.size
  require identical(after, Kernel { ..before, states: after.states })
  require every other, state in before.states { other == id or after.states[other] == state }
  require not before.states[id].is_task() and not after.states[id].is_task()

  claim after.is_consistent() and after.keeps_tasks(before)
  claim after.strands_nobody_without(id)
}

// What one task takes is no help to another.
proof fn one_task_took(before: Kernel, after: Kernel, taker: TaskSlot, id: ObjectId) {
  require before.strands_nobody_without(id)
  require states.only_uses_up(before.states, after.states, taker)
  require after.keeps_other_tasks(before, taker) and not after.is_waiting(taker)

  claim after.strands_nobody_without(id)
  claim if id < after.states.size and after.states[id].is_used_up_by(taker) {
    after.strands_nobody()
  }
}

// Anyone who could go on now would be in the object's queue, and the walk found nobody there.
proof fn walk_is_over(kernel: Kernel, id: ObjectId, cursor: Place?) {
  require kernel.is_consistent() and kernel.strands_nobody_without(id)
  require id < kernel.states.size and kernel.has_served(id, cursor)
  require cursor is none or kernel.states[id].is_out_of_units()

  claim kernel.strands_nobody()
}

// Trying one waiter is no help to those that the walk has passed.
proof fn still_served(
  before: Kernel,
  after: Kernel,
  id: ObjectId,
  place: Place,
  next: Place?,
  task: TaskSlot,
) {
  require before.is_consistent() and after.is_consistent()
  require before.has_served(id, place) and before.stands_at(task, id, place)
  require every other: Place {
    if before.waiters.is_passed(other, id, next) {
      other == place or before.waiters.is_passed(other, id, place)
    }
  }

  require if next is some(behind) {
    identical(after.waiters.entry(behind), before.waiters.entry(behind))
  }

  require after.keeps_others_in_line(before, task) and after.keeps_other_tasks(before, task)
  require states.only_uses_up(before.states, after.states, task)
  require not after.is_waiting(task) or not after.can_go_on(task)

  claim after.has_served(id, next)
}

proof fn others_still_kept(first: Kernel, second: Kernel, third: Kernel, task: TaskSlot) {
  require second.keeps_other_tasks(first, task) and third.keeps_tasks(second)

  claim third.keeps_other_tasks(first, task)
}

// What one task takes can't become ready for those that were released before it.
proof fn still_skips_nothing(first: Kernel, second: Kernel, third: Kernel, taker: TaskSlot) {
  require second.skips_nothing_ready(first) and third.skips_nothing_ready(second)
  require third.only_releases(second) and second.is_waiting(taker)
  require states.only_uses_up(second.states, third.states, taker)

  claim third.skips_nothing_ready(first)
}

// A wait for any that's released by one object can only have taken that one.
proof fn still_offered_to_all(
  first: Kernel,
  second: Kernel,
  third: Kernel,
  task: TaskSlot,
  id: ObjectId,
) {
  require second.has_offered_to_all(first, first.states, id) and second.only_releases(first)
  require second.is_waiting(task) and second.is_held_up_without(id, task)
  require third.keeps_other_tasks(second, task) and third.keeps_wait(second, task)
  require if third.is_waiting(task) {
    third.states == second.states
  } else {
    third.activity_of(task) is some(:released(reply))
      and third.has_taken(second.states, task, reply)
  }

  claim third.has_offered_to_all(first, first.states, id)
}

proof fn still_linked(before: Kernel, after: Kernel) {
  require before.has_linked_task_objects()
  require after.states == before.states and after.vacant_objects == before.vacant_objects
  require every task: TaskSlot { after.object_of(task) == before.object_of(task) }
  require every id: ObjectId { after.references_to(id) == 0 or before.references_to(id) > 0 }

  claim after.has_linked_task_objects()
}

proof fn took_what_it_was_handed(before: Kernel, after: Kernel, task: TaskSlot, reply: Reply) {
  require after.activity_of(task) == Activity.released(reply)
  require after.has_taken(before.states, task, reply)
  require every id: ObjectId {
    after.handed_out(id) == before.handed_out(id) + Int(after.was_handed(task, id))
  }

  claim after.keeps_units(before)
}
