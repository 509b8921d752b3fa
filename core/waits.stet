// Waits for any or all of several objects, from the side of the task that waits.
// core/releasing.stet has the other side, where an object becomes ready.

part of kernel

// A task's latest wait. Its lists are used again by the next one, which then needn't allocate.
type Wait {
  mode: Mode = :any_one,
  number: Int = 0,  // An older wait has a lower number.
  wanted: List<ObjectId> = [],
  blocker: Size = 0,  // See `states.take_all`.
  time_left: Duration? = none,
  places: List<(ObjectId, Place)> = [],  // Where the task stands in each object's queue.
}

fn Kernel.wait(edit self, task: TaskSlot, call: WaitCall) -> Outcome fails Status {
  proved require @is_sound() and @is_running(task)
  claim @is_sound() and @keeps_other_tasks(old self, task)
  claim states.leaves_tasks_alone(old @states, @states)
  claim if succeeds { @has_left_task(task, result) }
  claim if fails status { status.is_error() and @is_running(task) }

  spec before = old self
  spec has_taken = succeeds and result is :done(reply) and reply.status is not :timed_out

  // A valid wait is only refused if it has to sleep, and the host won't let it.
  claim fails == (not before.is_valid_wait(call) or Host.sleep failed _)

  // A wait that blocks, times out or is refused consumes nothing.
  claim has_taken or @states == before.states
  claim if succeeds { has_taken == before.can_meet(call, task) }

  claim if before.is_valid_wait(call) { @has_stored(call, task) }
  claim if has_taken and call.mode is :any_one and result is :done(reply) {
    reply.value < call.count()
      and before.is_ready(call.handle(Int(reply.value)), task)
      and every earlier in 0..Int(reply.value) { not before.is_ready(call.handle(earlier), task) }
  }

  claim if succeeds {
    @has_waited(before, task, call, result) and not is_error(result)
  }

  claim if fails status { @has_waited(before, task, call, :done(Reply { status })) }
  claim before.asked_to_sleep(task, call.timeout)
  claim every Host.sleep(_, _) failed errno { fails status and status == errno.status() }
  claim if not before.is_valid_wait(call) or before.can_meet(call, task) or call.timeout == 0s {
    avoids_host()
  }

  @prepare_wait(task, call)
  prove every position in 0..call.count() {
    before.is_ready(call.handle(position), task) == @can_take(@wanted_by(task)[position], task)
  }

  prove before.can_meet(call, task) == @can_go_on(task)
  if @try_to_take(task) is some(reply) { return :done(reply) }
  if call.timeout == 0s { return :done(Reply { status: :timed_out }) }
  prove before.is_valid_wait(call) and not before.can_meet(call, task)
  @join_queues(task)
  @sleep_in_queues(task, call.timeout)
}

// The host may end a sleep early, so only the time that was slept says whether a wait is over.
fn Kernel.resume_wait(edit self, task: TaskSlot, slept: Duration) -> Outcome fails Status {
  proved require @is_sound_apart_from(task) and @is_running(task)
  proved require @has_valid_list(task) and @is_queued(task) and not @can_go_on(task)
  claim @is_sound() and @keeps_other_tasks(old self, task)
  claim if succeeds { @has_left_task(task, result) } else { @is_running(task) }
  claim @mode_of(task) == (old self).mode_of(task)
  claim identical(@wanted_by(task), (old self).wanted_by(task))
  claim if fails status { status.is_error() and Host.sleep failed _ }
  claim if succeeds {
    @has_slept(task, (old self).time_left_after(task, slept), result) and not is_error(result)
  }

  claim (old self).asked_to_sleep(task, (old self).time_left_after(task, slept))
  claim every Host.sleep(_, _) failed errno { fails status and status == errno.status() }

  time_left = @task(task).wait.time_left.map(time => time - slept)
  if time_left is some(time) and time <= 0s {
    @leave_queues(task)
    return :done(Reply { status: :timed_out })
  }

  @sleep_in_queues(task, time_left)
}

fn Kernel.sleep_in_queues(edit self, task: TaskSlot, time_left: Duration?) -> Outcome fails Status {
  proved require @is_sound_apart_from(task) and @is_running(task)
  proved require @has_valid_list(task) and @is_queued(task) and not @can_go_on(task)
  claim @is_sound() and @keeps_other_tasks(old self, task)
  claim @mode_of(task) == (old self).mode_of(task)
  claim identical(@wanted_by(task), (old self).wanted_by(task))
  claim fails == (Host.sleep failed _)
  claim if fails status { status.is_error() and @is_running(task) }
  claim if succeeds {
    result is :blocked and @is_waiting(task) and @time_left_for(task) == time_left
  }

  claim (old self).asked_to_sleep(task, time_left)
  claim every Host.sleep(_, _) failed errno { fails status and status == errno.status() }

  @task(task).wait.time_left = time_left
  until: Until = if time_left is some(time) { :elapsed(time) } else { :woken }
  @block(task, :waiting, until) catch status {
    @leave_queues(task)
    fail status
  }

  :blocked
}

// Checks the whole list before anything is taken, and stores it as the task's wait.
fn Kernel.prepare_wait(edit self, task: TaskSlot, call: WaitCall) fails Status {
  proved require @is_well_formed()
  claim @is_well_formed() and @keeps_other_tasks(old self, task)
  claim @activity_of(task) == (old self).activity_of(task)
  claim identical(@places_of(task), (old self).places_of(task))

  claim succeeds == (old self).is_valid_wait(call)
  claim if fails status { status.is_error() }
  claim if succeeds {
    every id in @wanted_by(task) { @references_to(id) > 0 }
  }

  claim if succeeds { @has_stored(call, task) and @has_valid_list(task) }

  if call.count() == 0 { fail :bad_argument }
  @waits_begun += 1
  edit wait = @tasks.at(u32(task)).wait
  wait.mode = call.mode
  wait.number = @waits_begun
  wait.blocker = 0
  wait.wanted.clear()
  for position in 0..call.count() {
    invariant @keeps_references(old self)
    invariant wait.wanted.size == position
    invariant every at, id in wait.wanted { @handles.get(u64(call.handle(at))) == id }
    invariant every id in wait.wanted { id < @states.size and @states[id] is not :stream(_, _) }
    invariant if call.mode is :all {
      states.has_no_repeats(wait.wanted) and every id, object in @objects {
        (object.last_listed_in == @waits_begun) == any listed in wait.wanted { listed == id }
      }
    }

    id = @handles.get(u64(call.handle(position))) else fail :bad_handle
    if @states[id] is :stream(_, _) { fail :wrong_type }
    if call.mode is :all {
      // One setting of an event can't be taken twice, even through two handles.
      if @objects[id].last_listed_in == @waits_begun { fail :bad_argument }
      @objects[id].last_listed_in = @waits_begun
    }

    wait.wanted.push(id)
    prove wait.wanted[position] == id
  }
}

// Gives a task what it's waiting for, or returns none if that isn't ready.
fn Kernel.try_to_take(edit self, task: TaskSlot) -> Reply? {
  proved require @is_well_formed() and @has_valid_list(task)
  claim @is_well_formed() and @keeps_tasks(old self) and @keeps_references(old self)
  claim (result is not none) == (old self).can_go_on(task)
  claim states.only_uses_up(old @states, @states, task)
  claim states.leaves_tasks_alone(old @states, @states) and @opens_no_task(old self)
  claim @hands_out_nothing(old self)
  claim if result is not none { @has_used_up_what_it_needed(old self, task) }
  claim if result is some(reply) {
    @has_taken(old @states, task, reply)
  } else {
    @states == old @states
  }

  edit wait = @tasks.at(u32(task)).wait
  match wait.mode {
    :any_one => {
      reply = try states.take_any(edit @states, wait.wanted, task)
      @add_to_held(task, wait.wanted[Int(reply.value)])
      reply
    }
    :all => {
      reply = try states.take_all(edit @states, wait.wanted, task, edit wait.blocker)
      count = wait.wanted.size
      for position in 0..count {
        invariant @is_well_formed() and @keeps_tasks(old self) and @keeps_references(old self)
        invariant @opens_no_task(old self) and @hands_out_nothing(old self)

        @add_to_held(task, @task(task).wait.wanted[position])
      }

      reply
    }
  }
}

fn Kernel.join_queues(edit self, task: TaskSlot) {
  proved require @is_well_formed() and @places_of(task).size == 0
  proved require every id in @wanted_by(task) { @references_to(id) > 0 }
  claim @is_well_formed() and @is_queued(task)
  claim @keeps_other_tasks(old self, task) and @keeps_wait(old self, task)
  claim @activity_of(task) == (old self).activity_of(task)

  edit wait = @tasks.at(u32(task)).wait
  for position, id in wait.wanted {
    invariant @has_linked_queues()
    invariant @has_counted_references()
    invariant @has_linked_task_objects()
    invariant every other in wait.wanted { @references_to(other) > 0 }
    invariant every spot in wait.places {
      spot.0 < @objects.size and @objects[spot.0].waiters.last == spot.1
    }

    invariant every at in 0..position {
      any spot in wait.places { spot.0 == wait.wanted[at] }
    }

    edit object = @objects[id]

    // A wait for any may list an object twice, but `release_waiters_while_ready` relies on each
    // task having just one place in a queue.
    if object.waiters.last is some(last) and @waiters.item(last) == task {
      prove wait.places.has((id, last))
      continue
    }

    spec before = self
    prove every spot in wait.places { spot.0 != id }
    place = @waiters.push(edit object.waiters, task, proof_only(id))
    wait.places.push((id, place))
    object.references += 1
    prove @keeps_other_tasks(before, task)
    proof still_linked(before, self)
    prove @places_of(task) == before.places_of(task) + [(id, place)]
    prove wait.places[wait.places.size - 1].0 == id
  }
}

fn Kernel.leave_queues(edit self, task: TaskSlot) {
  proved require @is_well_formed()
  claim @is_well_formed() and @places_of(task).size == 0
  claim @only_leaves_queues(old self, task)

  while @leave_one_queue(task) is some(id) {
    invariant @is_well_formed()
    invariant @only_leaves_queues(old self, task)

    spec before = self
    prove before.keeps_other_tasks(old self, task)
    @drop_reference(id)
    proof others_still_kept(old self, before, self, task)
  }
}

// Returns the object whose queue the task left, and the caller has to drop its reference.
fn Kernel.leave_one_queue(edit self, task: TaskSlot) -> ObjectId? {
  proved require @is_well_formed()
  claim @is_well_formed()
  claim if result is some(id) { @spare_references(id) > 0 } else { @places_of(task).size == 0 }
  claim @only_leaves_queues(old self, task)

  (id, place) = try @task(task).wait.places.pop()
  @waiters.remove(edit @objects[id].waiters, place, proof_only(id))
  proof still_linked(old self, self)
  id
}
