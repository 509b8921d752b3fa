// Waits for any or all of several objects.
//
// The call that makes an object ready also takes it on behalf of the tasks that it releases. So a
// woken task never has to compete for it, and nothing depends on when the host resumes that task.

part of kernel

// A task's latest wait. Its lists are used again by the next one, which then needn't allocate.
type Wait {
  mode: Mode = :any_one,
  wanted: List<ObjectId> = [],
  blocker: Size = 0,  // See `states.take_all`.
  time_left: Duration? = none,
  places: List<(ObjectId, Place)> = [],  // Where the task stands in each object's queue.
}

fn Kernel.wait(edit self, task: TaskSlot, call: WaitCall) -> Outcome fails Status {
  spec before = old self
  spec has_taken = succeeds and result is :done(reply) and reply.status is not :timed_out

  // A wait that blocks, times out or is refused consumes nothing.
  claim has_taken or @states == before.states
  claim if succeeds { has_taken == before.can_meet(call, task) }

  claim if has_taken and call.mode is :any_one and result is :done(reply) {
    reply.value < call.count()
      and before.is_ready(call.handle(Int(reply.value)), task)
      and every earlier in 0..Int(reply.value) { not before.is_ready(call.handle(earlier), task) }
  }

  claim if before.can_meet(call, task) or call.timeout == 0s { avoids_host() }

  @prepare_wait(task, call)
  if @try_to_take(task) is some(reply) { return :done(reply) }
  if call.timeout == 0s { return :done(Reply { status: :timed_out }) }
  @join_queues(task)
  @sleep_in_queues(task, call.timeout)
}

// The host may end a sleep early, so only the time that was slept says whether a wait is over.
fn Kernel.resume_wait(edit self, task: TaskSlot, slept: Duration) -> Outcome fails Status {
  time_left = @task(task).wait.time_left.map(time => time - slept)
  if time_left is some(time) and time <= 0s {
    @leave_queues(task)
    return :done(Reply { status: :timed_out })
  }

  @sleep_in_queues(task, time_left)
}

fn Kernel.sleep_in_queues(edit self, task: TaskSlot, time_left: Duration?) -> Outcome fails Status {
  @task(task).wait.time_left = time_left
  until: Until = if time_left is some(time) { :elapsed(time) } else { :woken }
  @block(task, :waiting, until) catch status {
    @leave_queues(task)
    fail status
  }

  :blocked
}

// Checks the whole list before anything is taken, and stores it as the task's wait.
fn Kernel.prepare_wait(edit self, task: TaskSlot, call: WaitCall) fails Status {
  claim if succeeds {
    @task(task).wait.mode == call.mode
      and @task(task).wait.wanted.size == call.count()
      and every position, id in @task(task).wait.wanted {
        @handles.get(u64(call.handle(position))) == id
      }
  }

  if call.count() == 0 { fail :bad_argument }
  @waits_begun += 1
  edit wait = @tasks.at(u32(task)).wait
  wait.mode = call.mode
  wait.blocker = 0
  wait.wanted.clear()
  for position in 0..call.count() {
    invariant wait.wanted.size == position
    invariant every at, id in wait.wanted { @handles.get(u64(call.handle(at))) == id }

    id = @handles.get(u64(call.handle(position))) else fail :bad_handle
    if @states[id] is :stream(_, _) { fail :wrong_type }
    if call.mode is :all {
      // One setting of an event can't be taken twice, even through two handles.
      if @objects[id].last_listed_in == @waits_begun { fail :bad_argument }
      @objects[id].last_listed_in = @waits_begun
    }

    wait.wanted.push(id)
  }
}

// Gives a task what it's waiting for, or returns none if that isn't ready.
fn Kernel.try_to_take(edit self, task: TaskSlot) -> Reply? {
  edit wait = @tasks.at(u32(task)).wait
  match wait.mode {
    :any_one => {
      reply = try states.take_any(edit @states, wait.wanted, task)
      @add_to_held(task, wait.wanted[Int(reply.value)])
      reply
    }
    :all => {
      reply = try states.take_all(edit @states, wait.wanted, task, edit wait.blocker)
      count = wait.wanted.size
      for position in 0..count { @add_to_held(task, @task(task).wait.wanted[position]) }
      reply
    }
  }
}

fn Kernel.join_queues(edit self, task: TaskSlot) {
  edit wait = @tasks.at(u32(task)).wait
  for id in wait.wanted {
    edit object = @objects[id]

    // A wait for any may list an object twice, but `release_every_waiter` relies on each task
    // having just one place in a queue.
    if object.waiters.last is some(last) and @waiters.item(last) == task { continue }
    wait.places.push((id, @waiters.push(edit object.waiters, task, proof_only(id))))
    object.references += 1
  }
}

fn Kernel.leave_queues(edit self, task: TaskSlot) {
  while @task(task).wait.places.pop() is some((id, place)) {
    @waiters.remove(edit @objects[id].waiters, place, proof_only(id))
    @drop_reference(id)
  }
}

// Returns whether the event was set already. If it was, its waiters are held up by something else.
fn Kernel.set_event(edit self, id: ObjectId) -> Bool fails Status {
  claim if (old @states).get(id) is some(:event(:automatic, _)) { Host.wake.calls.size <= 1 }
  claim if (old @objects).get(id) is some(object) and object.waiters.is_empty() { avoids_host() }

  if @states[id].change_event(true) { return true }
  if @states[id] is :event(:manual, _) {
    @release_every_waiter(id)
  } else {
    @release_first_waiter(id)
  }

  false
}

// Releases the task that has waited longest, of those whose waits can now be met.
fn Kernel.release_first_waiter(edit self, id: ObjectId) {
  var cursor = @objects[id].waiters.first
  while cursor is some(place) {
    if @try_to_release(@waiters.item(place)) { return }
    cursor = @waiters.next(place)
  }
}

fn Kernel.release_every_waiter(edit self, id: ObjectId) {
  var cursor = @objects[id].waiters.first
  while cursor is some(place) {
    cursor = @waiters.next(place)  // A task that's released gives up its place.
    _ = @try_to_release(@waiters.item(place))
  }
}

fn Kernel.try_to_release(edit self, task: TaskSlot) -> Bool {
  // A task that stays asleep consumes nothing, and one that's released is woken.
  claim result or @states == old @states
  claim Host.wake.calls.size == Int(result)

  reply = @try_to_take(task) else return false
  @leave_queues(task)
  @task(task).activity = :released(reply)
  Host.wake(@id_of(task))
  true
}

spec fn Kernel.is_ready(self, handle: Handle, task: TaskSlot) -> Bool {
  @handles.get(u64(handle)) is some(id) and id < @states.size and @states[id].is_ready(task)
}

spec fn Kernel.can_meet(self, call: WaitCall, task: TaskSlot) -> Bool {
  match call.mode {
    :any_one => any position in 0..call.count() { @is_ready(call.handle(position), task) }
    :all => every position in 0..call.count() { @is_ready(call.handle(position), task) }
  }
}
