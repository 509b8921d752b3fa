// What the guest is promised of each call, from the kernel before it to the kernel after it. The
// claims on Layer's and Kernel's methods are written in these terms. None of this is compiled.

part of kernel

// Whatever the call, the other tasks keep their waits, and can only be released from them.
pub spec fn Kernel.has_carried_out(
  self,
  before: Kernel,
  task: TaskSlot,
  call: Call,
  outcome: Outcome,
) -> Bool {
  @has_left_task(task, outcome) and @only_releases_others(before, task) and match call {
    :exit | :exit_with(_) => outcome is :ended and @gives_back_no_unit(before, task)
    :exit_code(handle) => identical(self, before) and outcome == :done(before.exit_code_of(handle))
    :wait(wait) => @keeps_other_tasks(before, task)
      and @keeps_handles(before)
      and @has_waited(before, task, wait, outcome)
    :set_event(handle) => @has_answered_set(before, handle, outcome)
    :reset_event(handle) => @has_answered_reset(before, handle, outcome)
    :pulse_event(handle) => @has_answered_pulse(before, handle, outcome)
    :release_lock(handle) => @has_answered_release(before, task, handle, outcome)
    :post_semaphore(handle, amount) => @has_answered_post(before, handle, amount, outcome)
    :close(_)
      | :duplicate(_)
      | :open_task(_)
      | :create_event(_, _)
      | :create_lock(_)
      | :create_semaphore(_, _)
      | :open_stream(_, _)
      | :read_stream(_, _)
      | :write_stream(_, _) => @keeps_other_tasks(before, task) and @keeps_objects_in_use(before)
  }
}

// A new handle names just what was asked for, and goes on naming it until it's closed.
pub spec fn Kernel.has_updated_handles(
  self,
  before: Kernel,
  task: TaskSlot,
  call: Call,
  outcome: Outcome,
) -> Bool {
  match call {
    :create_event(reset, is_set) => @has_created(before, :event(reset, is_set), outcome)
    :create_lock(is_held) =>
      @has_created(before, if is_held { :held_lock(task, 1) } else { :free_lock }, outcome)
    :duplicate(handle) if before.object_named(handle) is some(id) =>
      @newly_named(before, outcome) == id
    :close(handle) if before.object_named(handle) is not none => outcome == :done(Reply {})
      and @object_named(handle) is none
      and @handles.finds_the_same(before.handles, u64(handle))
    :open_stream(_, access) if not is_error(outcome) => @newly_named(before, outcome) is some(id)
      and before.references_to(id) == 0
      and @states.get(id) is some(:stream(_, allowed))
      and allowed == access
    :create_semaphore(count, limit) if limit > 0 and count <= limit => @newly_named(before, outcome)
        is some(id)
      and before.references_to(id) == 0
      and @states.get(id) is some(:semaphore(semaphore))
      and semaphore.count == count
      and semaphore.limit == limit
    :create_semaphore(_, _) =>
      outcome == :done(Reply { status: :bad_argument }) and @keeps_handles(before)
    :open_task(opened) if before.find_task(opened) is some(slot) =>
      @newly_named(before, outcome) is some(id) and @states.get(id) == State.live_task(slot)
    :open_task(_) => outcome == :done(Reply { status: :not_found }) and @keeps_handles(before)
    :duplicate(_) | :close(_) => is_error(outcome) and @keeps_handles(before)
    else => @keeps_handles(before)
  }
}

// The reply is a handle to an object in that state, which nothing else was using.
spec fn Kernel.has_created(self, before: Kernel, state: State, outcome: Outcome) -> Bool {
  @newly_named(before, outcome) is some(id)
    and before.references_to(id) == 0
    and @states.get(id) == state
}

// If the reply is a handle that wasn't open, and no other has changed, returns what it names.
spec fn Kernel.newly_named(self, before: Kernel, outcome: Outcome) -> ObjectId? {
  if outcome is :done(reply)
      and reply.handle() is some(handle)
      and before.object_named(handle) is none
      and @handles.finds_the_same(before.handles, u64(handle)) {
    @object_named(handle)
  } else {
    none
  }
}

// Only a task's own exit changes its object.
pub spec fn Kernel.has_updated_task_objects(
  self,
  before: Kernel,
  task: TaskSlot,
  call: Call,
) -> Bool {
  match call {
    :exit => @has_marked_ended(before, task, :exited(0))
    :exit_with(code) => @has_marked_ended(before, task, :exited(code))
    else => @keeps_task_objects(before)
  }
}

// The task's object says how it ended, unless nothing uses it. Other tasks' are as they were.
pub spec fn Kernel.has_marked_ended(self, before: Kernel, task: TaskSlot, ending: Ending) -> Bool {
  every id: ObjectId {
    if before.states.get(id) is some(state) and state.is_task() {
      if state == :live_task(task) {
        @states.get(id) == State.ended_task(ending)
          or (@states.get(id) == state and @references_to(id) == 0)
      } else {
        @states.get(id) == state
      }
    }
  }
}

spec fn Kernel.keeps_task_objects(self, before: Kernel) -> Bool {
  every id: ObjectId {
    if before.task_state(id) is some(state) { @states.get(id) == state }
  }
}

spec fn Kernel.exit_code_of(self, handle: Handle) -> Reply {
  id = @object_named(handle) else return Reply { status: :bad_handle }
  match @states.get(id) {
    some(:live_task(_)) => Reply { status: :still_running }
    some(:ended_task(:exited(code))) => Reply { value: code }
    some(:ended_task(:stopped)) => Reply { status: :stopped }
    else => Reply { status: :wrong_type }
  }
}

// Resuming a task gives it the reply that it was released with, or else goes on with its wait.
pub spec fn Kernel.has_resumed(
  self,
  before: Kernel,
  task: TaskSlot,
  slept: Duration,
  outcome: Outcome,
) -> Bool {
  @has_left_task(task, outcome)
    and @keeps_other_tasks(before, task)
    and @states == before.states
    and (if before.activity_of(task) is some(:released(reply)) { outcome == :done(reply) })
    and if before.is_waiting(task) {
      @has_slept(task, before.time_left_after(task, slept), outcome)
    }
}

pub spec fn Kernel.has_refused(self, before: Kernel, outcome: Outcome) -> Bool {
  is_error(outcome) and @states == before.states and @keeps_tasks(before) and @keeps_handles(before)
}

// The outcome says truly what became of the task.
spec fn Kernel.has_left_task(self, task: TaskSlot, outcome: Outcome) -> Bool {
  match outcome {
    :done(_) => @is_running(task)
    :blocked => @activity_of(task) is some(:waiting | :transferring(_))
    :ended => @activity_of(task) is none
  }
}

// A wait is refused just when it's invalid. Otherwise it takes its objects if it can, and if it
// can't, it takes nothing, and times out or sleeps with its list and its whole timeout.
spec fn Kernel.has_waited(
  self,
  before: Kernel,
  task: TaskSlot,
  call: WaitCall,
  outcome: Outcome,
) -> Bool {
  if not before.is_valid_wait(call) {
    is_error(outcome) and @states == before.states
  } else if before.can_meet(call, task) {
    @has_stored(call, task) and outcome is :done(reply) and @has_taken(before.states, task, reply)
  } else {
    @has_stored(call, task) and @states == before.states and @has_slept(task, call.timeout, outcome)
  }
}

spec fn Kernel.has_answered_set(self, before: Kernel, handle: Handle, outcome: Outcome) -> Bool {
  if before.object_named(handle) is some(id) and before.is_event(id) {
    outcome is :done(reply) and reply.status is :ok and @has_set_event(before, id, Int(reply.value))
  } else {
    @has_refused(before, outcome)
  }
}

// Setting an event always works. One that resets itself goes to at most one waiter.
spec fn Kernel.has_set_event(self, before: Kernel, id: ObjectId, value: Int) -> Bool {
  some(:event(reset, was_set)) = before.states.get(id) else return false
  offered = before.states.with_item_at(id, :event(reset, true))
  value == Int(was_set)
    and if reset is :manual {
      @has_offered_to_all(before, offered, id) and @keeps_units(before)
    } else {
      @has_offered_to_one(before, offered)
    }
}

spec fn Kernel.has_answered_reset(self, before: Kernel, handle: Handle, outcome: Outcome) -> Bool {
  if before.object_named(handle) is some(id) and before.is_event(id) {
    outcome is :done(reply)
      and reply.status is :ok
      and @has_reset_event(before, id, Int(reply.value))
  } else {
    @has_refused(before, outcome)
  }
}

spec fn Kernel.has_reset_event(self, before: Kernel, id: ObjectId, value: Int) -> Bool {
  before.states.get(id) is some(:event(reset, was_set))
    and value == Int(was_set)
    and @states == before.states.with_item_at(id, :event(reset, false))
    and @keeps_tasks(before)
}

spec fn Kernel.has_answered_pulse(self, before: Kernel, handle: Handle, outcome: Outcome) -> Bool {
  :done(reply) = outcome else return false
  id = before.object_named(handle)
    else return reply == Reply { status: :bad_handle } and identical(self, before)
  if before.is_event(id) {
    reply.status is :ok
      and @has_pulsed_event(before, id, Int(reply.value))
      and @has_delivered_pulse(before, id)
  } else {
    reply == Reply { status: :wrong_type } and identical(self, before)
  }
}

// The event is unset. Just before that, it was as a setting leaves it, and no sleeper could go on.
spec fn Kernel.has_pulsed_event(self, before: Kernel, id: ObjectId, value: Int) -> Bool {
  some(:event(reset, _)) = before.states.get(id) else return false
  was_left_set = reset is :manual or not @has_released_anyone(before)
  instant = Kernel { ..self, states: @states.with_item_at(id, :event(reset, was_left_set)) }
  @states.get(id) == State.event(reset, false)
    and instant.has_set_event(before, id, value)
    and instant.strands_nobody()
}

// A pulse only reaches tasks that were waiting for it. A wait for any doesn't miss it, unless the
// event resets itself and went to another task.
spec fn Kernel.has_delivered_pulse(self, before: Kernel, id: ObjectId) -> Bool {
  @only_releases_waiters_for(before, id) and every task: TaskSlot {
    if before.is_waiting(task) and before.wants(task, id) and before.mode_of(task) != :all {
      @has_released(before, task)
        or (before.states.get(id) is some(:event(:automatic, _)) and @has_released_anyone(before))
    }
  }
}

spec fn Kernel.only_releases_waiters_for(self, before: Kernel, id: ObjectId) -> Bool {
  every task: TaskSlot {
    if @has_released(before, task) { before.wants(task, id) }
  }
}

spec fn Kernel.has_answered_release(
  self,
  before: Kernel,
  task: TaskSlot,
  handle: Handle,
  outcome: Outcome,
) -> Bool {
  if before.object_named(handle) is some(id) and before.owns(task, id) {
    outcome is :done(reply)
      and reply.status is :ok
      and @has_released_lock(before, id, Int(reply.value))
  } else {
    @has_refused(before, outcome)
  }
}

// Only the last release frees a lock, and then it goes to at most one waiter.
spec fn Kernel.has_released_lock(self, before: Kernel, id: ObjectId, holds: Int) -> Bool {
  before.states.get(id) is some(:held_lock(owner, depth))
    and holds == depth - 1
    and if depth == 1 {
      @has_offered_to_one(before, before.states.with_item_at(id, :free_lock))
    } else {
      @states == before.states.with_item_at(id, :held_lock(owner, depth - 1))
        and @keeps_tasks(before)
    }
}

spec fn Kernel.has_answered_post(
  self,
  before: Kernel,
  handle: Handle,
  amount: u32,
  outcome: Outcome,
) -> Bool {
  :done(reply) = outcome else return false
  id = before.object_named(handle)
    else return reply == Reply { status: :bad_handle } and identical(self, before)
  if before.refusal_to_post(id, amount) is some(status) {
    reply == Reply { status } and identical(self, before)
  } else {
    reply.status is :ok and @has_posted(before, id, amount, Int(reply.value))
  }
}

spec fn Kernel.refusal_to_post(self, id: ObjectId, amount: Int) -> Status? {
  some(:semaphore(semaphore)) = @states.get(id) else return :wrong_type
  if amount == 0 { return :bad_argument }
  if semaphore.count + amount > semaphore.limit { :limit_exceeded } else { none }
}

// Each unit that's posted is either in the count, or was handed to a sleeper that it released.
spec fn Kernel.has_posted(self, before: Kernel, id: ObjectId, amount: Int, value: Int) -> Bool {
  before.states.get(id) is some(:semaphore(semaphore))
    and value == semaphore.count
    and @has_offered_to_all(before, before.states, id)
    and every other: ObjectId {
      @has_gained_units(before, other, if other == id { amount } else { 0 })
    }
}

// The units that an ending task was handed go with it, and all the others are accounted for.
pub spec fn Kernel.gives_back_no_unit(self, before: Kernel, task: TaskSlot) -> Bool {
  every id: ObjectId {
    @has_gained_units(before, id, -Int(before.was_handed(task, id)))
  }
}

// At most one task was released, and it took just what it waited for from the `offered` states.
// Those who still sleep took nothing.
spec fn Kernel.has_offered_to_one(self, before: Kernel, offered: [State]) -> Bool {
  (@states == offered or @has_released_anyone(before)) and every task: TaskSlot {
    if @has_released(before, task) {
      @activity_of(task) is some(:released(reply))
        and @has_taken(offered, task, reply)
        and every other: TaskSlot { other == task or not @has_released(before, other) }
    }
  }
}

// A manual event is still set. It, or the semaphore, is what each wait for any reports. Other
// objects only went to waits for all that were released.
spec fn Kernel.has_offered_to_all(self, before: Kernel, offered: [State], id: ObjectId) -> Bool {
  @states.size == offered.size
    and @states.get(id) is some(:event(:manual, true) | :semaphore(_))
    and @is_event(id) == before.is_event(id)
    and (every task: TaskSlot {
      if @has_released(before, task) and @mode_of(task) != :all {
        @activity_of(task) is some(:released(reply)) and @points_to_first(id, task, reply)
      }
    })
    and every other, state in offered {
      other == id or @states[other] == state or any task: TaskSlot {
        @has_released(before, task)
          and @mode_of(task) == :all
          and any wanted in @wanted_by(task) { wanted == other }
      }
    }
}

spec fn Kernel.points_to_first(self, id: ObjectId, task: TaskSlot, reply: Reply) -> Bool {
  wanted = @wanted_by(task)
  reply.status is :ok
    and wanted.get(Int(reply.value)) == id
    and every earlier in 0..Int(reply.value) { wanted[earlier] != id }
}

// What a step that may release waiters claims of the kernel, if it doesn't end a task itself.
//
// What it claims of the host is always a second claim. With the two in one term, `Layer`'s proofs
// go through the callees again, and take minutes longer.
spec fn Kernel.releases_properly(self, before: Kernel) -> Bool {
  @only_releases(before)
    and @skips_nothing_ready(before)
    and states.leaves_tasks_alone(before.states, @states)
}

// The same, for a step that only hands out what was ready already.
spec fn Kernel.only_serves_waiters(self, before: Kernel) -> Bool {
  @releases_properly(before) and @opens_no_task(before) and @keeps_units(before)
}

// Whatever releases a wait for any, nothing ahead of the object that it reports is left ready.
pub spec fn Kernel.skips_nothing_ready(self, before: Kernel) -> Bool {
  every task: TaskSlot {
    if before.is_waiting(task)
        and @activity_of(task) is some(:released(reply))
        and @mode_of(task) != :all {
      every position, id in @wanted_by(task) { position >= reply.value or not @can_take(id, task) }
    }
  }
}

spec fn Kernel.has_released(self, before: Kernel, task: TaskSlot) -> Bool {
  before.is_waiting(task) and not @is_waiting(task)
}

// A wait times out just when it has no time left. An error here is the host's refusal to sleep.
spec fn Kernel.has_slept(self, task: TaskSlot, time_left: Duration?, outcome: Outcome) -> Bool {
  if time_left is some(time) and time <= 0s {
    outcome == :done(Reply { status: :timed_out })
  } else {
    is_error(outcome)
      or (outcome is :blocked and @is_waiting(task) and @time_left_for(task) == time_left)
  }
}

spec fn avoids_host() -> Bool {
  Host.sleep never called
    and Host.wake never called
    and Host.open never called
    and Host.send never called
    and Host.receive never called
    and Host.close never called
}

// Whether a call had a reason to use the host. An exit or a close is taken to have one.
spec fn Kernel.needed_host(self, before: Kernel, task: TaskSlot, call: Call) -> Bool {
  match call {
    :duplicate(_)
      | :open_task(_)
      | :exit_code(_)
      | :create_event(_, _)
      | :reset_event(_)
      | :create_lock(_)
      | :create_semaphore(_, _) => false
    :wait(wait) =>
      before.is_valid_wait(wait) and not before.can_meet(wait, task) and wait.timeout != 0s
    :set_event(_) | :pulse_event(_) | :release_lock(_) | :post_semaphore(_, _) =>
      @has_released_anyone(before)
    :exit
      | :exit_with(_)
      | :close(_)
      | :open_stream(_, _)
      | :read_stream(_, _)
      | :write_stream(_, _) => true
  }
}

spec fn Kernel.has_released_anyone(self, before: Kernel) -> Bool {
  any task: TaskSlot { @has_released(before, task) }
}

// The host has been told to wake each task that was released.
spec fn Kernel.has_woken_the_released(self, before: Kernel) -> Bool {
  every task: TaskSlot {
    if before.is_waiting(task) and @activity_of(task) is some(:released(_)) {
      any Host.wake(woken) returned _ { slots.index_of(u64(woken)) == u32(task) }
    }
  }
}

// The same, and the host wasn't used at all if nobody was released.
spec fn Kernel.uses_host_for_the_released(self, before: Kernel) -> Bool {
  @has_woken_the_released(before) and (@has_released_anyone(before) or avoids_host())
}

// The host was only asked to put this task to sleep, and for just this long.
spec fn Kernel.asked_to_sleep(self, task: TaskSlot, time_left: Duration?) -> Bool {
  every Host.sleep(sleeper, until) returned _ {
    @find_task(sleeper) == task
      and if time_left is some(time) { until == :elapsed(time) } else { until == :woken }
  }
}

spec fn Kernel.time_left_after(self, task: TaskSlot, slept: Duration) -> Duration? {
  if @time_left_for(task) is some(time) { time - slept } else { none }
}

// If the host failed, the reply is its error's status and a count of the bytes that were moved. So
// no part of the reply is left free to carry the number. `earlier` is what the call had moved
// before.
spec fn reports_host_errors(outcome: Outcome, earlier: Int) -> Bool {
  (every Host.sleep(_, _) failed errno { reports(outcome, errno, earlier) })
    and (every Host.open(_) failed errno { reports(outcome, errno, earlier) })
    and (every Host.send(_, _) failed errno {
      errno == host.would_block or reports(outcome, errno, earlier)
    })
    and every Host.receive(_, _) failed errno {
      errno == host.would_block or reports(outcome, errno, earlier)
    }
}

spec fn reports(outcome: Outcome, errno: host.Errno, earlier: Int) -> Bool {
  outcome is :done(reply)
    and reply.status == errno.status()
    and reply.value == earlier + bytes_moved()
}

// However a transfer ends, its value is the count of its bytes. If it blocks, it keeps that count.
spec fn Kernel.has_counted_bytes(self, task: TaskSlot, outcome: Outcome, earlier: Int) -> Bool {
  count = if outcome is :done(reply) { Int(reply.value) } else { @bytes_moved_for(task) }
  count == earlier + bytes_moved()
}

spec fn bytes_moved() -> Int {
  Host.send.calls.sum(call => call.result else 0)
    + Host.receive.calls.sum(call => call.result else 0)
}

spec fn Kernel.bytes_moved_for(self, task: TaskSlot) -> Int {
  if @activity_of(task) is some(:transferring(transfer)) { transfer.moved } else { 0 }
}

spec fn is_error(outcome: Outcome) -> Bool {
  outcome is :done(reply) and reply.status.is_error() and reply.value == 0
}
