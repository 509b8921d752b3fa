// A slow and plain guest kernel, written from the spec. It shares no code with the layer. It has no
// queues, never frees an object, and looks at every sleeper again after each call.

import ../guest { Outcome, Reply, Status }

pub type Kind = event | lock | semaphore | task

pub data Object {
  kind: Kind = :event,
  is_manual: Bool = false,
  is_set: Bool = false,
  owner: Int? = none,
  holds: Int = 0,
  is_abandoned: Bool = false,
  count: Int = 0,
  limit: Int = 0,
  ending: Reply? = none,  // What `exit_code` replies, once the task has ended.
}

data Waiter { task: Int, wants_all: Bool, objects: List<Int>, deadline: Int? }

// Tasks and handles are numbered from 0, and times are in milliseconds.
pub type Model {
  objects: List<Object> = [],
  handles: List<Int?> = [],
  sleepers: List<Waiter> = [],
  released: Map<Int, Reply> = Map(),
  task_objects: Map<Int, Int> = Map(),
  pub now: Int = 0,
  pub readonly host_calls: Int = 0,  // Not counting the sleeps that follow an early wake.
}

pub fn Model.new() -> Model { Model {} }

pub fn Model.is_blocked(self, task: Int) -> Bool {
  @released.has(task) or @sleepers.any(sleeper => sleeper.task == task)
}

pub fn Model.create(edit self, object: Object) {
  @handles.push(@objects.size)
  @objects.push(object)
}

pub fn Model.open_task(edit self, task: Int) {
  if @task_objects.get(task) is some(id) { return @handles.push(id) }
  @task_objects[task] = @objects.size
  @create(Object { kind: :task })
}

pub fn Model.exit_code(self, handle: Int) -> Outcome fails Status {
  object = @objects[@find(handle)]
  if object.kind != :task { fail :wrong_type }
  :done(object.ending else Reply { status: :still_running })
}

pub fn Model.duplicate(edit self, handle: Int) fails Status { @handles.push(@find(handle)) }

pub fn Model.close(edit self, handle: Int) -> Outcome fails Status {
  _ = @find(handle)
  @handles[handle] = none
  :done(Reply {})
}

pub fn Model.change_event(edit self, handle: Int, is_set: Bool) -> Outcome fails Status {
  id = @find(handle)
  if @objects[id].kind != :event { fail :wrong_type }
  was_set = replace(edit @objects[id].is_set, is_set)
  @settle()
  :done(Reply { value: u64(Int(was_set)) })
}

// The event is set for an instant, in which each sleeper is looked at.
pub fn Model.pulse(edit self, handle: Int) -> Outcome fails Status {
  outcome = @change_event(handle, true)
  @objects[@find(handle)].is_set = false
  outcome
}

pub fn Model.release(edit self, task: Int, handle: Int) -> Outcome fails Status {
  id = @find(handle)
  if @objects[id].kind != :lock { fail :wrong_type }
  if @objects[id].owner != task { fail :not_owner }
  holds = @objects[id].holds - 1
  @objects[id] = Object { kind: :lock, owner: if holds > 0 { task } else { none }, holds }
  @settle()
  :done(Reply { value: u64(holds) })
}

pub fn Model.post(edit self, handle: Int, amount: Int) -> Outcome fails Status {
  id = @find(handle)
  if @objects[id].kind != :semaphore { fail :wrong_type }
  if amount == 0 { fail :bad_argument }
  count = @objects[id].count
  if count + amount > @objects[id].limit { fail :limit_exceeded }
  @objects[id].count += amount
  @settle()
  :done(Reply { value: u64(count) })
}

pub fn Model.wait(edit self, task: Int, wants_all: Bool, handles: [Int], timeout: Int?) -> Outcome
    fails Status {
  if handles.is_empty() { fail :bad_argument }
  var objects = List<Int>()
  for handle in handles {
    if wants_all and objects.has(@find(handle)) { fail :bad_argument }
    objects.push(@find(handle))
  }

  waiter = Waiter { task, wants_all, objects, deadline: timeout.map(time => @now + time) }
  if @satisfy(waiter) is some(reply) { return :done(reply) }
  if timeout == 0 { return :done(Reply { status: :timed_out }) }
  @sleepers.push(waiter)
  @host_calls += 1
  :blocked
}

// A new task takes over the number of the one that ends.
pub fn Model.end_task(edit self, task: Int, ending: Reply) {
  if @task_objects.swap_remove(task) is some(id) { @objects[id].ending = ending }
  @host_calls += @sleepers.count(sleeper => sleeper.task == task)
  @sleepers.retain(sleeper => sleeper.task != task)
  _ = @released.swap_remove(task)
  for edit object in @objects {
    if object.owner == task { object = Object { kind: :lock, is_abandoned: true } }
  }

  @settle()
}

// Returns the reply of each task that has been released or has timed out.
pub fn Model.run(edit self) -> Map<Int, Reply> {
  var replies = replace(edit @released, Map())
  for sleeper in @sleepers {
    if sleeper.deadline is some(deadline) and deadline <= @now {
      replies[sleeper.task] = Reply { status: :timed_out }
    }
  }

  @sleepers.retain(sleeper => not replies.has(sleeper.task))
  replies
}

pub fn Model.find(self, handle: Int) -> Int fails Status { @handles[handle] else fail :bad_handle }

fn Model.settle(edit self) {
  for sleeper in replace(edit @sleepers, []) {
    if @satisfy(sleeper) is some(reply) {
      @released[sleeper.task] = reply
      @host_calls += 1
    } else {
      @sleepers.push(sleeper)
    }
  }
}

fn Model.satisfy(edit self, waiter: Waiter) -> Reply? {
  ready = waiter.objects.map(id => {
    object = @objects[id]
    match object.kind {
      :event => object.is_set
      :lock => object.owner is none or object.owner == waiter.task
      :semaphore => object.count > 0
      :task => object.ending is not none
    }
  })

  first = try ready.find(true)
  if waiter.wants_all and ready.has(false) { return none }
  var reply = Reply { value: u64(first) }
  for position, id in waiter.objects {
    if not waiter.wants_all and position != first { continue }
    edit object = @objects[id]
    if object.is_abandoned and reply.status == :ok {
      reply = Reply { status: :abandoned, value: u64(position) }
    }

    match object.kind {
      :event => object.is_set = object.is_manual
      :lock => object = Object { kind: :lock, owner: waiter.task, holds: object.holds + 1 }
      :semaphore => object.count -= 1
      :task => {}
    }
  }

  reply
}
