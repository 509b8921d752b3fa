// The states of the guest's objects, and the rules for what a wait may take.

import ../guest { Reply, Status }
import ../host { Channel }
import ../packets { Access, Reset }
import ./semaphore_counts { Semaphore }

// An object's position in the list of states.
pub type ObjectId = u32

// A task's slot, which is used again after the task ends.
pub type TaskSlot = distinct u32

// How many times a lock's owner has taken it.
pub type Depth = Int where it >= 1

// A task either exits with a code, or is stopped from outside.
pub type Ending = exited(u32) | stopped

pub type State =
  | event(Reset, Bool)  // The Bool says whether it's set.
  | free_lock
  | abandoned_lock  // Its owner ended, and nobody has taken it since.
  | held_lock(TaskSlot, Depth)
  | stream(Channel, Access)
  | semaphore(Semaphore)
  | live_task(TaskSlot)
  | ended_task(Ending)

pub fn State.is_ready(self, task: TaskSlot) -> Bool {
  // Other claims use this function, so they wouldn't notice a slip in it.
  claim result
    == (self is :event(_, true) | :free_lock | :abandoned_lock | :ended_task(_)
      or (self is :held_lock(owner, _) and owner == task)
      or (self is :semaphore(semaphore) and semaphore.count > 0))

  match self {
    :event(_, is_set) => is_set
    :free_lock | :abandoned_lock | :ended_task(_) => true
    :held_lock(owner, _) => owner == task
    :stream(_, _) | :live_task(_) => false
    :semaphore(semaphore) => semaphore.count > 0
  }
}

// Lets a wait take the object. Editing it in place is faster than building a state and copying it.
pub fn State.give_to(edit self, task: TaskSlot) {
  claim is_taken(old self, self, task)

  match self {
    :event(:automatic, _) => self = :event(:automatic, false)
    :event(:manual, _) | :stream(_, _) | :live_task(_) | :ended_task(_) => {}
    :free_lock | :abandoned_lock => self = :held_lock(task, 1)
    :held_lock(owner, depth) => self = :held_lock(owner, depth + 1)
    :semaphore(semaphore) => self = :semaphore(semaphore.less_one())
  }
}

// Sets or resets an event, and returns whether it was set before.
pub fn State.change_event(edit self, is_set: Bool) -> Bool fails Status {
  claim if old self is :event(reset, was_set) {
    succeeds and result == was_set and self == :event(reset, is_set)
  } else {
    fails and self == old self
  }

  :event(reset, was_set) = self else fail :wrong_type
  self = :event(reset, is_set)
  was_set
}

// Releases a lock once, and returns how many holds the task still has.
pub fn State.release(edit self, task: TaskSlot) -> Int fails Status {
  // Only the owner can release a lock, and only its last release frees it.
  claim if old self is :held_lock(owner, depth) and owner == task {
    succeeds
      and result == depth - 1
      and if depth == 1 { self == :free_lock } else { self == :held_lock(task, depth - 1) }
  } else {
    fails and self == old self
  }

  match self {
    :held_lock(owner, depth) if owner == task => {
      self = if depth == 1 { :free_lock } else { :held_lock(owner, depth - 1) }
      depth - 1
    }
    :held_lock(_, _) | :free_lock | :abandoned_lock => fail :not_owner
    :event(_, _) | :stream(_, _) | :semaphore(_) | :live_task(_) | :ended_task(_) =>
      fail :wrong_type
  }
}

// Adds units to a semaphore, and returns its count before.
pub fn State.post(edit self, amount: u32) -> u32 fails Status {
  :semaphore(semaphore) = self else fail :wrong_type
  self = :semaphore(semaphore.plus(amount))
  semaphore.count
}

pub fn State.is_out_of_units(self) -> Bool {
  self is :semaphore(semaphore) and semaphore.count == 0
}

pub fn State.exit_code(self) -> Reply fails Status {
  match self {
    :live_task(_) => Reply { status: :still_running }
    :ended_task(:exited(code)) => Reply { value: code }
    :ended_task(:stopped) => Reply { status: :stopped }
    else => fail :wrong_type
  }
}

// Takes the first of the wanted objects that's ready, and replies with its position.
pub fn take_any(edit states: [State], wanted: [ObjectId], task: TaskSlot) -> Reply? {
  spec before = old states

  claim (result is none)
    == every id in wanted { id < before.size and not before[id].is_ready(task) }
  claim if result is none { states == before }
  claim if result is some(reply) { took_first_ready(before, states, wanted, task, reply) }
  claim leaves_others_their_locks(before, states, task) and only_uses_up(before, states, task)
  claim leaves_tasks_alone(before, states)

  for position, id in wanted {
    if states[id].is_ready(task) {
      status: Status = if states[id] is :abandoned_lock { :abandoned } else { :ok }
      states[id].give_to(task)
      return Reply { status, value: u64(position) }
    }
  }

  none
}

// Takes all the wanted objects, or none. The reply points to the first abandoned lock, if any.
//
// `blocker` is the position of the object that held up the last try, and the search starts there.
// Otherwise a long list whose objects become ready in order would take quadratic time.
pub fn take_all(
  edit states: [State],
  wanted: [ObjectId],
  task: TaskSlot,
  edit blocker: Size,
) -> Reply? {
  require blocker <= wanted.size
  spec before = old states

  claim (result is not none)
    == every id in wanted { id < before.size and before[id].is_ready(task) }
  claim if result is none { states == before }
  claim if result is some(reply) and has_no_repeats(wanted) {
    took_every_one(before, states, wanted, task, reply)
  }

  claim every id, state in before {
    states[id] == state or any other in wanted { other == id }
  }

  claim if result is not none {
    every id in wanted {
      before[id].can_serve_many() or states[id].is_used_up_by(task)
    }
  }

  claim leaves_others_their_locks(before, states, task) and only_uses_up(before, states, task)
  claim leaves_tasks_alone(before, states)

  if find_unready(states, wanted, task, blocker) is some(position) {
    blocker = position
    return none
  }

  var reply = Reply {}
  for position, id in wanted {
    // Each object before `position` has been taken once, and the rest are untouched.
    invariant if has_no_repeats(wanted) {
      every at, other in wanted {
        if at < position {
          is_taken(before[other], states[other], task)
        } else {
          states[other] == before[other]
        }
      }
    }

    if states[id] is :abandoned_lock and reply.status is :ok {
      reply = Reply { status: :abandoned, value: u64(position) }
    }

    states[id].give_to(task)
  }

  reply
}

// Searches from `start` to the end of the list, and then from its beginning.
fn find_unready(states: [State], wanted: [ObjectId], task: TaskSlot, start: Size) -> Size? {
  claim (result is none) == every id in wanted { id < states.size and states[id].is_ready(task) }

  for position in start..wanted.size {
    if not states[wanted[position]].is_ready(task) { return position }
  }

  for position in 0..start {
    if not states[wanted[position]].is_ready(task) { return position }
  }

  none
}

// What a wait does to an object that it takes.
spec fn is_taken(before: State, after: State, task: TaskSlot) -> Bool {
  match before {
    :event(:automatic, _) => after is :event(:automatic, false)
    :event(:manual, _) | :stream(_, _) | :live_task(_) | :ended_task(_) => after == before
    :free_lock | :abandoned_lock => after == :held_lock(task, 1)
    :held_lock(owner, depth) =>
      after is :held_lock(same, deeper) and same == owner and deeper == depth + 1
    :semaphore(semaphore) => after is :semaphore(rest)
      and rest.count == semaphore.count - 1
      and rest.limit == semaphore.limit
  }
}

// The reply has the position of the first ready object, and nothing else was taken.
pub spec fn took_first_ready(
  before: [State],
  after: [State],
  wanted: [ObjectId],
  task: TaskSlot,
  reply: Reply,
) -> Bool {
  position = Int(reply.value)
  after.size == before.size
    and wanted.get(position) is some(chosen)
    and chosen < before.size
    and before[chosen].is_ready(task)
    and (every earlier in 0..position {
      wanted[earlier] < before.size and not before[wanted[earlier]].is_ready(task)
    })
    and reply.status == (if before[chosen] is :abandoned_lock { :abandoned } else { :ok })
    and every id, state in before {
      if id == chosen { is_taken(state, after[id], task) } else { after[id] == state }
    }
}

// Each wanted object was ready, and was taken once. Nothing else was taken.
pub spec fn took_every_one(
  before: [State],
  after: [State],
  wanted: [ObjectId],
  task: TaskSlot,
  reply: Reply,
) -> Bool {
  after.size == before.size
    and (every id in wanted {
      id < before.size and before[id].is_ready(task) and is_taken(before[id], after[id], task)
    })
    and (every id, state in before {
      after[id] == state or any other in wanted { other == id }
    })
    and reports_first_abandoned(before, wanted, wanted.size, reply)
}

// Whether the reply is right for the first `count` of the wanted objects.
spec fn reports_first_abandoned(
  states: [State],
  wanted: [ObjectId],
  count: Int,
  reply: Reply,
) -> Bool {
  end = if reply.status is :abandoned { Int(reply.value) } else { count }
  (reply == Reply {}
      or (reply.status is :abandoned and end < count and is_abandoned_at(states, wanted, end)))
    and every position in 0..end { not is_abandoned_at(states, wanted, position) }
}

spec fn is_abandoned_at(states: [State], wanted: [ObjectId], position: Int) -> Bool {
  wanted.get(position) is some(id) and states.get(id) is some(:abandoned_lock)
}

pub spec fn has_no_repeats(ids: [ObjectId]) -> Bool {
  every later in 0..ids.size {
    every earlier in 0..later { ids[earlier] != ids[later] }
  }
}

// Whether every lock that another task held is just as it was.
spec fn leaves_others_their_locks(before: [State], after: [State], task: TaskSlot) -> Bool {
  after.size == before.size and every id, state in before {
    if state is :held_lock(owner, _) and owner != task { after[id] == state }
  }
}

pub spec fn State.is_task(self) -> Bool { self is :live_task(_) | :ended_task(_) }

// Whether each task's object is just as it was, and no other object has become one.
pub spec fn leaves_tasks_alone(before: [State], after: [State]) -> Bool {
  after.size == before.size and every id, state in before {
    if state.is_task() or after[id].is_task() { after[id] == state }
  }
}

// Whether the object may still be ready for other tasks after one has taken it.
pub spec fn State.can_serve_many(self) -> Bool {
  self is :event(:manual, _) | :semaphore(_) | :ended_task(_)
}

// Whether no other task can take the object, now that this one has.
pub spec fn State.is_used_up_by(self, task: TaskSlot) -> Bool {
  self is :event(:automatic, false) or (self is :held_lock(owner, _) and owner == task)
}

// Whether the only change is that a task has used up some objects or units, so none is newly ready.
pub spec fn only_uses_up(before: [State], after: [State], task: TaskSlot) -> Bool {
  after.size == before.size and every id, state in before {
    after[id] == state or after[id].is_used_up_by(task) or has_fewer_units(state, after[id])
  }
}

spec fn has_fewer_units(before: State, after: State) -> Bool {
  before is :semaphore(semaphore)
    and after is :semaphore(rest)
    and rest.count < semaphore.count
    and rest.limit == semaphore.limit
}
