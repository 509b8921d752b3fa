const ann = TaskSlot(0)
const bo = TaskSlot(1)
const set = State.event(:automatic, true)
const unset = State.event(:automatic, false)

test "a wait for any goes by the caller's order, and takes one object" {
  var states = [set, unset, set]
  expect take_any(edit states, [1, 2, 0], ann) == Reply { value: 1 }
  expect states == [set, unset, unset]
  expect take_any(edit states, [1, 2], ann) is none
}

test "a wait for all takes nothing while one object isn't ready, wherever it starts to look" {
  var states = [set, :free_lock, :held_lock(bo, 1), set]
  var blocker: Size = each(0..4)
  expect take_all(edit states, [0, 1, 2, 3], ann, edit blocker) is none
  expect states == [set, :free_lock, :held_lock(bo, 1), set] and blocker == 2

  expect take_all(edit states, [0, 1, 2, 3], bo, edit blocker) == Reply {}
  expect states == [unset, :held_lock(bo, 1), :held_lock(bo, 2), unset]
}

test "a wait for all reports the first abandoned lock in its list" {
  var states = [State.abandoned_lock, :abandoned_lock, :event(:manual, true)]
  var blocker: Size = 0
  reply = take_all(edit states, [2, 1, 0], ann, edit blocker)
  expect reply == Reply { status: :abandoned, value: 1 }
  expect states == [:held_lock(ann, 1), :held_lock(ann, 1), :event(:manual, true)]
}

test "a lock is free once its owner has released every hold" {
  var lock = State.free_lock
  for _ in 0..2 { lock.give_to(ann) }
  expect lock.release(bo) fails :not_owner
  expect lock.release(ann) == 1 and not lock.is_ready(bo)
  expect lock.release(ann) == 0 and lock.is_ready(bo)
  expect lock.release(ann) fails :not_owner
  expect lock.change_event(true) fails :wrong_type
}
