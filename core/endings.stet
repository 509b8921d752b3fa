// A task's end, which abandons its locks, makes its handles ready, and serves the waiters on both.
//
// These all become ready at once, since a waiter may want several of them. Their queues are then
// walked together, so that the oldest waiter in any of them is always tried next.

part of kernel

// A walk through the queue of the ended task's object, or of one abandoned lock.
data Offer {
  object: ObjectId,
  passed: Place? = none,  // The last waiter that was passed over. Those never leave the queue.
  turn: Int = 0,          // The next waiter's wait has at least this number.
}

fn is_earlier(a: Offer, b: Offer) -> Bool { a.turn < b.turn }

fn Kernel.announce_end(edit self, task: TaskSlot, ending: Ending) {
  proved require @is_sound()
  claim @is_sound() and @only_releases(old self) and @skips_nothing_ready(old self)
  claim @has_woken_the_released(old self)
  claim @has_marked_ended(old self, task, ending) and @object_of(task) is none
  claim @keeps_units(old self)

  var offers = @give_up_locks(task)
  @mark_ended(task, ending, edit offers)
  @serve_offers(edit offers)
}

fn Kernel.serve_offers(edit self, edit offers: Heap<Offer>) {
  proved require @is_consistent() and @strands_nobody_but_for(offers.items())
  proved require every offer in offers.items() { @is_new_offer(offer) }
  claim @is_sound() and @only_serves_waiters(old self)
  claim @has_woken_the_released(old self)

  while offers.pop(is_earlier) is some(offer) {
    invariant @is_consistent() and @only_serves_waiters(old self)
    invariant @has_woken_the_released(old self)
    invariant @strands_nobody_but_for(offers.items())
    invariant every pending in offers.items() { @is_valid_offer(pending) }

    if @advance_offer(offer) is some(rest) { offers.push(rest, is_earlier) }
  }
}

// Returns an offer for each of the task's locks that has a waiter.
fn Kernel.give_up_locks(edit self, task: TaskSlot) -> Heap<Offer> {
  proved require @is_sound()
  claim @is_consistent() and @keeps_tasks(old self)
  claim @strands_nobody_but_for(result.items())
  claim every offer in result.items() { @is_new_offer(offer) }
  claim states.leaves_tasks_alone(old @states, @states)
  claim @keeps_units(old self)

  var offers = Heap<Offer>()
  while @task(task).held_locks.first is some(place) {
    invariant @is_consistent() and @keeps_tasks(old self)
    invariant @strands_nobody_but_for(offers.items())
    invariant every offer in offers.items() { @is_new_offer(offer) }
    invariant states.leaves_tasks_alone(old @states, @states)
    invariant @keeps_units(old self)

    lock = @held_locks.item(place)
    if @states[lock] is not :held_lock(_, _) { panic("only a held lock is in a task's list") }
    @remove_from_held(task, lock)
    @states[lock] = :abandoned_lock
    if not @objects[lock].waiters.is_empty() { offers.push(Offer { object: lock }, is_earlier) }
  }

  offers
}

// Makes the task's object ready, if it has one, and adds an offer for it.
fn Kernel.mark_ended(edit self, task: TaskSlot, ending: Ending, edit offers: Heap<Offer>) {
  proved require @is_consistent() and @strands_nobody_but_for(offers.items())
  proved require every offer in offers.items() { @is_new_offer(offer) }
  claim @is_consistent() and @keeps_tasks(old self)
  claim @strands_nobody_but_for(offers.items())
  claim every offer in offers.items() { @is_new_offer(offer) }
  claim @has_marked_ended(old self, task, ending) and @object_of(task) is none
  claim @keeps_units(old self)

  object = @task(task).object.take() else return
  @states[object] = :ended_task(ending)
  offers.push(Offer { object }, is_earlier)
}

// Tries the object's next waiter if it's that one's turn. Returns none once a lock has been taken,
// or the queue has run out.
fn Kernel.advance_offer(edit self, offer: Offer) -> Offer? {
  proved require @is_consistent() and @is_valid_offer(offer)
  claim @is_consistent() and @only_serves_waiters(old self)
  claim @has_woken_the_released(old self)
  claim @readies_nothing(old self)
  claim every other: Offer {
    if (old self).is_valid_offer(other) { @is_valid_offer(other) }
  }

  claim if result is some(rest) {
    rest.object == offer.object and @is_valid_offer(rest)
  } else {
    @helps_nobody(offer.object)
  }

  if @states[offer.object] is not :abandoned_lock | :ended_task(_) { return none }
  next = if offer.passed is some(last) {
    @waiters.next(last)
  } else {
    @objects[offer.object].waiters.first
  }

  place = try next
  waiter = @waiters.item(place)
  turn = @task(waiter).wait.number
  if turn > offer.turn { return Offer { ..offer, turn } }
  if @try_to_release(waiter) { offer } else { Offer { ..offer, passed: place } }
}

// The claims above are written in these terms.

spec fn Kernel.is_new_offer(self, offer: Offer) -> Bool {
  offer.passed is none and @states.get(offer.object) is some(:abandoned_lock | :ended_task(_))
}

// The object is still ready or has gone to a task that was released, and those whom the walk has
// passed can't go on.
spec fn Kernel.is_valid_offer(self, offer: Offer) -> Bool {
  offer.object < @states.size
    and (@states[offer.object] is :abandoned_lock | :ended_task(_) or every task: TaskSlot {
      if @is_waiting(task) { not @can_take(offer.object, task) }
    })
    and if offer.passed is some(last) {
      @waiters.entry(last) is some(entry)
        and entry.queue == offer.object
        and not @can_go_on(entry.item)
        and @has_served(offer.object, last)
    }
}

// No waiting task could go on without the objects that are still on offer.
spec fn Kernel.strands_nobody_but_for(self, offers: [Offer]) -> Bool {
  every task: TaskSlot {
    if @is_waiting(task) {
      if @mode_of(task) == :all {
        any id in @wanted_by(task) { is_on_offer(id, offers) or not @can_take(id, task) }
      } else {
        every id in @wanted_by(task) { is_on_offer(id, offers) or not @can_take(id, task) }
      }
    }
  }
}

spec fn is_on_offer(id: ObjectId, offers: [Offer]) -> Bool {
  any offer in offers { offer.object == id }
}

// No waiting task that could take the object can go on.
spec fn Kernel.helps_nobody(self, object: ObjectId) -> Bool {
  every task: TaskSlot {
    if @is_waiting(task) and @can_go_on(task) {
      every id in @wanted_by(task) { id != object or not @can_take(id, task) }
    }
  }
}

// Nothing has become ready, except for a task that has been released by taking it.
spec fn Kernel.readies_nothing(self, before: Kernel) -> Bool {
  every task: TaskSlot {
    every id: ObjectId {
      if @can_take(id, task) { before.can_take(id, task) or @has_released(before, task) }
    }
  }
}
