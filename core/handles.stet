// Handles, and the lifetimes of the objects that they name.

part of kernel

// What the kernel keeps about an object, apart from its state.
type Object {
  references: Size = 0,  // One for each handle, and one for each task that's blocked on it.
  waiters: Queue = Queue.new(),
  held_at: Place? = none,   // A held lock's place among its owner's locks.
  last_listed_in: Int = 0,  // The value of `waits_begun` when a wait for all last named it.
}

// The caller has to give the new object a handle.
fn Kernel.create(edit self, state: State) -> ObjectId {
  proved require @is_well_formed()
  claim @is_well_formed() and @keeps_tasks(old self)
  claim not @vacant_objects.has(result) and @keeps_objects_in_use(old self)
  claim if (old self).is_sound() { @is_sound() }

  // The object that it replaces has no handle, no waiter and no transfer.
  claim (old self).references_to(result) == 0

  if @vacant_objects.pop() is some(id) {
    @states[id] = state
    return id
  }

  @states.push(state)
  @objects.push(Object {})
  u32(@objects.size - 1)
}

fn Kernel.open_handle(edit self, id: ObjectId) -> Handle {
  proved require @is_well_formed() and not @vacant_objects.has(id)
  proved require if @states.get(id) is some(:live_task(task)) { @object_of(task) == id }
  claim @is_well_formed() and @keeps_tasks(old self)
  claim @newly_named(old self, :done(Reply { value: u64(result) })) == id

  @objects[id].references += 1
  Handle(@handles.insert(id))
}

fn Kernel.resolve(self, handle: Handle) -> ObjectId fails Status {
  claim if succeeds and @is_well_formed() { @references_to(result) > 0 }

  @handles.get(u64(handle)) else fail :bad_handle
}

fn Kernel.close(edit self, handle: Handle) fails Status {
  proved require @is_well_formed()
  claim @is_well_formed() and @keeps_tasks(old self)

  id = @handles.remove(u64(handle)) else fail :bad_handle
  @drop_reference(id)
}

fn Kernel.drop_reference(edit self, id: ObjectId) {
  proved require @is_well_formed() and @spare_references(id) > 0
  claim @is_well_formed() and @keeps_tasks(old self) and @opens_no_task(old self)
  claim @hands_out_nothing(old self)

  @objects[id].references -= 1
  if @objects[id].references > 0 { return }
  prove @has_counted_references()
  @free(id)
  if @states[id] is :stream(channel, _) { Host.close(channel) }
}

// Unlinks an unused object from any task that names it, so that its id can be used again.
fn Kernel.free(edit self, id: ObjectId) {
  proved require @is_well_formed() and id < @objects.size
  proved require @references_to(id) == 0 and not @vacant_objects.has(id)
  proved require if @states[id] is :live_task(task) { @object_of(task) == id }
  claim @is_well_formed() and @keeps_tasks(old self) and @opens_no_task(old self)
  claim @keeps_references(old self) and @hands_out_nothing(old self)

  if @states[id] is :held_lock(owner, _) { @remove_from_held(owner, id) }
  if @states[id] is :live_task(task) { @task(task).object = none }
  @vacant_objects.push(id)
}
