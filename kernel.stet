// The guest's kernel, rebuilt on the host's. Its objects and their queues all live here, so the
// host is only needed to stop and start tasks.
//
// The methods that have a `proved require` are `internal`, which is why this file isn't in core/.
// If they were `pub`, each program that imports the package would have to prove them again.

part core/events, core/handles, core/locks, core/semaphores, core/streams, core/task_handles
part core/endings, core/releasing, core/waits
part core/invariants, core/promises, core/terms

import ./guest { Handle, Outcome, Reply, Status }
import ./host { Channel, Host, TaskId, Until }
import ./core/calls { Buffer, Call, Mode, WaitCall }
import ./core/queues { Place, Pool, Queue }
import ./core/semaphore_counts { Semaphore }
import ./core/slots { Slots }
import ./core/states { Ending, ObjectId, State, TaskSlot }

pub type Kernel {
  tasks: Slots<Task> = Slots.new(:task),
  handles: Slots<ObjectId> = Slots.new(:handle),

  // An ObjectId indexes both of these lists.
  states: List<State> = [],
  objects: List<Object> = [],
  vacant_objects: List<ObjectId> = [],

  waiters: Pool<TaskSlot> = Pool.new(),
  held_locks: Pool<ObjectId> = Pool.new(),
  waits_begun: Int = 0,
}

type Task {
  activity: Activity = :running,
  wait: Wait = Wait {},
  held_locks: Queue = Queue.new(),
  object: ObjectId? = none,  // What the handles to this task name.
}

type Activity =
  | running
  | waiting          // It's in the queue of each object that it wants.
  | released(Reply)  // It has been given its objects, but the host hasn't resumed it yet.
  | transferring(Transfer)

pub fn Kernel.new() -> Kernel {
  claim result.is_sound()

  Kernel {}
}

internal fn Kernel.start_task(edit self) -> TaskId {
  proved require @is_sound()
  claim @is_sound() and @keeps_sleepers_lists(old self)
  claim @skips_nothing_ready(old self)

  TaskId(@tasks.insert(Task {}))
}

internal fn Kernel.end_task(edit self, task: TaskSlot, ending: Ending) {
  proved require @is_sound()
  claim @is_sound()
  claim @activity_of(task) is none and @only_releases_others(old self, task)
  claim @has_marked_ended(old self, task, ending)
  claim @gives_back_no_unit(old self, task)
  claim @has_woken_the_released(old self)
  claim @skips_nothing_ready(old self)

  // The host isn't left with a sleeper that nothing will wake.
  claim if (old self).activity_of(task) is some(:waiting | :transferring(_)) {
    any Host.wake(woken) returned _ { (old self).find_task(woken) == task }
  }

  match replace(edit @task(task).activity, :running) {
    :running | :released(_) => {}
    :waiting => {
      Host.wake(@id_of(task))
      @leave_queues(task)
    }
    :transferring(transfer) => {
      Host.wake(@id_of(task))
      @drop_reference(transfer.stream)
    }
  }

  prove @gives_back_no_unit(old self, task)
  @announce_end(task, ending)
  spec announced = self
  _ = @tasks.remove(u64(@id_of(task)))
  prove @keeps_other_tasks(announced, task)
  prove @hands_out_nothing(announced)
  proof still_linked(announced, self)
  prove @has_linked_queues()
  prove @has_counted_references()
  prove @is_consistent()
}

// Returns none if the task has ended, or was never started.
pub fn Kernel.find_task(self, id: TaskId) -> TaskSlot? {
  if @tasks.get(u64(id)) is none { none } else { TaskSlot(slots.index_of(u64(id))) }
}

pub fn Kernel.is_blocked(self, task: TaskSlot) -> Bool { @task(task).activity is not :running }

fn Kernel.id_of(self, task: TaskSlot) -> TaskId { TaskId(@tasks.key_at(u32(task))) }

fn Kernel.task(self, task: TaskSlot) -> edit Task { @tasks.at(u32(task)) }

// Carries out a call for a task that's running.
internal fn Kernel.call(edit self, task: TaskSlot, packet: [u8], edit memory: [u8]) -> Outcome {
  proved require @is_sound() and @is_running(task)
  claim @is_sound()
  claim if calls.decode(packet) returns call { @has_carried_out(old self, task, call, result) }
  claim if calls.decode(packet) returns call { @has_updated_handles(old self, task, call, result) }
  claim if calls.decode(packet) returns call { @has_updated_task_objects(old self, task, call) }
  claim if calls.decode(packet) fails _ { @has_refused(old self, result) }
  claim @skips_nothing_ready(old self)

  // The host is only used where it's needed.
  claim if calls.decode(packet) returns call and not @needed_host(old self, task, call) {
    avoids_host()
  }

  claim if calls.decode(packet) fails _ { avoids_host() }

  // Setting or pulsing a self-resetting event wakes at most one task.
  claim if calls.decode(packet) returns call
      and call is :set_event(handle) | :pulse_event(handle)
      and (old self).object_named(handle) is some(id)
      and (old @states).get(id) is some(:event(:automatic, _)) {
    Host.wake.calls.size <= 1
  }

  // A valid wait only fails if the host won't let it sleep.
  claim if calls.decode(packet) returns call
      and call is :wait(wait)
      and (old self).is_valid_wait(wait) {
    (old self).asked_to_sleep(task, wait.timeout) and is_error(result) == (Host.sleep failed _)
  }

  // The host and the kernel agree on who is asleep.
  claim (result is :blocked) == (Host.sleep returned _)
  claim @has_woken_the_released(old self)

  // The host's error numbers never reach the guest.
  claim reports_host_errors(result, 0)
  claim if calls.decode(packet) returns call and call is :read_stream(_, _) | :write_stream(_, _) {
    @has_counted_bytes(task, result, 0)
  }

  @execute(task, calls.decode(packet), edit memory) catch status { :done(Reply { status }) }
}

fn Kernel.execute(edit self, task: TaskSlot, call: Call, edit memory: [u8]) -> Outcome
    fails Status {
  proved require @is_sound() and @is_running(task)
  claim @is_sound()
  claim if succeeds { @has_carried_out(old self, task, call, result) }
  claim if fails status {
    @has_carried_out(old self, task, call, :done(Reply { status }))
  }

  claim if succeeds { @has_updated_handles(old self, task, call, result) }
  claim if fails status {
    @has_updated_handles(old self, task, call, :done(Reply { status }))
  }

  claim @has_updated_task_objects(old self, task, call)
  claim @needed_host(old self, task, call) or avoids_host()
  claim @has_woken_the_released(old self)
  claim @skips_nothing_ready(old self)

  value: u64 = match call {
    :exit => {
      @end_task(task, :exited(0))
      return :ended
    }
    :close(handle) => {
      @close(handle)
      0
    }
    :duplicate(handle) => u64(@open_handle(@resolve(handle)))
    :open_task(id) => u64(@open_task(id))
    :exit_with(code) => {
      @end_task(task, :exited(code))
      return :ended
    }
    :exit_code(handle) => return :done(@states[@resolve(handle)].exit_code())
    :create_event(reset, is_set) => u64(@open_handle(@create(:event(reset, is_set))))
    :set_event(handle) => u64(Int(@set_event(@resolve(handle))))
    :reset_event(handle) => u64(Int(@states[@resolve(handle)].change_event(false)))
    :pulse_event(handle) => u64(Int(@pulse_event(@resolve(handle))))
    :create_lock(is_held) => u64(@open_handle(@create_lock(task, is_held)))
    :release_lock(handle) => u64(@release_lock(task, @resolve(handle)))
    :wait(wait) => return @wait(task, wait)
    :open_stream(number, access) => {
      channel = Host.open(number) catch errno { fail errno.status() }
      u64(@open_handle(@create(:stream(channel, access))))
    }
    :read_stream(handle, buffer) =>
      return @transfer(task, @plan(:reading, handle, buffer), edit memory)
    :write_stream(handle, buffer) =>
      return @transfer(task, @plan(:writing, handle, buffer), edit memory)
    :create_semaphore(count, limit) =>
      u64(@open_handle(@create(:semaphore(Semaphore(count, limit)))))
    :post_semaphore(handle, amount) => @post_semaphore(@resolve(handle), amount)
  }

  :done(Reply { value })
}

// Goes on with a blocked task's call, now that the host has ended its sleep.
internal fn Kernel.resume(
  edit self,
  task: TaskSlot,
  slept: Duration,
  edit memory: [u8],
) -> Outcome {
  proved require @is_sound()
  claim @is_sound() and @keeps_sleepers_lists(old self)
  claim @has_resumed(old self, task, slept, result)
  claim if (old self).is_waiting(task) {
    (old self).asked_to_sleep(task, (old self).time_left_after(task, slept))
      and is_error(result) == (Host.sleep failed _)
  }

  claim (result is :blocked) == (Host.sleep returned _)
  claim reports_host_errors(result, (old self).bytes_moved_for(task))
  claim if (old self).activity_of(task) is some(:transferring(transfer)) {
    @has_counted_bytes(task, result, transfer.moved)
  }

  match replace(edit @task(task).activity, :running) {
    :running => panic("only a blocked task is resumed")
    :waiting => @resume_wait(task, slept) catch status { :done(Reply { status }) }
    :released(reply) => :done(reply)
    :transferring(transfer) => @resume_transfer(task, transfer, edit memory)
  }
}

// If the host won't let the task sleep, it's left running.
fn Kernel.block(edit self, task: TaskSlot, activity: Activity, until: Until) fails Status {
  proved require @is_well_formed() and @is_running(task)
  claim @tasks.is_valid() and @has_linked_queues() and @has_linked_task_objects()
  claim every id: ObjectId {
    @transfers_on(id)
      == (old self).transfers_on(id)
        + Int(succeeds and activity is :transferring(transfer) and transfer.stream == id)
  }

  claim @keeps_other_tasks(old self, task)
  claim @keeps_wait(old self, task) and identical(@places_of(task), (old self).places_of(task))
  claim if fails status { status.is_error() }
  claim @activity_of(task) == if succeeds { some(activity) } else { (old self).activity_of(task) }

  Host.sleep(@id_of(task), until) catch errno { fail errno.status() }
  @task(task).activity = activity
}
