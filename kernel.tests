import random { Rng }
import ./host { Errno }
import ./packets
import ./simulated_host { SimulatedHost }

// No count, position or handle in this test is ever this number.
const strange_errno = 4242

// A handle's high half is a generation, which is never 0 (see core/slots.stet). Every other value
// in this test's replies is small, so a value's size says whether it's a new handle.
const smallest_handle = 1 << 32

test "whatever the host refuses, no task is stranded, and nothing leaks" (seed: u64)
    with Host = SimulatedHost() {
  var rng = random.new(seed), kernel = Kernel.new(), memory = [u8(0); 16]
  var tasks = List.filled_by(5, _ => kernel.start_task()), handles: List<Handle> = [0]
  Host.add_channel(0, capacity: 3)
  for _ in 0..300 {
    if rng.below(15) == 0 { Host.fail_next(Errno(strange_errno)) }
    which = rng.below(5)
    task = kernel.find_task(tasks[which]) else panic("a task that ends is replaced")
    if rng.below(10) == 0 {
      kernel.end_task(task, :stopped)
      tasks[which] = kernel.start_task()
    } else if kernel.is_blocked(task) {
      Host.advance(1ms)
      wakeup = Host.next_wakeup() else continue
      woken = kernel.find_task(wakeup.task) else continue
      expect_no_errno(kernel.resume(woken, wakeup.slept, edit memory))
    } else {
      packet = random_packet(edit rng, handles.last_items(5), tasks)
      outcome = kernel.call(task, packet, edit memory)
      if outcome is :ended { tasks[which] = kernel.start_task() }
      expect_no_errno(outcome)
      if outcome is :done(reply) and reply.value >= smallest_handle {
        handles.push(Handle(reply.value))
      }
    }

    for id in tasks { expect not kernel.is_stranded(id) }
  }

  for handle in handles {
    kernel.close(handle) catch :bad_handle {}
  }

  for id in tasks {
    kernel.end_task(kernel.find_task(id) else panic("it hasn't ended"), :stopped)
  }

  expect kernel.vacant_objects.sorted() == List.filled_by(kernel.objects.size, id => u32(id))
  expect kernel.objects.all(object => object.waiters.is_empty() and object.held_at is none)
  expect Host.open_count() == 0 and Host.time_to_next_deadline() is none
}

test "an ended task's object is freed by whichever lets go last, a handle or a wait"
    with Host = SimulatedHost() {
  var kernel = Kernel.new(), memory = List<u8>()
  (ann, worker) = (kernel.start_task(), kernel.start_task())
  (some(waiting), some(ending)) =
    (kernel.find_task(ann), kernel.find_task(worker)) else panic("neither has ended")
  handle = kernel.open_task(worker)
  expect kernel.call(each(waiting, ending), packets.wait_any([handle]), edit memory) == :blocked

  is_closed_first = each(false, true)
  if is_closed_first { kernel.close(handle) } else { kernel.end_task(ending, :stopped) }
  expect kernel.vacant_objects.is_empty()
  if is_closed_first { kernel.end_task(ending, :stopped) } else { kernel.close(handle) }
  expect kernel.vacant_objects == [0] and kernel.objects.size == 1
}

fn expect_no_errno(outcome: Outcome) {
  :done(reply) = outcome else return
  expect reply.status.code != strange_errno and reply.value != strange_errno
}

// Whether a task is waiting for something that it could have.
fn Kernel.is_stranded(self, id: TaskId) -> Bool {
  task = @find_task(id) else return false
  if @task(task).activity is not :waiting { return false }
  wait = @task(task).wait
  ready = wait.wanted.count(object => @states[object].is_ready(task))
  if wait.mode is :all { ready == wait.wanted.size } else { ready > 0 }
}

fn random_packet(edit rng: Rng, handles: [Handle], tasks: [TaskId]) -> List<u8> {
  first = handles[rng.below(handles.size)]
  second = handles[rng.below(handles.size)]
  number = u32(rng.below(10))
  match rng.below(27) {
    0 => packets.create_event(if number < 3 { :manual } else { :automatic })
    1 => packets.create_lock(number < 5)
    2 => packets.open_stream(0, :read_write)
    3 => packets.duplicate(first)
    4 => packets.close(first)
    5..=7 => packets.set_event(first)
    8 | 9 => packets.release_lock(first)
    10 | 11 => packets.wait_any([first, second], number)
    12 | 13 => packets.wait_all([first, second])
    14 | 15 => packets.read_stream(first, number, number)
    16 | 17 => packets.write_stream(first, number, number)
    18 => packets.create_semaphore(number / 4, limit: number)
    19 | 20 => packets.post_semaphore(first, number / 2)
    21 | 22 => packets.open_task(tasks[rng.below(tasks.size)])
    23 => packets.exit_code(first)
    24 | 25 => packets.pulse_event(first)
    else => packets.exit_with(number)
  }
}
