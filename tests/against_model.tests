// Tasks make random calls, in a random order, on both the layer and the model.

import random { Rng }
import ../guest { Handle, Outcome, Reply, Status }
import ../host { TaskId }
import ../packets
import ../simulator { Simulator }
import ./helpers { make, reply }
import ./model { Model, Object }

// Which calls a run makes. Each mix has a column in both of the tables below, in this order.
type Mix =
  | basic   // Events and locks.
  | locks   // Only locks are created, so a task often ends with several that others want.
  | pulses  // The basic calls, and pulses.
  | varied  // The basic calls, semaphores and handles to tasks.
  | full    // All of those.

// The chance of each call is its share of the mix's column.
table Call       | basic: Int | locks: Int | pulses: Int | varied: Int | full: Int {
  create         | 1          | 1          | 1           | 3           | 3
  duplicate      | 1          | 1          | 1           | 1           | 1
  close          | 1          | 1          | 1           | 1           | 1
  wait           | 10         | 10         | 10          | 28          | 28
  set_event      | 10         | 10         | 10          | 10          | 10
  reset_event    | 5          | 5          | 5           | 5           | 5
  pulse_event    | 0          | 0          | 8           | 0           | 16
  release_lock   | 12         | 12         | 12          | 12          | 12
  post_semaphore | 0          | 0          | 0           | 12          | 12
  exit           | 0          | 0          | 0           | 4           | 4
  exit_code      | 0          | 0          | 0           | 4           | 4
}

// The same, for what `create` makes a handle to.
table Creation    | basic: Int | locks: Int | pulses: Int | varied: Int | full: Int {
  automatic_event | 1          | 0          | 1           | 4           | 4
  manual_event    | 1          | 0          | 1           | 4           | 4
  lock            | 1          | 1          | 1           | 4           | 4
  semaphore       | 0          | 0          | 0           | 9           | 9
  task            | 0          | 0          | 0           | 9           | 9
}

data Scale {
  task_count: Size,
  handle_count: Size,  // Calls only use this many of the latest handles, so tasks often compete.
  longest_list: Size,
  tick_ms: Int = 1,  // Timeouts and the clock's steps are multiples of this.
  mix: Mix = :basic,
}

// `tasks` and `handles` have the layer's name for each of the model's numbers.
type Pair {
  scale: Scale,
  rng: Rng,
  sim: Simulator = Simulator {},
  model: Model = Model(),
  tasks: List<TaskId> = [],
  handles: List<Handle> = [],
}

test "the layer gives the model's replies, and uses the host only to sleep and wake" (
  seed: u64,
  is_tracing: Bool,
) {
  compare(Scale { task_count: 5, handle_count: 5, longest_list: 3 }, seed, is_tracing)
}

test "it agrees with the model when many tasks share a few objects" (seed: u64) {
  compare(Scale { task_count: 60, handle_count: 3, longest_list: 2 }, seed)
}

test "it agrees with the model on long lists, and timeouts of weeks" (seed: u64) {
  compare(Scale { task_count: 12, handle_count: 24, longest_list: 24, tick_ms: 400_000_001 }, seed)
}

test "it agrees with the model when tasks end with many locks" (seed: u64) {
  compare(Scale { task_count: 10, handle_count: 6, longest_list: 4, mix: :locks }, seed)
}

test "it agrees with the model when semaphores and tasks are mixed with other objects" (
  seed: u64,
  is_tracing: Bool,
) {
  for (task_count, handle_count, longest_list) in [(5, 5, 3), (30, 3, 2), (10, 12, 8)] {
    compare(Scale { task_count, handle_count, longest_list, mix: :varied }, seed, is_tracing)
  }
}

test "it agrees with the model when events are pulsed" (seed: u64, is_tracing: Bool) {
  for (task_count, handle_count, longest_list) in [(5, 5, 3), (30, 3, 2)] {
    for mix in [Mix.pulses, :full] {
      compare(Scale { task_count, handle_count, longest_list, mix }, seed, is_tracing)
    }
  }
}

fn compare(scale: Scale, seed: u64, is_tracing: Bool = false) {
  var pair = Pair { scale, rng: random.new(seed) }
  pair.sim.layer.set_tracing(is_tracing)
  for _ in 0..scale.task_count { pair.tasks.push(pair.sim.layer.start_task()) }
  for number in 0..scale.handle_count { pair.create(number % scale.task_count) }

  for _ in 0..300 {
    if pair.rng.below(3) == 0 { pair.run_woken_tasks() }
    calls_before = pair.sim.host.call_count - pair.model.host_calls
    pair.step(pair.rng.below(scale.task_count))
    expect pair.sim.host.call_count - pair.model.host_calls == calls_before
  }
}

fn Pair.run_woken_tasks(edit self) {
  var replies = Map<Int, Reply>()
  while @sim.next_reply() is some((id, answer)) {
    replies[@tasks.find(id) else panic("a task that ended got a reply")] = answer
  }

  expect replies == @model.run()
}

fn Pair.step(edit self, task: Int) {
  match @rng.below(20) {
    0 => {
      time = @rng.below(10) * @scale.tick_ms
      @sim.host.advance(time * 1ms)
      @model.now += time
    }
    1 => @sim.host.interrupt(@tasks[task])
    2 => {
      @sim.end_task(@tasks[task])
      @model.end_task(task, Reply { status: :stopped })
      @tasks[task] = @sim.layer.start_task()
    }
    else => if not @model.is_blocked(task) { @call(task) }
  }
}

fn Pair.call(edit self, task: Int) {
  number = @pick_handle()
  handle = @handles[number]
  (packet, expected) = match @pick_call() {
    :create => return @create(task)
    :duplicate => return @duplicate(task, number)
    :close => (packets.close(handle), caught(() => @model.close(number)))
    :wait => return @wait(task)
    :set_event => (packets.set_event(handle), caught(() => @model.change_event(number, true)))
    :reset_event => (packets.reset_event(handle), caught(() => @model.change_event(number, false)))
    :pulse_event => (packets.pulse_event(handle), caught(() => @model.pulse(number)))
    :release_lock => (packets.release_lock(handle), caught(() => @model.release(task, number)))
    :post_semaphore => {
      amount = u32(@rng.below(5))
      (packets.post_semaphore(handle, amount), caught(() => @model.post(number, amount)))
    }
    :exit => return @exit(task, code: u32(@rng.below(3)))
    :exit_code => (packets.exit_code(handle), caught(() => @model.exit_code(number)))
  }

  expect @sim.call(@tasks[task], packet) == expected
}

fn Pair.exit(edit self, task: Int, code: u32) {
  packet = if code == 0 { packets.exit() } else { packets.exit_with(code) }
  expect @sim.call(@tasks[task], packet) == :ended
  @model.end_task(task, Reply { value: code })
  @tasks[task] = @sim.layer.start_task()
}

fn Pair.open_task(edit self, task: Int) {
  opened = @rng.below(@scale.task_count)
  @handles.push(make(edit @sim, @tasks[task], packets.open_task(@tasks[opened])))
  @model.open_task(opened)
}

fn Pair.create(edit self, task: Int) {
  flag = @rng.below(2) == 0
  (packet, object) = match @pick_creation() {
    :automatic_event => (packets.create_event(:automatic, flag), Object { is_set: flag })
    :manual_event => (packets.create_event(:manual, flag), Object { is_manual: true, is_set: flag })
    :lock if flag => (packets.create_lock(true), Object { kind: :lock, owner: task, holds: 1 })
    :lock => (packets.create_lock(false), Object { kind: :lock })
    :semaphore => {
      (count, limit) = (@rng.below(2), 1 + @rng.below(5))
      (packets.create_semaphore(u32(count), u32(limit)), Object { kind: :semaphore, count, limit })
    }
    :task => return @open_task(task)
  }

  @handles.push(make(edit @sim, @tasks[task], packet))
  @model.create(object)
}

fn Pair.duplicate(edit self, task: Int, number: Int) {
  packet = packets.duplicate(@handles[number])
  @model.duplicate(number) catch status {
    expect @sim.call(@tasks[task], packet) == reply(status)
    return
  }

  @handles.push(make(edit @sim, @tasks[task], packet))
}

fn Pair.wait(edit self, task: Int) {
  wants_all = @rng.below(2) == 0
  numbers = @pick_list()
  handles = numbers.map(number => @handles[number])
  timeout: Int? = if @rng.below(3) == 0 { none } else { 5 * @rng.below(3) * @scale.tick_ms }
  timeout_ms = timeout.map(time => u32(time)) else packets.infinite
  packet = if wants_all {
    packets.wait_all(handles, timeout_ms)
  } else {
    packets.wait_any(handles, timeout_ms)
  }

  expect @sim.call(@tasks[task], packet)
    == caught(() => @model.wait(task, wants_all, numbers, timeout))
}

fn Pair.pick_call(edit self) -> Call {
  rows = Call.all.map(row => [row.basic, row.locks, row.pulses, row.varied, row.full])
  Call.all[@pick_row(rows)]
}

fn Pair.pick_creation(edit self) -> Creation {
  rows = Creation.all.map(row => [row.basic, row.locks, row.pulses, row.varied, row.full])
  Creation.all[@pick_row(rows)]
}

fn Pair.pick_row(edit self, rows: [[Int; 5]]) -> Int {
  @rng.weighted(rows.map(row => F64(row[Int(@scale.mix)]))) else panic("the column is empty")
}

fn Pair.pick_handle(edit self) -> Int { @handles.size - 1 - @rng.below(@scale.handle_count) }

// A long list would seldom be valid by chance, so half of them lose their repeats and dead handles.
fn Pair.pick_list(edit self) -> List<Int> {
  numbers = List.filled_by(1 + @rng.below(@scale.longest_list), _ => @pick_handle())
  if @rng.below(2) == 0 { return numbers }
  var objects = Set<Int>(), valid = List<Int>()
  for number in numbers {
    object = @model.find(number) catch _ { continue }
    if not objects.has(object) { valid.push(number) }
    objects.add(object)
  }

  valid
}

fn caught(call: fn() -> Outcome fails Status) -> Outcome {
  call() catch status { reply(status) }
}
