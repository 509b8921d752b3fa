// Whose turn it is on a simulated channel.
//
// A channel's blocked readers stand in one line, and its writers in another. Only the first in a
// line is woken. Its turn begins when it's resumed, and it stays in front until that turn is over.
// Then the next is woken, if it can go on too.
//
// The rest of the host only reports what has happened, and `update_turns` decides who keeps a
// place.

part of simulated_host

type Side = readers | writers

// One side of the channel with that number.
type Line { number: u32, side: Side }

type Spot { line: Line, place: Place }

// A channel's two lines.
type Lines { tasks: Pool<TaskId> = Pool.new(), by_side: [Queue; 2] = [Queue.new(); 2] }

type Turns {
  spots: Map<TaskId, Spot> = Map(),
  current: TaskId? = none,  // The task that's being resumed, if it slept on a channel.
}

type Happening =
  | blocked(TaskId, Line)
  | interrupted(TaskId)  // Its sleep on a channel was ended from outside.
  | resumed(TaskId)      // Its sleep on a channel is over, and it's about to try again.
  | sent(u32)
  | received(u32)
  | failed(Errno)  // By `fail_next`.
  | resume_ended   // `Layer.resume` has returned.
  | hung_up(u32)

// A transfer or a failure doesn't say whose it is, so it's taken to be the current task's.
inline fn SimulatedHost.update_turns(edit self, happening: Happening) {
  match happening {
    :resumed(task) => @turns.current = task

    // A task that goes back to sleep in its line, during its turn, has moved nothing. So it keeps
    // its place. Any other goes to the back.
    :blocked(task, line) => {
      if @turns.current == task { @turns.current = none }
      if @turns.spots.get(task)?.line != line {
        @leave_line(task)
        @join_line(task, line)
      }

      @wake_first(line)
    }

    // A task loses its place if it's interrupted in its sleep, or if its turn ends because it has
    // moved bytes or its call is over.
    :interrupted(task) => @leave_line(task)
    :sent(number) => {
      @end_turn()
      @wake_first(Line { number, side: :readers })
    }
    :received(number) => {
      @end_turn()
      @wake_first(Line { number, side: :writers })
    }
    :failed(errno) => if errno != host.would_block { @end_turn() }
    :resume_ended => @end_turn()

    // Everyone can go on now, and they still do so in turn.
    :hung_up(number) => for side in Side.all { @wake_first(Line { number, side }) }
  }
}

fn SimulatedHost.end_turn(edit self) {
  if @turns.current.take() is some(task) { @leave_line(task) }
}

fn SimulatedHost.join_line(edit self, task: TaskId, line: Line) {
  edit lines = @channel(line.number).lines
  place = lines.tasks.push(edit lines.by_side[Int(line.side)], task, line.side.queue_number())
  @turns.spots[task] = Spot { line, place }
}

fn SimulatedHost.leave_line(edit self, task: TaskId) {
  Spot { line, place } = @turns.spots.swap_remove(task) else return
  edit lines = @channel(line.number).lines
  lines.tasks.remove(edit lines.by_side[Int(line.side)], place, line.side.queue_number())
  @wake_first(line)
}

// Wakes the first task in a line, if it can go on and hasn't been woken already.
fn SimulatedHost.wake_first(edit self, line: Line) {
  SharedPipe { pipe, lines } = @channel(line.number)
  first = lines.by_side[Int(line.side)].first else return
  can_go_on = if line.side is :readers { pipe.is_readable() } else { pipe.is_writable() }
  if can_go_on { @sleeps.wake_for_channel(lines.tasks.item(first)) }
}

// A Pool asks for a number for each of its queues, by which its claims tell them apart. The number
// isn't there at run time, and no proof about the simulated host uses it.
fn Side.queue_number(self) -> ProofOnly<u32> { proof_only(u32(Int(self))) }
