// Streams, whose reads and writes block, built on the host's channels, whose don't.

part of kernel

type Direction = reading | writing

// A read or a write that's under way.
type Transfer {
  direction: Direction,
  stream: ObjectId,
  channel: Channel,
  buffer: Buffer,
  moved: Size = 0,
}

fn Kernel.plan(self, direction: Direction, handle: Handle, buffer: Buffer) -> Transfer
    fails Status {
  stream = @resolve(handle)
  :stream(channel, access) = @states[stream] else fail :wrong_type
  if (direction, access) is (:reading, :write_only) | (:writing, :read_only) { fail :access_denied }
  Transfer { direction, stream, channel, buffer }
}

// Takes a transfer as far as it can go, and blocks the task if it isn't finished.
fn Kernel.transfer(edit self, task: TaskSlot, planned: Transfer, edit memory: [u8]) -> Outcome {
  proved require @is_sound() and @is_running(task) and @references_to(planned.stream) > 0
  claim every id: ObjectId { @spare_references(id) == (old self).spare_references(id) }
  claim @is_sound() and @keeps_other_tasks(old self, task)
  claim @has_left_task(task, result)
  claim reports_host_errors(result, planned.moved)
    and @has_counted_bytes(task, result, planned.moved)

  var transfer = planned
  status = transfer.advance(edit memory) else {
    @block_on_stream(task, transfer) catch refusal { return :done(transfer.reply(refusal)) }
    return :blocked
  }

  :done(transfer.reply(status))
}

// The task's reference keeps the channel open, even if its last handle is closed meanwhile.
fn Kernel.block_on_stream(edit self, task: TaskSlot, transfer: Transfer) fails Status {
  proved require @is_sound() and @is_running(task) and @references_to(transfer.stream) > 0
  claim every id: ObjectId { @spare_references(id) == (old self).spare_references(id) }
  claim @is_sound() and @keeps_other_tasks(old self, task)

  until: Until = match transfer.direction {
    :reading => :readable(transfer.channel)
    :writing => :writable(transfer.channel)
  }

  @block(task, :transferring(transfer), until)
  @objects[transfer.stream].references += 1
}

fn Kernel.resume_transfer(
  edit self,
  task: TaskSlot,
  transfer: Transfer,
  edit memory: [u8],
) -> Outcome {
  proved require @is_sound() and @is_running(task) and @spare_references(transfer.stream) > 0
  claim @is_sound() and @keeps_other_tasks(old self, task)
  claim @has_left_task(task, result)
  claim reports_host_errors(result, transfer.moved)
    and @has_counted_bytes(task, result, transfer.moved)

  outcome = @transfer(task, transfer, edit memory)
  @drop_reference(transfer.stream)
  outcome
}

// Moves what bytes it can, and returns how the transfer ended, or none if it has to block.
fn Transfer.advance(edit self, edit memory: [u8]) -> Status? {
  claim @stream == old @stream

  // This is checked on every try, since the guest's memory may shrink while the task is asleep.
  end = Int(@buffer.address) + Int(@buffer.size)
  if end > memory.size { return :bad_address }
  @move_bytes(edit memory[@buffer.address..end]) catch errno {
    if errno == host.would_block { none } else { errno.status() }
  }
}

fn Transfer.move_bytes(edit self, edit bytes: [u8]) -> Status? fails host.Errno {
  claim @moved == old @moved + bytes_moved()
  claim every Host.send(_, _) failed errno { fails failure and failure == errno }
  claim every Host.receive(_, _) failed errno { fails failure and failure == errno }

  match @direction {
    :reading => if not bytes.is_empty() {
      @moved += Host.receive(@channel, edit bytes)
      if @moved == 0 { return :end_of_stream }
    }
    :writing => while @moved < bytes.size {
      invariant @moved == old @moved + bytes_moved() and Host.send never failed _

      @moved += Host.send(@channel, bytes[@moved..])
    }
  }

  :ok
}

fn Transfer.reply(self, status: Status) -> Reply { Reply { status, value: u64(@moved) } }
