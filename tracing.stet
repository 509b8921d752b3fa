// The trace, which shows what each of the guest's calls became on the host. It's for the person who
// runs the guest, and has the host's error numbers in it.

pub module

import codec
import ./core/calls { Buffer, Call }
import ./core/recorder
import ./core/slots
import ./guest { Handle, Outcome }
import ./host { TaskId }

// The method of the layer that was called, with its packet or the time that was slept.
pub type Cause = call(List<u8>) | resume(Duration) | end_task

pub data Translation { task: TaskId, cause: Cause, host_calls: List<Text>, outcome: Outcome }

// Prints a line for the guest's side, and an indented one for each call to the host.
pub Translation is Shown {
  fn text(self) -> Text {
    var text = "{recorder.task_name(@task)}: {describe_cause(@cause)} -> {@describe_outcome()}"
    for call in @host_calls { text.add("\n    host {call}") }
    text
  }
}

fn Translation.describe_outcome(self) -> Text {
  :done(reply) = @outcome else return "{@outcome}"
  status = if reply.status is :ok { "ok" } else { "{reply.status} (0x{reply.status.code.hex(8)})" }
  if makes_handle(@cause) and reply.handle() is some(handle) {
    "{status}, {handle_name(handle)}"
  } else {
    "{status}, {reply.value}"
  }
}

fn makes_handle(cause: Cause) -> Bool {
  :call(packet) = cause else return false
  call = calls.decode(packet) catch _ { return false }
  call is :duplicate(_)
    | :open_task(_)
    | :create_event(_, _)
    | :create_lock(_)
    | :open_stream(_, _)
    | :create_semaphore(_, _)
}

fn describe_cause(cause: Cause) -> Text {
  match cause {
    :call(packet) => describe_call(calls.decode(packet)) catch _ { "packet [{codec.hex(packet)}]" }
    :resume(slept) => "resumed after {slept}"
    :end_task => "stopped from outside"
  }
}

fn describe_call(call: Call) -> Text {
  match call {
    :exit => "exit()"
    :close(handle) => "close({handle_name(handle)})"
    :duplicate(handle) => "duplicate({handle_name(handle)})"
    :open_task(task) => "open_task({recorder.task_name(task)})"
    :exit_with(code) => "exit_with({code})"
    :exit_code(task) => "exit_code({handle_name(task)})"
    :create_event(reset, is_set) => "create_event({reset}, {if is_set { "set" } else { "unset" }})"
    :set_event(event) => "set_event({handle_name(event)})"
    :reset_event(event) => "reset_event({handle_name(event)})"
    :pulse_event(event) => "pulse_event({handle_name(event)})"
    :create_lock(is_held) => "create_lock({if is_held { "held" } else { "free" }})"
    :release_lock(lock) => "release_lock({handle_name(lock)})"
    :wait(wait) => {
      name = if wait.mode is :all { "wait_all" } else { "wait_any" }
      handles = List.filled_by(wait.count(), position => handle_name(wait.handle(position)))
      "{name}([{handles.join(", ")}], {wait.timeout.map(time => "{time}") else "infinite"})"
    }
    :open_stream(number, access) => "open_stream({number}, {access})"
    :read_stream(stream, buffer) => "read_stream({describe_transfer(stream, buffer)})"
    :write_stream(stream, buffer) => "write_stream({describe_transfer(stream, buffer)})"
    :create_semaphore(count, limit) => "create_semaphore({count}, limit {limit})"
    :post_semaphore(semaphore, amount) => "post_semaphore({handle_name(semaphore)}, {amount})"
  }
}

fn describe_transfer(stream: Handle, buffer: Buffer) -> Text {
  "{handle_name(stream)}, {buffer.size} bytes at {buffer.address}"
}

fn handle_name(handle: Handle) -> Text { slots.Kind.handle.describe(u64(handle)) }
