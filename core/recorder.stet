// Passes each call on to the host, and describes it and its result for the trace.

import ../host { Channel, Errno, Host, TaskId, Until }
import ./slots

pub data Recorder { lines: List<Text> = [] }

pub Recorder is Host {
  fn sleep(edit self, task: TaskId, until: Until) fails Errno {
    call = "sleep({task_name(task)}, {describe(until)})"
    Host.sleep(task, until) catch errno { fail @record_error(call, errno) }
    @lines.push(call)
  }

  fn wake(edit self, task: TaskId) {
    Host.wake(task)
    @lines.push("wake({task_name(task)})")
  }

  fn open(edit self, number: u32) -> Channel fails Errno {
    call = "open({number})"
    channel = Host.open(number) catch errno { fail @record_error(call, errno) }
    @lines.push("{call} = channel {channel}")
    channel
  }

  fn send(edit self, channel: Channel, bytes: [u8]) -> Size fails Errno {
    call = "send(channel {channel}, {bytes.size} bytes)"
    count = Host.send(channel, bytes) catch errno { fail @record_error(call, errno) }
    @lines.push("{call} = {count}")
    count
  }

  fn receive(edit self, channel: Channel, edit buffer: [u8]) -> Size fails Errno {
    call = "receive(channel {channel}, {buffer.size} bytes)"
    count = Host.receive(channel, edit buffer) catch errno { fail @record_error(call, errno) }
    @lines.push("{call} = {count}")
    count
  }

  fn close(edit self, channel: Channel) {
    Host.close(channel)
    @lines.push("close(channel {channel})")
  }
}

fn Recorder.record_error(edit self, call: Str, errno: Errno) -> Errno {
  @lines.push("{call} = {errno}")
  errno
}

pub fn task_name(task: TaskId) -> Text { "task {slots.short_name(u64(task))}" }

fn describe(until: Until) -> Text {
  match until {
    :woken => "until woken"
    :elapsed(time) => "for {time}"
    :readable(channel) => "until channel {channel} is readable"
    :writable(channel) => "until channel {channel} is writable"
  }
}
