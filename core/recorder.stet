// Passes each call on to the host, and describes it and its result for the trace.

import ../host { Channel, Errno, Host, TaskId, Until }
import ./slots

pub data Recorder { lines: List<Text> = [] }

pub Recorder is Host {
  fn sleep(edit self, task: TaskId, until: Until) fails Errno {
    claim Host.sleep.calls.size == 1
    claim if fails errno {
      Host.sleep(task, until) failed errno
    } else {
      Host.sleep(task, until) returned _
    }

    call = "sleep({task_name(task)}, {describe(until)})"
    Host.sleep(task, until) catch errno { fail @record_error(call, errno) }
    @lines.push(call)
  }

  fn wake(edit self, task: TaskId) {
    claim Host.wake.calls.size == 1 and Host.wake(task) called

    Host.wake(task)
    @lines.push("wake({task_name(task)})")
  }

  fn open(edit self, number: u32) -> Channel fails Errno {
    claim Host.open.calls.size == 1
    claim if fails errno { Host.open(number) failed errno }
    claim if succeeds { Host.open(number) returned result }

    call = "open({number})"
    channel = Host.open(number) catch errno { fail @record_error(call, errno) }
    @lines.push("{call} = channel {channel}")
    channel
  }

  fn send(edit self, channel: Channel, bytes: [u8]) -> Size fails Errno {
    claim Host.send.calls.size == 1
    claim if fails errno { Host.send(channel, bytes) failed errno }
    claim if succeeds { Host.send(channel, bytes) returned result }

    call = "send(channel {channel}, {bytes.size} bytes)"
    count = Host.send(channel, bytes) catch errno { fail @record_error(call, errno) }
    @lines.push("{call} = {count}")
    count
  }

  fn receive(edit self, channel: Channel, edit buffer: [u8]) -> Size fails Errno {
    claim Host.receive.calls.size == 1
    claim if fails errno { Host.receive(channel) failed errno }
    claim if succeeds { Host.receive(channel) returned result }

    call = "receive(channel {channel}, {buffer.size} bytes)"
    count = Host.receive(channel, edit buffer) catch errno { fail @record_error(call, errno) }
    @lines.push("{call} = {count}")
    count
  }

  fn close(edit self, channel: Channel) {
    claim Host.close.calls.size == 1 and Host.close(channel) called

    Host.close(channel)
    @lines.push("close(channel {channel})")
  }
}

fn Recorder.record_error(edit self, call: Str, errno: Errno) -> Errno {
  @lines.push("{call} = {errno}")
  errno
}

pub fn task_name(task: TaskId) -> Text { slots.Kind.task.describe(u64(task)) }

fn describe(until: Until) -> Text {
  match until {
    :woken => "until woken"
    :elapsed(time) => "for {time}"
    :readable(channel) => "until channel {channel} is readable"
    :writable(channel) => "until channel {channel} is writable"
  }
}
