// The host kernel, which can only put tasks to sleep, wake them, and move bytes through channels.

pub module

import ./guest { Status }

pub type TaskId = distinct u64

// The host's descriptor for an open channel.
pub type Channel = distinct u32

// What ends a sleep. A `wake` ends any of them.
//
// A channel is readable or writable whenever a `receive` or a `send` wouldn't block, so also after
// a hang-up. If it's so already, the sleep has to end at once. The other side may have acted since
// the layer was told `would_block`, and the layer doesn't look again before it sleeps. A host that
// serves sleepers in turn may first wake those that are ahead, if it then goes on to this one.
pub type Until = woken | elapsed(Duration) | readable(Channel) | writable(Channel)

// No operation blocks its caller. `sleep` only tells the host's scheduler to stop running a task.
// When that sleep ends, for any reason or for none, the scheduler calls `Layer.resume`.
pub port Host {
  sleep(task: TaskId, until: Until) fails Errno

  // Does nothing if the task's sleep has already ended.
  wake(task: TaskId)

  open(number: u32) -> Channel fails Errno

  // Returns how many of the bytes were sent, or fails with `would_block` if there's no room.
  send(channel: Channel, bytes: [u8]) -> Size fails Errno
    require bytes.size > 0
    guarded claim if succeeds { 0 < result <= bytes.size }

  // Returns how many bytes it stored, which is 0 once the other side has hung up and all its bytes
  // have been read. Fails with `would_block` if there are none yet.
  receive(channel: Channel, edit buffer: [u8]) -> Size fails Errno
    require buffer.size > 0
    guarded claim if succeeds { result <= buffer.size }

  close(channel: Channel)
}

// One of the host's error numbers. It's private so that other modules can only translate it,
// compare it or print it, and can't put it in a reply by mistake.
pub type Errno { number: u16 }

pub Errno is Equal

pub Errno is Shown {
  fn text(self) -> Text { "errno {@number}" }
}

pub fn Errno.new(number: u16) -> Errno { Errno { number } }

pub const not_permitted: Errno = Errno(1)
pub const no_such_channel: Errno = Errno(2)
pub const io_error: Errno = Errno(5)
pub const would_block: Errno = Errno(11)
pub const out_of_memory: Errno = Errno(12)
pub const too_many_channels: Errno = Errno(24)
pub const hung_up: Errno = Errno(32)

// Returns what the guest is told in place of this error.
pub fn Errno.status(self) -> Status {
  claim never panics
  claim terminates

  // Whatever the host says, the guest sees an error, and its code isn't the number or its negation.
  claim result.is_error()
  claim result.code != @number and result.code != (1 << 32) - @number

  for (errno, status) in translations {
    if errno == self { return status }
  }

  :general_failure
}

const translations: [(Errno, Status); 6] = [
  (not_permitted, :access_denied),
  (no_such_channel, :not_found),
  (io_error, :device_error),
  (out_of_memory, :no_resources),
  (too_many_channels, :no_resources),
  (hung_up, :broken_stream),
]
