// The bytes in a simulated channel. A pipe knows nothing of the tasks that are blocked on it.

import ../host { Errno }

pub type Pipe { capacity: Size, bytes: Deque<u8> = Deque(), is_hung_up: Bool = false }

pub fn Pipe.new(capacity: Size) -> Pipe { Pipe { capacity } }

pub fn Pipe.hang_up(edit self) { @is_hung_up = true }

// Whether a `receive` wouldn't block.
pub fn Pipe.is_readable(self) -> Bool { @is_hung_up or not @bytes.is_empty() }

// Whether a `send` wouldn't block.
pub fn Pipe.is_writable(self) -> Bool { @is_hung_up or @bytes.size < @capacity }

pub fn Pipe.send(edit self, bytes: [u8]) -> Size fails Errno {
  claim if succeeds { 0 < result <= bytes.size }

  if @is_hung_up { fail host.hung_up }
  count = min(bytes.size, @capacity - @bytes.size)
  if count == 0 { fail host.would_block }
  for byte in bytes[..count] { @bytes.push_back(byte) }
  count
}

pub fn Pipe.receive(edit self, edit buffer: [u8]) -> Size fails Errno {
  claim if succeeds { result <= buffer.size }

  if not @is_readable() { fail host.would_block }
  var count: Size = 0
  while count < buffer.size and @bytes.pop_front() is some(byte) {
    buffer[count] = byte
    count += 1
  }

  count
}
