// Unpacks the guest's calls. packets.stet packs them.

// A packet comes from the guest, so it can hold anything.
must not panic

import ../guest { Handle, Status }
import ../host { TaskId }
import ../packets { Access, Reset }

pub type Call =
  | exit
  | close(Handle)
  | duplicate(Handle)
  | open_task(TaskId)
  | exit_with(u32)
  | exit_code(Handle)
  | create_event(Reset, Bool)
  | set_event(Handle)
  | reset_event(Handle)
  | pulse_event(Handle)
  | create_lock(Bool)
  | release_lock(Handle)
  | wait(WaitCall)
  | open_stream(u32, Access)
  | read_stream(Handle, Buffer)
  | write_stream(Handle, Buffer)
  | create_semaphore(u32, u32)  // The count, and then the limit.
  | post_semaphore(Handle, u32)

// A range of the guest's memory, which may be out of bounds.
pub data Buffer { address: u32, size: u32 }

pub type Mode = any_one | all

// The handles stay in the packet, so that decoding needn't allocate.
pub type WaitCall { pub mode: Mode, pub readonly timeout: Duration?, packed_handles: [u8] }
  claim if @timeout is some(time) { time >= 0s }

pub fn WaitCall.count(self) -> Size { @packed_handles.size / 8 }

pub fn WaitCall.handle(self, position: Int) -> Handle {
  require 0 <= position < @count()

  Handle(@packed_handles.load_be64(8 * position))
}

// Spare bytes and unknown flags are refused, since they may ask for something that we wouldn't do.
pub fn decode(packet: [u8]) -> Call fails Status {
  claim never allocates
  claim succeeds == is_well_formed(packet)
  claim if succeeds { spells(packet, result) }

  [number, flags, ..] = packet else fail :bad_packet
  arguments = packet[2..]
  match number {
    0x01 => {
      if flags != 0 or not arguments.is_empty() { fail :bad_packet }
      :exit
    }
    0x02 => :close(decode_handle(flags, arguments))
    0x03 => :duplicate(decode_handle(flags, arguments))
    0x04 => {
      if flags != 0 or arguments.size != 8 { fail :bad_packet }
      :open_task(TaskId(arguments.load_be64(0)))
    }
    0x05 => {
      if flags != 0 or arguments.size != 4 { fail :bad_packet }
      :exit_with(arguments.load_be32(0))
    }
    0x06 => :exit_code(decode_handle(flags, arguments))
    0x10 => {
      if flags > 3 or not arguments.is_empty() { fail :bad_packet }
      :create_event(if (flags & 1) == 0 { :automatic } else { :manual }, (flags & 2) != 0)
    }
    0x11 => :set_event(decode_handle(flags, arguments))
    0x12 => :reset_event(decode_handle(flags, arguments))
    0x13 => :pulse_event(decode_handle(flags, arguments))
    0x20 => {
      if flags > 1 or not arguments.is_empty() { fail :bad_packet }
      :create_lock(flags == 1)
    }
    0x21 => :release_lock(decode_handle(flags, arguments))
    0x30 => :wait(decode_wait(flags, arguments))
    0x40 => {
      access = Access.all.first_where(access => access.flags == flags) else fail :bad_packet
      if arguments.size != 4 { fail :bad_packet }
      :open_stream(arguments.load_be32(0), access)
    }
    0x41 | 0x42 => {
      if arguments.size != 16 { fail :bad_packet }
      stream = decode_handle(flags, arguments[..8])
      buffer = Buffer { address: arguments.load_be32(8), size: arguments.load_be32(12) }
      if number == 0x41 { :read_stream(stream, buffer) } else { :write_stream(stream, buffer) }
    }
    0x50 => {
      if flags != 0 or arguments.size != 8 { fail :bad_packet }
      :create_semaphore(arguments.load_be32(0), arguments.load_be32(4))
    }
    0x51 => {
      if arguments.size != 12 { fail :bad_packet }
      :post_semaphore(decode_handle(flags, arguments[..8]), arguments.load_be32(8))
    }
    else => fail :unknown_call
  }
}

fn decode_handle(flags: u8, arguments: [u8]) -> Handle fails Status {
  if flags != 0 or arguments.size != 8 { fail :bad_packet }
  Handle(arguments.load_be64(0))
}

fn decode_wait(flags: u8, arguments: [u8]) -> WaitCall fails Status {
  if flags > 1 or arguments.size < 8 { fail :bad_packet }
  if arguments.size != 8 + 8 * Int(arguments.load_be32(4)) { fail :bad_packet }
  timeout_ms = arguments.load_be32(0)
  WaitCall {
    mode: if flags == 0 { :any_one } else { :all },
    timeout: if timeout_ms == packets.infinite { none } else { Duration.from_ms(timeout_ms) },
    packed_handles: arguments[8..],
  }
}

// The claims on `decode` are written in these terms, which follow the table in README.md.

spec fn is_well_formed(packet: [u8]) -> Bool {
  [number, flags, ..] = packet else return false
  match number {
    0x01 => flags == 0 and packet.size == 2
    0x02 | 0x03 | 0x04 | 0x06 | 0x11 | 0x12 | 0x13 | 0x21 => flags == 0 and packet.size == 10
    0x05 => flags == 0 and packet.size == 6
    0x10 => flags <= 3 and packet.size == 2
    0x20 => flags <= 1 and packet.size == 2
    0x30 => flags <= 1 and packet.size >= 10 and packet.size == 10 + 8 * field(packet, 6, 4)
    0x40 => 1 <= flags <= 3 and packet.size == 6
    0x41 | 0x42 => flags == 0 and packet.size == 18
    0x50 => flags == 0 and packet.size == 10
    0x51 => flags == 0 and packet.size == 14
    else => false
  }
}

spec fn spells(packet: [u8], call: Call) -> Bool {
  [number, flags, ..] = packet else return false
  match call {
    :exit => number == 0x01
    :close(handle) => number == 0x02 and has_handle(packet, 2, handle)
    :duplicate(handle) => number == 0x03 and has_handle(packet, 2, handle)
    :open_task(id) => number == 0x04 and u64(id) == field(packet, 2, 8)
    :exit_with(code) => number == 0x05 and code == field(packet, 2, 4)
    :exit_code(handle) => number == 0x06 and has_handle(packet, 2, handle)
    :create_event(reset, is_set) =>
      number == 0x10 and flags == Int(reset is :manual) + 2 * Int(is_set)
    :set_event(handle) => number == 0x11 and has_handle(packet, 2, handle)
    :reset_event(handle) => number == 0x12 and has_handle(packet, 2, handle)
    :pulse_event(handle) => number == 0x13 and has_handle(packet, 2, handle)
    :create_lock(is_held) => number == 0x20 and flags == Int(is_held)
    :release_lock(handle) => number == 0x21 and has_handle(packet, 2, handle)
    :wait(wait) => number == 0x30 and flags == Int(wait.mode is :all) and has_wait(packet, wait)
    :open_stream(channel, access) =>
      number == 0x40 and flags == access.flags and channel == field(packet, 2, 4)
    :read_stream(handle, buffer) => number == 0x41 and has_transfer(packet, handle, buffer)
    :write_stream(handle, buffer) => number == 0x42 and has_transfer(packet, handle, buffer)
    :create_semaphore(count, limit) =>
      number == 0x50 and count == field(packet, 2, 4) and limit == field(packet, 6, 4)
    :post_semaphore(handle, amount) =>
      number == 0x51 and has_handle(packet, 2, handle) and amount == field(packet, 10, 4)
  }
}

spec fn has_wait(packet: [u8], wait: WaitCall) -> Bool {
  timeout_ms = field(packet, 2, 4)
  (wait.timeout is none) == (timeout_ms == 0xffff_ffff)
    and (if wait.timeout is some(time) { time.micros() == 1000 * timeout_ms })
    and wait.count() == field(packet, 6, 4)
    and every position in 0..wait.count() {
      has_handle(packet, 10 + 8 * position, wait.handle(position))
    }
}

spec fn has_transfer(packet: [u8], handle: Handle, buffer: Buffer) -> Bool {
  has_handle(packet, 2, handle)
    and buffer.address == field(packet, 10, 4)
    and buffer.size == field(packet, 14, 4)
}

spec fn has_handle(packet: [u8], at: Int, handle: Handle) -> Bool {
  u64(handle) == field(packet, at, 8)
}

// No field is -1, which stands for one that's outside the packet.
spec fn field(packet: [u8], at: Int, size: Int) -> Int {
  if 0 <= at <= at + size <= packet.size { big_endian(packet[at..at + size]) } else { -1 }
}
