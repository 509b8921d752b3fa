// Unpacks the guest's calls. packets.stet packs them.

// A packet comes from the guest, so it can hold anything.
must not panic

import ../guest { Handle, Status }
import ../packets { Access, Reset }

pub type Call =
  | exit
  | close(Handle)
  | duplicate(Handle)
  | create_event(Reset, Bool)
  | set_event(Handle)
  | reset_event(Handle)
  | create_lock(Bool)
  | release_lock(Handle)
  | wait(WaitCall)
  | open_stream(u32, Access)
  | read_stream(Handle, Buffer)
  | write_stream(Handle, Buffer)

// A range of the guest's memory, which may be out of bounds.
pub data Buffer { address: u32, size: u32 }

pub type Mode = any_one | all

// The handles stay in the packet, so that decoding needn't allocate.
pub type WaitCall { pub mode: Mode, pub timeout: Duration?, packed_handles: [u8] }

pub fn WaitCall.count(self) -> Size { @packed_handles.size / 8 }

pub fn WaitCall.handle(self, position: Int) -> Handle {
  require 0 <= position < @count()

  Handle(@packed_handles.load_be64(8 * position))
}

// Spare bytes and unknown flags are refused, since they may ask for something that we wouldn't do.
pub fn decode(packet: [u8]) -> Call fails Status {
  claim never allocates

  [number, flags, ..] = packet else fail :bad_packet
  arguments = packet[2..]
  match number {
    0x01 => {
      if flags != 0 or not arguments.is_empty() { fail :bad_packet }
      :exit
    }
    0x02 => :close(decode_handle(flags, arguments))
    0x03 => :duplicate(decode_handle(flags, arguments))
    0x10 => {
      if flags > 3 or not arguments.is_empty() { fail :bad_packet }
      :create_event(if (flags & 1) == 0 { :automatic } else { :manual }, (flags & 2) != 0)
    }
    0x11 => :set_event(decode_handle(flags, arguments))
    0x12 => :reset_event(decode_handle(flags, arguments))
    0x20 => {
      if flags > 1 or not arguments.is_empty() { fail :bad_packet }
      :create_lock(flags == 1)
    }
    0x21 => :release_lock(decode_handle(flags, arguments))
    0x30 => :wait(decode_wait(flags, arguments))
    0x40 => {
      access = Access.all.first_where(access => access.flags == flags) else fail :bad_packet
      if arguments.size != 4 { fail :bad_packet }
      :open_stream(arguments.load_be32(0), access)
    }
    0x41 | 0x42 => {
      if arguments.size != 16 { fail :bad_packet }
      stream = decode_handle(flags, arguments[..8])
      buffer = Buffer { address: arguments.load_be32(8), size: arguments.load_be32(12) }
      if number == 0x41 { :read_stream(stream, buffer) } else { :write_stream(stream, buffer) }
    }
    else => fail :unknown_call
  }
}

fn decode_handle(flags: u8, arguments: [u8]) -> Handle fails Status {
  if flags != 0 or arguments.size != 8 { fail :bad_packet }
  Handle(arguments.load_be64(0))
}

fn decode_wait(flags: u8, arguments: [u8]) -> WaitCall fails Status {
  if flags > 1 or arguments.size < 8 { fail :bad_packet }
  if arguments.size != 8 + 8 * Int(arguments.load_be32(4)) { fail :bad_packet }
  timeout_ms = arguments.load_be32(0)
  WaitCall {
    mode: if flags == 0 { :any_one } else { :all },
    timeout: if timeout_ms == packets.infinite { none } else { Duration.from_ms(timeout_ms) },
    packed_handles: arguments[8..],
  }
}
