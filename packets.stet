// Packs the guest's calls, as its own system library did.
//
// A packet is a byte for the call's number, a byte of flags, and then the arguments, which are
// big-endian and have no padding. README.md has each call's layout.

pub module

import ./guest { Handle }
import ./host { TaskId }

// The timeout of a wait that never gives up.
pub const infinite: u32 = 0xffff_ffff

// An `automatic` event resets itself when a wait takes it. A `manual` one stays set.
pub type Reset = automatic | manual

// What a stream is opened for.
pub table Access | flags: u8 {
  read_only      | 1
  write_only     | 2
  read_write     | 3
}

// Ends the calling task with the code 0, and abandons the locks that it holds.
pub fn exit() -> List<u8> { [0x01, 0] }

pub fn close(handle: Handle) -> List<u8> { on_handle(0x02, handle) }

// Replies with a second handle to the same object.
pub fn duplicate(handle: Handle) -> List<u8> { on_handle(0x03, handle) }

// Replies with a handle to a task that hasn't ended. The handle is ready from when it does.
pub fn open_task(task: TaskId) -> List<u8> {
  var packet: List<u8> = [0x04, 0]
  packet.put_be64(u64(task))
  packet
}

// Like `exit`, but with a code of the caller's choice.
pub fn exit_with(code: u32) -> List<u8> {
  var packet: List<u8> = [0x05, 0]
  packet.put_be32(code)
  packet
}

// Replies with a task's code, or else that it's `still_running` or was `stopped` from outside.
pub fn exit_code(task: Handle) -> List<u8> { on_handle(0x06, task) }

// Replies with a handle to a new event.
pub fn create_event(reset: Reset, is_set: Bool = false) -> List<u8> {
  [0x10, u8(Int(reset is :manual) + 2 * Int(is_set))]
}

// Replies with 1 if the event was set before the call.
pub fn set_event(event: Handle) -> List<u8> { on_handle(0x11, event) }

// Replies with 1 if the event was set before the call.
pub fn reset_event(event: Handle) -> List<u8> { on_handle(0x12, event) }

// Sets the event and resets it, with nothing in between. That releases the waiters that `set_event`
// would, so at most one if it resets itself. Replies with 1 if the event was set before the call.
pub fn pulse_event(event: Handle) -> List<u8> { on_handle(0x13, event) }

// Replies with a handle to a new recursive lock. A task takes a lock by waiting for it.
pub fn create_lock(is_held: Bool = false) -> List<u8> { [0x20, u8(Int(is_held))] }

// Replies with how many more times the caller has to release the lock.
pub fn release_lock(lock: Handle) -> List<u8> { on_handle(0x21, lock) }

// Takes the first object in the list that's ready, and replies with its position.
pub fn wait_any(handles: [Handle], timeout_ms: u32 = infinite) -> List<u8> {
  require handles.size < 1 << 32

  wait(0, handles, timeout_ms)
}

// Takes every object in the list at once, or none of them.
pub fn wait_all(handles: [Handle], timeout_ms: u32 = infinite) -> List<u8> {
  require handles.size < 1 << 32

  wait(1, handles, timeout_ms)
}

// Replies with a handle to a stream on the host's channel of that number.
pub fn open_stream(number: u32, access: Access) -> List<u8> {
  var packet: List<u8> = [0x40, access.flags]
  packet.put_be32(number)
  packet
}

// Blocks until there are bytes to read, stores up to `size` of them in the guest's memory, and
// replies with how many.
pub fn read_stream(stream: Handle, address: u32, size: u32) -> List<u8> {
  transfer(0x41, stream, address, size)
}

// Blocks until all the bytes are written. Replies with how many were, even if it then fails.
pub fn write_stream(stream: Handle, address: u32, size: u32) -> List<u8> {
  transfer(0x42, stream, address, size)
}

// Replies with a handle to a new semaphore. Each wait that takes it lowers its count by 1.
pub fn create_semaphore(count: u32, limit: u32) -> List<u8> {
  var packet: List<u8> = [0x50, 0]
  packet.put_be32(count)
  packet.put_be32(limit)
  packet
}

// Adds to a semaphore's count, unless that would pass its limit. Replies with the count before.
pub fn post_semaphore(semaphore: Handle, amount: u32) -> List<u8> {
  var packet = on_handle(0x51, semaphore)
  packet.put_be32(amount)
  packet
}

fn on_handle(number: u8, handle: Handle) -> List<u8> {
  var packet: List<u8> = [number, 0]
  packet.put_be64(u64(handle))
  packet
}

fn wait(flags: u8, handles: [Handle], timeout_ms: u32) -> List<u8> {
  require handles.size < 1 << 32

  var packet: List<u8> = [0x30, flags]
  packet.put_be32(timeout_ms)
  packet.put_be32(u32(handles.size))
  for handle in handles { packet.put_be64(u64(handle)) }
  packet
}

fn transfer(number: u8, stream: Handle, address: u32, size: u32) -> List<u8> {
  var packet = on_handle(number, stream)
  packet.put_be32(address)
  packet.put_be32(size)
  packet
}
