const sample = Handle(0x0102_0304_0506_0708)

test "each call has the layout that the README gives" {
  expect_layout(packets.exit(), [0x01, 0], :exit)
  expect_layout(packets.close(sample), [0x02, 0, 1, 2, 3, 4, 5, 6, 7, 8], :close(sample))
  expect_layout(packets.duplicate(sample), [0x03, 0, 1, 2, 3, 4, 5, 6, 7, 8], :duplicate(sample))
  expect_layout(packets.create_event(:manual), [0x10, 1], :create_event(:manual, false))
  expect_layout(packets.create_event(:automatic, true), [0x10, 2], :create_event(:automatic, true))
  expect_layout(packets.set_event(sample), [0x11, 0, 1, 2, 3, 4, 5, 6, 7, 8], :set_event(sample))
  expect_layout(packets.reset_event(9), [0x12, 0, 0, 0, 0, 0, 0, 0, 0, 9], :reset_event(9))
  expect_layout(packets.pulse_event(9), [0x13, 0, 0, 0, 0, 0, 0, 0, 0, 9], :pulse_event(9))
  expect_layout(packets.create_lock(), [0x20, 0], :create_lock(false))
  expect_layout(packets.create_lock(is_held: true), [0x20, 1], :create_lock(true))
  expect_layout(packets.release_lock(9), [0x21, 0, 0, 0, 0, 0, 0, 0, 0, 9], :release_lock(9))
  expect packets.wait_any([]) == [0x30, 0, 255, 255, 255, 255, 0, 0, 0, 0]
  expect packets.wait_all([sample], 258)
    == [0x30, 1, 0, 0, 1, 2, 0, 0, 0, 1, 1, 2, 3, 4, 5, 6, 7, 8]
}

test "each call on a stream has the layout that the README gives" {
  expect_layout(
    packets.open_stream(258, :read_only),
    [0x40, 1, 0, 0, 1, 2],
    :open_stream(258, :read_only),
  )
  expect decode([0x40, 2, 0, 0, 0, 7]) == :open_stream(7, :write_only)
  expect decode([0x40, 3, 0, 0, 0, 7]) == :open_stream(7, :read_write)
  expect decode([0x40, 0, 0, 0, 0, 7]) fails :bad_packet

  arguments: List<u8> = [1, 2, 3, 4, 5, 6, 7, 8, 0, 0, 1, 0, 0, 0, 0, 9]
  buffer = Buffer { address: 256, size: 9 }
  expect_layout(
    packets.read_stream(sample, 256, 9),
    [0x41, 0] + arguments,
    :read_stream(sample, buffer),
  )
  expect_layout(
    packets.write_stream(sample, 256, 9),
    [0x42, 0] + arguments,
    :write_stream(sample, buffer),
  )
}

test "each call on a semaphore has the layout that the README gives" {
  expect_layout(
    packets.create_semaphore(3, limit: 258),
    [0x50, 0, 0, 0, 0, 3, 0, 0, 1, 2],
    :create_semaphore(3, 258),
  )
  expect_layout(
    packets.post_semaphore(sample, 258),
    [0x51, 0, 1, 2, 3, 4, 5, 6, 7, 8, 0, 0, 1, 2],
    :post_semaphore(sample, 258),
  )
}

test "each call on a task has the layout that the README gives" {
  task = TaskId(u64(sample))
  expect_layout(packets.open_task(task), [0x04, 0, 1, 2, 3, 4, 5, 6, 7, 8], :open_task(task))
  expect_layout(packets.exit_with(258), [0x05, 0, 0, 0, 1, 2], :exit_with(258))
  expect_layout(packets.exit_code(sample), [0x06, 0, 1, 2, 3, 4, 5, 6, 7, 8], :exit_code(sample))
}

fn expect_layout(packed: [u8], bytes: [u8], call: Call) {
  expect packed == bytes
  expect decode(bytes) == call
}

type Timeout = u32 where it != 0xffff_ffff

test "a wait is unpacked as it was packed" (handles: List<Handle>, timeout_ms: Timeout) {
  :wait(timed) = decode(packets.wait_any(handles, timeout_ms)) else panic("not a wait")
  expect timed.mode == :any_one and timed.timeout == Int(timeout_ms) * 1ms
  expect List.filled_by(timed.count(), position => timed.handle(position)) == handles

  :wait(endless) = decode(packets.wait_all(handles)) else panic("not a wait")
  expect endless.mode == :all and endless.timeout is none
}

// A packet for each call, and flags that it doesn't define.
const samples: List<(List<u8>, u8)> = [
  (packets.exit(), 1),
  (packets.close(sample), 1),
  (packets.duplicate(sample), 1),
  (packets.open_task(9), 1),
  (packets.exit_with(7), 1),
  (packets.exit_code(sample), 1),
  (packets.create_event(:manual), 4),
  (packets.set_event(sample), 1),
  (packets.reset_event(sample), 1),
  (packets.pulse_event(sample), 1),
  (packets.create_lock(), 2),
  (packets.release_lock(sample), 1),
  (packets.wait_any([sample, sample]), 2),
  (packets.open_stream(7, :read_write), 7),
  (packets.read_stream(sample, 0, 1), 1),
  (packets.write_stream(sample, 0, 1), 1),
  (packets.create_semaphore(0, limit: 1), 1),
  (packets.post_semaphore(sample, 1), 1),
]

test "a packet that's cut short, is too long or has an unknown flag is refused" {
  for (packet, unknown_flag) in samples {
    for size in 0..packet.size { expect decode(packet[..size]) fails :bad_packet }
    expect decode(packet + [0]) fails :bad_packet
    expect decode(concat([[packet[0], unknown_flag], packet[2..]])) fails :bad_packet
  }
}

expect decode([0x00, 0]) fails :unknown_call
expect decode([0xff, 0]) fails :unknown_call
expect decode([0x30, 0, 0, 0, 0, 0, 255, 255, 255, 255]) fails :bad_packet
