// Old programs compare their replies with these numbers, so none may ever change.
const published_codes: List<(Status, u32)> = [
  (:ok, 0x0000_0000),
  (:abandoned, 0x4000_0001),
  (:timed_out, 0x4000_0002),
  (:end_of_stream, 0x4000_0003),
  (:still_running, 0x4000_0004),
  (:stopped, 0x4000_0005),
  (:unknown_call, 0x8001_0001),
  (:bad_packet, 0x8001_0002),
  (:bad_argument, 0x8001_0003),
  (:bad_address, 0x8001_0004),
  (:bad_handle, 0x8002_0001),
  (:wrong_type, 0x8002_0002),
  (:not_owner, 0x8002_0003),
  (:limit_exceeded, 0x8002_0004),
  (:not_found, 0x8003_0001),
  (:access_denied, 0x8003_0002),
  (:no_resources, 0x8003_0003),
  (:broken_stream, 0x8003_0004),
  (:device_error, 0x8003_0005),
  (:general_failure, 0x8003_0006),
]

test "each status has the code that old programs know it by" {
  expect Status.all.map(status => (status, status.code)) == published_codes
}

test "each status has a code of its own" {
  expect Set.of(Status.all.map(status => status.code)).size == Status.all.size
}

test "a timeout, an abandoned lock, a stream's end and a task with no exit code aren't errors" {
  others = Status.all.filter(status => not status.is_error())
  expect others == [:ok, :abandoned, :timed_out, :end_of_stream, :still_running, :stopped]
}

expect Reply { value: 7 }.handle() == Handle(7)
expect Reply { status: :no_resources }.handle() is none
