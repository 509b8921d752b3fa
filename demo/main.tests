import system { FakeLog, FakeStdout }

test "the workers share the jobs and time out, and then the clerk learns how many each printed" {
  var stdout = FakeStdout.new()
  code = with Console = edit stdout, Log = FakeLog.new() { main() }
  printed = stdout.out.utf8_lossy()
  expect code == 0
  expect printed.lines().filter(line => line.contains("write_stream") or line.contains("exit")) == [
    "task 1: write_stream(#2, 7 bytes at 0) -> ok, 7",
    "task 2: write_stream(#2, 7 bytes at 7) -> ok, 7",
    "task 1: write_stream(#2, 7 bytes at 14) -> ok, 7",
    "task 1: exit_with(2) -> ended",
    "task 2: exit_with(1) -> ended",
    "task 0: exit_code(#3) -> ok, 2",
    "task 0: exit_code(#4) -> ok, 1",
    "task 0: write_stream(#2, 7 bytes at 0) -> broken_stream (0x80030004), 0",
  ]

  expect printed.contains("task 2: resumed after 500ms -> timed_out")
  expect printed.contains("task 2: exit_with(1) -> ended\n    host wake(task 0)\n")
}
