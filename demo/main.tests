import system { FakeLog, FakeStdout }

test "one worker prints the job, and the other times out" {
  var stdout = FakeStdout.new()
  code = with Console = edit stdout, Log = FakeLog.new() { main() }
  printed = stdout.out.utf8_lossy()
  expect code == 0
  expect printed.contains("task 1: write_stream(#2, 7 bytes at 0) -> ok, 7\n")
  expect printed.contains("task 2: resumed after 500ms -> timed_out")
  expect not printed.contains("task 2: write_stream")
}
