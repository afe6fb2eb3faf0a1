import system { FakeLog, FakeStdout }

test "the demo tells its story" {
  var stdout = FakeStdout.new()
  code = with Console = edit stdout, Log = FakeLog.new() { main() }
  expect code == 0
  expect stdout.out.utf8_lossy() == """
    builder at 1970-01-01T00:00:00.000Z has [1, 2, 3, 4, 5]
    red at 1970-01-01T01:00:00.000Z has [1, 2]
    blue at 1970-01-01T00:00:00.000Z has [1, 2]
    blue can't spawn: the namespace at depth 1 has no free number up to max_pid
    red's process 2 is the builder's process 4
    the compiler gets a hang-up from outside, sent at 1970-01-01T01:00:00.000Z
    the admin gets 'reloaded' from process 4, sent at 1970-01-01T00:00:00.000Z
    red learns that process 3 exited with code 1 at 1970-01-01T01:00:00.000Z
    red learns that process 4 was killed at 1970-01-01T01:00:00.000Z
      the kill came from process 5
    a debugger enters red, and has the numbers [9, 6]
    red's first process exits, which ends 4 processes
    the admin learns that process 2 exited with code 0 at 1970-01-01T00:00:00.000Z
    the admin learns that process 9 was torn down at 1970-01-01T00:00:00.000Z
    builder at 1970-01-01T00:00:00.000Z has [1, 3, 5]

    """
}
