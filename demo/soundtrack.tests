import system { FakeLog, FakeStdout }

test "a show that starts late fires in time with its music, despite a bad reading" {
  var stdout = FakeStdout.new()
  code = with Console = edit stdout, Log = FakeLog.new() { main() }
  expect code == 0
  expect stdout.out.utf8_lossy() == """
    11.0s  cue 0.0 FIRED
    12.0s  ignored: the music's position is more than a second from the show's clock
    13.0s  cue 0.1 FIRED

    """
}
