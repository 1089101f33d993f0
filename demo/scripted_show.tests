import system { FakeLog, FakeStdout }

test "the show skips the failed cue, holds off the dead-man and goes on where it left off" {
  var stdout = FakeStdout.new()
  code = with Console = edit stdout, Log = FakeLog.new() { main() }
  expect code == 0
  expect stdout.out.utf8_lossy() == """
    2.0s  cue 0.1 can't fire: the cue failed its continuity test
    10.0s  cue 0.0 FIRED
    10.0s  running
    13.0s  held at 3s: the dead-man switch wasn't pressed for two seconds
    32.0s  running
    33.0s  cue 0.2 FIRED
    34.0s  cue 1.0 FIRED
    34.0s  over
    cue 0.0 was fired at show time 0s
    cue 0.1 is STILL LIVE: the cue failed its continuity test
    cue 0.2 was fired at show time 4s
    cue 1.0 was fired at show time 5s

    """
}
