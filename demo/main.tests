import system { FakeLog, FakeStdout }

test "the show ends with one rail fired and the other disarmed" {
  var stdout = FakeStdout.new()
  code = with Console = edit stdout, Log = FakeLog.new() { main() }
  expect code == 0
  expect stdout.out.utf8_lossy() == """
    0.0s  refused: the key is off
    1.0s  key on
    2.0s  rail 0 armed
    3.0s  rail 1 armed
    4.0s  continuity test
            cue 0.0 passed at 40000 microamps
            cue 0.1 failed at 6000 microamps
            cue 1.0 passed at 40000 microamps
    5.0s  dead-man pressed, ready: cue 0.0, cue 1.0
    6.0s  cue 0.0 FIRED
    7.0s  refused: the dead-man switch hasn't been pressed in the last two seconds
    8.0s  dead-man pressed, ready: cue 1.0
    8.5s  refused: the cue failed its continuity test
    9.0s  cue 0.1 FIRED despite its failed test
    9.5s  key removed
    9.6s  refused: the key is off
    rail 0 ended fired
    rail 1 ended disarmed

    """
}
