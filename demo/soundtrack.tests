import system { FakeLog, FakeStdout }

test "a show that starts late fires in time with its music, despite a bad reading" {
  var stdout = FakeStdout.new()
  code = with Console = edit stdout, Log = FakeLog.new() { main() }
  expect code == 0
  expect stdout.out.utf8_lossy() == """
    11.0s  cue 0.0 FIRED
    12.0s  ignored: the music's position is more than a second from the show's clock
    13.0s  cue 0.1 FIRED

    """
}

fn lines_of(is_start_down: fn(Duration) -> Bool) -> List<Text> {
  var stdout = FakeStdout.new()
  with Console = edit stdout { play(is_start_down) }
  stdout.out.utf8_lossy().lines().map(line => copy line)
}

type HeldMs = Int where 0 <= it <= 5000

test "the show is the same however long the start button stays down" (held_ms: HeldMs) {
  expect lines_of(now => 10.4s <= now <= 10.4s + held_ms * 1ms) == lines_of(now => now == 10.4s)
}

test "a second push is refused once, and the cue that's due then still fires" (held_ms: HeldMs) {
  expect lines_of(now => now == 10.4s or 11s <= now <= 11s + held_ms * 1ms) == [
    "11.0s  refused: the show has already been started",
    "11.0s  cue 0.0 FIRED",
    "12.0s  ignored: the music's position is more than a second from the show's clock",
    "13.0s  cue 0.1 FIRED",
  ]
}
