import system { FakeLog, FakeStdout }

test "the show skips the failed cue, holds off the dead-man and goes on where it left off" {
  var stdout = FakeStdout.new()
  code = with Console = edit stdout, Log = FakeLog.new() { main() }
  expect code == 0
  expect stdout.out.utf8_lossy() == """
    2.0s  cue 0.1 can't fire: the cue failed its continuity test
    10.0s  cue 0.0 FIRED
    10.0s  running
    13.0s  held at 3s: the dead-man switch wasn't pressed for two seconds
    32.0s  running
    33.0s  cue 0.2 FIRED
    34.0s  cue 1.0 FIRED
    34.0s  over
    cue 0.0 was fired at show time 0s
    cue 0.1 is STILL LIVE: the cue failed its continuity test
    cue 0.2 was fired at show time 4s
    cue 1.0 was fired at show time 5s

    """
}

fn lines_of(
  entries: [ScriptEntry],
  is_start_down: fn(Duration) -> Bool,
  is_resume_down: fn(Duration) -> Bool,
) -> List<Text> {
  var stdout = FakeStdout.new()
  with Console = edit stdout { play(entries, is_start_down, is_resume_down) }
  stdout.out.utf8_lossy().lines().map(line => copy line)
}

fn is_refusal(line: Str) -> Bool { line.contains("refused") }

type HeldMs = Int where 0 <= it <= 30_000

test "the show is the same however long each button stays down" (
  start_ms: HeldMs,
  resume_ms: HeldMs,
) {
  lines = lines_of(
    script,
    now => 10s <= now <= 10s + start_ms * 1ms,
    now => 32s <= now <= 32s + resume_ms * 1ms,
  )
  expect lines == lines_of(script, now => now == 10s, now => now == 32s)
}

test "a stray push of either button is refused once, and delays no cue" (held_ms: HeldMs) {
  (is_start, from) = (each(true, false), each(32.5s, 33s, 34s))
  until = from + held_ms * 1ms
  lines = lines_of(
    script,
    now => now == 10s or (is_start and from <= now <= until),
    now => now == 32s or (not is_start and from <= now <= until),
  )
  expect lines.count(line => is_refusal(line)) == 1
  expect lines.filter(line => not is_refusal(line))
    == lines_of(script, now => now == 10s, now => now == 32s)
}

test "a cue that's due while the start button is still down fires on time" {
  entries = [ScriptEntry { cue: comet, show_time: 100ms }]
  expect lines_of(entries, now => 10s <= now <= 10.5s, _ => false) == [
    "10.0s  running",
    "10.1s  cue 0.0 FIRED",
    "10.1s  over",
    "cue 0.0 was fired at show time 100ms",
  ]
}

test "a resume button that sticks before a hold is refused once, and never resumes the show" {
  expect lines_of(script, is_start_down, now => now >= 12s) == [
    "2.0s  cue 0.1 can't fire: the cue failed its continuity test",
    "10.0s  cue 0.0 FIRED",
    "10.0s  running",
    "12.0s  refused: there's no held show to resume",
    "13.0s  held at 3s: the dead-man switch wasn't pressed for two seconds",
    "cue 0.0 was fired at show time 0s",
    "cue 0.1 is STILL LIVE: the cue failed its continuity test",
    "cue 0.2 is STILL LIVE",
    "cue 1.0 is STILL LIVE",
  ]
}
