// A show that's started 400 ms after its music, and catches up with it. One reading of the music's
// position is garbled on the way. See scripted_show.stet for the rest of running a show.
import firing_panel { ArmedRail, Continuity, CueId, IgniterClass, Microamps, Panel, ScriptEntry }

// Show times count from the start of the music.
const script = [
  ScriptEntry { cue: CueId { rail: 0, position: 0 }, show_time: 1s },
  ScriptEntry { cue: CueId { rail: 0, position: 1 }, show_time: 3s },
]

fn say(at: Duration, line: Str) { Console.print("{at.float_seconds().to_fixed(1)}s  {line}") }

// These stand in for the hardware. The music starts at 10 s, and is read five times a second.
fn measure(_cue: CueId, _current: Microamps) -> Continuity { :passed }
fn is_dead_man_down(now: Duration) -> Bool { now >= 10s }
fn is_start_down(now: Duration) -> Bool { 10.4s <= now <= 11.4s }
fn light(cue: CueId, now: Duration) { say(now, "cue {cue.rail}.{cue.position} FIRED") }

fn new_music_position(now: Duration) -> Duration? {
  if now.ms() % 200 != 0 { return none }
  if now == 12s { 47s } else { now - 10s }
}

// A finger keeps a button down for many ticks, and that has to count as one push.
type Button { was_down: Bool = false }

fn Button.is_new_push(edit self, is_down: Bool) -> Bool {
  is_new = is_down and not @was_down
  @was_down = is_down
  is_new
}

fn prepare(edit panel: Panel, edit armed_rails: List<ArmedRail>) {
  panel.turn_key_on(0s)
  armed_rails.push(panel.arm(0, 1s))
  for cue_test in panel.testable_cues() {
    outcome = measure(cue_test.cue, cue_test.current)
    panel.record_test(cue_test.cue, outcome, 2s)
  }
}

fn tick(edit panel: Panel, now: Duration, wants_start: Bool) {
  if is_dead_man_down(now) { panel.press_dead_man(now) }

  // Catch each refusal here, so that a stray push or a bad reading doesn't keep the show from
  // advancing.
  if wants_start {
    panel.start_show(now) catch reason { say(now, "refused: {reason}") }
  }

  if new_music_position(now) is some(position) {
    panel.report_music_position(position, now) catch reason { say(now, "ignored: {reason}") }
  }

  for cue in panel.advance_show(now) { light(cue, now) }
}

// The button is an argument so that the tests can try other pushes. Your own program can read it
// directly.
fn play(is_start_down: fn(Duration) -> Bool) {
  class = IgniterClass.new(Microamps(200_000))  // Take the real figure from the data sheet.
  var panel = Panel.new(1, [[class, class]])
  panel.load_script(script)

  var armed_rails = List<ArmedRail>()
  prepare(edit panel, edit armed_rails) catch reason { say(2s, "refused: {reason}") }

  var start_button = Button {}
  for ms in 10_000..15_000 by 10 {
    now = ms * 1ms
    wants_start = start_button.is_new_push(is_start_down(now))
    tick(edit panel, now, wants_start) catch reason { say(now, "refused: {reason}") }
  }

  for armed in take armed_rails { panel.disarm(take armed, 15s) }
}

fn main() { play(is_start_down) }
