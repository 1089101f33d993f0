// A short scripted show, from loading to clearing the site. Halfway through, the operator lets go
// of the dead-man switch for twenty seconds. Firmware would have the same loop, with a real clock
// and real switches.
import firing_panel {
  ArmedRail, Continuity, CueId, EntryState, IgniterClass, Microamps, Panel, ScriptEntry,
}

const comet = CueId { rail: 0, position: 0 }
const peony = CueId { rail: 0, position: 1 }
const willow = CueId { rail: 0, position: 2 }
const finale = CueId { rail: 1, position: 0 }

const script = [
  ScriptEntry { cue: comet, show_time: 0s },
  ScriptEntry { cue: peony, show_time: 1s },
  ScriptEntry { cue: willow, show_time: 4s },
  ScriptEntry { cue: finale, show_time: 5s },
]

fn label(cue: CueId) -> Text { "cue {cue.rail}.{cue.position}" }

fn say(at: Duration, line: Str) { Console.print("{at.float_seconds().to_fixed(1)}s  {line}") }

// These stand in for the hardware. The peony has a loose wire.
fn measure(cue: CueId, _current: Microamps) -> Continuity {
  if cue == peony { :failed } else { :passed }
}

fn is_dead_man_down(now: Duration) -> Bool { now <= 11s or now >= 31s }
fn is_start_down(now: Duration) -> Bool { 10s <= now <= 10.5s }
fn is_resume_down(now: Duration) -> Bool { 32s <= now <= 33.5s }
fn light(cue: CueId, now: Duration) { say(now, "{label(cue)} FIRED") }

// A finger keeps a button down for many ticks, and that has to count as one push.
type Button { was_down: Bool = false }

fn Button.is_new_push(edit self, is_down: Bool) -> Bool {
  is_new = is_down and not @was_down
  @was_down = is_down
  is_new
}

fn prepare(edit panel: Panel, edit armed_rails: List<ArmedRail>) {
  panel.turn_key_on(0s)
  for rail in 0..2 { armed_rails.push(panel.arm(rail, 1s)) }
  for cue_test in panel.testable_cues() {
    outcome = measure(cue_test.cue, cue_test.current)
    panel.record_test(cue_test.cue, outcome, 2s)
  }

  for blocked in panel.check_script() {
    say(2s, "{label(blocked.cue)} can't fire: {blocked.reason}")
  }
}

// Call this many times a second, since a cue that's over 250 ms late is skipped.
fn tick(edit panel: Panel, now: Duration, wants_start: Bool, wants_resume: Bool) {
  // Report only a real press, and resume only when the operator asks.
  if is_dead_man_down(now) { panel.press_dead_man(now) }

  // Catch each refusal here, so that a stray push doesn't keep the show from advancing.
  if wants_start {
    panel.start_show(now) catch reason { say(now, "refused: {reason}") }
  }

  if wants_resume {
    panel.resume_show(now) catch reason { say(now, "refused: {reason}") }
  }

  for cue in panel.advance_show(now) { light(cue, now) }
}

fn describe_show(panel: Panel) -> Text {
  match panel.show_state() {
    :no_script => "no script"
    :ready => "ready"
    :running => "running"
    :held(cause) => "held at {panel.show_clock()}: {cause}"
    :over => "over"
  }
}

fn describe_entry(state: EntryState) -> Text {
  match state {
    :waiting => "is STILL LIVE"
    :fired_by_show(clock) => "was fired at show time {clock}"
    :fired_by_hand => "was fired by hand"
    :skipped(reason) => "is STILL LIVE: {reason}"
  }
}

// The script and the buttons are arguments so that the tests can try others, such as a button that
// sticks. Your own program can read its buttons directly.
fn play(
  entries: [ScriptEntry],
  is_start_down: fn(Duration) -> Bool,
  is_resume_down: fn(Duration) -> Bool,
) {
  class = IgniterClass.new(Microamps(200_000))  // Take the real figure from the data sheet.
  var panel = Panel.new(1, [[class, class, class], [class]])
  panel.load_script(entries)

  var armed_rails = List<ArmedRail>()
  prepare(edit panel, edit armed_rails) catch reason { say(2s, "refused: {reason}") }

  var start_button = Button {}, resume_button = Button {}
  for ms in 10_000..40_000 by 10 {
    now = ms * 1ms
    before = panel.show_state()
    wants_start = start_button.is_new_push(is_start_down(now))
    wants_resume = resume_button.is_new_push(is_resume_down(now))
    tick(edit panel, now, wants_start, wants_resume) catch reason { say(now, "refused: {reason}") }
    if panel.show_state() != before { say(now, describe_show(panel)) }
  }

  // A show that ends doesn't disarm anything.
  for armed in take armed_rails { panel.disarm(take armed, 40s) }
  for entry in panel.show_entries() {
    Console.print("{label(entry.cue)} {describe_entry(entry.state)}")
  }
}

fn main() { play(script, is_start_down, is_resume_down) }
