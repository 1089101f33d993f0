// The panel and the script that most tests of shows use. A time that's a bare number is in
// milliseconds.
import ../firing_panel {
  ArmedRail, CueId, EntryState, IgniterClass, Microamps, Panel, Refusal, ScriptEntry, ShowState,
}

pub const a = CueId { rail: 0, position: 0 }
pub const b = CueId { rail: 0, position: 1 }
pub const c = CueId { rail: 0, position: 2 }
pub const d = CueId { rail: 1, position: 0 }
pub const e = CueId { rail: 1, position: 1 }

pub fn script(entries: [(CueId, Int)]) -> List<ScriptEntry> {
  entries.map(((cue, ms)) => ScriptEntry { cue, show_time: ms * 1ms })
}

pub const usual_script = script([(e, 5000), (d, 1000), (a, 0), (b, 1000), (c, 3000)])

// Runs the steps on a panel with its key on and the usual script loaded. The first `armed_rails`
// rails are armed, and their cues have passed, apart from the `failed` one.
pub fn with_script<E: Shown>(
  steps: fn(edit Panel, edit List<ArmedRail>) fails E,
  armed_rails: Int = 2,
  failed: CueId? = none,
) {
  class = IgniterClass.new(Microamps(200_000))
  var panel = Panel.new(1, [[class, class, class], [class, class]])
  var held = List<ArmedRail>()

  // A failure can't pass through code that holds an ArmedRail, so this panics in its place.
  {
    panel.load_script(usual_script)
    panel.turn_key_on(0s)
    for rail in 0..armed_rails { held.push(panel.arm(rail, 0s)) }
    for cue_test in panel.testable_cues() {
      panel.record_test(cue_test.cue, if cue_test.cue == failed { :failed } else { :passed }, 0s)
    }

    steps(edit panel, edit held)
  } catch reason {
    panic("refused: {reason}")
  }

  for armed in take held { panel.disarm(take armed, 1h) }
}

// The same, with every cue passed and the show started.
pub fn with_show<E: Shown>(steps: fn(edit Panel) fails E) {
  with_script((edit panel, edit _held) => {
    press_and_start(edit panel)
    steps(edit panel)
  })
}

// Presses the dead-man at each multiple of 500 that's still to come, from 10,000 up to the given
// time.
pub fn press_until(edit panel: Panel, ms: Int) {
  var press = max((panel.last_press else 0s) + 500ms, 10s)
  while press <= ms * 1ms {
    panel.press_dead_man(press)
    press += 500ms
  }
}

// Starts the usual script at 10,000, where it fires A.
pub fn press_and_start(edit panel: Panel) {
  press_until(edit panel, 10_000)
  panel.start_show(10s)
  expect panel.advance_show(10s) == [a]
}

// Keeps the dead-man pressed until the given time, and then advances the show.
pub fn press_and_advance(edit panel: Panel, ms: Int) -> List<CueId> {
  press_until(edit panel, ms)
  panel.advance_show(ms * 1ms)
}

pub fn state_and_clock(panel: Panel) -> (ShowState, Int) {
  (panel.show_state(), panel.show_clock().ms())
}

pub fn state_of(panel: Panel, cue: CueId) -> EntryState? {
  panel.show_entries().first_where(entry => entry.cue == cue)?.state
}

pub fn cues_of(panel: Panel) -> List<CueId> { panel.show_entries().map(entry => entry.cue) }

pub fn blocked(panel: Panel) -> List<(CueId, Refusal)> {
  panel.check_script().map(entry => (entry.cue, entry.reason))
}
