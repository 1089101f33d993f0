// Scripted shows, as a caller sees them. Times are in milliseconds.
import firing_panel {
  ArmedRail, CueId, EntryState, IgniterClass, Microamps, Panel, Refusal, ScriptEntry,
}

const a = CueId { rail: 0, position: 0 }
const b = CueId { rail: 0, position: 1 }
const c = CueId { rail: 0, position: 2 }
const d = CueId { rail: 1, position: 0 }
const e = CueId { rail: 1, position: 1 }

fn script(entries: [(CueId, Int)]) -> List<ScriptEntry> {
  entries.map(((cue, ms)) => ScriptEntry { cue, show_time: ms * 1ms })
}

const usual_script = script([(e, 5000), (d, 1000), (a, 0), (b, 1000), (c, 3000)])

// Runs the steps on a panel with its key on and the usual script loaded. The first `armed_rails`
// rails are armed, and their cues have passed, apart from the `failed` one.
fn with_script<E: Shown>(
  steps: fn(edit Panel, edit List<ArmedRail>) fails E,
  armed_rails: Int = 2,
  failed: CueId? = none,
) {
  class = IgniterClass.new(Microamps(200_000))
  var panel = Panel.new(1, [[class, class, class], [class, class]])
  var held = List<ArmedRail>()

  // A failure can't pass through code that holds an ArmedRail, so this panics in its place.
  {
    panel.load_script(usual_script)
    panel.turn_key_on(0s)
    for rail in 0..armed_rails { held.push(panel.arm(rail, 0s)) }
    for allowed in panel.testable_cues() {
      panel.record_test(allowed.cue, if allowed.cue == failed { :failed } else { :passed }, 0s)
    }

    steps(edit panel, edit held)
  } catch reason {
    panic("refused: {reason}")
  }

  for armed in take held { panel.disarm(take armed, 1h) }
}

fn cues_of(panel: Panel) -> List<CueId> { panel.show_entries().map(entry => entry.cue) }

fn state_of(panel: Panel, cue: CueId) -> EntryState? {
  panel.show_entries().first_where(entry => entry.cue == cue)?.state
}

// Loading

test "a new panel has no script" {
  panel = Panel.new(1, [])
  expect panel.show_state() == :no_script and panel.show_entries().is_empty()
}

test "a script is put in order of show time, with ties as listed" {
  with_script((edit panel, edit _held) => {
    expect panel.show_state() == :ready and cues_of(panel) == [a, d, b, c, e]
    expect panel.show_entries().map(entry => entry.show_time.ms()) == [0, 1000, 1000, 3000, 5000]
    expect panel.show_entries().all(entry => entry.state == :waiting)

    panel.load_script(script([(b, 7), (d, 7), (a, 7)]))
    expect cues_of(panel) == [b, d, a]
  })
}

test "a bad script is refused, and the last one stays" {
  with_script((edit panel, edit _held) => {
    before = panel.show_entries()
    expect panel.load_script([]) fails :empty
    expect panel.load_script(script([(a, 0), (b, 5), (a, 9)])) fails :bad_entry(2, :listed_again)
    expect panel.load_script(script([(CueId { rail: 2, position: 0 }, 0)])) fails :bad_entry(
      0,
      :no_such_cue,
    )
    expect panel.load_script(script([(a, -1)])) fails :bad_entry(0, :negative_time)
    expect panel.show_state() == :ready and panel.show_entries() == before
  })
}

test "the bad entry that's named is the first listed, and not the first to fire" {
  with_script((edit panel, edit _held) => {
    panel.press_dead_man(1s)
    panel.fire(c, 1s)
    expect panel.load_script(script([(a, 9), (c, 5), (b, -1)])) fails :bad_entry(1, :already_fired)
    expect panel.load_script(script([(a, 9), (a, 5), (c, 0)])) fails :bad_entry(1, :listed_again)
  })
}

// Checking

fn blocked(panel: Panel) -> List<(CueId, Refusal)> {
  panel.check_script().map(entry => (entry.cue, entry.reason))
}

test "the check lists what couldn't fire, in firing order, with no press" {
  with_script(armed_rails: 1, failed: b, steps: (edit panel, edit held) => {
    expect blocked(panel) == [(d, :not_armed), (b, :continuity_failed), (e, :not_armed)]
    expect panel.check_script().map(entry => entry.show_time.ms()) == [1000, 1000, 5000]

    held.push(panel.arm(1, 1s))
    panel.record_test(e, :passed, 1s)
    expect blocked(panel) == [(d, :untested), (b, :continuity_failed)]

    panel.remove_key(2s)
    expect blocked(panel) == [a, d, b, c, e].map(cue => (cue, Refusal.key_off))
  })
}

test "an entry whose cue is fired by hand reads so, and the check leaves it out" {
  with_script((edit panel, edit _held) => {
    panel.press_dead_man(1s)
    panel.fire(c, 1s)
    expect state_of(panel, c) == :fired_by_hand and state_of(panel, e) == :waiting
    expect blocked(panel).is_empty()
  })
}
