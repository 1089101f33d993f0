// Short sequences of reports that show the panel's corners, such as which reason is given when
// several are true.
import firing_panel { ArmedRail, CueId, IgniterClass, Microamps, Panel, Refusal }
import ../show/helpers { script }

const a = CueId { rail: 0, position: 0 }
const b = CueId { rail: 0, position: 1 }
const c = CueId { rail: 1, position: 0 }
const missing = CueId { rail: 3, position: 0 }

// Runs the steps on a new panel. Rail 0 has cues A and B, rail 1 has C, and rail 2 has none.
fn with_new_panel<E: Shown>(steps: fn(edit Panel, edit List<ArmedRail>) fails E) {
  class = IgniterClass.new(Microamps(200_000))
  var panel = Panel.new(1, [[class, class], [class], []])
  var held = List<ArmedRail>()

  // A failure can't pass through code that holds an ArmedRail, so this panics in its place.
  steps(edit panel, edit held) catch reason { panic("refused: {reason}") }
  for armed in take held { panel.disarm(take armed, 1h) }
}

// Arms a rail and keeps its ArmedRail, so that a test can expect the refusal.
fn arm(edit panel: Panel, edit held: List<ArmedRail>, rail: Int, at: Duration) {
  held.push(panel.arm(rail, at))
}

test "a rail with no cues can be armed, ends as disarmed, and can be armed again" {
  with_new_panel((edit panel, edit held) => {
    panel.turn_key_on(0s)
    held.push(panel.arm(2, 0s))
    expect panel.rail_state(2) == :armed and panel.testable_cues().is_empty()
    panel.disarm(held.remove(0), 100ms)
    expect panel.rail_state(2) == :disarmed
    held.push(panel.arm(2, 200ms))
    expect panel.rail_state(2) == :armed
  })
}

test "a press from before the key fires a rail's last cue, and the rail then stays fired" {
  with_new_panel((edit panel, edit held) => {
    panel.press_dead_man(0s)
    panel.turn_key_on(500ms)
    held.push(panel.arm(1, 1s))
    panel.record_test(c, :passed, 1500ms)

    panel.fire(c, 1999ms)
    expect panel.fire(c, 1999ms) fails :not_armed
    expect arm(edit panel, edit held, 1, 1999ms) fails :already_fired
    panel.remove_key(1999ms)
    expect arm(edit panel, edit held, 1, 1999ms) fails :key_off
    expect panel.rail_state(1) == :fired
  })
}

test "arming, firing and the check each give the first of their reasons that applies" {
  with_new_panel((edit panel, edit held) => {
    panel.turn_key_on(1s)
    held.push(panel.arm(0, 1s))
    panel.record_test(b, :failed, 1s)

    expect arm(edit panel, edit held, 3, 999ms) fails :no_such_rail
    expect panel.fire(missing, 999ms) fails :out_of_order
    expect panel.fire(missing, 1s) fails :no_such_cue
    expect panel.fire(a, 1s) fails :no_recent_press
    expect panel.fire(b, 1s) fails :no_recent_press
    expect panel.fire(c, 1s) fails :not_armed

    panel.load_script(script([(a, 0), (b, 0), (c, 0)]))
    expect panel.check_script().map(entry => (entry.cue, entry.reason))
      == [(a, Refusal.untested), (b, :continuity_failed), (c, :not_armed)]
  })
}

test "a failure that's reported after disarming is refused, and the cue needs a new test" {
  with_new_panel((edit panel, edit held) => {
    panel.turn_key_on(0s)
    held.push(panel.arm(0, 0s))
    panel.record_test(a, :passed, 0s)
    panel.disarm(held.remove(0), 2s)
    expect panel.record_test(a, :failed, 1s) fails :not_armed
    expect panel.cue_state(a) == :passed

    held.push(panel.arm(0, 3s))
    panel.press_dead_man(3s)
    expect panel.fire(a, 3s) fails :untested
  })
}

test "a cue reads as fired despite a backdated failure only once the marked function succeeds" {
  with_new_panel((edit panel, edit held) => {
    panel.turn_key_on(0s)
    held.push(panel.arm(1, 0s))
    panel.record_test(c, :passed, 0s)
    panel.press_dead_man(1s)
    panel.record_test(c, :failed, 500ms)

    expect panel.fire_despite_failed_test(c, 3s) fails :no_recent_press
    expect not panel.was_fired_despite_failed_test(c)
    panel.press_dead_man(3s)
    panel.fire_despite_failed_test(c, 3s)
    expect panel.was_fired_despite_failed_test(c) and panel.rail_state(1) == :fired
  })
}

test "an entry that's bad in two ways is refused for its cue, and not its time" {
  with_new_panel((edit panel, edit held) => {
    panel.turn_key_on(0s)
    held.push(panel.arm(0, 0s))
    panel.record_test(a, :passed, 0s)
    panel.press_dead_man(0s)
    panel.fire(a, 0s)

    expect panel.load_script(script([(missing, -1)])) fails :bad_entry(0, :no_such_cue)
    expect panel.load_script(script([(b, 0), (a, -1)])) fails :bad_entry(1, :already_fired)
    expect panel.load_script(script([(b, 0), (b, -1)])) fails :bad_entry(1, :listed_again)
  })
}

test "a start or a resume is refused for the show's state, then the key, then the press" {
  with_new_panel((edit panel, edit _held) => {
    expect panel.start_show(0s) fails :no_script
    panel.load_script(script([(a, 0)]))
    expect panel.start_show(0s) fails :key_off
    expect panel.resume_show(0s) fails :not_held
    panel.turn_key_on(0s)
    expect panel.start_show(0s) fails :no_recent_press
  })
}

test "a position that finds the show held isn't counted, and the resume allows a fresh second" {
  with_new_panel((edit panel, edit held) => {
    panel.turn_key_on(0s)
    held.push(panel.arm(0, 0s))
    panel.record_test(a, :passed, 0s)
    panel.load_script(script([(a, 5000)]))
    panel.press_dead_man(0s)
    panel.start_show(0s)
    panel.report_music_position(1s, 0s)

    panel.report_music_position(3500ms, 2s)
    expect panel.show_state() == :held(:dead_man) and panel.show_clock() == 3s

    panel.press_dead_man(9s)
    panel.resume_show(9s)
    panel.report_music_position(4s, 9s)
    expect panel.report_music_position(4001ms, 9s) fails :too_much_correction
    expect panel.advance_show(9999ms).is_empty()
    expect panel.advance_show(10s) == [a]
  })
}
