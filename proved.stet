// Rules about whole sequences of reports. This file is only here for its proofs, and the package's
// users can't import it.
import ./firing_panel { ArmedRail, Continuity, CueId, Panel }

// `disarm` holds the position of an ArmedRail among those that the caller has.
pub type Report =
  | key_on
  | key_out
  | arm(Int)
  | disarm(Size)
  | test_result(CueId, Continuity)
  | press
  | fire(CueId)
  | fire_anyway(CueId)

// Makes a report, and carries on if it's refused.
fn send(edit panel: Panel, edit held: List<ArmedRail>, report: Report, at: Duration) {
  {
    match report {
      :key_on => panel.turn_key_on(at)
      :key_out => panel.remove_key(at)
      :arm(rail) => held.push(panel.arm(rail, at))
      :disarm(index) => panel.disarm(held.remove(index), at)
      :test_result(cue, outcome) => panel.record_test(cue, outcome, at)
      :press => panel.press_dead_man(at)
      :fire(cue) => panel.fire(cue, at)
      :fire_anyway(cue) => panel.fire_despite_failed_test(cue, at)
    }
  } catch _ {}
}

// Once any report is dated 2000 ms after the last press, nothing fires until the next press,
// whatever times the later reports give.
pub fn stale_press_fires_nothing(
  edit panel: Panel,
  edit held: List<ArmedRail>,
  first: Report,
  first_at: Duration,
  later: [(Report, Duration)],
) {
  require panel.last_press is some(press) and first_at - press >= 2000ms
  require first != :press and later.all(((report, _)) => report != :press)
  claim every cue: CueId { panel.has_fired(cue) == (old panel).has_fired(cue) }

  send(edit panel, edit held, first, first_at)
  for (report, at) in later {
    invariant panel.last_press == old panel.last_press and panel.has_reached(first_at)
    invariant every cue: CueId { panel.has_fired(cue) == (old panel).has_fired(cue) }

    send(edit panel, edit held, report, at)
  }
}
