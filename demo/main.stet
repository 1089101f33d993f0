// A training simulator in miniature. It plays an operator's actions through a panel, and prints
// what the panel makes of each. Firmware would have the same loop, with hardware in place of the
// script.
import firing_panel { ArmedRail, Continuity, CueId, IgniterClass, Microamps, Panel }

type Action =
  | key_on
  | remove_key
  | arm(Int)
  | test_continuity
  | press_dead_man
  | fire(CueId)
  | fire_anyway(CueId)

const comet = CueId { rail: 0, position: 0 }
const peony = CueId { rail: 0, position: 1 }
const finale = CueId { rail: 1, position: 0 }

const script: List<(Duration, Action)> = [
  (0s, :arm(0)),
  (1s, :key_on),
  (2s, :arm(0)),
  (3s, :arm(1)),
  (4s, :test_continuity),
  (5s, :press_dead_man),
  (6s, :fire(comet)),
  (7s, :fire_anyway(peony)),
  (8s, :press_dead_man),
  (8.5s, :fire(peony)),
  (9s, :fire_anyway(peony)),
  (9.5s, :remove_key),
  (9.6s, :fire(finale)),
]

fn label(cue: CueId) -> Text { "cue {cue.rail}.{cue.position}" }

// Stands in for the test circuit. The peony has a loose wire.
fn measure(cue: CueId, _current: Microamps) -> Continuity {
  if cue == peony { :failed } else { :passed }
}

fn test_continuity(edit panel: Panel, at: Duration) -> Text {
  var lines: List<Text> = ["continuity test"]
  for cue_test in panel.testable_cues() {
    outcome = measure(cue_test.cue, cue_test.current)
    panel.record_test(cue_test.cue, outcome, at)
    lines.push("{label(cue_test.cue)} {outcome} at {Int(cue_test.current)} microamps")
  }

  lines.join("\n        ")
}

// Reports an action to the panel, and returns what to show for it.
fn perform(
  edit panel: Panel,
  edit armed_rails: List<ArmedRail>,
  action: Action,
  at: Duration,
) -> Text {
  match action {
    :key_on => {
      panel.turn_key_on(at)
      "key on"
    }
    :remove_key => {
      panel.remove_key(at)
      "key removed"
    }
    :arm(rail) => {
      armed_rails.push(panel.arm(rail, at))
      "rail {rail} armed"
    }
    :test_continuity => test_continuity(edit panel, at)
    :press_dead_man => {
      panel.press_dead_man(at)
      "dead-man pressed, ready: {panel.fireable_cues(at).map(label).join(", ")}"
    }
    :fire(cue) => {
      panel.fire(cue, at)
      "{label(cue)} FIRED"
    }
    :fire_anyway(cue) => {
      panel.fire_despite_failed_test(cue, at)
      "{label(cue)} FIRED despite its failed test"
    }
  }
}

fn main() {
  // These figures are made up. Take real ones from the igniters' data sheets.
  standard = IgniterClass.new(Microamps(200_000))
  sensitive = IgniterClass.new(Microamps(30_000))
  var panel = Panel.new(1, [[standard, sensitive], [standard]])

  var armed_rails = List<ArmedRail>()
  for (at, action) in script {
    outcome = perform(edit panel, edit armed_rails, action, at) catch reason { "refused: {reason}" }
    Console.print("{at.float_seconds().to_fixed(1)}s  {outcome}")
  }

  // Without this loop, the program doesn't compile.
  for armed in take armed_rails {
    rail = armed.rail
    panel.disarm(take armed, 10s)
    Console.print("rail {rail} ended {panel.rail_state(rail) else panic("an armed rail exists")}")
  }
}
