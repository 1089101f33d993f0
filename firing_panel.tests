// Helpers for the tests in panel/.

const first_cue = CueId { rail: 0, position: 0 }
const second_cue = CueId { rail: 0, position: 1 }
const lone_cue = CueId { rail: 1, position: 0 }

// A failure can't pass through code that holds an ArmedRail, so these tests panic in its place.
fn or_panic<T: Any>(step: fn() -> T fails Refusal) -> T {
  step() catch reason { panic("refused: {reason}") }
}

fn igniter_class(no_fire: Int) -> IgniterClass {
  IgniterClass.new(Microamps(no_fire)) catch e { panic("{e}") }
}

// Rail 0 has two cues, and rail 1 has one.
fn new_panel(id: Int = 1) -> Panel {
  Panel.new(id, [[igniter_class(200_000), igniter_class(30_000)], [igniter_class(1_000_000)]])
}

fn panel_with_key_on() -> Panel {
  var panel = new_panel()
  panel.turn_key_on(0s)
  panel
}

// Runs the steps with the key on and rail 0 armed.
fn with_armed_rail(steps: fn(edit Panel) fails Refusal) {
  var panel = panel_with_key_on()
  armed = panel.arm(0, 0s)
  or_panic(() => steps(edit panel))
  panel.disarm(take armed, 1h)
}

// Runs the steps with rail 0 armed, its first cue passed, and the dead-man pressed at 10 s.
fn with_cue_ready(steps: fn(edit Panel) fails Refusal) {
  with_armed_rail((edit panel) => {
    panel.record_test(first_cue, :passed, 1s)
    panel.press_dead_man(10s)
    steps(edit panel)
  })
}

// Arms a rail and disarms it again, or returns why it couldn't be armed.
fn Panel.cycle_switch(edit self, rail: Int, at: Duration) -> Refusal? {
  armed = @arm(rail, at) catch reason { return reason }
  @disarm(take armed, at)
  none
}
