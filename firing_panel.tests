// A failure can't pass through code that holds an ArmedRail, so these tests panic in its place.
fn allowed<T: Any>(step: fn() -> T fails Refusal) -> T {
  step() catch reason { panic("refused: {reason}") }
}

fn igniter_class(no_fire: Int) -> IgniterClass {
  IgniterClass.new(Microamps(no_fire)) catch e { panic("{e}") }
}

// Rail 0 has two cues, and rail 1 has one.
fn new_panel(id: Int = 1) -> Panel {
  Panel.new(id, [[igniter_class(200_000), igniter_class(30_000)], [igniter_class(1_000_000)]])
}

fn panel_with_key_on() -> Panel {
  var panel = new_panel()
  panel.turn_key_on(0s)
  panel
}

// Arms a rail and disarms it again, or returns why it couldn't be armed.
fn Panel.cycle_switch(edit self, rail: Int, at: Duration) -> Refusal? {
  armed = @arm(rail, at) catch reason { return reason }
  @disarm(take armed, at)
  none
}

test "a rail is armed only with the key on" {
  var panel = new_panel()
  expect panel.cycle_switch(0, 0s) == :key_off
  panel.turn_key_on(1s)
  armed = panel.arm(0, 2s)
  expect panel.rail_state(0) == :armed and panel.rail_state(1) == :disarmed
  panel.disarm(take armed, 3s)
  expect panel.rail_state(0) == :disarmed
}

test "a rail that doesn't exist can't be armed" {
  var panel = panel_with_key_on()
  rail = each(-1, 2, Int.max_value())
  expect panel.cycle_switch(rail, 1s) == :no_such_rail
  expect panel.rail_state(rail) is none
}

test "removing the key disarms every rail, and putting it back arms none" {
  var panel = panel_with_key_on()
  first = panel.arm(0, 1s)
  second = allowed(() => panel.arm(1, 1s))
  panel.remove_key(2s)
  expect panel.rail_state(0) == :disarmed and panel.rail_state(1) == :disarmed
  allowed(() => panel.turn_key_on(3s))
  expect panel.rail_state(0) == :disarmed and panel.rail_state(1) == :disarmed

  // The switch has to be turned off before it arms the rail again.
  expect panel.cycle_switch(0, 4s) == :switch_already_on
  panel.disarm(take first, 5s)
  expect panel.cycle_switch(0, 6s) is none
  panel.disarm(take second, 7s)
}

test "a late report can make the panel safe, and can't make it live" {
  var panel = panel_with_key_on()
  armed = panel.arm(0, 10s)
  expect panel.cycle_switch(1, 9s) == :out_of_order
  panel.disarm(take armed, 8s)
  expect panel.rail_state(0) == :disarmed
  panel.remove_key(7s)
  expect panel.turn_key_on(9s) fails :out_of_order
  expect not panel.is_key_on and panel.latest_time == 10s
}

test "a panel doesn't take another's armed rail" {
  var panel = panel_with_key_on()
  armed = panel.arm(0, 1s)
  expect not new_panel(id: 2).can_take_back(armed)
  panel.disarm(take armed, 2s)
}

const first_cue = CueId { rail: 0, position: 0 }
const second_cue = CueId { rail: 0, position: 1 }
const lone_cue = CueId { rail: 1, position: 0 }

// Runs the steps with the key on and rail 0 armed.
fn with_armed_rail(steps: fn(edit Panel) fails Refusal) {
  var panel = panel_with_key_on()
  armed = panel.arm(0, 0s)
  allowed(() => steps(edit panel))
  panel.disarm(take armed, 1h)
}

test "only an armed rail's cues may be tested, each at its own class's current" {
  expect panel_with_key_on().testable_cues().is_empty()
  with_armed_rail((edit panel) => {
    expect panel.testable_cues() == [
      CueTest { cue: first_cue, current: Microamps(40_000) },
      CueTest { cue: second_cue, current: Microamps(6_000) },
    ]

    expect panel.test_current(lone_cue) fails :not_armed
    expect panel.record_test(lone_cue, :passed, 1s) fails :not_armed
    panel.remove_key(2s)
    expect panel.testable_cues().is_empty()
    expect panel.record_test(first_cue, :passed, 3s) fails :key_off
  })
}

test "a cue that doesn't exist can't be tested" {
  cue = each(
    CueId { rail: 0, position: 2 },
    CueId { rail: 0, position: -1 },
    CueId { rail: 2, position: 0 },
  )
  with_armed_rail((edit panel) => {
    expect panel.test_current(cue) fails :no_such_cue
    expect panel.record_test(cue, :passed, 1s) fails :no_such_cue
  })
}

test "a cue that passed can still fail, and then stays failed" {
  with_armed_rail((edit panel) => {
    panel.record_test(first_cue, :passed, 1s)
    expect panel.cue_state(first_cue) == :passed
    panel.record_test(first_cue, :failed, 2s)
    expect panel.record_test(first_cue, :passed, 3s) fails :continuity_failed
    expect panel.cue_state(first_cue) == :failed
    expect panel.testable_cues().map(allowed => allowed.cue) == [second_cue]
  })
}

test "results can be read on a disarmed rail, and are cleared when it's armed again" {
  var panel = panel_with_key_on()
  armed = panel.arm(0, 1s)
  allowed(() => panel.record_test(first_cue, :failed, 2s))
  allowed(() => panel.record_test(second_cue, :passed, 2s))
  panel.disarm(take armed, 3s)
  expect panel.cue_state(first_cue) == :failed and panel.cue_state(second_cue) == :passed
  expect panel.cycle_switch(0, 4s) is none
  expect panel.cue_state(first_cue) == :untested and panel.cue_state(second_cue) == :untested
}
