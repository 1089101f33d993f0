// A failure can't pass through code that holds an ArmedRail, so these tests panic in its place.
fn or_panic<T: Any>(step: fn() -> T fails Refusal) -> T {
  step() catch reason { panic("refused: {reason}") }
}

fn igniter_class(no_fire: Int) -> IgniterClass {
  IgniterClass.new(Microamps(no_fire)) catch e { panic("{e}") }
}

// Rail 0 has two cues, and rail 1 has one.
fn new_panel(id: Int = 1) -> Panel {
  Panel.new(id, [[igniter_class(200_000), igniter_class(30_000)], [igniter_class(1_000_000)]])
}

fn panel_with_key_on() -> Panel {
  var panel = new_panel()
  panel.turn_key_on(0s)
  panel
}

// Arms a rail and disarms it again, or returns why it couldn't be armed.
fn Panel.cycle_switch(edit self, rail: Int, at: Duration) -> Refusal? {
  armed = @arm(rail, at) catch reason { return reason }
  @disarm(take armed, at)
  none
}

test "a rail is armed only with the key on" {
  var panel = new_panel()
  expect panel.cycle_switch(0, 0s) == :key_off
  panel.turn_key_on(1s)
  armed = panel.arm(0, 2s)
  expect panel.rail_state(0) == :armed and panel.rail_state(1) == :disarmed
  panel.disarm(take armed, 3s)
  expect panel.rail_state(0) == :disarmed
}

test "a rail that doesn't exist can't be armed" {
  var panel = panel_with_key_on()
  rail = each(-1, 2, Int.max_value())
  expect panel.cycle_switch(rail, 1s) == :no_such_rail
  expect panel.rail_state(rail) is none
}

test "removing the key disarms every rail, and putting it back arms none" {
  var panel = panel_with_key_on()
  first = panel.arm(0, 1s)
  second = or_panic(() => panel.arm(1, 1s))
  panel.remove_key(2s)
  expect panel.rail_state(0) == :disarmed and panel.rail_state(1) == :disarmed
  or_panic(() => panel.turn_key_on(3s))
  expect panel.rail_state(0) == :disarmed and panel.rail_state(1) == :disarmed

  // The switch has to be turned off before it arms the rail again.
  expect panel.cycle_switch(0, 4s) == :switch_already_on
  panel.disarm(take first, 5s)
  expect panel.cycle_switch(0, 6s) is none
  panel.disarm(take second, 7s)
}

test "a backdated report can make the panel safe, and can't make it live" {
  var panel = panel_with_key_on()
  armed = panel.arm(0, 10s)
  expect panel.cycle_switch(1, 9s) == :out_of_order
  panel.disarm(take armed, 8s)
  expect panel.rail_state(0) == :disarmed
  panel.remove_key(7s)
  expect panel.turn_key_on(9s) fails :out_of_order
  expect not panel.is_key_on and panel.latest_time == 10s
}

test "a panel doesn't take another's armed rail" {
  var panel = panel_with_key_on()
  armed = panel.arm(0, 1s)
  var other = new_panel(id: 2)
  expect not other.can_take_back(armed)
  or_panic(() => other.turn_key_on(1s))
  same_rail = or_panic(() => other.arm(0, 1s))
  expect not other.can_take_back(armed)
  other.disarm(take same_rail, 2s)
  panel.disarm(take armed, 2s)
}

test "a panel with the same id doesn't take an armed rail whose switch it has off" {
  var panel = panel_with_key_on(), twin = panel_with_key_on()
  armed = panel.arm(0, 1s)
  expect not twin.can_take_back(armed)
  other_rail = or_panic(() => twin.arm(1, 1s))
  expect not twin.can_take_back(armed)
  twin.disarm(take other_rail, 2s)
  panel.disarm(take armed, 2s)
}

test "panels with the same id that swap their armed rails both end disarmed" {
  var panel = panel_with_key_on(), twin = panel_with_key_on()
  from_panel = panel.arm(0, 1s)
  from_twin = or_panic(() => twin.arm(0, 1s))
  twin.disarm(take from_panel, 2s)

  // The one that's left can only go to the panel that's still armed.
  expect not twin.can_take_back(from_twin)
  panel.disarm(take from_twin, 3s)
  expect panel.rail_state(0) == :disarmed and twin.rail_state(0) == :disarmed
}

const first_cue = CueId { rail: 0, position: 0 }
const second_cue = CueId { rail: 0, position: 1 }
const lone_cue = CueId { rail: 1, position: 0 }

// Runs the steps with the key on and rail 0 armed.
fn with_armed_rail(steps: fn(edit Panel) fails Refusal) {
  var panel = panel_with_key_on()
  armed = panel.arm(0, 0s)
  or_panic(() => steps(edit panel))
  panel.disarm(take armed, 1h)
}

test "only an armed rail's cues may be tested, each at its own class's current" {
  expect panel_with_key_on().testable_cues().is_empty()
  with_armed_rail((edit panel) => {
    expect panel.testable_cues() == [
      CueTest { cue: first_cue, current: Microamps(40_000) },
      CueTest { cue: second_cue, current: Microamps(6_000) },
    ]

    expect panel.test_current(lone_cue) fails :not_armed
    expect panel.record_test(lone_cue, :passed, 1s) fails :not_armed
    panel.remove_key(2s)
    expect panel.testable_cues().is_empty()
    expect panel.record_test(first_cue, :passed, 3s) fails :key_off
  })
}

test "a cue that doesn't exist can't be tested" {
  cue = each(
    CueId { rail: 0, position: 2 },
    CueId { rail: 0, position: -1 },
    CueId { rail: 2, position: 0 },
  )
  with_armed_rail((edit panel) => {
    expect panel.test_current(cue) fails :no_such_cue
    expect panel.record_test(cue, :passed, 1s) fails :no_such_cue
  })
}

test "a cue that passed can still fail, and then stays failed" {
  with_armed_rail((edit panel) => {
    panel.record_test(first_cue, :passed, 1s)
    expect panel.cue_state(first_cue) == :passed
    panel.record_test(first_cue, :failed, 2s)
    expect panel.record_test(first_cue, :passed, 3s) fails :continuity_failed
    expect panel.cue_state(first_cue) == :failed
    expect panel.testable_cues().map(cue_test => cue_test.cue) == [second_cue]
  })
}

test "results can be read on a disarmed rail, and are cleared when it's armed again" {
  var panel = panel_with_key_on()
  armed = panel.arm(0, 1s)
  or_panic(() => panel.record_test(first_cue, :failed, 2s))
  or_panic(() => panel.record_test(second_cue, :passed, 2s))
  panel.disarm(take armed, 3s)
  expect panel.cue_state(first_cue) == :failed and panel.cue_state(second_cue) == :passed
  expect panel.cycle_switch(0, 4s) is none
  expect panel.cue_state(first_cue) == :untested and panel.cue_state(second_cue) == :untested
}

// Runs the steps with rail 0 armed, its first cue passed, and the dead-man pressed at 10 s.
fn with_cue_ready(steps: fn(edit Panel) fails Refusal) {
  with_armed_rail((edit panel) => {
    panel.record_test(first_cue, :passed, 1s)
    panel.press_dead_man(10s)
    steps(edit panel)
  })
}

test "a cue fires once, on a press that's under 2000 ms old" {
  at = 10s + each(0ms, 1999ms, 1_999_999us)
  with_cue_ready((edit panel) => {
    expect panel.fireable_cues(at) == [first_cue]
    panel.fire(first_cue, at)
    expect panel.cue_state(first_cue) == :fired and panel.rail_state(0) == :armed
    expect panel.fire(first_cue, at) fails :already_fired
    expect panel.record_test(first_cue, :passed, at) fails :already_fired
  })
}

test "a press that's 2000 ms old or more fires nothing, until the next" {
  at = 10s + each(2000ms, 2001ms, 30m)
  with_cue_ready((edit panel) => {
    expect panel.fireable_cues(at).is_empty()
    expect panel.fire(first_cue, at) fails :no_recent_press
    panel.press_dead_man(at)
    panel.fire(first_cue, at)
  })
}

test "nothing fires before the first press" {
  with_armed_rail((edit panel) => {
    panel.record_test(first_cue, :passed, 0s)
    expect panel.fire(first_cue, 0s) fails :no_recent_press
  })
}

test "a stale press can't be revived by going back in time" {
  with_cue_ready((edit panel) => {
    expect panel.fire(first_cue, 13s) fails :no_recent_press
    expect panel.fire(first_cue, 11s) fails :out_of_order
  })
}

test "a press that's dated in the future doesn't fire a cue now" {
  with_cue_ready((edit panel) => {
    panel.press_dead_man(24h * 365)
    expect panel.fire(first_cue, 11s) fails :out_of_order
  })
}

test "times at the ends of their range don't wrap around" {
  (earliest, latest) = (Duration.from_ms(Int.min_value()), Duration.from_ms(Int.max_value()))
  var panel = new_panel()
  panel.press_dead_man(earliest)
  expect panel.has_recent_press(earliest) and not panel.has_recent_press(latest)
}

test "a cue doesn't fire without the key, or after the key is put back" {
  with_cue_ready((edit panel) => {
    panel.remove_key(10s)
    expect panel.fire(first_cue, 10s) fails :key_off
    panel.turn_key_on(10s)
    expect panel.fire(first_cue, 10s) fails :not_armed
  })
}

test "a cue doesn't fire unless it passed its test" {
  with_cue_ready((edit panel) => {
    expect panel.fire(second_cue, 10s) fails :untested
    panel.record_test(second_cue, :failed, 10s)
    expect panel.fire(second_cue, 10s) fails :continuity_failed
    expect panel.fireable_cues(10s) == [first_cue]
  })
}

fn Panel.test_and_fire(edit self, cue: CueId, at: Duration) {
  or_panic(() => {
    @record_test(cue, :passed, at)
    @press_dead_man(at)
    @fire(cue, at)
  })
}

test "a rail ends as fired with its last cue, even if that's in a later arming" {
  var panel = panel_with_key_on()
  first_arming = panel.arm(0, 1s)
  panel.test_and_fire(first_cue, 2s)
  panel.disarm(take first_arming, 3s)
  expect panel.rail_state(0) == :disarmed

  second_arming = panel.arm(0, 4s)
  expect panel.cue_state(first_cue) == :fired
  panel.test_and_fire(second_cue, 5s)
  expect panel.rail_state(0) == :fired
  panel.disarm(take second_arming, 6s)
  expect panel.cycle_switch(0, 7s) == :already_fired
  panel.remove_key(8s)
  expect panel.rail_state(0) == :fired
}

test "the marked function fires a cue that failed its test, once" {
  with_cue_ready((edit panel) => {
    panel.record_test(second_cue, :failed, 10s)
    panel.fire_despite_failed_test(second_cue, 11s)
    expect panel.cue_state(second_cue) == :fired
    expect panel.fire_despite_failed_test(second_cue, 11s) fails :already_fired
  })
}

test "the marked function waives no other rule" {
  with_cue_ready((edit panel) => {
    expect panel.fire_despite_failed_test(second_cue, 10s) fails :untested
    panel.record_test(second_cue, :failed, 10s)
    expect panel.fire_despite_failed_test(second_cue, 12s) fails :no_recent_press
    expect panel.fire_despite_failed_test(second_cue, 11s) fails :out_of_order
    panel.press_dead_man(13s)
    panel.remove_key(13s)
    expect panel.fire_despite_failed_test(second_cue, 13s) fails :key_off
    panel.turn_key_on(13s)
    expect panel.fire_despite_failed_test(second_cue, 13s) fails :not_armed
  })
}

test "a backdated failure still counts, and a backdated pass doesn't" {
  with_cue_ready((edit panel) => {
    panel.record_test(first_cue, :failed, 9s)
    expect panel.fire(first_cue, 10s) fails :continuity_failed
    expect panel.record_test(second_cue, :passed, 9s) fails :out_of_order
    expect panel.fire(second_cue, 10s) fails :untested
  })
}
