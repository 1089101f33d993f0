test "a rail is armed only with the key on" {
  var panel = new_panel()
  expect panel.cycle_switch(0, 0s) == :key_off
  panel.turn_key_on(1s)
  armed = panel.arm(0, 2s)
  expect panel.rail_state(0) == :armed and panel.rail_state(1) == :disarmed
  panel.disarm(take armed, 3s)
  expect panel.rail_state(0) == :disarmed
}

test "a rail that doesn't exist can't be armed" {
  var panel = panel_with_key_on()
  rail = each(-1, 2, Int.max_value())
  expect panel.cycle_switch(rail, 1s) == :no_such_rail
  expect panel.rail_state(rail) is none
}

test "removing the key disarms every rail, and putting it back arms none" {
  var panel = panel_with_key_on()
  first = panel.arm(0, 1s)
  second = or_panic(() => panel.arm(1, 1s))
  panel.remove_key(2s)
  expect panel.rail_state(0) == :disarmed and panel.rail_state(1) == :disarmed
  or_panic(() => panel.turn_key_on(3s))
  expect panel.rail_state(0) == :disarmed and panel.rail_state(1) == :disarmed

  // The switch has to be turned off before it arms the rail again.
  expect panel.cycle_switch(0, 4s) == :switch_already_on
  panel.disarm(take first, 5s)
  expect panel.cycle_switch(0, 6s) is none
  panel.disarm(take second, 7s)
}

test "a panel doesn't take another's armed rail" {
  var panel = panel_with_key_on()
  armed = panel.arm(0, 1s)
  var other = new_panel(id: 2)
  expect not other.can_take_back(armed)
  or_panic(() => other.turn_key_on(1s))
  same_rail = or_panic(() => other.arm(0, 1s))
  expect not other.can_take_back(armed)
  other.disarm(take same_rail, 2s)
  panel.disarm(take armed, 2s)
}

test "a panel with the same id doesn't take an armed rail whose switch it has off" {
  var panel = panel_with_key_on(), twin = panel_with_key_on()
  armed = panel.arm(0, 1s)
  expect not twin.can_take_back(armed)
  other_rail = or_panic(() => twin.arm(1, 1s))
  expect not twin.can_take_back(armed)
  twin.disarm(take other_rail, 2s)
  panel.disarm(take armed, 2s)
}

test "panels with the same id that swap their armed rails both end disarmed" {
  var panel = panel_with_key_on(), twin = panel_with_key_on()
  from_panel = panel.arm(0, 1s)
  from_twin = or_panic(() => twin.arm(0, 1s))
  twin.disarm(take from_panel, 2s)

  // The one that's left can only go to the panel that's still armed.
  expect not twin.can_take_back(from_twin)
  panel.disarm(take from_twin, 3s)
  expect panel.rail_state(0) == :disarmed and twin.rail_state(0) == :disarmed
}
