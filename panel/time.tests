test "a backdated report can make the panel safe, and can't make it live" {
  var panel = panel_with_key_on()
  armed = panel.arm(0, 10s)
  expect panel.cycle_switch(1, 9s) == :out_of_order
  panel.disarm(take armed, 8s)
  expect panel.rail_state(0) == :disarmed
  panel.remove_key(7s)
  expect panel.turn_key_on(9s) fails :out_of_order
  expect not panel.is_key_on and panel.latest_time == 10s
}

test "a press that's 2000 ms old or more fires nothing, until the next" {
  at = 10s + each(2000ms, 2001ms, 30m)
  with_cue_ready((edit panel) => {
    expect panel.fireable_cues(at).is_empty()
    expect panel.fire(first_cue, at) fails :no_recent_press
    panel.press_dead_man(at)
    panel.fire(first_cue, at)
  })
}

test "nothing fires before the first press" {
  with_armed_rail((edit panel) => {
    panel.record_test(first_cue, :passed, 0s)
    expect panel.fire(first_cue, 0s) fails :no_recent_press
  })
}

test "a stale press can't be revived by going back in time" {
  with_cue_ready((edit panel) => {
    expect panel.fire(first_cue, 13s) fails :no_recent_press
    expect panel.fire(first_cue, 11s) fails :out_of_order
  })
}

test "a press that's dated in the future doesn't fire a cue now" {
  with_cue_ready((edit panel) => {
    panel.press_dead_man(24h * 365)
    expect panel.fire(first_cue, 11s) fails :out_of_order
  })
}

test "times at the ends of their range don't wrap around" {
  (earliest, latest) = (Duration.from_ms(Int.min_value()), Duration.from_ms(Int.max_value()))
  var panel = new_panel()
  panel.press_dead_man(earliest)
  expect panel.has_recent_press(earliest) and not panel.has_recent_press(latest)
}
