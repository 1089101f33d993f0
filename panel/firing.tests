test "a cue fires once, on a press that's under 2000 ms old" {
  at = 10s + each(0ms, 1999ms, 1_999_999us)
  with_cue_ready((edit panel) => {
    expect panel.fireable_cues(at) == [first_cue]
    panel.fire(first_cue, at)
    expect panel.cue_state(first_cue) == :fired and panel.rail_state(0) == :armed
    expect panel.fire(first_cue, at) fails :already_fired
    expect panel.record_test(first_cue, :passed, at) fails :already_fired
  })
}

test "a cue doesn't fire without the key, or after the key is put back" {
  with_cue_ready((edit panel) => {
    panel.remove_key(10s)
    expect panel.fire(first_cue, 10s) fails :key_off
    panel.turn_key_on(10s)
    expect panel.fire(first_cue, 10s) fails :not_armed
  })
}

test "a cue doesn't fire unless it passed its test" {
  with_cue_ready((edit panel) => {
    expect panel.fire(second_cue, 10s) fails :untested
    panel.record_test(second_cue, :failed, 10s)
    expect panel.fire(second_cue, 10s) fails :continuity_failed
    expect panel.fireable_cues(10s) == [first_cue]
  })
}

fn Panel.test_and_fire(edit self, cue: CueId, at: Duration) {
  or_panic(() => {
    @record_test(cue, :passed, at)
    @press_dead_man(at)
    @fire(cue, at)
  })
}

test "a rail ends as fired with its last cue, even if that's in a later arming" {
  var panel = panel_with_key_on()
  first_arming = panel.arm(0, 1s)
  panel.test_and_fire(first_cue, 2s)
  panel.disarm(take first_arming, 3s)
  expect panel.rail_state(0) == :disarmed

  second_arming = panel.arm(0, 4s)
  expect panel.cue_state(first_cue) == :fired
  panel.test_and_fire(second_cue, 5s)
  expect panel.rail_state(0) == :fired
  panel.disarm(take second_arming, 6s)
  expect panel.cycle_switch(0, 7s) == :already_fired
  panel.remove_key(8s)
  expect panel.rail_state(0) == :fired
}

test "the marked function fires a cue that failed its test, once" {
  with_cue_ready((edit panel) => {
    panel.record_test(second_cue, :failed, 10s)
    panel.fire_despite_failed_test(second_cue, 11s)
    expect panel.cue_state(second_cue) == :fired
    expect panel.fire_despite_failed_test(second_cue, 11s) fails :already_fired
  })
}

test "the marked function waives no other rule" {
  with_cue_ready((edit panel) => {
    expect panel.fire_despite_failed_test(second_cue, 10s) fails :untested
    panel.record_test(second_cue, :failed, 10s)
    expect panel.fire_despite_failed_test(second_cue, 12s) fails :no_recent_press
    expect panel.fire_despite_failed_test(second_cue, 11s) fails :out_of_order
    panel.press_dead_man(13s)
    panel.remove_key(13s)
    expect panel.fire_despite_failed_test(second_cue, 13s) fails :key_off
    panel.turn_key_on(13s)
    expect panel.fire_despite_failed_test(second_cue, 13s) fails :not_armed
  })
}

fn Panel.fired_despite_failure(self) -> List<CueId> {
  @cues().filter(cue => @was_fired_despite_failed_test(cue))
}

test "only a cue whose test stood as failed when it was fired reads so, and it does for good" {
  var panel = Panel.new(1, [List.filled(4, igniter_class(200_000))])
  [failed, passed, mended, _] = panel.cues() else panic("the rail has four cues")
  panel.turn_key_on(0s)
  panel.press_dead_man(0s)

  first_arming = panel.arm(0, 0s)
  or_panic(() => {
    for cue in [failed, passed, mended] { panel.record_test(cue, :passed, 0s) }
    for cue in [failed, mended] { panel.record_test(cue, :failed, 0s) }
    for cue in [failed, passed] { panel.fire_despite_failed_test(cue, 0s) }
  })

  expect panel.fire(mended, 0s) fails :continuity_failed
  expect panel.fired_despite_failure() == [failed] and panel.cue_state(failed) == :fired
  panel.disarm(take first_arming, 1s)

  second_arming = panel.arm(0, 1s)
  panel.test_and_fire(mended, 1s)
  panel.remove_key(2s)
  panel.disarm(take second_arming, 2s)
  panel.turn_key_on(3s)
  expect panel.cycle_switch(0, 3s) is none
  expect panel.fired_despite_failure() == [failed]
  expect not panel.was_fired_despite_failed_test(CueId { rail: 2, position: 0 })
}
