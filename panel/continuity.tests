test "only an armed rail's cues may be tested, each at its own class's current" {
  expect panel_with_key_on().testable_cues().is_empty()
  with_armed_rail((edit panel) => {
    expect panel.testable_cues() == [
      CueTest { cue: first_cue, current: Microamps(40_000) },
      CueTest { cue: second_cue, current: Microamps(6_000) },
    ]

    expect panel.test_current(lone_cue) fails :not_armed
    expect panel.record_test(lone_cue, :passed, 1s) fails :not_armed
    panel.remove_key(2s)
    expect panel.testable_cues().is_empty()
    expect panel.record_test(first_cue, :passed, 3s) fails :key_off
  })
}

test "a cue that doesn't exist can't be tested" {
  cue = each(
    CueId { rail: 0, position: 2 },
    CueId { rail: 0, position: -1 },
    CueId { rail: 2, position: 0 },
  )
  with_armed_rail((edit panel) => {
    expect panel.test_current(cue) fails :no_such_cue
    expect panel.record_test(cue, :passed, 1s) fails :no_such_cue
  })
}

test "a cue that passed can still fail, and then stays failed" {
  with_armed_rail((edit panel) => {
    panel.record_test(first_cue, :passed, 1s)
    expect panel.cue_state(first_cue) == :passed
    panel.record_test(first_cue, :failed, 2s)
    expect panel.record_test(first_cue, :passed, 3s) fails :continuity_failed
    expect panel.cue_state(first_cue) == :failed
    expect panel.testable_cues().map(cue_test => cue_test.cue) == [second_cue]
  })
}

test "results can be read on a disarmed rail, and are cleared when it's armed again" {
  var panel = panel_with_key_on()
  armed = panel.arm(0, 1s)
  or_panic(() => panel.record_test(first_cue, :failed, 2s))
  or_panic(() => panel.record_test(second_cue, :passed, 2s))
  panel.disarm(take armed, 3s)
  expect panel.cue_state(first_cue) == :failed and panel.cue_state(second_cue) == :passed
  expect panel.cycle_switch(0, 4s) is none
  expect panel.cue_state(first_cue) == :untested and panel.cue_state(second_cue) == :untested
}

test "a backdated failure still counts, and a backdated pass doesn't" {
  with_cue_ready((edit panel) => {
    panel.record_test(first_cue, :failed, 9s)
    expect panel.fire(first_cue, 10s) fails :continuity_failed
    expect panel.record_test(second_cue, :passed, 9s) fails :out_of_order
    expect panel.fire(second_cue, 10s) fails :untested
  })
}
