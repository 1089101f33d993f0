import ./helpers {
  a, b, c, d, e, blocked, press_and_advance, press_and_start, script, state_and_clock, state_of,
  with_script, with_show,
}

test "the check lists what couldn't fire, in firing order, with no press" {
  with_script(armed_rails: 1, failed: b, steps: (edit panel, edit held) => {
    expect blocked(panel) == [(d, :not_armed), (b, :continuity_failed), (e, :not_armed)]
    expect panel.check_script().map(entry => entry.show_time.ms()) == [1000, 1000, 5000]

    held.push(panel.arm(1, 1s))
    panel.record_test(e, :passed, 1s)
    expect blocked(panel) == [(d, :untested), (b, :continuity_failed)]

    panel.remove_key(2s)
    expect blocked(panel) == [a, d, b, c, e].map(cue => (cue, Refusal.key_off))
  })
}

test "an entry whose cue is fired by hand reads so, and the check leaves it out" {
  with_script((edit panel, edit _held) => {
    panel.press_dead_man(1s)
    panel.fire(c, 1s)
    expect state_of(panel, c) == :fired_by_hand and state_of(panel, e) == :waiting
    expect blocked(panel).is_empty()
  })
}

test "a show is over once its last waiting cue is fired by hand" {
  is_held = each(false, true)
  with_show((edit panel) => {
    if is_held { panel.hold_show(10_100ms) }
    for cue in [e, d, c] { panel.fire(cue, 10_100ms) }
    expect panel.show_state() != :over
    panel.record_test(b, :failed, 10_100ms)
    panel.fire_despite_failed_test(b, 10_100ms)
    expect press_and_advance(edit panel, 11_000).is_empty()
    expect state_and_clock(panel) == (:over, 100)
  })
}

test "a script whose cues are all fired by hand is over before it starts" {
  with_script((edit panel, edit _held) => {
    panel.press_dead_man(1s)
    for cue in [a, b, c, d, e] { panel.fire(cue, 1s) }
    expect state_and_clock(panel) == (:over, 0)
    expect panel.start_show(1s) fails :show_over
  })
}

test "a failed cue that's fired during a show reads as fired by hand, and keeps its mark" {
  with_script(failed: b, steps: (edit panel, edit _held) => {
    press_and_start(edit panel)
    panel.fire_despite_failed_test(b, 10_100ms)
    expect state_of(panel, b) == :fired_by_hand

    panel.stop_show(10_200ms)
    panel.load_script(script([(c, 0)]))
    expect panel.cues().filter(cue => panel.was_fired_despite_failed_test(cue)) == [b]
  })
}
