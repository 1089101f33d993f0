import ./helpers {
  b, c, d, e, blocked, press_and_advance, press_and_start, press_until, script, state_and_clock,
  state_of, with_script, with_show,
}

test "a show fires each cue from its time until 250 ms after, and skips it after that" {
  with_show((edit panel) => {
    expect press_and_advance(edit panel, 10_999).is_empty()
    expect press_and_advance(edit panel, 11_000) == [d, b]
    expect press_and_advance(edit panel, 11_000).is_empty()
    expect press_and_advance(edit panel, 13_250) == [c]
    expect state_of(panel, c) == :fired_by_show(3250ms)
    expect press_and_advance(edit panel, 15_251).is_empty()
    expect state_of(panel, e) == :skipped(:late) and state_and_clock(panel) == (:over, 5251)
    expect panel.rail_state(0) == :fired and panel.rail_state(1) == :armed

    panel.fire(e, 15_300ms)
    expect state_of(panel, e) == :fired_by_hand and state_and_clock(panel) == (:over, 5251)
    expect panel.start_show(15_300ms) fails :show_over
  })
}

test "an advance that finds the press too old leaves even late entries waiting" {
  with_show((edit panel) => {
    expect panel.advance_show(12s).is_empty()
    expect state_and_clock(panel) == (:held(:dead_man), 2000) and state_of(panel, d) == :waiting

    panel.press_dead_man(13s)
    panel.resume_show(13s)
    expect press_and_advance(edit panel, 13_000).is_empty()
    expect state_of(panel, d) == :skipped(:late) and state_of(panel, c) == :waiting
  })
}

test "a cue that fire would refuse is skipped with that reason, and never retried" {
  with_script(armed_rails: 1, failed: b, steps: (edit panel, edit held) => {
    press_and_start(edit panel)
    expect press_and_advance(edit panel, 11_000).is_empty()
    expect state_of(panel, d) == :skipped(:refused(:not_armed))
    expect state_of(panel, b) == :skipped(:refused(:continuity_failed))
    expect panel.show_state() == :running and blocked(panel) == [(e, :not_armed)]

    panel.fire_despite_failed_test(b, 11_100ms)
    expect state_of(panel, b) == :fired_by_hand

    held.push(panel.arm(1, 11_100ms))
    panel.record_test(d, :passed, 11_100ms)
    expect press_and_advance(edit panel, 11_100).is_empty()
    expect press_and_advance(edit panel, 13_000) == [c]
  })
}

test "a cue that's late and would be refused is skipped as late" {
  with_script(armed_rails: 1, steps: (edit panel, edit _held) => {
    press_and_start(edit panel)
    expect press_and_advance(edit panel, 11_251).is_empty()
    expect state_of(panel, d) == :skipped(:late)
  })
}

test "the show passes over a cue that was fired by hand" {
  with_show((edit panel) => {
    press_until(edit panel, 10_500)
    panel.fire(c, 10_500ms)
    panel.press_dead_man(11s)
    expect panel.advance_show(10_900ms) fails :out_of_order
    expect state_of(panel, d) == :waiting and state_of(panel, b) == :waiting
    expect press_and_advance(edit panel, 11_200) == [d, b]
    expect press_and_advance(edit panel, 13_000).is_empty()
    expect state_of(panel, c) == :fired_by_hand
    expect press_and_advance(edit panel, 15_000) == [e]
    expect panel.show_state() == :over
  })
}

test "an advance with no running show only moves the time" {
  var bare = Panel.new(1, [])
  expect bare.advance_show(2s).is_empty()
  expect bare.advance_show(1s) fails :out_of_order

  with_script((edit panel, edit _held) => {
    expect press_and_advance(edit panel, 10_100).is_empty()
    expect state_and_clock(panel) == (:ready, 0) and panel.latest_time == 10_100ms
  })
}

test "10,000 cues over twenty minutes each fire at exactly their show time" {
  class = IgniterClass.new(Microamps(200_000))
  var panel = Panel.new(1, List.filled(250, List.filled(40, class)))
  cues = panel.cues()
  panel.load_script(script(List.filled_by(cues.size, index => (cues[index], index * 120))))
  panel.turn_key_on(0s)

  var held = List<ArmedRail>()
  {
    for rail in 0..250 { held.push(panel.arm(rail, 0s)) }
    for cue in cues { panel.record_test(cue, :passed, 0s) }
    press_until(edit panel, 10_000)
    panel.start_show(10s)
    for ms in 0..1_200_000 by 10 {
      fired = press_and_advance(edit panel, 10_000 + ms)
      expect fired == if ms % 120 == 0 { [cues[ms / 120]] } else { [] }
    }
  } catch reason {
    panic("refused: {reason}")
  }

  for armed in take held { panel.disarm(take armed, 1h) }
  expect panel.show_state() == :over
  expect panel.show_entries().count(entry => entry.state == :fired_by_show(entry.show_time))
    == 10_000
}
