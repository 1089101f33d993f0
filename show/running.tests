import ./helpers {
  a, b, c, d, e, cues_of, press_and_advance, press_and_start, press_until, script, state_and_clock,
  state_of, usual_script, with_script, with_show,
}

test "starting needs a script, the key and a recent press, but no armed rail" {
  var bare = Panel.new(1, [])
  expect bare.start_show(0s) fails :no_script

  with_script(armed_rails: 0, steps: (edit panel, edit _held) => {
    expect panel.start_show(9s) fails :no_recent_press
    panel.press_dead_man(10s)
    expect panel.start_show(12s) fails :no_recent_press
    expect panel.start_show(11s) fails :out_of_order
    panel.press_dead_man(12s)
    panel.remove_key(12s)
    expect panel.start_show(12s) fails :key_off
    panel.turn_key_on(12s)
    expect panel.resume_show(12s) fails :not_held
    expect state_and_clock(panel) == (:ready, 0)

    panel.start_show(13_999ms)
    expect state_and_clock(panel) == (:running, 0)
  })
}

test "a show that's running or held can't be started or replaced" {
  is_held = each(false, true)
  with_show((edit panel) => {
    if is_held { panel.hold_show(10_100ms) }
    expect panel.start_show(10_100ms) fails :already_started
    expect panel.load_script(each(usual_script, script([(c, 0)]), [])) fails :show_in_progress
    expect state_and_clock(panel) == (if is_held { :held(:operator) } else { :running }, 100)
    expect cues_of(panel) == [a, d, b, c, e]
  })
}

test "the show holds at the instant that the last press is 2000 ms old" {
  (second_press, expected) = each<(Duration, (ShowState, Int))>(
    (11_999ms, (:running, 1999)),
    (11_999_999us, (:running, 1999)),
    (12s, (:held(:dead_man), 2000)),
    (30s, (:held(:dead_man), 2000)),
    (Duration.from_ms(Int.max_value()), (:held(:dead_man), 2000)),
  )
  with_show((edit panel) => {
    panel.press_dead_man(second_press)
    expect state_and_clock(panel) == expected
  })
}

test "a refused report moves the show's clock too" {
  with_show((edit panel) => {
    expect panel.resume_show(10_700ms) fails :not_held
    expect state_and_clock(panel) == (:running, 700)
    expect panel.resume_show(13s) fails :no_recent_press
    expect state_and_clock(panel) == (:held(:dead_man), 2000)
  })
}

test "a held show reads as held by what came first" {
  with_show((edit panel) => {
    panel.hold_show(10_500ms)
    panel.remove_key(20s)
    expect state_and_clock(panel) == (:held(:operator), 500)
  })

  with_show((edit panel) => {
    panel.remove_key(12s)
    panel.hold_show(12s)
    expect state_and_clock(panel) == (:held(:dead_man), 2000)
  })
}

test "a key that's removed with an earlier time holds the show at the panel's latest" {
  with_show((edit panel) => {
    panel.press_dead_man(11s)
    panel.remove_key(10_200ms)
    panel.turn_key_on(11_500ms)
    expect panel.resume_show(11_400ms) fails :out_of_order
    expect state_and_clock(panel) == (:held(:key), 1000)
  })
}

test "removing the key holds the show, and putting it back doesn't resume it" {
  with_script((edit panel, edit held) => {
    press_and_start(edit panel)
    press_until(edit panel, 10_500)
    panel.remove_key(10_500ms)
    expect state_and_clock(panel) == (:held(:key), 500)
    press_until(edit panel, 11_000)
    expect panel.resume_show(11s) fails :key_off

    press_until(edit panel, 20_000)
    panel.turn_key_on(20s)
    for rail in 0..2 {
      panel.disarm(held.remove(0), 20s)
      held.push(panel.arm(rail, 20s))
    }

    for cue in [b, c] { panel.record_test(cue, :passed, 20s) }
    expect state_and_clock(panel) == (:held(:key), 500)
    press_until(edit panel, 21_000)
    panel.resume_show(21s)
    expect press_and_advance(edit panel, 21_500) == [b]
    expect state_of(panel, d) == :skipped(:refused(:untested))
  })
}

test "a press after a long gap fires nothing, and the show goes on from where it held" {
  with_show((edit panel) => {
    expect panel.advance_show(11s) == [d, b]
    panel.press_dead_man(30s)
    expect state_and_clock(panel) == (:held(:dead_man), 2000)
    expect press_and_advance(edit panel, 31_000).is_empty()
    panel.resume_show(31s)
    expect press_and_advance(edit panel, 31_999).is_empty()
    expect press_and_advance(edit panel, 32_000) == [c]
  })
}

test "a show is held with an earlier time, resumed, stopped and replaced" {
  with_show((edit panel) => {
    press_until(edit panel, 11_000)
    panel.hold_show(10_200ms)
    expect state_and_clock(panel) == (:held(:operator), 1000)
    expect press_and_advance(edit panel, 12_000).is_empty()
    press_until(edit panel, 20_000)
    panel.resume_show(20s)
    expect press_and_advance(edit panel, 20_100) == [d, b]
    expect [d, b].all(cue => state_of(panel, cue) == :fired_by_show(1100ms))

    panel.stop_show(20_200ms)
    expect [c, e].all(cue => state_of(panel, cue) == :skipped(:stopped))
    expect state_and_clock(panel) == (:over, 1200)
    expect panel.rail_state(0) == :armed and panel.rail_state(1) == :armed
    expect panel.start_show(20_200ms) fails :show_over
    expect panel.resume_show(20_200ms) fails :not_held

    expect panel.load_script(script([(a, 0)])) fails :bad_entry(0, :already_fired)
    panel.load_script(script([(c, 0)]))
    expect state_and_clock(panel) == (:ready, 0) and cues_of(panel) == [c]
    expect state_of(panel, c) == :waiting
  })
}

test "stopping with an earlier time skips just the waiting entries, running or held" {
  is_held = each(false, true)
  with_show((edit panel) => {
    press_until(edit panel, 11_500)
    panel.fire(c, 11_500ms)
    if is_held { panel.hold_show(11_500ms) }
    panel.stop_show(10_200ms)
    expect state_and_clock(panel) == (:over, 1500) and panel.latest_time == 11_500ms

    panel.fire(b, 11_600ms)
    expect panel.show_entries().map(entry => entry.state) == [
      :fired_by_show(0s),
      :skipped(:stopped),
      :fired_by_hand,
      :fired_by_hand,
      :skipped(:stopped),
    ]
  })
}

test "with no show to act on, holding and stopping only move the time" {
  var bare = Panel.new(1, [])
  bare.hold_show(1s)
  expect bare.show_state() == :no_script and bare.latest_time == 1s
  bare.stop_show(2s)
  expect bare.show_state() == :no_script and bare.latest_time == 2s

  with_script((edit panel, edit _held) => {
    panel.hold_show(1s)
    panel.stop_show(2s)
    expect state_and_clock(panel) == (:ready, 0) and panel.latest_time == 2s
    press_and_start(edit panel)
  })
}
