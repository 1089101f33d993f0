import ./helpers {
  b, c, d, e, press_and_advance, press_and_start, press_until, script, state_and_clock, state_of,
  with_script, with_show,
}

// Keeps the dead-man pressed until the given time, and then reports a position.
fn press_and_report(edit panel: Panel, position_ms: Int, at_ms: Int) {
  press_until(edit panel, at_ms)
  panel.report_music_position(position_ms * 1ms, at_ms * 1ms)
}

test "a position sets the clock forward, and cues fire by the corrected clock" {
  with_show((edit panel) => {
    press_and_report(edit panel, 900, 10_600)
    expect state_and_clock(panel) == (:running, 900)
    expect press_and_advance(edit panel, 10_699).is_empty()
    expect press_and_advance(edit panel, 10_700) == [d, b]
    expect [d, b].all(cue => state_of(panel, cue) == :fired_by_show(1000ms))
  })
}

test "a position sets the clock back, and cues that it goes back past don't fire again" {
  with_show((edit panel) => {
    expect press_and_advance(edit panel, 11_000) == [d, b]
    press_and_report(edit panel, 700, 11_200)
    expect state_and_clock(panel) == (:running, 700)
    expect [d, b].all(cue => state_of(panel, cue) == :fired_by_show(1000ms))
    expect press_and_advance(edit panel, 11_500).is_empty()
    expect press_and_advance(edit panel, 13_499).is_empty()
    expect press_and_advance(edit panel, 13_500) == [c]
  })
}

test "a position settles nothing, and the next advance fires what's now due" {
  with_show((edit panel) => {
    press_and_report(edit panel, 1250, 10_500)
    expect [d, b].all(cue => state_of(panel, cue) == :waiting)
    expect press_and_advance(edit panel, 10_500) == [d, b]
    expect [d, b].all(cue => state_of(panel, cue) == :fired_by_show(1250ms))
  })
}

test "cues that a position makes late are skipped, and stay so if the clock goes back" {
  with_show((edit panel) => {
    press_and_report(edit panel, 1251, 10_500)
    expect press_and_advance(edit panel, 10_500).is_empty()
    expect [d, b].all(cue => state_of(panel, cue) == :skipped(:late))

    press_and_report(edit panel, 900, 10_500)
    expect press_and_advance(edit panel, 10_600).is_empty()
    expect state_and_clock(panel) == (:running, 1000)
    expect [d, b].all(cue => state_of(panel, cue) == :skipped(:late))
  })
}

test "cues that were late but not yet skipped fire if a position puts them on time" {
  with_show((edit panel) => {
    press_and_report(edit panel, 1100, 11_400)
    expect press_and_advance(edit panel, 11_400) == [d, b]
    expect [d, b].all(cue => state_of(panel, cue) == :fired_by_show(1100ms))
  })
}

test "a position over 1000 ms from the clock is refused" {
  nearest = each(3400, 1400)
  with_show((edit panel) => {
    for ms in [3401, 1399, Int.max_value()] {
      expect press_and_report(edit panel, ms, 12_400) fails :position_too_far
      expect state_and_clock(panel) == (:running, 2400)
    }

    expect panel.report_music_position(3_400_001us, 12_400ms) fails :position_too_far
    press_and_report(edit panel, nearest, 12_400)
    expect state_and_clock(panel) == (:running, nearest)
  })
}

test "a position that's negative or out of order is refused" {
  with_show((edit panel) => {
    expect press_and_report(
      edit panel,
      each(-1, -5000, Int.min_value()),
      10_200,
    ) fails :negative_position
    expect state_and_clock(panel) == (:running, 200)

    press_until(edit panel, 11_000)
    expect press_and_report(edit panel, each(900, -1, 60_000), 10_900) fails :out_of_order
    expect state_and_clock(panel) == (:running, 1000)

    press_and_report(edit panel, 0, 11_000)
    expect state_and_clock(panel) == (:running, 0)
  })
}

test "with no script, before the start or after the end, a position only moves the time" {
  var bare = Panel.new(1, [])
  bare.report_music_position(-1s, 2s)
  expect state_and_clock(bare) == (:no_script, 0)
  expect bare.report_music_position(0s, 1s) fails :out_of_order

  with_script((edit panel, edit _held) => {
    press_and_report(edit panel, each(60_000, 500, -1), 9000)
    expect state_and_clock(panel) == (:ready, 0)
    expect panel.press_dead_man(8999ms) fails :out_of_order

    press_and_start(edit panel)
    panel.stop_show(10_300ms)
    press_and_report(edit panel, each(800, 60_000, -1), 10_400)
    expect state_and_clock(panel) == (:over, 300) and panel.latest_time == 10_400ms
  })
}

test "a position doesn't count as a press" {
  with_show((edit panel) => {
    panel.report_music_position(1400ms, 11_900ms)
    expect panel.fire(c, 12s) fails :no_recent_press
    expect state_and_clock(panel) == (:held(:dead_man), 1500)
  })
}

test "a held show's clock stays still whatever the position, and follows again once it's resumed" {
  with_show((edit panel) => {
    panel.hold_show(10_500ms)
    press_and_report(edit panel, each(0, 500, 1500), 10_600)
    expect state_and_clock(panel) == (:held(:operator), 500) and panel.latest_time == 10_600ms
    expect press_and_report(edit panel, 1501, 11_500) fails :position_too_far
    expect press_and_report(edit panel, -1, 11_500) fails :negative_position

    press_until(edit panel, 20_000)
    panel.resume_show(20s)
    expect state_and_clock(panel) == (:running, 500)
    press_and_report(edit panel, 1000, 20_000)
    expect press_and_advance(edit panel, 20_000) == [d, b]
  })
}

test "a position that comes as the press gets too old finds the show held" {
  with_show((edit panel) => {
    panel.report_music_position(1900ms, each(12s, 30s))
    expect state_and_clock(panel) == (:held(:dead_man), 2000)
  })
}

test "a player that's stuck for a minute doesn't stall the show" {
  with_show((edit panel) => {
    var fired = List<(CueId, Int)>()
    for ms in 10_900..70_900 by 200 {
      press_and_report(edit panel, 900, ms) catch _ {}
      for cue in press_and_advance(edit panel, ms) { fired.push((cue, ms)) }
    }

    expect fired == [(d, 12_100), (b, 12_100), (c, 14_100), (e, 16_100)]
  })
}

test "positions that race ahead are refused past a total of 1000 ms, and the show runs on" {
  with_show((edit panel) => {
    press_and_report(edit panel, 1000, 10_000)
    expect press_and_advance(edit panel, 10_000) == [d, b]
    expect panel.report_music_position(1_000_001us, 10s) fails :too_much_correction
    expect press_and_report(edit panel, 2000, 10_000) fails :too_much_correction
    expect press_and_advance(edit panel, 10_000).is_empty()
    for ms in [3000, 4000, 5000] {
      expect press_and_report(edit panel, ms, 10_000) fails :position_too_far
      expect press_and_advance(edit panel, 10_000).is_empty()
    }

    expect state_and_clock(panel) == (:running, 1000)
    expect press_and_advance(edit panel, 11_999).is_empty()
    expect press_and_advance(edit panel, 12_000) == [c]
  })
}

test "corrections forward and back cancel out, and a refused one isn't counted" {
  with_show((edit panel) => {
    press_and_report(edit panel, 1200, 10_600)
    expect press_and_report(edit panel, 2001, 11_000) fails :too_much_correction
    expect state_and_clock(panel) == (:running, 1600)
    press_and_report(edit panel, 2000, 11_000)
    expect press_and_report(edit panel, 999, 11_000) fails :position_too_far
    press_and_report(edit panel, 1000, 11_000)
    press_and_report(edit panel, 0, 11_000)
    expect press_and_report(edit panel, -1, 11_000) fails :negative_position
    expect state_and_clock(panel) == (:running, 0)
  })
}

test "a stuck player is followed until it has cost the show 1000 ms" {
  with_show((edit panel) => {
    for ms in 10_900..=11_900 by 200 { press_and_report(edit panel, 900, ms) }
    expect press_and_advance(edit panel, 11_999).is_empty()
    expect press_and_advance(edit panel, 12_000) == [d, b]
    expect press_and_report(edit panel, 900, 12_100) fails :too_much_correction
    expect state_and_clock(panel) == (:running, 1100) and panel.latest_time == 12_100ms
  })
}

test "the total starts again at a resume but not a refused one, and a held show ignores it" {
  with_show((edit panel) => {
    press_and_report(edit panel, 900, 10_200)
    expect panel.resume_show(10_200ms) fails :not_held
    expect press_and_report(edit panel, 1201, 10_200) fails :too_much_correction

    panel.hold_show(10_250ms)
    press_and_report(edit panel, 1900, 10_500)
    expect state_and_clock(panel) == (:held(:operator), 950)

    press_until(edit panel, 11_000)
    panel.resume_show(11s)
    press_and_report(edit panel, 1950, 11_000)
    expect press_and_report(edit panel, 1951, 11_000) fails :too_much_correction
  })
}

test "the total is kept through a refused start, and starts again with the next show" {
  with_show((edit panel) => {
    press_and_report(edit panel, 1000, 10_000)
    expect panel.start_show(10s) fails :already_started
    expect press_and_report(edit panel, 1001, 10_000) fails :too_much_correction

    panel.stop_show(10s)
    panel.load_script(script([(c, 3000)]))
    panel.start_show(10s)
    press_and_report(edit panel, 1000, 10_000)
    expect state_and_clock(panel) == (:running, 1000)
  })
}

type PauseMs = Int where 0 <= it <= 600
type DriftMs = Int where -1200 <= it <= 1200

test "whatever the player reads, each cue is settled within a second of its time" (
  readings: List<(PauseMs, DriftMs)>,
) {
  with_show((edit panel) => {
    var run_ms = 0
    for (pause_ms, drift_ms) in readings {
      run_ms += pause_ms
      position_ms = panel.show_clock().ms() + pause_ms + drift_ms
      press_and_report(edit panel, position_ms, 10_000 + run_ms) catch _ {}
      _ = press_and_advance(edit panel, 10_000 + run_ms)
      for entry in panel.show_entries() {
        due_in_ms = entry.show_time.ms() - run_ms
        expect if entry.state == :waiting { due_in_ms > -1000 } else { due_in_ms <= 1000 }
      }
    }
  })
}
