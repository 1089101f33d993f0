// Scripted shows, as a caller sees them. Times are in milliseconds.
import firing_panel {
  ArmedRail, CueId, EntryState, IgniterClass, Microamps, Panel, Refusal, ScriptEntry, ShowState,
}

const a = CueId { rail: 0, position: 0 }
const b = CueId { rail: 0, position: 1 }
const c = CueId { rail: 0, position: 2 }
const d = CueId { rail: 1, position: 0 }
const e = CueId { rail: 1, position: 1 }

fn script(entries: [(CueId, Int)]) -> List<ScriptEntry> {
  entries.map(((cue, ms)) => ScriptEntry { cue, show_time: ms * 1ms })
}

const usual_script = script([(e, 5000), (d, 1000), (a, 0), (b, 1000), (c, 3000)])

// Runs the steps on a panel with its key on and the usual script loaded. The first `armed_rails`
// rails are armed, and their cues have passed, apart from the `failed` one.
fn with_script<E: Shown>(
  steps: fn(edit Panel, edit List<ArmedRail>) fails E,
  armed_rails: Int = 2,
  failed: CueId? = none,
) {
  class = IgniterClass.new(Microamps(200_000))
  var panel = Panel.new(1, [[class, class, class], [class, class]])
  var held = List<ArmedRail>()

  // A failure can't pass through code that holds an ArmedRail, so this panics in its place.
  {
    panel.load_script(usual_script)
    panel.turn_key_on(0s)
    for rail in 0..armed_rails { held.push(panel.arm(rail, 0s)) }
    for cue_test in panel.testable_cues() {
      panel.record_test(cue_test.cue, if cue_test.cue == failed { :failed } else { :passed }, 0s)
    }

    steps(edit panel, edit held)
  } catch reason {
    panic("refused: {reason}")
  }

  for armed in take held { panel.disarm(take armed, 1h) }
}

fn cues_of(panel: Panel) -> List<CueId> { panel.show_entries().map(entry => entry.cue) }

fn state_of(panel: Panel, cue: CueId) -> EntryState? {
  panel.show_entries().first_where(entry => entry.cue == cue)?.state
}

// Loading

test "a new panel has no script" {
  panel = Panel.new(1, [])
  expect panel.show_state() == :no_script and panel.show_entries().is_empty()
}

test "a script is put in order of show time, with ties as listed" {
  with_script((edit panel, edit _held) => {
    expect panel.show_state() == :ready and cues_of(panel) == [a, d, b, c, e]
    expect panel.show_entries().map(entry => entry.show_time.ms()) == [0, 1000, 1000, 3000, 5000]
    expect panel.show_entries().all(entry => entry.state == :waiting)

    panel.load_script(script([(b, 7), (d, 7), (a, 7)]))
    expect cues_of(panel) == [b, d, a]
  })
}

test "a bad script is refused, and the last one stays" {
  with_script((edit panel, edit _held) => {
    before = panel.show_entries()
    expect panel.load_script([]) fails :empty
    expect panel.load_script(script([(a, 0), (b, 5), (a, 9)])) fails :bad_entry(2, :listed_again)
    expect panel.load_script(script([(CueId { rail: 2, position: 0 }, 0)])) fails :bad_entry(
      0,
      :no_such_cue,
    )
    expect panel.load_script(script([(a, -1)])) fails :bad_entry(0, :negative_time)
    expect panel.show_state() == :ready and panel.show_entries() == before
  })
}

test "the bad entry that's named is the first listed, and not the first to fire" {
  with_script((edit panel, edit _held) => {
    panel.press_dead_man(1s)
    panel.fire(c, 1s)
    expect panel.load_script(script([(a, 9), (c, 5), (b, -1)])) fails :bad_entry(1, :already_fired)
    expect panel.load_script(script([(a, 9), (a, 5), (c, 0)])) fails :bad_entry(1, :listed_again)
  })
}

// Checking

fn blocked(panel: Panel) -> List<(CueId, Refusal)> {
  panel.check_script().map(entry => (entry.cue, entry.reason))
}

test "the check lists what couldn't fire, in firing order, with no press" {
  with_script(armed_rails: 1, failed: b, steps: (edit panel, edit held) => {
    expect blocked(panel) == [(d, :not_armed), (b, :continuity_failed), (e, :not_armed)]
    expect panel.check_script().map(entry => entry.show_time.ms()) == [1000, 1000, 5000]

    held.push(panel.arm(1, 1s))
    panel.record_test(e, :passed, 1s)
    expect blocked(panel) == [(d, :untested), (b, :continuity_failed)]

    panel.remove_key(2s)
    expect blocked(panel) == [a, d, b, c, e].map(cue => (cue, Refusal.key_off))
  })
}

test "an entry whose cue is fired by hand reads so, and the check leaves it out" {
  with_script((edit panel, edit _held) => {
    panel.press_dead_man(1s)
    panel.fire(c, 1s)
    expect state_of(panel, c) == :fired_by_hand and state_of(panel, e) == :waiting
    expect blocked(panel).is_empty()
  })
}

// The clock, holding and resuming

// Presses the dead-man at each multiple of 500 that's still to come, from 10,000 up to the given
// time.
fn press_until(edit panel: Panel, ms: Int) {
  var press = max((panel.last_press else 0s) + 500ms, 10s)
  while press <= ms * 1ms {
    panel.press_dead_man(press)
    press += 500ms
  }
}

fn press_and_advance(edit panel: Panel, ms: Int) -> List<CueId> {
  press_until(edit panel, ms)
  panel.advance_show(ms * 1ms)
}

// Starts the usual script at 10,000, where it fires A.
fn press_and_start(edit panel: Panel) {
  press_until(edit panel, 10_000)
  panel.start_show(10s)
  expect panel.advance_show(10s) == [a]
}

fn with_show<E: Shown>(steps: fn(edit Panel) fails E) {
  with_script((edit panel, edit _held) => {
    press_and_start(edit panel)
    steps(edit panel)
  })
}

fn state_and_clock(panel: Panel) -> (ShowState, Int) {
  (panel.show_state(), panel.show_clock().ms())
}

test "starting needs a script, the key and a recent press, but no armed rail" {
  var bare = Panel.new(1, [])
  expect bare.start_show(0s) fails :no_script

  with_script(armed_rails: 0, steps: (edit panel, edit _held) => {
    expect panel.start_show(9s) fails :no_recent_press
    panel.press_dead_man(10s)
    expect panel.start_show(12s) fails :no_recent_press
    expect panel.start_show(11s) fails :out_of_order
    panel.press_dead_man(12s)
    panel.remove_key(12s)
    expect panel.start_show(12s) fails :key_off
    panel.turn_key_on(12s)
    expect panel.resume_show(12s) fails :not_held
    expect state_and_clock(panel) == (:ready, 0)

    panel.start_show(13_999ms)
    expect state_and_clock(panel) == (:running, 0)
  })
}

test "a show that's running or held can't be started or replaced" {
  is_held = each(false, true)
  with_show((edit panel) => {
    if is_held { panel.hold_show(10_100ms) }
    expect panel.start_show(10_100ms) fails :already_started
    expect panel.load_script(each(usual_script, script([(c, 0)]), [])) fails :show_in_progress
    expect state_and_clock(panel) == (if is_held { :held(:operator) } else { :running }, 100)
    expect cues_of(panel) == [a, d, b, c, e]
  })
}

test "the show holds at the instant that the last press is 2000 ms old" {
  (second_press, expected) = each<(Duration, (ShowState, Int))>(
    (11_999ms, (:running, 1999)),
    (11_999_999us, (:running, 1999)),
    (12s, (:held(:dead_man), 2000)),
    (30s, (:held(:dead_man), 2000)),
    (Duration.from_ms(Int.max_value()), (:held(:dead_man), 2000)),
  )
  with_show((edit panel) => {
    panel.press_dead_man(second_press)
    expect state_and_clock(panel) == expected
  })
}

test "a refused report moves the show's clock too" {
  with_show((edit panel) => {
    expect panel.resume_show(10_700ms) fails :not_held
    expect state_and_clock(panel) == (:running, 700)
    expect panel.resume_show(13s) fails :no_recent_press
    expect state_and_clock(panel) == (:held(:dead_man), 2000)
  })
}

test "a held show reads as held by what came first" {
  with_show((edit panel) => {
    panel.hold_show(10_500ms)
    panel.remove_key(20s)
    expect state_and_clock(panel) == (:held(:operator), 500)
  })

  with_show((edit panel) => {
    panel.remove_key(12s)
    panel.hold_show(12s)
    expect state_and_clock(panel) == (:held(:dead_man), 2000)
  })
}

test "a key that's removed with an earlier time holds the show at the panel's latest" {
  with_show((edit panel) => {
    panel.press_dead_man(11s)
    panel.remove_key(10_200ms)
    panel.turn_key_on(11_500ms)
    expect panel.resume_show(11_400ms) fails :out_of_order
    expect state_and_clock(panel) == (:held(:key), 1000)
  })
}

// Advancing

test "a show fires each cue from its time until 250 ms after, and skips it after that" {
  with_show((edit panel) => {
    expect press_and_advance(edit panel, 10_999).is_empty()
    expect press_and_advance(edit panel, 11_000) == [d, b]
    expect press_and_advance(edit panel, 11_000).is_empty()
    expect press_and_advance(edit panel, 13_250) == [c]
    expect state_of(panel, c) == :fired_by_show(3250ms)
    expect press_and_advance(edit panel, 15_251).is_empty()
    expect state_of(panel, e) == :skipped(:late) and state_and_clock(panel) == (:over, 5251)
    expect panel.rail_state(0) == :fired and panel.rail_state(1) == :armed

    panel.fire(e, 15_300ms)
    expect state_of(panel, e) == :fired_by_hand and state_and_clock(panel) == (:over, 5251)
    expect panel.start_show(15_300ms) fails :show_over
  })
}

test "a press after a long gap fires nothing, and the show goes on from where it held" {
  with_show((edit panel) => {
    expect panel.advance_show(11s) == [d, b]
    panel.press_dead_man(30s)
    expect state_and_clock(panel) == (:held(:dead_man), 2000)
    expect press_and_advance(edit panel, 31_000).is_empty()
    panel.resume_show(31s)
    expect press_and_advance(edit panel, 31_999).is_empty()
    expect press_and_advance(edit panel, 32_000) == [c]
  })
}

test "an advance that finds the press too old leaves even late entries waiting" {
  with_show((edit panel) => {
    expect panel.advance_show(12s).is_empty()
    expect state_and_clock(panel) == (:held(:dead_man), 2000) and state_of(panel, d) == :waiting

    panel.press_dead_man(13s)
    panel.resume_show(13s)
    expect press_and_advance(edit panel, 13_000).is_empty()
    expect state_of(panel, d) == :skipped(:late) and state_of(panel, c) == :waiting
  })
}

test "a cue that fire would refuse is skipped with that reason, and never retried" {
  with_script(armed_rails: 1, failed: b, steps: (edit panel, edit held) => {
    press_and_start(edit panel)
    expect press_and_advance(edit panel, 11_000).is_empty()
    expect state_of(panel, d) == :skipped(:refused(:not_armed))
    expect state_of(panel, b) == :skipped(:refused(:continuity_failed))
    expect panel.show_state() == :running and blocked(panel) == [(e, :not_armed)]

    panel.fire_despite_failed_test(b, 11_100ms)
    expect state_of(panel, b) == :fired_by_hand

    held.push(panel.arm(1, 11_100ms))
    panel.record_test(d, :passed, 11_100ms)
    expect press_and_advance(edit panel, 11_100).is_empty()
    expect press_and_advance(edit panel, 13_000) == [c]
  })
}

test "a cue that's late and would be refused is skipped as late" {
  with_script(armed_rails: 1, steps: (edit panel, edit _held) => {
    press_and_start(edit panel)
    expect press_and_advance(edit panel, 11_251).is_empty()
    expect state_of(panel, d) == :skipped(:late)
  })
}

test "removing the key holds the show, and putting it back doesn't resume it" {
  with_script((edit panel, edit held) => {
    press_and_start(edit panel)
    press_until(edit panel, 10_500)
    panel.remove_key(10_500ms)
    expect state_and_clock(panel) == (:held(:key), 500)
    press_until(edit panel, 11_000)
    expect panel.resume_show(11s) fails :key_off

    press_until(edit panel, 20_000)
    panel.turn_key_on(20s)
    for rail in 0..2 {
      panel.disarm(held.remove(0), 20s)
      held.push(panel.arm(rail, 20s))
    }

    for cue in [b, c] { panel.record_test(cue, :passed, 20s) }
    expect state_and_clock(panel) == (:held(:key), 500)
    press_until(edit panel, 21_000)
    panel.resume_show(21s)
    expect press_and_advance(edit panel, 21_500) == [b]
    expect state_of(panel, d) == :skipped(:refused(:untested))
  })
}

test "the show passes over a cue that was fired by hand" {
  with_show((edit panel) => {
    press_until(edit panel, 10_500)
    panel.fire(c, 10_500ms)
    panel.press_dead_man(11s)
    expect panel.advance_show(10_900ms) fails :out_of_order
    expect state_of(panel, d) == :waiting and state_of(panel, b) == :waiting
    expect press_and_advance(edit panel, 11_200) == [d, b]
    expect press_and_advance(edit panel, 13_000).is_empty()
    expect state_of(panel, c) == :fired_by_hand
    expect press_and_advance(edit panel, 15_000) == [e]
    expect panel.show_state() == :over
  })
}

test "a show is over once its last waiting cue is fired by hand" {
  is_held = each(false, true)
  with_show((edit panel) => {
    if is_held { panel.hold_show(10_100ms) }
    for cue in [e, d, c] { panel.fire(cue, 10_100ms) }
    expect panel.show_state() != :over
    panel.record_test(b, :failed, 10_100ms)
    panel.fire_despite_failed_test(b, 10_100ms)
    expect press_and_advance(edit panel, 11_000).is_empty()
    expect state_and_clock(panel) == (:over, 100)
  })
}

test "a script whose cues are all fired by hand is over before it starts" {
  with_script((edit panel, edit _held) => {
    panel.press_dead_man(1s)
    for cue in [a, b, c, d, e] { panel.fire(cue, 1s) }
    expect state_and_clock(panel) == (:over, 0)
    expect panel.start_show(1s) fails :show_over
  })
}

test "an advance with no running show only moves the time" {
  var bare = Panel.new(1, [])
  expect bare.advance_show(2s).is_empty()
  expect bare.advance_show(1s) fails :out_of_order

  with_script((edit panel, edit _held) => {
    expect press_and_advance(edit panel, 10_100).is_empty()
    expect state_and_clock(panel) == (:ready, 0) and panel.latest_time == 10_100ms
  })
}

// Stopping

test "a show is held with an earlier time, resumed, stopped and replaced" {
  with_show((edit panel) => {
    press_until(edit panel, 11_000)
    panel.hold_show(10_200ms)
    expect state_and_clock(panel) == (:held(:operator), 1000)
    expect press_and_advance(edit panel, 12_000).is_empty()
    press_until(edit panel, 20_000)
    panel.resume_show(20s)
    expect press_and_advance(edit panel, 20_100) == [d, b]
    expect [d, b].all(cue => state_of(panel, cue) == :fired_by_show(1100ms))

    panel.stop_show(20_200ms)
    expect [c, e].all(cue => state_of(panel, cue) == :skipped(:stopped))
    expect state_and_clock(panel) == (:over, 1200)
    expect panel.rail_state(0) == :armed and panel.rail_state(1) == :armed
    expect panel.start_show(20_200ms) fails :show_over
    expect panel.resume_show(20_200ms) fails :not_held

    expect panel.load_script(script([(a, 0)])) fails :bad_entry(0, :already_fired)
    panel.load_script(script([(c, 0)]))
    expect state_and_clock(panel) == (:ready, 0) and cues_of(panel) == [c]
    expect state_of(panel, c) == :waiting
  })
}

test "stopping with an earlier time skips just the waiting entries, running or held" {
  is_held = each(false, true)
  with_show((edit panel) => {
    press_until(edit panel, 11_500)
    panel.fire(c, 11_500ms)
    if is_held { panel.hold_show(11_500ms) }
    panel.stop_show(10_200ms)
    expect state_and_clock(panel) == (:over, 1500) and panel.latest_time == 11_500ms

    panel.fire(b, 11_600ms)
    expect panel.show_entries().map(entry => entry.state) == [
      :fired_by_show(0s),
      :skipped(:stopped),
      :fired_by_hand,
      :fired_by_hand,
      :skipped(:stopped),
    ]
  })
}

test "with no show to act on, holding and stopping only move the time" {
  var bare = Panel.new(1, [])
  bare.hold_show(1s)
  expect bare.show_state() == :no_script and bare.latest_time == 1s
  bare.stop_show(2s)
  expect bare.show_state() == :no_script and bare.latest_time == 2s

  with_script((edit panel, edit _held) => {
    panel.hold_show(1s)
    panel.stop_show(2s)
    expect state_and_clock(panel) == (:ready, 0) and panel.latest_time == 2s
    press_and_start(edit panel)
  })
}

// Clearing the site

fn fired_despite_failure(panel: Panel) -> List<CueId> {
  panel.cues().filter(cue => panel.was_fired_despite_failed_test(cue))
}

test "only a cue whose test stood as failed when it was fired reads so, and it does for good" {
  with_script((edit panel, edit held) => {
    press_and_start(edit panel)
    for cue in [b, e] { panel.record_test(cue, :failed, 10_100ms) }
    for cue in [b, d] { panel.fire_despite_failed_test(cue, 10_100ms) }
    expect panel.fire(e, 10_100ms) fails :continuity_failed
    expect fired_despite_failure(panel) == [b]
    expect panel.cue_state(b) == :fired and state_of(panel, b) == :fired_by_hand

    panel.disarm(held.remove(1), 10_200ms)
    held.push(panel.arm(1, 10_200ms))
    panel.record_test(e, :passed, 10_200ms)
    panel.fire(e, 10_200ms)
    panel.remove_key(10_200ms)
    panel.turn_key_on(10_200ms)
    panel.disarm(held.remove(0), 10_200ms)
    held.push(panel.arm(0, 10_200ms))
    panel.stop_show(10_200ms)
    panel.load_script(script([(c, 0)]))
    expect fired_despite_failure(panel) == [b]
    expect not panel.was_fired_despite_failed_test(CueId { rail: 2, position: 0 })
  })
}

// Following the music

fn press_and_report(edit panel: Panel, position_ms: Int, at_ms: Int) {
  press_until(edit panel, at_ms)
  panel.report_music_position(position_ms * 1ms, at_ms * 1ms)
}

test "a position sets the clock forward, and cues fire by the corrected clock" {
  with_show((edit panel) => {
    press_and_report(edit panel, 900, 10_600)
    expect state_and_clock(panel) == (:running, 900)
    expect press_and_advance(edit panel, 10_699).is_empty()
    expect press_and_advance(edit panel, 10_700) == [d, b]
    expect [d, b].all(cue => state_of(panel, cue) == :fired_by_show(1000ms))
  })
}

test "a position sets the clock back, and cues that it goes back past don't fire again" {
  with_show((edit panel) => {
    expect press_and_advance(edit panel, 11_000) == [d, b]
    press_and_report(edit panel, 700, 11_200)
    expect state_and_clock(panel) == (:running, 700)
    expect [d, b].all(cue => state_of(panel, cue) == :fired_by_show(1000ms))
    expect press_and_advance(edit panel, 11_500).is_empty()
    expect press_and_advance(edit panel, 13_499).is_empty()
    expect press_and_advance(edit panel, 13_500) == [c]
  })
}

test "a position settles nothing, and the next advance fires what's now due" {
  with_show((edit panel) => {
    press_and_report(edit panel, 1250, 10_500)
    expect [d, b].all(cue => state_of(panel, cue) == :waiting)
    expect press_and_advance(edit panel, 10_500) == [d, b]
    expect [d, b].all(cue => state_of(panel, cue) == :fired_by_show(1250ms))
  })
}

test "cues that a position makes late are skipped, and stay so if the clock goes back" {
  with_show((edit panel) => {
    press_and_report(edit panel, 1251, 10_500)
    expect press_and_advance(edit panel, 10_500).is_empty()
    expect [d, b].all(cue => state_of(panel, cue) == :skipped(:late))

    press_and_report(edit panel, 900, 10_500)
    expect press_and_advance(edit panel, 10_600).is_empty()
    expect state_and_clock(panel) == (:running, 1000)
    expect [d, b].all(cue => state_of(panel, cue) == :skipped(:late))
  })
}

test "cues that were late but not yet skipped fire if a position puts them on time" {
  with_show((edit panel) => {
    press_and_report(edit panel, 1100, 11_400)
    expect press_and_advance(edit panel, 11_400) == [d, b]
    expect [d, b].all(cue => state_of(panel, cue) == :fired_by_show(1100ms))
  })
}

test "a position over 1000 ms from the clock is refused" {
  nearest = each(3400, 1400)
  with_show((edit panel) => {
    for ms in [3401, 1399, Int.max_value()] {
      expect press_and_report(edit panel, ms, 12_400) fails :position_too_far
      expect state_and_clock(panel) == (:running, 2400)
    }

    expect panel.report_music_position(3_400_001us, 12_400ms) fails :position_too_far
    press_and_report(edit panel, nearest, 12_400)
    expect state_and_clock(panel) == (:running, nearest)
  })
}

test "a position that's negative or out of order is refused" {
  with_show((edit panel) => {
    expect press_and_report(
      edit panel,
      each(-1, -5000, Int.min_value()),
      10_200,
    ) fails :negative_position
    expect state_and_clock(panel) == (:running, 200)

    press_until(edit panel, 11_000)
    expect press_and_report(edit panel, each(900, -1, 60_000), 10_900) fails :out_of_order
    expect state_and_clock(panel) == (:running, 1000)

    press_and_report(edit panel, 0, 11_000)
    expect state_and_clock(panel) == (:running, 0)
  })
}

test "with no script, before the start or after the end, a position only moves the time" {
  var bare = Panel.new(1, [])
  bare.report_music_position(-1s, 2s)
  expect state_and_clock(bare) == (:no_script, 0)
  expect bare.report_music_position(0s, 1s) fails :out_of_order

  with_script((edit panel, edit _held) => {
    press_and_report(edit panel, each(60_000, 500, -1), 9000)
    expect state_and_clock(panel) == (:ready, 0)
    expect panel.press_dead_man(8999ms) fails :out_of_order

    press_and_start(edit panel)
    panel.stop_show(10_300ms)
    press_and_report(edit panel, each(800, 60_000, -1), 10_400)
    expect state_and_clock(panel) == (:over, 300) and panel.latest_time == 10_400ms
  })
}

test "a position doesn't count as a press" {
  with_show((edit panel) => {
    panel.report_music_position(1400ms, 11_900ms)
    expect panel.fire(c, 12s) fails :no_recent_press
    expect state_and_clock(panel) == (:held(:dead_man), 1500)
  })
}

test "a held show's clock stays still whatever the position, and follows again once it's resumed" {
  with_show((edit panel) => {
    panel.hold_show(10_500ms)
    press_and_report(edit panel, each(0, 500, 1500), 10_600)
    expect state_and_clock(panel) == (:held(:operator), 500) and panel.latest_time == 10_600ms
    expect press_and_report(edit panel, 1501, 11_500) fails :position_too_far
    expect press_and_report(edit panel, -1, 11_500) fails :negative_position

    press_until(edit panel, 20_000)
    panel.resume_show(20s)
    expect state_and_clock(panel) == (:running, 500)
    press_and_report(edit panel, 1000, 20_000)
    expect press_and_advance(edit panel, 20_000) == [d, b]
  })
}

test "a position that comes as the press gets too old finds the show held" {
  with_show((edit panel) => {
    panel.report_music_position(1900ms, each(12s, 30s))
    expect state_and_clock(panel) == (:held(:dead_man), 2000)
  })
}

test "positions that race ahead don't fire the whole show at once" {
  with_show((edit panel) => {
    var fired = List<CueId>()
    for ms in [1000, 2000, 3000, 4000, 5000] {
      press_and_report(edit panel, ms, 10_000) catch _ {}
      fired.extend(press_and_advance(edit panel, 10_000))
    }

    expect fired == [d, b]
  })
}

test "a player that's stuck for a minute doesn't stall the show" {
  with_show((edit panel) => {
    var fired = List<(CueId, Int)>()
    for ms in 10_900..70_900 by 200 {
      press_and_report(edit panel, 900, ms) catch _ {}
      for cue in press_and_advance(edit panel, ms) { fired.push((cue, ms)) }
    }

    expect fired == [(d, 12_100), (b, 12_100), (c, 14_100), (e, 16_100)]
  })
}

test "a position that takes the total past 1000 ms is refused, and the show runs on" {
  with_show((edit panel) => {
    press_and_report(edit panel, 1000, 10_000)
    expect press_and_advance(edit panel, 10_000) == [d, b]
    expect press_and_report(edit panel, 2000, 10_000) fails :too_much_correction
    expect panel.report_music_position(1_000_001us, 10s) fails :too_much_correction
    for ms in [3000, 4000, 5000] {
      expect press_and_report(edit panel, ms, 10_000) fails :position_too_far
    }

    expect state_and_clock(panel) == (:running, 1000)
    expect press_and_advance(edit panel, 11_999).is_empty()
    expect press_and_advance(edit panel, 12_000) == [c]
  })
}

test "corrections forward and back cancel out, and a refused one isn't counted" {
  with_show((edit panel) => {
    press_and_report(edit panel, 1200, 10_600)
    expect press_and_report(edit panel, 2001, 11_000) fails :too_much_correction
    expect state_and_clock(panel) == (:running, 1600)
    press_and_report(edit panel, 2000, 11_000)
    expect press_and_report(edit panel, 999, 11_000) fails :position_too_far
    press_and_report(edit panel, 1000, 11_000)
    press_and_report(edit panel, 0, 11_000)
    expect press_and_report(edit panel, -1, 11_000) fails :negative_position
    expect state_and_clock(panel) == (:running, 0)
  })
}

test "a stuck player is followed until it has cost the show 1000 ms" {
  with_show((edit panel) => {
    for ms in 10_900..=11_900 by 200 { press_and_report(edit panel, 900, ms) }
    expect press_and_advance(edit panel, 11_999).is_empty()
    expect press_and_advance(edit panel, 12_000) == [d, b]
    expect press_and_report(edit panel, 900, 12_100) fails :too_much_correction
    expect state_and_clock(panel) == (:running, 1100) and panel.latest_time == 12_100ms
  })
}

test "the total starts again at a resume but not a refused one, and a held show ignores it" {
  with_show((edit panel) => {
    press_and_report(edit panel, 900, 10_200)
    expect panel.resume_show(10_200ms) fails :not_held
    expect press_and_report(edit panel, 1201, 10_200) fails :too_much_correction

    panel.hold_show(10_250ms)
    press_and_report(edit panel, 1900, 10_500)
    expect state_and_clock(panel) == (:held(:operator), 950)

    press_until(edit panel, 11_000)
    panel.resume_show(11s)
    press_and_report(edit panel, 1950, 11_000)
    expect press_and_report(edit panel, 1951, 11_000) fails :too_much_correction
  })
}

test "the total is kept through a refused start, and starts again with the next show" {
  with_show((edit panel) => {
    press_and_report(edit panel, 1000, 10_000)
    expect panel.start_show(10s) fails :already_started
    expect press_and_report(edit panel, 1001, 10_000) fails :too_much_correction

    panel.stop_show(10s)
    panel.load_script(script([(c, 3000)]))
    panel.start_show(10s)
    press_and_report(edit panel, 1000, 10_000)
    expect state_and_clock(panel) == (:running, 1000)
  })
}

type PauseMs = Int where 0 <= it <= 600
type DriftMs = Int where -1200 <= it <= 1200

test "whatever the player reads, each cue is settled within a second of its time" (
  readings: List<(PauseMs, DriftMs)>,
) {
  with_show((edit panel) => {
    var run_ms = 0
    for (pause_ms, drift_ms) in readings {
      run_ms += pause_ms
      position_ms = panel.show_clock().ms() + pause_ms + drift_ms
      press_and_report(edit panel, position_ms, 10_000 + run_ms) catch _ {}
      _ = press_and_advance(edit panel, 10_000 + run_ms)
      for entry in panel.show_entries() {
        due_in_ms = entry.show_time.ms() - run_ms
        expect if entry.state == :waiting { due_in_ms > -1000 } else { due_in_ms <= 1000 }
      }
    }
  })
}

// At full size

test "10,000 cues over twenty minutes each fire at exactly their show time" {
  class = IgniterClass.new(Microamps(200_000))
  var panel = Panel.new(1, List.filled(250, List.filled(40, class)))
  cues = panel.cues()
  panel.load_script(script(List.filled_by(cues.size, index => (cues[index], index * 120))))
  panel.turn_key_on(0s)

  var held = List<ArmedRail>()
  {
    for rail in 0..250 { held.push(panel.arm(rail, 0s)) }
    for cue in cues { panel.record_test(cue, :passed, 0s) }
    press_until(edit panel, 10_000)
    panel.start_show(10s)
    for ms in 0..1_200_000 by 10 {
      fired = press_and_advance(edit panel, 10_000 + ms)
      expect fired == if ms % 120 == 0 { [cues[ms / 120]] } else { [] }
    }
  } catch reason {
    panic("refused: {reason}")
  }

  for armed in take held { panel.disarm(take armed, 1h) }
  expect panel.show_state() == :over
  expect panel.show_entries().count(entry => entry.state == :fired_by_show(entry.show_time))
    == 10_000
}
