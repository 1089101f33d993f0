// Rules about whole sequences of reports. This file is only here for its proofs, and the package's
// users can't call it.
import ./firing_panel { ArmedRail, Continuity, CueId, Panel, ScriptEntry }

// `disarm` holds the position of an ArmedRail among those that the caller has.
pub type Report =
  | key_on
  | key_out
  | arm(Int)
  | disarm(Size)
  | test_result(CueId, Continuity)
  | press
  | fire(CueId)
  | fire_anyway(CueId)
  | load(List<ScriptEntry>)
  | start
  | advance
  | music(Duration)
  | hold
  | resume
  | stop

// Makes a report, and carries on if it's refused.
fn send(edit panel: Panel, edit held: List<ArmedRail>, report: Report, at: Duration) {
  {
    match report {
      :key_on => panel.turn_key_on(at)
      :key_out => panel.remove_key(at)
      :arm(rail) => held.push(panel.arm(rail, at))
      :disarm(index) => panel.disarm(held.remove(index), at)
      :test_result(cue, outcome) => panel.record_test(cue, outcome, at)
      :press => panel.press_dead_man(at)
      :fire(cue) => panel.fire(cue, at)
      :fire_anyway(cue) => panel.fire_despite_failed_test(cue, at)
      :load(script) => panel.load_script(script)
      :start => panel.start_show(at)
      :advance => { _ = panel.advance_show(at) }
      :music(position) => panel.report_music_position(position, at)
      :hold => panel.hold_show(at)
      :resume => panel.resume_show(at)
      :stop => panel.stop_show(at)
    }
  } catch _ {}
}

// Once any report is dated 2000 ms after the last press, nothing fires until the next press,
// whatever times the later reports give.
pub fn stale_press_fires_nothing(
  edit panel: Panel,
  edit held: List<ArmedRail>,
  first: Report,
  first_at: Duration,
  later: [(Report, Duration)],
) {
  require panel.last_press is some(press) and first_at - press >= 2000ms
  require first is not :load(_)  // Loading has no time.
  require first != :press and later.all(((report, _)) => report != :press)
  claim every cue: CueId { panel.has_fired(cue) == (old panel).has_fired(cue) }

  send(edit panel, edit held, first, first_at)
  for (report, at) in later {
    invariant panel.last_press == old panel.last_press and panel.has_reached(first_at)
    invariant every cue: CueId { panel.has_fired(cue) == (old panel).has_fired(cue) }

    send(edit panel, edit held, report, at)
  }
}

// A Duration stops soon after this, and so would a show's clock.
const longest_show = 24h * 365 * 36_000

// From a start or a resume, and for as long as the show runs, its clock stays within 1000 ms of
// where the passing of time alone would have put it, whatever is reported.
pub fn nothing_rushes_or_stalls_a_show(
  edit panel: Panel,
  edit held: List<ArmedRail>,
  first: Report,
  first_at: Duration,
  later: [(Report, Duration)],
) {
  require panel.show_state() != :running and first is :start | :resume
  claim keeps_time(panel, (old panel).show_clock(), first_at)

  send(edit panel, edit held, first, first_at)
  for (report, at) in later {
    invariant if panel.show_state() == :running {
      panel.latest_time is some(now)
        and now >= first_at
        and ((old panel).show_clock() + (now - first_at) > longest_show
          or panel.show_clock() - panel.total_correction()
            == (old panel).show_clock() + (now - first_at))
    }

    if panel.show_state() != :running { return }
    send(edit panel, edit held, report, at)
  }
}

spec fn keeps_time(panel: Panel, first_clock: Duration, first_at: Duration) -> Bool {
  if panel.show_state() == :running and panel.latest_time is some(now) {
    true_clock = first_clock + (now - first_at)
    true_clock > longest_show or -1000ms <= panel.show_clock() - true_clock <= 1000ms
  } else {
    true
  }
}

// Whatever is reported in between, a panel takes back each ArmedRail that it gave out.
pub fn own_armed_rails_are_taken_back(
  edit panel: Panel,
  edit held: List<ArmedRail>,
  reports: [(Report, Duration)],
) {
  proved require held.is_empty()
  proved require every rail: Int { not panel.is_switch_on(rail) }
  claim never panics
  claim every armed in held { panel.can_take_back(armed) }

  for (report, at) in reports {
    invariant every armed in held { panel.can_take_back(armed) }
    invariant every rail: Int {
      held.count(armed => armed.rail == rail) == switches_on(panel, rail)
    }

    if report is :disarm(index) and index >= held.size { continue }
    send(edit panel, edit held, report, at)
  }
}

pub type Side = left | right

// Two panels share one pile of ArmedRails, and each is handed any that it will take. Whatever their
// ids, the pile has one for each switch that's on, so once it's empty no rail is armed.
pub fn no_rail_is_forgotten(
  edit left: Panel,
  edit right: Panel,
  edit held: List<ArmedRail>,
  reports: [(Side, Report, Duration)],
) {
  proved require held.is_empty()
  proved require every rail: Int { not left.is_switch_on(rail) and not right.is_switch_on(rail) }
  claim if held.is_empty() {
    every rail: Int {
      left.rail_state(rail) != :armed and right.rail_state(rail) != :armed
    }
  }

  for (side, report, at) in reports {
    invariant every rail: Int {
      held.count(armed => armed.rail == rail) == switches_on(left, rail) + switches_on(right, rail)
    }

    match side {
      :left => send(edit left, edit held, report, at)
      :right => send(edit right, edit held, report, at)
    }
  }
}

spec fn switches_on(panel: Panel, rail: Int) -> Int {
  if panel.is_switch_on(rail) { 1 } else { 0 }
}
