// The interlock rules of a fireworks firing panel: key, arm, continuity test, fire.
//
// The package reads no clock and drives no hardware. Each time is a Duration since a start that the
// caller chooses, such as power-on. Each report moves the panel's time forward, even if it's
// refused, and a running show's clock with it. A refusal changes nothing else.
//
// This file has the Panel, and the claims that hold across all of its calls. Each part has one
// subject's calls and their claims, and ends with the spec functions that define its terms. Those
// are never compiled, and are kept apart from the code so that one slip can't change both.

pub module

must not panic

import ./igniter
import ./refusal

part panel/rails, panel/time, panel/arming, panel/continuity, panel/firing
part show/show, show/loading, show/running, show/advancing, show/music, show/entries

pub type Microamps = igniter.Microamps
pub type IgniterClass = igniter.IgniterClass
pub type NoSafeTestCurrent = igniter.NoSafeTestCurrent
pub type Refusal = refusal.Refusal
pub type ScriptRefusal = refusal.ScriptRefusal
pub type EntryProblem = refusal.EntryProblem
pub type HoldCause = refusal.HoldCause
pub type SkipReason = refusal.SkipReason

// It's unique because a copy would stay armed after the key was removed from the original.
pub unique type Panel {
  pub readonly id: Int,
  pub readonly is_key_on: Bool = false,
  pub readonly last_press: Duration? = none,
  pub readonly latest_time: Duration? = none,
  rails: List<Rail>,
  show: Show = Show {},
}
  // --- The four main rules ---
  // 1. A cue's test current is below the no-fire current of its igniter class. `test_current` and
  // `testable_cues` claim that, in panel/continuity.stet, and a cue keeps the class that it was
  // given.
  claim every pub method {
    every cue: CueId { @igniter_class(cue) == (old self).igniter_class(cue) }
  }

  // 2. A cue fires only while the key is on, its rail is armed and the last dead-man press is under
  // 2000 ms old.
  claim every pub method {
    every cue: CueId {
      if @has_fired(cue) and not (old self).has_fired(cue) {
        @latest_time is some(now) and (old self).interlocks_are_closed(cue.rail, now)
      }
    }
  }

  // 3. Removing the key disarms every rail at once, since no rail is ever armed without it.
  claim @is_key_on or every rail in @rails { rail.state != :armed }

  // 4. Only the marked function fires a cue that hasn't passed its test.
  claim every pub method except [fire_despite_failed_test] {
    every cue: CueId {
      if @has_fired(cue) { (old self).cue_state(cue) is some(:passed | :fired) }
    }
  }

  // --- Time and the dead-man switch: panel/time.stet ---

  // Time never goes back.
  claim every pub method {
    if old @latest_time is some(before) { @has_reached(before) }
  }

  // No other report counts as a press.
  claim every pub method except [press_dead_man] { @last_press == old @last_press }

  // No press is in the future, where it would stay fresh for too long.
  claim if @last_press is some(press) { @has_reached(press) }

  // --- The key and arming: panel/arming.stet ---

  // The key changes only by its own reports.
  claim every pub method except [turn_key_on, remove_key] { @is_key_on == old @is_key_on }

  // Only `arm` arms a rail. It stays armed until it's disarmed, the key is removed or it's fired.
  claim every pub method except [arm] {
    every rail: Int {
      if @rail_state(rail) == :armed { (old self).rail_state(rail) == :armed }
    }
  }

  claim every pub method except [
    arm,
    disarm,
    remove_key,
    fire,
    fire_despite_failed_test,
    advance_show,
  ] {
    every rail: Int { @rail_state(rail) == (old self).rail_state(rail) }
  }

  // Only `arm` turns a switch on, as it gives out an ArmedRail, and only `disarm` turns one off, as
  // it takes one back. So there's an ArmedRail for each switch that's on.
  claim every pub method except [arm, disarm] {
    every rail: Int { @is_switch_on(rail) == (old self).is_switch_on(rail) }
  }

  // An ArmedRail names its panel by id, so that never changes.
  claim every pub method { @id == old @id }

  // --- Continuity tests: panel/continuity.stet ---

  // A cue gets a test result only by being tested.
  claim every pub method except [record_test] {
    every cue: CueId {
      if @cue_state(cue) is some(:passed | :failed) { @cue_state(cue) == (old self).cue_state(cue) }
    }
  }

  // Only arming, testing and firing change or clear a test result.
  claim every pub method except [arm, record_test, fire, fire_despite_failed_test, advance_show] {
    every cue: CueId { @cue_state(cue) == (old self).cue_state(cue) }
  }

  // A failed test stands until the rail is armed again.
  claim every pub method except [arm, fire_despite_failed_test] {
    every cue: CueId {
      if (old self).cue_state(cue) == :failed { @cue_state(cue) == :failed }
    }
  }

  // --- Firing: panel/firing.stet ---

  // Only these calls fire a cue, and no other forgets that one was fired.
  claim every pub method except [fire, fire_despite_failed_test, advance_show] {
    every cue: CueId { @has_fired(cue) == (old self).has_fired(cue) }
  }

  // A cue reads as fired despite a failed test from the report that takes it from failed to fired,
  // and never stops.
  claim every pub method {
    every cue: CueId {
      @was_fired_despite_failed_test(cue)
        == ((old self).was_fired_despite_failed_test(cue)
          or ((old self).cue_state(cue) == :failed and @has_fired(cue)))
    }
  }

  // --- A show's script and its entries: show/loading.stet and show/show.stet ---

  // The script names only this panel's cues, and changes only by loading.
  claim every entry in @show.entries { @has_cue(entry.cue) }
  claim every pub method except [load_script] { is_same_script(@show.entries, old @show.entries) }

  // The show's place in its script is the first entry that's waiting, and it's over if there's
  // none.
  claim @show.is_in_step()
  claim @is_at_first_waiting_entry()

  // Only advancing and stopping settle an entry.
  claim every pub method except [load_script, advance_show, stop_show] {
    @show.entries == old @show.entries
  }

  // An entry reads as fired by the show only if its cue fired, and did so on time.
  claim every entry in @show.entries {
    if entry.state is :fired_by_show(clock) {
      @has_fired(entry.cue) and 0ms <= clock - entry.show_time <= 250ms
    }
  }

  // --- Running and holding a show: show/running.stet ---

  // A show runs only with the key on and a recent press, and only the operator sets it running.
  claim if @show_state() == :running {
    @is_key_on and @latest_time is some(now) and @is_pressed(now)
  }
  claim every pub method except [start_show, resume_show] {
    if @show_state() == :running { (old self).show_state() == :running }
  }

  // Apart from the calls that act on it, a show changes only when the press gets too old, or when
  // its last waiting cue fires.
  claim every pub method except [
    load_script,
    start_show,
    advance_show,
    hold_show,
    resume_show,
    stop_show,
    remove_key,
  ] {
    if @latest_time is some(now) {
      @show_state() == (old self).show_state_at(now)
        or (@show_state() == :over and @rails != old @rails)
    }
  }

  // A held show stays just as it is, unless it's resumed or stopped, or a cue is fired by hand.
  claim every pub method except [resume_show, stop_show, fire, fire_despite_failed_test] {
    if (old self).show_state() is :held(_) { @show == old @show }
  }

  // --- The show's clock and the music: show/running.stet and show/music.stet ---

  // The clock starts at zero, and follows the panel's time only while the show runs. Only the
  // music's position corrects it.
  claim if @show_state() == :ready { @show_clock() == 0s }
  claim every pub method except [load_script, report_music_position] {
    if @latest_time is some(now) { @show_clock() == (old self).show_clock_at(now) }
  }

  // No report corrects the clock by more than 1000 ms, and it's never negative.
  claim @show_clock() >= 0s
  claim every pub method except [load_script] {
    if @latest_time is some(now) {
      is_within_a_second(@show_clock(), (old self).show_clock_at(now))
    }
  }

  // The corrections since the last start or resume are all counted, and never add up to more than
  // 1000 ms either way.
  claim is_within_a_second(@total_correction(), 0s)
  claim every pub method except [load_script, start_show, resume_show] {
    if @latest_time is some(now) {
      @total_correction()
        == (old self).total_correction() + (@show_clock() - (old self).show_clock_at(now))
    }
  }

// Makes a panel with its key out. Each rail lists the igniter classes of its cues. Give each panel
// of a program its own id, so that one can't be handed another's ArmedRail.
pub fn Panel.new(id: Int, rails: [List<IgniterClass>]) -> Panel {
  claim result.id == id and not result.is_key_on
  claim result.last_press is none and result.latest_time is none
  claim result.show_state() == :no_script and result.show_clock() == 0s
  claim every rail: Int { not result.is_switch_on(rail) }
  claim every rail: Int {
    result.rail_state(rail) == if 0 <= rail < rails.size { some(RailState.disarmed) } else { none }
  }

  claim every cue: CueId {
    if result.has_cue(cue) { result.cue_state(cue) == :untested }
  }

  claim every cue: CueId { not result.was_fired_despite_failed_test(cue) }
  claim every cue: CueId {
    result.igniter_class(cue) == rails.get(cue.rail)?.get(cue.position)
  }

  Panel { id, rails: rails.map(classes => Rail { cues: classes.map(igniter => Cue { igniter }) }) }
}
