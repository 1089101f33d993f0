// The interlock rules of a fireworks firing panel: key, arm, continuity test, fire.
//
// The package reads no clock and drives no hardware. Each time is a Duration since a start that the
// caller chooses, such as power-on. Each report moves the panel's time forward, even if it's
// refused, and a running show's clock with it. A refusal changes nothing else.

pub module

must not panic

import ./igniter
import ./refusal

part show/show, show/loading, show/running, show/advancing, show/music, show/entries

pub type Microamps = igniter.Microamps
pub type IgniterClass = igniter.IgniterClass
pub type NoSafeTestCurrent = igniter.NoSafeTestCurrent
pub type Refusal = refusal.Refusal
pub type ScriptRefusal = refusal.ScriptRefusal
pub type EntryProblem = refusal.EntryProblem
pub type HoldCause = refusal.HoldCause
pub type SkipReason = refusal.SkipReason

// A dead-man press allows firing until it's this old.
pub const dead_man_window = 2000ms

// A rail is fired once its last cue is.
pub type RailState = disarmed | armed | fired
pub type CueState = untested | passed | failed | fired
pub type Continuity = passed | failed

// A rail's position on the panel, and a cue's position on that rail. Both count from 0.
pub data CueId { rail: Int, position: Int }

// A cue that may be tested, and the current to test it with.
pub data CueTest { cue: CueId, current: Microamps }

type Cue {
  igniter: IgniterClass,
  state: CueState = :untested,
  was_fired_despite_failed_test: Bool = false,
}

// The switch is on while the caller holds the rail's ArmedRail, which can outlast the arming.
type Rail { cues: List<Cue>, state: RailState = :disarmed, is_switch_on: Bool = false }
  where state != :armed or is_switch_on

// It's unique because a copy would stay armed after the key was removed from the original.
pub unique type Panel {
  pub readonly id: Int,
  pub readonly is_key_on: Bool = false,
  pub readonly last_press: Duration? = none,
  pub readonly latest_time: Duration? = none,
  rails: List<Rail>,
  show: Show = Show {},
}
  // No rail is armed without the key.
  claim @is_key_on or every rail in @rails { rail.state != :armed }

  // The key, the dead-man switch and the arming each change only by their own reports.
  claim every pub method except [turn_key_on, remove_key] { @is_key_on == old @is_key_on }
  claim every pub method except [press_dead_man] { @last_press == old @last_press }
  claim every pub method except [arm] {
    every rail: Int {
      if @rail_state(rail) == :armed { (old self).rail_state(rail) == :armed }
    }
  }

  // Nothing else disarms a rail, or clears a test result.
  claim every pub method except [
    arm,
    disarm,
    remove_key,
    fire,
    fire_despite_failed_test,
    advance_show,
  ] {
    every rail: Int { @rail_state(rail) == (old self).rail_state(rail) }
  }

  claim every pub method except [arm, record_test, fire, fire_despite_failed_test, advance_show] {
    every cue: CueId { @cue_state(cue) == (old self).cue_state(cue) }
  }

  // Only `arm` turns a switch on, as it gives out an ArmedRail, and only `disarm` turns one off, as
  // it takes one back. So there's an ArmedRail for each switch that's on.
  claim every pub method except [arm, disarm] {
    every rail: Int { @is_switch_on(rail) == (old self).is_switch_on(rail) }
  }

  claim every pub method { @id == old @id }

  // Time never goes back.
  claim every pub method {
    if old @latest_time is some(before) { @has_reached(before) }
  }

  // No press is in the future, where it would stay fresh for too long.
  claim if @last_press is some(press) { @has_reached(press) }

  // A rail is fired exactly when it has cues and they've all been fired.
  claim every rail in @rails {
    (rail.state == :fired)
      == (rail.cues.size > 0 and every cue in rail.cues { cue.state == :fired })
  }

  // A cue gets a test result only by being tested.
  claim every pub method except [record_test] {
    every cue: CueId {
      if @cue_state(cue) is some(:passed | :failed) { @cue_state(cue) == (old self).cue_state(cue) }
    }
  }

  // Nothing else fires a cue, or forgets that one was fired.
  claim every pub method except [fire, fire_despite_failed_test, advance_show] {
    every cue: CueId { @has_fired(cue) == (old self).has_fired(cue) }
  }

  // Only the marked function fires a cue that hasn't passed its test.
  claim every pub method except [fire_despite_failed_test] {
    every cue: CueId {
      if @has_fired(cue) { (old self).cue_state(cue) is some(:passed | :fired) }
    }
  }

  // A cue reads as fired despite a failed test from the report that takes it from failed to fired,
  // and never stops.
  claim every pub method {
    every cue: CueId {
      @was_fired_despite_failed_test(cue)
        == ((old self).was_fired_despite_failed_test(cue)
          or ((old self).cue_state(cue) == :failed and @has_fired(cue)))
    }
  }

  // A failed test stands until the rail is armed again.
  claim every pub method except [arm, fire_despite_failed_test] {
    every cue: CueId {
      if (old self).cue_state(cue) == :failed { @cue_state(cue) == :failed }
    }
  }

  // A cue keeps the igniter class that it was given.
  claim every pub method {
    every cue: CueId { @igniter_class(cue) == (old self).igniter_class(cue) }
  }

  // The show's place in its script is the first entry that's waiting, and it's over if there's
  // none.
  claim @show.is_in_step()
  claim @is_at_first_waiting_entry()

  // The script is in order of show time, with no cue twice, and changes only by loading.
  claim is_sound_script(@show.entries)
  claim every entry in @show.entries { @has_cue(entry.cue) }
  claim every pub method except [load_script] { is_same_script(@show.entries, old @show.entries) }

  // An entry reads as fired by the show only if its cue fired, and did so on time.
  claim every entry in @show.entries {
    if entry.state is :fired_by_show(clock) {
      @has_fired(entry.cue) and 0ms <= clock - entry.show_time <= 250ms
    }
  }

  // Only advancing and stopping settle an entry.
  claim every pub method except [load_script, advance_show, stop_show] {
    @show.entries == old @show.entries
  }

  // A show runs only with the key on and a recent press, and only the operator sets it running.
  claim if @show_state() == :running {
    @is_key_on and @latest_time is some(now) and @is_pressed(now)
  }
  claim every pub method except [start_show, resume_show] {
    if @show_state() == :running { (old self).show_state() == :running }
  }

  // Its clock starts at zero, and follows the panel's time only while it runs. Only the music's
  // position corrects it.
  claim if @show_state() == :ready { @show_clock() == 0s }
  claim every pub method except [load_script, report_music_position] {
    if @latest_time is some(now) { @show_clock() == (old self).show_clock_at(now) }
  }

  // No report corrects the clock by more than 1000 ms, and it's never negative.
  claim @show_clock() >= 0s
  claim every pub method except [load_script] {
    if @latest_time is some(now) {
      is_within_a_second(@show_clock(), (old self).show_clock_at(now))
    }
  }

  // The corrections since the last start or resume are all counted, and never add up to more than
  // 1000 ms either way.
  claim is_within_a_second(@total_correction(), 0s)
  claim every pub method except [load_script, start_show, resume_show] {
    if @latest_time is some(now) {
      @total_correction()
        == (old self).total_correction() + (@show_clock() - (old self).show_clock_at(now))
    }
  }

  // Apart from the calls that act on it, a show changes only when the press gets too old, or when
  // its last waiting cue fires.
  claim every pub method except [
    load_script,
    start_show,
    advance_show,
    hold_show,
    resume_show,
    stop_show,
    remove_key,
  ] {
    if @latest_time is some(now) {
      @show_state() == (old self).show_state_at(now)
        or (@show_state() == :over and @rails != old @rails)
    }
  }

  // A held show stays just as it is, unless it's resumed or stopped, or a cue is fired by hand.
  claim every pub method except [resume_show, stop_show, fire, fire_despite_failed_test] {
    if (old self).show_state() is :held(_) { @show == old @show }
  }

// Stands for an arm switch that's on. It can't be copied or dropped, so code that arms a rail only
// compiles if every path hands this back to `disarm`.
pub unique type ArmedRail { pub readonly panel_id: Int, pub readonly rail: Size } must finish

// Makes a panel with its key out. Each rail lists the igniter classes of its cues. Give each panel
// of a program its own id, so that one can't be handed another's ArmedRail.
pub fn Panel.new(id: Int, rails: [List<IgniterClass>]) -> Panel {
  claim result.id == id and not result.is_key_on
  claim result.last_press is none and result.latest_time is none
  claim result.show_state() == :no_script and result.show_clock() == 0s
  claim every rail: Int { not result.is_switch_on(rail) }
  claim every rail: Int {
    result.rail_state(rail) == if 0 <= rail < rails.size { some(RailState.disarmed) } else { none }
  }

  claim every cue: CueId {
    if result.has_cue(cue) { result.cue_state(cue) == :untested }
  }

  claim every cue: CueId { not result.was_fired_despite_failed_test(cue) }
  claim every cue: CueId {
    result.igniter_class(cue) == rails.get(cue.rail)?.get(cue.position)
  }

  Panel { id, rails: rails.map(classes => Rail { cues: classes.map(igniter => Cue { igniter }) }) }
}

pub fn Panel.rail_state(self, rail: Int) -> RailState? { @rails.get(rail)?.state }

pub fn Panel.cue_state(self, cue: CueId) -> CueState? { @find_cue(cue)?.state }

pub fn Panel.igniter_class(self, cue: CueId) -> IgniterClass? { @find_cue(cue)?.igniter }

// Whether a cue has fired, and its test stood as failed when it did. Such a cue is the likeliest to
// be still live, so nothing clears this.
pub fn Panel.was_fired_despite_failed_test(self, cue: CueId) -> Bool {
  @find_cue(cue) is some(found) and found.was_fired_despite_failed_test
}

// Lists every cue, rail by rail.
pub fn Panel.cues(self) -> List<CueId> {
  claim every cue: CueId { result.has(cue) == @has_cue(cue) }
  claim is_sorted_rail_by_rail(result)

  var cues = List<CueId>()
  for rail in 0..@rails.size {
    for position in 0..@rails[rail].cues.size {
      invariant every cue: CueId {
        cues.has(cue)
          == if cue.rail == rail {
            0 <= cue.position < position
          } else {
            cue.rail < rail and @has_cue(cue)
          }
      }

      cues.push(CueId { rail, position })
    }
  }

  cues
}

fn Panel.find_cue(self, cue: CueId) -> Cue? { cue_on(@rails, cue) }

fn cue_on(rails: [Rail], cue: CueId) -> Cue? { (try rails.get(cue.rail)).cues.get(cue.position) }

// Time

fn Panel.is_out_of_order(self, at: Duration) -> Bool {
  @latest_time is some(latest) and at < latest
}

fn Panel.advance_time(edit self, at: Duration) {
  if @is_out_of_order(at) { return }
  if @latest_time is some(latest) and @last_press is some(press) {
    @show.run_clock(press, latest, at)
  }

  @latest_time = at
}

// The key

pub fn Panel.turn_key_on(edit self, at: Duration) fails Refusal {
  claim if (old self).is_backdated(at) { fails :out_of_order } else { succeeds }
  claim @is_key_on == (succeeds or old @is_key_on)
  claim @latest_time == (old self).time_after(at)
  claim @rails == old @rails

  @advance_time(at)
  if @is_out_of_order(at) { fail :out_of_order }
  @is_key_on = true
}

// Reports that the key was turned off or pulled out. That's never refused, whatever the time.
pub fn Panel.remove_key(edit self, at: Duration) {
  claim not @is_key_on
  claim every rail: Int { @rail_state(rail) != :armed }
  claim every rail: Int {
    if (old self).rail_state(rail) == :armed {
      @rail_state(rail) == :disarmed
    } else {
      @rail_state(rail) == (old self).rail_state(rail)
    }
  }

  claim @show_state() == (old self).show_state_if_held(:key, at)
  claim @latest_time == (old self).time_after(at)

  @advance_time(at)
  @show.hold(:key)
  for edit rail in @rails { rail.disarm() }
  @is_key_on = false
}

// Arming

// Reports that a rail's arm switch was turned on. Its cues have to be tested anew, since they may
// have been rewired while it was disarmed.
pub fn Panel.arm(edit self, rail: Int, at: Duration) -> ArmedRail fails Refusal {
  claim succeeds == (old self).may_arm(rail, at)
  claim if fails reason { (old self).is_true_of_rail(reason, rail, at) }
  claim if succeeds { @rail_state(rail) == :armed }
  claim if succeeds { result.rail == rail and @can_take_back(result) }
  claim every other: Int {
    @is_switch_on(other) == ((succeeds and other == rail) or (old self).is_switch_on(other))
  }

  claim every other: Int {
    other == rail or @rail_state(other) == (old self).rail_state(other)
  }

  claim every cue: CueId {
    if succeeds and cue.rail == rail and @has_cue(cue) {
      @cue_state(cue) is some(:untested | :fired)
    } else {
      @cue_state(cue) == (old self).cue_state(cue)
    }
  }

  claim if fails { @rails == old @rails }
  claim @latest_time == (old self).time_after(at)

  @advance_time(at)
  if @arm_refusal(rail, at) is some(reason) { fail reason }
  @rails[rail].arm()
  ArmedRail { panel_id: @id, rail }
}

fn Panel.arm_refusal(self, position: Int, at: Duration) -> Refusal? {
  rail = @rails.get(position) else return :no_such_rail
  if @is_out_of_order(at) { return :out_of_order }
  if not @is_key_on { return :key_off }
  if rail.state == :fired { return :already_fired }
  if rail.is_switch_on { :switch_already_on } else { none }
}

// Reports that a rail's arm switch was turned off. That's never refused, whatever the time. The
// rail ends as fired if its last cue was, and otherwise as disarmed.
pub fn Panel.disarm(edit self, take armed: ArmedRail, at: Duration) {
  // Accepting another panel's would leave that panel's rail armed, and forgotten.
  require @can_take_back(armed)

  // Each ArmedRail that's used up turns exactly one switch off.
  claim (old self).is_switch_on(old armed.rail) and not @is_switch_on(old armed.rail)
  claim every other: Int {
    @is_switch_on(other) == (other != old armed.rail and (old self).is_switch_on(other))
  }

  claim @rail_state(old armed.rail)
    == if (old self).rail_state(old armed.rail) == :fired { :fired } else { :disarmed }
  claim every other: Int {
    other == old armed.rail or @rail_state(other) == (old self).rail_state(other)
  }

  claim @latest_time == (old self).time_after(at)

  ArmedRail { rail, .. } = take armed
  @advance_time(at)
  @rails[rail].disarm()
  @rails[rail].is_switch_on = false
}

// Whether `disarm` accepts an ArmedRail: it has this panel's id, and that rail's switch is on here.
// Panels that share an id can swap theirs for the same rail, but then each still has to get one.
pub fn Panel.can_take_back(self, armed: ArmedRail) -> Bool {
  claim result == (armed.panel_id == @id and @is_switch_on(armed.rail))

  armed.panel_id == @id and @rails.get(armed.rail) is some(rail) and rail.is_switch_on
}

fn Rail.arm(edit self) {
  @is_switch_on = true
  @state = :armed
  for edit cue in @cues {
    if cue.state != :fired { cue.state = :untested }
  }
}

fn Rail.disarm(edit self) {
  if @state == :armed { @state = :disarmed }
}

// Continuity tests

// Lists the cues that may be tested, rail by rail.
pub fn Panel.testable_cues(self) -> List<CueTest> {
  // No test in the list can light its igniter.
  claim every cue_test in result {
    @igniter_class(cue_test.cue) is some(class)
      and 0 < Int(cue_test.current) < Int(class.no_fire_current)
  }

  claim every cue_test in result { @is_rated_current(cue_test.cue, cue_test.current) }
  claim every cue_test in result { @is_testable(cue_test.cue) }
  claim is_sorted_rail_by_rail(result.map(cue_test => cue_test.cue))
  claim every cue: CueId {
    if @is_testable(cue) { result.any(cue_test => cue_test.cue == cue) }
  }

  @cues().filter_map(cue => CueTest { cue, current: @test_current(cue) catch _ { return none } })
}

// Returns the current to test a cue with, or fails if it may not be tested.
pub fn Panel.test_current(self, cue: CueId) -> Microamps fails Refusal {
  claim succeeds == @is_testable(cue)
  claim if fails reason { @is_true_of_cue(reason, cue, none) }
  claim if succeeds { @is_rated_current(cue, result) }
  claim if succeeds {
    @igniter_class(cue) is some(class) and 0 < Int(result) < Int(class.no_fire_current)
  }

  if @test_refusal(cue) is some(reason) { fail reason }
  @rails[cue.rail].cues[cue.position].igniter.test_current()
}

// Reports the result of a cue's continuity test. While the rail is armed, a failure counts whatever
// its time, since refusing a backdated one would leave the cue free to fire on an earlier pass.
pub fn Panel.record_test(edit self, cue: CueId, outcome: Continuity, at: Duration) fails Refusal {
  claim succeeds
    == ((old self).is_testable(cue) and (outcome == :failed or not (old self).is_backdated(at)))
  claim if fails reason { (old self).is_true_of_cue(reason, cue, at) }
  claim if fails { @rails == old @rails }
  claim @latest_time == (old self).time_after(at)
  claim if succeeds {
    @cue_state(cue) == if outcome == :passed { :passed } else { :failed }
  }

  claim every other: CueId {
    other == cue or @cue_state(other) == (old self).cue_state(other)
  }

  @advance_time(at)
  if outcome == :passed and @is_out_of_order(at) { fail :out_of_order }
  if @test_refusal(cue) is some(reason) { fail reason }
  @rails[cue.rail].cues[cue.position].state = match outcome {
    :passed => :passed
    :failed => :failed
  }
}

// Returns why a cue may not be tested, or none if it may. A result is only taken for a test that
// was allowed, so this decides both the current and the report.
fn Panel.test_refusal(self, cue: CueId) -> Refusal? {
  found = @live_cue(cue) catch reason { return reason }
  match found.state {
    :untested | :passed => none
    // A marginal connection would pass sooner or later, so a failure stands until the next arming.
    :failed => :continuity_failed
    :fired => :already_fired
  }
}

// Returns a cue that current may be sent to, for a test or to fire it.
fn Panel.live_cue(self, cue: CueId) -> Cue fails Refusal {
  found = @find_cue(cue) else fail :no_such_cue
  if not @is_key_on { fail :key_off }
  if @rail_state(cue.rail) != :armed { fail :not_armed }
  found
}

// Firing

// Reports a press of the dead-man switch. While it's held down, keep reporting it.
pub fn Panel.press_dead_man(edit self, at: Duration) fails Refusal {
  claim if (old self).is_backdated(at) { fails :out_of_order } else { succeeds }
  claim @last_press == if succeeds { some(at) } else { old @last_press }
  claim @latest_time == (old self).time_after(at)
  claim @rails == old @rails

  @advance_time(at)
  if @is_out_of_order(at) { fail :out_of_order }
  @last_press = at
}

// Lists the cues that `fire` would accept now, rail by rail.
pub fn Panel.fireable_cues(self, now: Duration) -> List<CueId> {
  claim every cue: CueId { result.has(cue) == @may_fire(cue, now) }
  claim is_sorted_rail_by_rail(result)

  @cues().filter(cue => @fire_refusal(cue, now) is none)
}

// Returns why `fire` would refuse a cue now, or none if it wouldn't. It's :continuity_failed only
// if nothing else is in the way.
pub fn Panel.fire_refusal(self, cue: CueId, now: Duration) -> Refusal? {
  claim (result is none) == @may_fire(cue, now)
  claim if result is some(reason) { @is_true_of_cue(reason, cue, now) }
  claim (result == :continuity_failed)
    == (@interlocks_are_closed(cue.rail, now) and @cue_state(cue) == :failed)

  @obstacle(cue, now)
}

// Returns the first thing in the way of firing a cue. If it's given no time, it leaves out the
// order of reports and the dead-man switch.
fn Panel.obstacle(self, cue: CueId, time: Duration?) -> Refusal? {
  if time is some(now) and @is_out_of_order(now) { return :out_of_order }
  found = @live_cue(cue) catch reason { return reason }
  if time is some(now) and not @has_recent_press(now) { return :no_recent_press }
  match found.state {
    :untested => :untested
    :passed => none
    :failed => :continuity_failed
    :fired => :already_fired
  }
}

// Records a cue as fired. Send the firing current only if this succeeds.
pub fn Panel.fire(edit self, cue: CueId, at: Duration) fails Refusal {
  claim succeeds == (old self).may_fire(cue, at)
  claim if fails reason { (old self).fire_refusal(cue, at) == reason }
  claim if succeeds { @differs_by_firing(old self, [cue]) } else { @rails == old @rails }
  claim @latest_time == (old self).time_after(at)

  @advance_time(at)
  if @fire_refusal(cue, at) is some(reason) { fail reason }
  @mark_fired(cue)
}

// Does what `fire` does, and also accepts a cue whose continuity test failed, since a marginal
// connection often still lights. Every other rule applies.
pub restricted fn Panel.fire_despite_failed_test(edit self, cue: CueId, at: Duration)
    fails Refusal {
  weakens "A cue whose continuity test failed is fired, so it may light late or not at all."

  claim succeeds
    == ((old self).interlocks_are_closed(cue.rail, at)
      and (old self).cue_state(cue) is some(:passed | :failed))
  claim if fails reason { (old self).fire_refusal(cue, at) == reason }
  claim if succeeds { @differs_by_firing(old self, [cue]) } else { @rails == old @rails }
  claim @latest_time == (old self).time_after(at)

  @advance_time(at)
  if @fire_refusal(cue, at) is some(reason) and reason != :continuity_failed { fail reason }
  @mark_fired(cue)
}

// Every cue fires through here, by hand or by the show, so the show never waits for a fired one.
inline fn Panel.mark_fired(edit self, cue: CueId) {
  // A `proved require` would hide this body from a caller's proof that `disarm` can't panic.
  require @find_cue(cue) is not none

  @rails[cue.rail].mark_fired(cue.position)
  @show.move_to_waiting(@rails)
}

fn Panel.has_recent_press(self, now: Duration) -> Bool {
  @last_press is some(press) and now - press < dead_man_window
}

fn Rail.mark_fired(edit self, position: Size) {
  require position < @cues.size

  if @cues[position].state == :failed { @cues[position].was_fired_despite_failed_test = true }
  @cues[position].state = :fired
  if @cues.all(cue => cue.state == :fired) { @state = :fired }
}

// The claims above are written in terms of these definitions, which are never compiled.

pub spec fn Panel.has_cue(self, cue: CueId) -> Bool { @cue_state(cue) is not none }

pub spec fn Panel.has_reached(self, time: Duration) -> Bool {
  @latest_time is some(latest) and latest >= time
}

// Whether a report with this time would be out of order.
pub spec fn Panel.is_backdated(self, time: Duration) -> Bool {
  @latest_time is some(latest) and latest > time
}

// The panel's time after a report, whether that's accepted or refused.
pub spec fn Panel.time_after(self, at: Duration) -> Duration { max(at, @latest_time else at) }

pub spec fn Panel.is_switch_on(self, rail: Int) -> Bool {
  0 <= rail < @rails.size and @rails[rail].is_switch_on
}

pub spec fn Panel.may_arm(self, rail: Int, now: Duration) -> Bool {
  @is_key_on
    and @rail_state(rail) == :disarmed
    and not @is_switch_on(rail)
    and not @is_backdated(now)
}

pub spec fn Panel.has_fired(self, cue: CueId) -> Bool { @cue_state(cue) == :fired }

pub spec fn Panel.is_pressed(self, now: Duration) -> Bool {
  @last_press is some(press) and now - press < 2000ms
}

// The key is on, the rail is armed, and the last dead-man press is under 2000 ms old.
pub spec fn Panel.interlocks_are_closed(self, rail: Int, now: Duration) -> Bool {
  @is_key_on
    and @rail_state(rail) == :armed
    and @last_press is some(press)
    and 0ms <= now - press < 2000ms
    and @latest_time is some(latest)
    and latest <= now
}

pub spec fn Panel.may_fire(self, cue: CueId, now: Duration) -> Bool {
  @interlocks_are_closed(cue.rail, now) and @cue_state(cue) == :passed
}

// The given cues have fired, and every other is as it was. So is every rail, unless it was armed
// and its last cue is among them.
pub spec fn Panel.differs_by_firing(self, before: Panel, fired: [CueId]) -> Bool {
  (every cue: CueId {
    @cue_state(cue) == if fired.has(cue) { some(CueState.fired) } else { before.cue_state(cue) }
  })
    and every rail: Int {
      @rail_state(rail) == before.rail_state(rail)
        or (fired.any(cue => cue.rail == rail)
          and before.rail_state(rail) == :armed
          and @rail_state(rail) == :fired)
    }
}

pub spec fn Panel.is_testable(self, cue: CueId) -> Bool {
  @is_key_on and @rail_state(cue.rail) == :armed and @cue_state(cue) is some(:untested | :passed)
}

// A fifth of the cue's no-fire current, up to 50 mA.
pub spec fn Panel.is_rated_current(self, cue: CueId, current: Microamps) -> Bool {
  @igniter_class(cue) is some(class) and Int(current) == min(Int(class.no_fire_current) / 5, 50_000)
}

// Whether what a refusal tells the operator is true.
pub spec fn Panel.is_true_of_rail(self, reason: Refusal, rail: Int, now: Duration) -> Bool {
  match reason {
    :out_of_order => @is_backdated(now)
    :no_such_rail => @rail_state(rail) is none
    :key_off => not @is_key_on
    :switch_already_on => @is_switch_on(rail)
    :already_fired => @rail_state(rail) == :fired
    else => false
  }
}

// The same for a cue. A call that's given no time can't blame the time.
pub spec fn Panel.is_true_of_cue(self, reason: Refusal, cue: CueId, time: Duration?) -> Bool {
  match reason {
    :out_of_order => time is some(now) and @is_backdated(now)
    :no_such_cue => not @has_cue(cue)
    :key_off => not @is_key_on
    :not_armed => @rail_state(cue.rail) != :armed
    :already_fired => @has_fired(cue)
    :untested => @cue_state(cue) == :untested
    :continuity_failed => @cue_state(cue) == :failed
    :no_recent_press =>
      time is some(now) and not (@last_press is some(press) and now - press < 2000ms)
    :no_such_rail | :switch_already_on | :no_script | :already_started | :show_over | :not_held =>
      false
    :negative_position | :position_too_far | :too_much_correction => false
  }
}

// Rail by rail, and then by position, with no cue twice.
pub spec fn is_sorted_rail_by_rail(cues: [CueId]) -> Bool {
  every later in 0..cues.size {
    every earlier in 0..later {
      (cues[earlier].rail, cues[earlier].position) < (cues[later].rail, cues[later].position)
    }
  }
}
