// Runs a timed script of cues on a panel.
part of firing_panel

// The show skips a cue that it would fire later than this.
pub const max_lateness = 250ms

// A position that's further than this from the show's clock is more likely a misread or a skipped
// track than drift.
pub const max_correction = 1000ms

// The panel can't know which positions are true, so this is as far as all of them together may move
// the clock, either way, until the show is next resumed.
pub const max_total_correction = 1000ms

// A cue, and when to fire it by the show's clock.
pub data ScriptEntry { cue: CueId, show_time: Duration }

// A held show says what first held it.
pub type ShowState = no_script | ready | running | held(HoldCause) | over

// `fired_by_show` holds what the show's clock read when it fired.
pub type EntryState = waiting | fired_by_show(Duration) | fired_by_hand | skipped(SkipReason)

// An entry of the loaded script, and what has become of it.
pub data ShowEntry { cue: CueId, show_time: Duration, state: EntryState }

// A waiting entry that couldn't fire as things stand.
pub data BlockedEntry { cue: CueId, show_time: Duration, reason: Refusal }

// The entries are in firing order. Firing by hand isn't stored in them, but read from their cues.
type Show {
  state: ShowState = :no_script,
  clock: Duration = 0s,
  total_correction: Duration = 0s,  // Since the last start or resume. Forward is positive.
  entries: List<ShowEntry> = [],
  next: Size = 0,  // The first entry that's waiting, so that an advance needn't search.
}

// Loading

// Replaces the last script and its results. The entries may be in any order, and those with the
// same show time fire as they're listed.
pub fn Panel.load_script(edit self, script: [ScriptEntry]) fails ScriptRefusal {
  claim succeeds
    == ((old self).show_state() is :no_script | :ready | :over
      and script.size > 0
      and (old self).may_load_first(script, script.size))
  claim if fails reason {
    (old self).is_true_of_script(reason, script) and @show == old @show
  }

  claim if succeeds { @show_state() == :ready and @show_clock() == 0s }
  claim if succeeds { @show.entries.size == script.size }
  claim if succeeds {
    every entry in script {
      @show.entries.has(ShowEntry { cue: entry.cue, show_time: entry.show_time, state: :waiting })
    }
  }

  claim if succeeds {
    every entry in @show.entries { @outcome_of(entry) == :waiting }
  }

  claim @rails == old @rails and @latest_time == old @latest_time

  if @show.is_in_progress() { fail :show_in_progress }
  if script.is_empty() { fail :empty }

  var listed = Set<CueId>()
  for index, entry in script {
    invariant every cue: CueId {
      listed.has(cue) == script[..index].any(earlier => earlier.cue == cue)
    }

    invariant @may_load_first(script, index)

    state = @cue_state(entry.cue) else fail :bad_entry(index, :no_such_cue)
    if state == :fired { fail :bad_entry(index, :already_fired) }
    if listed.has(entry.cue) { fail :bad_entry(index, :listed_again) }
    if entry.show_time < 0s { fail :bad_entry(index, :negative_time) }
    listed.add(entry.cue)
  }

  entries = script
    .sorted_by(entry => entry.show_time)
    .map(entry => ShowEntry { cue: entry.cue, show_time: entry.show_time, state: :waiting })
  @show = Show { state: :ready, entries }
}

// Running

// Starts the loaded script, with the show's clock at zero. Only `advance_show` fires its cues.
pub fn Panel.start_show(edit self, at: Duration) fails Refusal {
  claim succeeds == ((old self).show_state() == :ready and (old self).may_run_show(at))
  claim if fails reason { @is_true_of_show(reason, at) }
  claim @show_state() == if succeeds { :running } else { (old self).show_state_at(at) }
  claim @total_correction() == if succeeds { 0s } else { (old self).total_correction() }
  claim @latest_time == (old self).time_after(at)

  @advance_time(at)
  if @is_out_of_order(at) { fail :out_of_order }
  match @show.state {
    :no_script => fail :no_script
    :ready => @run_show(at)
    :running | :held(_) => fail :already_started
    :over => fail :show_over
  }
}

// Settles each waiting entry whose show time has come, and returns the cues that it recorded as
// fired, in order. Send the firing current to just those, straight away.
pub fn Panel.advance_show(edit self, at: Duration) -> List<CueId> fails Refusal {
  claim terminates
  claim if (old self).is_backdated(at) { fails :out_of_order } else { succeeds }
  claim if fails { @rails == old @rails and @show == old @show }
  claim @latest_time == (old self).time_after(at)

  // It fires only while the show runs, and each cue within 250 ms after its show time. So a backlog
  // of cues never goes off at once.
  claim if succeeds and (old self).show_state_at(at) != :running {
    result.is_empty() and @show.entries == old @show.entries
  }

  claim if succeeds {
    every cue in result { @was_just_fired_on_time(cue) }
  }

  claim if (old self).show_state_at(at) == :running {
    @show_state() is :running | :over
  } else {
    @show_state() == (old self).show_state_at(at)
  }

  // It settles just the waiting entries that are due, and skips none that it could have fired.
  claim if succeeds { @has_advanced_entries(old self, at, @show.entries.size) }

  // It fires only what `fire` would have accepted, and returns each cue that it fired, once.
  claim if succeeds {
    every cue in result { (old self).may_fire(cue, at) }
  }

  claim if succeeds { @differs_by_firing(old self, result) }
  claim if succeeds {
    every later in 0..result.size { not result[..later].has(result[later]) }
  }

  @advance_time(at)
  if @is_out_of_order(at) { fail :out_of_order }

  var fired = List<CueId>()
  while @show.due_entry() is some(entry) {
    decreases @show.entries.size - @show.next

    // Firing one cue never makes another fireable, so each is judged as the advance found it.
    invariant every cue in fired { (old self).may_fire(cue, at) }
    invariant every cue in fired { @was_just_fired_on_time(cue) }
    invariant if (old self).show_state_at(at) == :running {
      @show_state() is :running | :over
    } else {
      @show_state() == (old self).show_state_at(at)
        and fired.is_empty()
        and @show.entries == old @show.entries
        and @show.next == old @show.next
    }

    invariant @has_advanced_entries(old self, at, @show.next)
    invariant @differs_by_firing(old self, fired)
    invariant is_same_script(@show.entries, old @show.entries)
    invariant every rail: Int { @is_switch_on(rail) == (old self).is_switch_on(rail) }
    invariant every cue: CueId { @igniter_class(cue) == (old self).igniter_class(cue) }

    if @fire_or_skip_next(at) { fired.push(entry.cue) }
  }

  fired
}

// Settles the entry that's due next, and returns whether it fired.
fn Panel.fire_or_skip_next(edit self, now: Duration) -> Bool {
  proved require @show.due_entry() is not none, @latest_time == now

  spec due_index = old @show.next
  spec due = (old @show).entries[due_index]

  claim @show.has_settled_next(old @show)
  claim (old self).is_right_outcome(@show.entries[due_index].state, due, now)
  claim result == (@show.entries[due_index].state is :fired_by_show(_))
  claim @differs_by_firing(old self, if result { [due.cue] } else { [] })
  claim every rail: Int { @is_switch_on(rail) == (old self).is_switch_on(rail) }
  claim every cue: CueId { @igniter_class(cue) == (old self).igniter_class(cue) }

  index = @show.next
  entry = @show.entries[index]
  if @show.clock - entry.show_time > max_lateness {
    @show.skip_next(:late, @rails)
    false
  } else if @fire_refusal(entry.cue, now) is some(reason) {
    @show.skip_next(:refused(reason), @rails)
    false
  } else {
    @mark_fired(entry.cue)
    @show.entries[index].state = :fired_by_show(@show.clock)
    true
  }
}

// Reports the music's position, as a show time, and when it was read. That sets a running show's
// clock, forward or back, and the next advance goes by it. A held show's clock stays still.
pub fn Panel.report_music_position(edit self, position: Duration, at: Duration) fails Refusal {
  spec clock = (old self).show_clock_at(at)

  claim succeeds
    == (not (old self).is_backdated(at)
      and ((old self).show_state() is :no_script | :ready | :over
        or (position >= 0s
          and is_within_a_second(position, clock)
          and not (old self).would_overcorrect(position, at))))
  claim if fails reason { (old self).is_true_of_position(reason, position, at) }
  claim @show_clock() == if succeeds and @show_state() == :running { position } else { clock }
  claim @latest_time == (old self).time_after(at)

  // It fires and settles nothing, and doesn't keep a show running as a press would.
  claim @rails == old @rails and @show.entries == old @show.entries
  claim @last_press == old @last_press and @show_state() == (old self).show_state_at(at)

  @advance_time(at)
  if @is_out_of_order(at) { fail :out_of_order }
  if not @show.is_in_progress() { return }
  if position < 0s { fail :negative_position }

  correction = position - @show.clock
  if correction.abs() > max_correction { fail :position_too_far }
  if @show.state != :running { return }

  total = @show.total_correction + correction
  if total.abs() > max_total_correction { fail :too_much_correction }
  @show.total_correction = total
  @show.clock = position
}

// Holds a running show. That's never refused, whatever the time.
pub fn Panel.hold_show(edit self, at: Duration) {
  claim @show_state() == (old self).show_state_if_held(:operator, at)
  claim @latest_time == (old self).time_after(at)

  @advance_time(at)
  @show.hold(:operator)
}

// Restarts a held show, from where its clock stopped.
pub fn Panel.resume_show(edit self, at: Duration) fails Refusal {
  claim succeeds == ((old self).show_state() is :held(_) and (old self).may_run_show(at))
  claim if fails reason { @is_true_of_show(reason, at) }
  claim @show_state() == if succeeds { :running } else { (old self).show_state_at(at) }
  claim @total_correction() == if succeeds { 0s } else { (old self).total_correction() }
  claim @latest_time == (old self).time_after(at)

  @advance_time(at)
  if @is_out_of_order(at) { fail :out_of_order }
  if @show.state is not :held(_) { fail :not_held }
  @run_show(at)
}

// Ends a running or held show for good, and skips its waiting entries. That's never refused,
// whatever the time. It disarms nothing.
pub fn Panel.stop_show(edit self, at: Duration) {
  claim terminates
  claim if (old self).show_state() is :running | :held(_) {
    @show_state() == :over and @has_stopped_entries(old self, @show.entries.size)
  } else {
    @show == old @show
  }

  claim @latest_time == (old self).time_after(at)

  @advance_time(at)
  while @show.is_in_progress() {
    decreases @show.entries.size - @show.next
    invariant if (old self).show_state() is :running | :held(_) {
      @show_state() is :running | :held(_) | :over
    } else {
      @show == old @show
    }

    invariant @has_stopped_entries(old self, @show.next)

    @show.skip_next(:stopped, @rails)
  }
}

fn Panel.run_show(edit self, now: Duration) fails Refusal {
  proved require @show.state is :ready | :held(_), @latest_time == now

  if not @is_key_on { fail :key_off }
  if not @has_recent_press(now) { fail :no_recent_press }
  @show.state = :running
  @show.total_correction = 0s
}

fn Show.is_in_progress(self) -> Bool { @state is :running | :held(_) }

// Follows the panel's time from one report to the next. If the press got too old in between, the
// show was held at that instant, so the time since then isn't counted.
fn Show.run_clock(edit self, press: Duration, from: Duration, to: Duration) {
  if @state != :running { return }
  if to - press < dead_man_window {
    @clock += to - from
  } else {
    @clock += press + dead_man_window - from
    @hold(:dead_man)
  }
}

fn Show.hold(edit self, cause: HoldCause) {
  if @state == :running { @state = :held(cause) }
}

fn Show.due_entry(self) -> ShowEntry? {
  proved require @is_in_step()

  if @state != :running { return none }
  entry = @entries[@next]
  if entry.show_time <= @clock { entry } else { none }
}

fn Show.skip_next(edit self, reason: SkipReason, rails: [Rail]) {
  require @next < @entries.size
  proved require @state != :no_script

  @entries[@next].state = :skipped(reason)
  @next += 1
  @move_to_waiting(rails)
}

// Passes over entries whose cues have fired, and ends the show if none is left waiting.
fn Show.move_to_waiting(edit self, rails: [Rail]) {
  proved require @next <= @entries.size, (@state == :no_script) == @entries.is_empty()
  claim @entries == old @entries and @clock == old @clock and old @next <= @next <= @entries.size
  claim every index in (old @next)..@next { cue_on(rails, @entries[index].cue)?.state == :fired }
  claim @next == @entries.size or cue_on(rails, @entries[@next].cue)?.state != :fired
  claim @state == if 0 < @next == @entries.size { :over } else { old @state }

  if @state == :no_script { return }
  while @next < @entries.size and cue_on(rails, @entries[@next].cue)?.state == :fired { @next += 1 }
  if @next == @entries.size { @state = :over }
}

// Reading, as of the latest report

pub fn Panel.show_state(self) -> ShowState { @show.state }

// How long the show has run for, leaving out the time that it was held, and as corrected by the
// music's position.
pub fn Panel.show_clock(self) -> Duration { @show.clock }

// Lists the script's entries, in firing order.
pub fn Panel.show_entries(self) -> List<ShowEntry> {
  claim is_same_script(result, @show.entries)
  claim every index in 0..result.size { result[index].state == @outcome_of(@show.entries[index]) }
  claim if result.is_empty() {
    @show_state() == :no_script
  } else {
    (@show_state() == :over) == result.all(entry => entry.state != :waiting)
  }

  entries = @show.entries.map(entry => ShowEntry { ..entry, state: @entry_state(entry) })
  prove if @show.next < entries.size { entries[@show.next].state == :waiting }
  entries
}

// A script can't be loaded with a cue that has fired, so if the show didn't fire it, a hand did.
fn Panel.entry_state(self, entry: ShowEntry) -> EntryState {
  if entry.state is :fired_by_show(_) { return entry.state }
  if @cue_state(entry.cue) == :fired { :fired_by_hand } else { entry.state }
}

// Lists the waiting entries that couldn't fire as things stand, in firing order. It ignores the
// dead-man switch and the time, so a crew can check a script before the show.
pub fn Panel.check_script(self) -> List<BlockedEntry> {
  claim every blocked in result { @is_true_of_cue(blocked.reason, blocked.cue, none) }
  claim every blocked in result {
    any entry in @show.entries {
      (entry.cue, entry.show_time) == (blocked.cue, blocked.show_time) and @is_blocked(entry)
    }
  }

  claim every entry in @show.entries {
    if @is_blocked(entry) { result.any(blocked => blocked.cue == entry.cue) }
  }

  @show_entries().filter_map(entry => {
    if entry.state != :waiting { return none }
    reason = try @obstacle(entry.cue, time: none)
    BlockedEntry { cue: entry.cue, show_time: entry.show_time, reason }
  })
}

// The claims above are written in terms of these definitions, which are never compiled.

spec fn Show.is_in_step(self) -> Bool {
  @next <= @entries.size
    and (@state == :no_script) == @entries.is_empty()
    and (@state == :over) == (0 < @next == @entries.size)
}

// The show has moved on, and no entry has changed but the one that was next.
spec fn Show.has_settled_next(self, before: Show) -> Bool {
  @next > before.next
    and @clock == before.clock
    and (@state == before.state or @state == :over)
    and is_same_script(@entries, before.entries)
    and every index, entry in before.entries { index == before.next or @entries[index] == entry }
}

// The given cues have fired, and every other is as it was. So is every rail, unless it was armed
// and its last cue is among them.
pub spec fn Panel.differs_by_firing(self, before: Panel, fired: [CueId]) -> Bool {
  (every cue: CueId {
    @cue_state(cue) == if fired.has(cue) { some(CueState.fired) } else { before.cue_state(cue) }
  })
    and every rail: Int {
      @rail_state(rail) == before.rail_state(rail)
        or (fired.any(cue => cue.rail == rail)
          and before.rail_state(rail) == :armed
          and @rail_state(rail) == :fired)
    }
}

// What has become of one of the show's stored entries.
pub spec fn Panel.outcome_of(self, entry: ShowEntry) -> EntryState {
  if @has_fired(entry.cue) and entry.state is not :fired_by_show(_) {
    :fired_by_hand
  } else {
    entry.state
  }
}

spec fn Panel.is_at_first_waiting_entry(self) -> Bool {
  every index, entry in @show.entries {
    entry.state != :fired_by_hand
      and (if index < @show.next {
        @outcome_of(entry) != :waiting
      } else {
        entry.state == :waiting
      })
      and (index != @show.next or not @has_fired(entry.cue))
  }
}

pub spec fn is_sound_script(entries: [ShowEntry]) -> Bool {
  every later in 0..entries.size {
    every earlier in 0..later {
      entries[earlier].show_time <= entries[later].show_time
        and entries[earlier].cue != entries[later].cue
    }
  }
}

pub spec fn is_same_script(entries: [ShowEntry], others: [ShowEntry]) -> Bool {
  entries.size == others.size and every index in 0..entries.size {
    entries[index].cue == others[index].cue and entries[index].show_time == others[index].show_time
  }
}

// Whether the first `count` entries that a script lists could be loaded.
pub spec fn Panel.may_load_first(self, script: [ScriptEntry], count: Int) -> Bool {
  every index, entry in script {
    if index < count {
      @has_cue(entry.cue)
        and not @has_fired(entry.cue)
        and entry.show_time >= 0s
        and every earlier in 0..index { script[earlier].cue != entry.cue }
    }
  }
}

pub spec fn Panel.is_true_of_script(self, reason: ScriptRefusal, script: [ScriptEntry]) -> Bool {
  match reason {
    :show_in_progress => @show_state() is :running | :held(_)
    :empty => script.size == 0
    :bad_entry(index, problem) => {
      index < script.size and @may_load_first(script, index) and match problem {
        :no_such_cue => not @has_cue(script[index].cue)
        :already_fired => @has_fired(script[index].cue)
        :listed_again => any earlier in 0..index { script[earlier].cue == script[index].cue }
        :negative_time => script[index].show_time < 0s
      }
    }
  }
}

pub spec fn Panel.is_blocked(self, entry: ShowEntry) -> Bool {
  @outcome_of(entry) == :waiting
    and not (@is_key_on
      and @rail_state(entry.cue.rail) == :armed
      and @cue_state(entry.cue) == :passed)
}

pub spec fn Panel.is_pressed(self, now: Duration) -> Bool {
  @last_press is some(press) and now - press < 2000ms
}

pub spec fn Panel.may_run_show(self, now: Duration) -> Bool {
  @is_key_on and @is_pressed(now) and not @is_backdated(now)
}

// The show's state and its clock once the panel's time has reached `now`, if nothing else happens.
pub spec fn Panel.show_state_at(self, now: Duration) -> ShowState {
  if @show_state() == :running and not @is_pressed(now) { :held(:dead_man) } else { @show_state() }
}

pub spec fn Panel.show_clock_at(self, now: Duration) -> Duration {
  if @show_state() == :running and @last_press is some(press) and @latest_time is some(latest) {
    @show_clock() + (min(max(now, latest), press + 2000ms) - latest)
  } else {
    @show_clock()
  }
}

pub spec fn Panel.show_state_if_held(self, cause: HoldCause, at: Duration) -> ShowState {
  if @show_state_at(at) == :running { :held(cause) } else { @show_state_at(at) }
}

// Whether the reason for refusing to start or resume is true.
pub spec fn Panel.is_true_of_show(self, reason: Refusal, now: Duration) -> Bool {
  match reason {
    :out_of_order => @is_backdated(now)
    :key_off => not @is_key_on
    :no_recent_press => not @is_pressed(now)
    :no_script => @show_state() == :no_script
    :already_started => @show_state() is :running | :held(_)
    :show_over => @show_state() == :over
    :not_held => @show_state() is not :held(_)
    else => false
  }
}

pub spec fn is_within_a_second(time: Duration, other: Duration) -> Bool {
  -1000ms <= time - other <= 1000ms
}

// What the music has added to the show's clock since the last start or resume.
pub spec fn Panel.total_correction(self) -> Duration { @show.total_correction }

pub spec fn Panel.would_overcorrect(self, position: Duration, now: Duration) -> Bool {
  @show_state_at(now) == :running
    and not is_within_a_second(@total_correction() + (position - @show_clock_at(now)), 0s)
}

// Whether the reason for refusing the music's position is true.
pub spec fn Panel.is_true_of_position(
  self,
  reason: Refusal,
  position: Duration,
  now: Duration,
) -> Bool {
  match reason {
    :out_of_order => @is_backdated(now)
    :negative_position => position < 0s
    :position_too_far => not is_within_a_second(position, @show_clock_at(now))
    :too_much_correction => @would_overcorrect(position, now)
    else => false
  }
}

pub spec fn Panel.was_just_fired_on_time(self, cue: CueId) -> Bool {
  any entry in @show.entries {
    entry.cue == cue
      and entry.state == :fired_by_show(@show_clock())
      and 0ms <= @show_clock() - entry.show_time <= 250ms
  }
}

// Of the first `count` entries, those that were waiting are skipped as stopped. The rest are as
// they were.
pub spec fn Panel.has_stopped_entries(self, before: Panel, count: Int) -> Bool {
  @show.entries.size == before.show.entries.size and every index, entry in before.show.entries {
    @show.entries[index].state
      == if index < count and before.outcome_of(entry) == :waiting {
        :skipped(:stopped)
      } else {
        entry.state
      }
  }
}

// Of the first `count` entries, those that were due have the outcome that the rules give them. The
// rest are as they were.
pub spec fn Panel.has_advanced_entries(self, before: Panel, at: Duration, count: Int) -> Bool {
  @show.entries.size == before.show.entries.size and every index, entry in before.show.entries {
    if index < count and before.is_due(entry, at) {
      before.is_right_outcome(@show.entries[index].state, entry, at)
    } else {
      @show.entries[index].state == entry.state
    }
  }
}

pub spec fn Panel.is_due(self, entry: ShowEntry, now: Duration) -> Bool {
  @show_state_at(now) == :running
    and @outcome_of(entry) == :waiting
    and entry.show_time <= @show_clock_at(now)
}

pub spec fn Panel.is_right_outcome(
  self,
  outcome: EntryState,
  entry: ShowEntry,
  now: Duration,
) -> Bool {
  clock = @show_clock_at(now)
  if clock - entry.show_time > 250ms {
    outcome == :skipped(:late)
  } else if @may_fire(entry.cue, now) {
    outcome == :fired_by_show(clock)
  } else {
    outcome is :skipped(:refused(reason)) and @is_true_of_cue(reason, entry.cue, now)
  }
}
