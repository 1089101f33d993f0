// Starting, holding, resuming and stopping a show, and the clock that runs in between.
part of firing_panel

// Starts the loaded script, with the show's clock at zero. Only `advance_show` fires its cues.
pub fn Panel.start_show(edit self, at: Duration) fails Refusal {
  claim succeeds == ((old self).show_state() == :ready and (old self).may_run_show(at))
  claim if fails reason { @is_true_of_show(reason, at) }
  claim @show_state() == if succeeds { :running } else { (old self).show_state_at(at) }
  claim @total_correction() == if succeeds { 0s } else { (old self).total_correction() }
  claim @latest_time == (old self).time_after(at)

  @advance_time(at)
  if @is_out_of_order(at) { fail :out_of_order }
  match @show.state {
    :no_script => fail :no_script
    :ready => @run_show(at)
    :running | :held(_) => fail :already_started
    :over => fail :show_over
  }
}

// Holds a running show. That's never refused, whatever the time.
pub fn Panel.hold_show(edit self, at: Duration) {
  claim @show_state() == (old self).show_state_if_held(:operator, at)
  claim @latest_time == (old self).time_after(at)

  @advance_time(at)
  @show.hold(:operator)
}

// Restarts a held show, from where its clock stopped.
pub fn Panel.resume_show(edit self, at: Duration) fails Refusal {
  claim succeeds == ((old self).show_state() is :held(_) and (old self).may_run_show(at))
  claim if fails reason { @is_true_of_show(reason, at) }
  claim @show_state() == if succeeds { :running } else { (old self).show_state_at(at) }
  claim @total_correction() == if succeeds { 0s } else { (old self).total_correction() }
  claim @latest_time == (old self).time_after(at)

  @advance_time(at)
  if @is_out_of_order(at) { fail :out_of_order }
  if @show.state is not :held(_) { fail :not_held }
  @run_show(at)
}

// Ends a running or held show for good, and skips its waiting entries. That's never refused,
// whatever the time. It disarms nothing.
pub fn Panel.stop_show(edit self, at: Duration) {
  claim terminates
  claim if (old self).show_state() is :running | :held(_) {
    @show_state() == :over and @has_stopped_entries(old self, @show.entries.size)
  } else {
    @show == old @show
  }

  claim @latest_time == (old self).time_after(at)

  @advance_time(at)
  while @show.is_in_progress() {
    decreases @show.entries.size - @show.next
    invariant if (old self).show_state() is :running | :held(_) {
      @show_state() is :running | :held(_) | :over
    } else {
      @show == old @show
    }

    invariant @has_stopped_entries(old self, @show.next)

    @show.skip_next(:stopped, @rails)
  }
}

fn Panel.run_show(edit self, now: Duration) fails Refusal {
  proved require @show.state is :ready | :held(_), @latest_time == now

  if not @is_key_on { fail :key_off }
  if not @has_recent_press(now) { fail :no_recent_press }
  @show.state = :running
  @show.total_correction = 0s
}

// Follows the panel's time from one report to the next. If the press got too old in between, the
// show was held at that instant, so the time since then isn't counted.
fn Show.run_clock(edit self, press: Duration, from: Duration, to: Duration) {
  if @state != :running { return }
  if to - press < dead_man_window {
    @clock += to - from
  } else {
    @clock += press + dead_man_window - from
    @hold(:dead_man)
  }
}

fn Show.hold(edit self, cause: HoldCause) {
  if @state == :running { @state = :held(cause) }
}

// Definitions for the claims

pub spec fn Panel.may_run_show(self, now: Duration) -> Bool {
  @is_key_on and @is_pressed(now) and not @is_backdated(now)
}

// Whether the reason for refusing to start or resume is true.
pub spec fn Panel.is_true_of_show(self, reason: Refusal, now: Duration) -> Bool {
  match reason {
    :out_of_order => @is_backdated(now)
    :key_off => not @is_key_on
    :no_recent_press => not @is_pressed(now)
    :no_script => @show_state() == :no_script
    :already_started => @show_state() is :running | :held(_)
    :show_over => @show_state() == :over
    :not_held => @show_state() is not :held(_)
    else => false
  }
}

// The show's state and its clock once the panel's time has reached `now`, if nothing else happens.
pub spec fn Panel.show_state_at(self, now: Duration) -> ShowState {
  if @show_state() == :running and not @is_pressed(now) { :held(:dead_man) } else { @show_state() }
}

pub spec fn Panel.show_clock_at(self, now: Duration) -> Duration {
  if @show_state() == :running and @last_press is some(press) and @latest_time is some(latest) {
    @show_clock() + (min(max(now, latest), press + 2000ms) - latest)
  } else {
    @show_clock()
  }
}

pub spec fn Panel.show_state_if_held(self, cause: HoldCause, at: Duration) -> ShowState {
  if @show_state_at(at) == :running { :held(cause) } else { @show_state_at(at) }
}

// Of the first `count` entries, those that were waiting are skipped as stopped. The rest are as
// they were.
pub spec fn Panel.has_stopped_entries(self, before: Panel, count: Int) -> Bool {
  @show.entries.size == before.show.entries.size and every index, entry in before.show.entries {
    @show.entries[index].state
      == if index < count and before.outcome_of(entry) == :waiting {
        :skipped(:stopped)
      } else {
        entry.state
      }
  }
}
