// Firing or skipping each entry of a running show as its time comes.
part of firing_panel

// The show skips a cue that it would fire later than this.
pub const max_lateness = 250ms

// Settles each waiting entry whose show time has come, and returns the cues that it recorded as
// fired, in order. Send the firing current to just those, straight away.
pub fn Panel.advance_show(edit self, at: Duration) -> List<CueId> fails Refusal {
  claim terminates
  claim if (old self).is_backdated(at) { fails :out_of_order } else { succeeds }
  claim if fails { @rails == old @rails and @show == old @show }
  claim @latest_time == (old self).time_after(at)

  // It fires only while the show runs, and each cue within 250 ms after its show time. So a backlog
  // of cues never goes off at once.
  claim if succeeds and (old self).show_state_at(at) != :running {
    result.is_empty() and @show.entries == old @show.entries
  }

  claim if succeeds {
    every cue in result { @was_just_fired_on_time(cue) }
  }

  claim if (old self).show_state_at(at) == :running {
    @show_state() is :running | :over
  } else {
    @show_state() == (old self).show_state_at(at)
  }

  // It settles just the waiting entries that are due, and skips none that it could have fired.
  claim if succeeds { @has_advanced_entries(old self, at, @show.entries.size) }

  // It fires only what `fire` would have accepted, and returns each cue that it fired, once.
  claim if succeeds {
    every cue in result { (old self).may_fire(cue, at) }
  }

  claim if succeeds { @differs_by_firing(old self, result) }
  claim if succeeds {
    every later in 0..result.size { not result[..later].has(result[later]) }
  }

  @advance_time(at)
  if @is_out_of_order(at) { fail :out_of_order }

  var fired = List<CueId>()
  while @show.due_entry() is some(entry) {
    decreases @show.entries.size - @show.next

    // Firing one cue never makes another fireable, so each is judged as the advance found it.
    invariant every cue in fired { (old self).may_fire(cue, at) }
    invariant every cue in fired { @was_just_fired_on_time(cue) }
    invariant if (old self).show_state_at(at) == :running {
      @show_state() is :running | :over
    } else {
      @show_state() == (old self).show_state_at(at)
        and fired.is_empty()
        and @show.entries == old @show.entries
        and @show.next == old @show.next
    }

    invariant @has_advanced_entries(old self, at, @show.next)
    invariant @differs_by_firing(old self, fired)
    invariant is_same_script(@show.entries, old @show.entries)
    invariant every rail: Int { @is_switch_on(rail) == (old self).is_switch_on(rail) }
    invariant every cue: CueId { @igniter_class(cue) == (old self).igniter_class(cue) }

    if @fire_or_skip_next(at) { fired.push(entry.cue) }
  }

  fired
}

// Settles the entry that's due next, and returns whether it fired.
fn Panel.fire_or_skip_next(edit self, now: Duration) -> Bool {
  proved require @show.due_entry() is not none, @latest_time == now

  spec due_index = old @show.next
  spec due = (old @show).entries[due_index]

  claim @show.has_settled_next(old @show)
  claim (old self).is_right_outcome(@show.entries[due_index].state, due, now)
  claim result == (@show.entries[due_index].state is :fired_by_show(_))
  claim @differs_by_firing(old self, if result { [due.cue] } else { [] })
  claim every rail: Int { @is_switch_on(rail) == (old self).is_switch_on(rail) }
  claim every cue: CueId { @igniter_class(cue) == (old self).igniter_class(cue) }

  index = @show.next
  entry = @show.entries[index]
  if @show.clock - entry.show_time > max_lateness {
    @show.skip_next(:late, @rails)
    false
  } else if @fire_refusal(entry.cue, now) is some(reason) {
    @show.skip_next(:refused(reason), @rails)
    false
  } else {
    @mark_fired(entry.cue)  // This moves `next` on, which is why the index was kept.
    @show.entries[index].state = :fired_by_show(@show.clock)
    true
  }
}

fn Show.due_entry(self) -> ShowEntry? {
  proved require @is_in_step()

  if @state != :running { return none }
  entry = @entries[@next]
  if entry.show_time <= @clock { entry } else { none }
}

// Definitions for the claims

pub spec fn Panel.is_due(self, entry: ShowEntry, now: Duration) -> Bool {
  @show_state_at(now) == :running
    and @outcome_of(entry) == :waiting
    and entry.show_time <= @show_clock_at(now)
}

pub spec fn Panel.is_right_outcome(
  self,
  outcome: EntryState,
  entry: ShowEntry,
  now: Duration,
) -> Bool {
  clock = @show_clock_at(now)
  if clock - entry.show_time > 250ms {
    outcome == :skipped(:late)
  } else if @may_fire(entry.cue, now) {
    outcome == :fired_by_show(clock)
  } else {
    outcome is :skipped(:refused(reason)) and @is_true_of_cue(reason, entry.cue, now)
  }
}

// Of the first `count` entries, those that were due have the outcome that the rules give them. The
// rest are as they were.
pub spec fn Panel.has_advanced_entries(self, before: Panel, at: Duration, count: Int) -> Bool {
  @show.entries.size == before.show.entries.size and every index, entry in before.show.entries {
    if index < count and before.is_due(entry, at) {
      before.is_right_outcome(@show.entries[index].state, entry, at)
    } else {
      @show.entries[index].state == entry.state
    }
  }
}

pub spec fn Panel.was_just_fired_on_time(self, cue: CueId) -> Bool {
  any entry in @show.entries {
    entry.cue == cue
      and entry.state == :fired_by_show(@show_clock())
      and 0ms <= @show_clock() - entry.show_time <= 250ms
  }
}

// The show has moved on, and no entry has changed but the one that was next.
spec fn Show.has_settled_next(self, before: Show) -> Bool {
  @next > before.next
    and @clock == before.clock
    and (@state == before.state or @state == :over)
    and is_same_script(@entries, before.entries)
    and every index, entry in before.entries { index == before.next or @entries[index] == entry }
}
