// Reading what has become of a script's entries, and which of them couldn't fire.
part of firing_panel

// A waiting entry that couldn't fire as things stand.
pub data BlockedEntry { cue: CueId, show_time: Duration, reason: Refusal }

// Lists the script's entries, in firing order.
pub fn Panel.show_entries(self) -> List<ShowEntry> {
  claim is_same_script(result, @show.entries)
  claim every index in 0..result.size { result[index].state == @outcome_of(@show.entries[index]) }
  claim if result.is_empty() {
    @show_state() == :no_script
  } else {
    (@show_state() == :over) == result.all(entry => entry.state != :waiting)
  }

  entries = @show.entries.map(entry => ShowEntry { ..entry, state: @entry_state(entry) })
  prove if @show.next < entries.size { entries[@show.next].state == :waiting }
  entries
}

// A script can't be loaded with a cue that has fired, so if the show didn't fire it, a hand did.
fn Panel.entry_state(self, entry: ShowEntry) -> EntryState {
  if entry.state is :fired_by_show(_) { return entry.state }
  if @cue_state(entry.cue) == :fired { :fired_by_hand } else { entry.state }
}

// Lists the waiting entries that couldn't fire as things stand, in firing order. It ignores the
// dead-man switch and the time, so a crew can check a script before the show.
pub fn Panel.check_script(self) -> List<BlockedEntry> {
  claim every blocked in result { @is_true_of_cue(blocked.reason, blocked.cue, none) }
  claim every blocked in result {
    any entry in @show.entries {
      (entry.cue, entry.show_time) == (blocked.cue, blocked.show_time) and @is_blocked(entry)
    }
  }

  claim every entry in @show.entries {
    if @is_blocked(entry) { result.any(blocked => blocked.cue == entry.cue) }
  }

  @show_entries().filter_map(entry => {
    if entry.state != :waiting { return none }
    reason = try @obstacle(entry.cue, time: none)
    BlockedEntry { cue: entry.cue, show_time: entry.show_time, reason }
  })
}

// Definitions for the claims

// What has become of one of the show's stored entries.
pub spec fn Panel.outcome_of(self, entry: ShowEntry) -> EntryState {
  if @has_fired(entry.cue) and entry.state is not :fired_by_show(_) {
    :fired_by_hand
  } else {
    entry.state
  }
}

pub spec fn Panel.is_blocked(self, entry: ShowEntry) -> Bool {
  @outcome_of(entry) == :waiting
    and not (@is_key_on
      and @rail_state(entry.cue.rail) == :armed
      and @cue_state(entry.cue) == :passed)
}
