// What a panel keeps of a scripted show, and how it keeps its place in the script.
part of firing_panel

// A held show says what first held it.
pub type ShowState = no_script | ready | running | held(HoldCause) | over

// `fired_by_show` holds what the show's clock read when it fired.
pub type EntryState = waiting | fired_by_show(Duration) | fired_by_hand | skipped(SkipReason)

// An entry of the loaded script, and what has become of it.
pub data ShowEntry { cue: CueId, show_time: Duration, state: EntryState }

// The entries are in firing order. Firing by hand isn't stored in them, but read from their cues.
type Show {
  state: ShowState = :no_script,
  clock: Duration = 0s,
  total_correction: Duration = 0s,  // Since the last start or resume. Forward is positive.
  entries: List<ShowEntry> = [],
  next: Size = 0,  // The first entry that's waiting, so that an advance needn't search.
}
  // The script is in order of show time, with no cue twice.
  claim is_sound_script(@entries)

// The show's state as of the latest report.
pub fn Panel.show_state(self) -> ShowState { @show.state }

// How long the show has run for, leaving out the time that it was held, and as corrected by the
// music's position.
pub fn Panel.show_clock(self) -> Duration { @show.clock }

fn Show.is_in_progress(self) -> Bool { @state is :running | :held(_) }

fn Show.skip_next(edit self, reason: SkipReason, rails: [Rail]) {
  require @next < @entries.size
  proved require @state != :no_script

  @entries[@next].state = :skipped(reason)
  @next += 1
  @move_to_waiting(rails)
}

// Passes over entries whose cues have fired, and ends the show if none is left waiting.
fn Show.move_to_waiting(edit self, rails: [Rail]) {
  proved require @next <= @entries.size, (@state == :no_script) == @entries.is_empty()
  claim @entries == old @entries and @clock == old @clock and old @next <= @next <= @entries.size
  claim every index in (old @next)..@next { cue_on(rails, @entries[index].cue)?.state == :fired }
  claim @next == @entries.size or cue_on(rails, @entries[@next].cue)?.state != :fired
  claim @state == if 0 < @next == @entries.size { :over } else { old @state }

  if @state == :no_script { return }
  while @next < @entries.size and cue_on(rails, @entries[@next].cue)?.state == :fired { @next += 1 }
  if @next == @entries.size { @state = :over }
}

// Definitions for the claims

spec fn Show.is_in_step(self) -> Bool {
  @next <= @entries.size
    and (@state == :no_script) == @entries.is_empty()
    and (@state == :over) == (0 < @next == @entries.size)
}

spec fn Panel.is_at_first_waiting_entry(self) -> Bool {
  every index, entry in @show.entries {
    entry.state != :fired_by_hand
      and (if index < @show.next {
        @outcome_of(entry) != :waiting
      } else {
        entry.state == :waiting
      })
      and (index != @show.next or not @has_fired(entry.cue))
  }
}
