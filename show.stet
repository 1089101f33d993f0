// Runs a timed script of cues on a panel.
part of firing_panel

// A cue, and when to fire it by the show's clock.
pub data ScriptEntry { cue: CueId, show_time: Duration }

pub type ShowState = no_script | ready

pub type EntryState = waiting

// An entry of the loaded script, and what has become of it.
pub data ShowEntry { cue: CueId, show_time: Duration, state: EntryState }

// The entries are in firing order.
type Show { state: ShowState = :no_script, entries: List<ShowEntry> = [] }

// Loading

// Replaces the last script and its results. The entries may be in any order, and those with the
// same show time fire as they're listed.
pub fn Panel.load_script(edit self, script: [ScriptEntry]) fails ScriptRefusal {
  if script.is_empty() { fail :empty }

  var listed = Set<CueId>()
  for index, entry in script {
    state = @cue_state(entry.cue) else fail :bad_entry(index, :no_such_cue)
    if state == :fired { fail :bad_entry(index, :already_fired) }
    if listed.has(entry.cue) { fail :bad_entry(index, :listed_again) }
    if entry.show_time < 0s { fail :bad_entry(index, :negative_time) }
    listed.add(entry.cue)
  }

  entries = script
    .sorted_by(entry => entry.show_time)
    .map(entry => ShowEntry { cue: entry.cue, show_time: entry.show_time, state: :waiting })
  @show = Show { state: :ready, entries }
}

// Reading

pub fn Panel.show_state(self) -> ShowState { @show.state }

// Lists the script's entries, in firing order.
pub fn Panel.show_entries(self) -> List<ShowEntry> { @show.entries }
