// Runs a timed script of cues on a panel.
part of firing_panel

// A cue, and when to fire it by the show's clock.
pub data ScriptEntry { cue: CueId, show_time: Duration }

pub type ShowState = no_script | ready

pub type EntryState = waiting | fired_by_hand

// An entry of the loaded script, and what has become of it.
pub data ShowEntry { cue: CueId, show_time: Duration, state: EntryState }

// A waiting entry that couldn't fire as things stand.
pub data BlockedEntry { cue: CueId, show_time: Duration, reason: Refusal }

// The entries are in firing order. Firing by hand isn't stored in them, but read from their cues.
type Show { state: ShowState = :no_script, entries: List<ShowEntry> = [] }

// Loading

// Replaces the last script and its results. The entries may be in any order, and those with the
// same show time fire as they're listed.
pub fn Panel.load_script(edit self, script: [ScriptEntry]) fails ScriptRefusal {
  if script.is_empty() { fail :empty }

  var listed = Set<CueId>()
  for index, entry in script {
    state = @cue_state(entry.cue) else fail :bad_entry(index, :no_such_cue)
    if state == :fired { fail :bad_entry(index, :already_fired) }
    if listed.has(entry.cue) { fail :bad_entry(index, :listed_again) }
    if entry.show_time < 0s { fail :bad_entry(index, :negative_time) }
    listed.add(entry.cue)
  }

  entries = script
    .sorted_by(entry => entry.show_time)
    .map(entry => ShowEntry { cue: entry.cue, show_time: entry.show_time, state: :waiting })
  @show = Show { state: :ready, entries }
}

// Reading

pub fn Panel.show_state(self) -> ShowState { @show.state }

// Lists the script's entries, in firing order.
pub fn Panel.show_entries(self) -> List<ShowEntry> {
  @show.entries.map(entry => ShowEntry { ..entry, state: @entry_state(entry) })
}

// A script can't be loaded with a cue that has fired, so one that has now was fired by hand.
fn Panel.entry_state(self, entry: ShowEntry) -> EntryState {
  if @cue_state(entry.cue) == :fired { :fired_by_hand } else { entry.state }
}

// Lists the waiting entries that couldn't fire as things stand, in firing order. It ignores the
// dead-man switch and the time, so a crew can check a script before the show.
pub fn Panel.check_script(self) -> List<BlockedEntry> {
  @show_entries().filter_map(entry => {
    if entry.state != :waiting { return none }
    BlockedEntry { cue: entry.cue, show_time: entry.show_time, reason: try @obstacle(entry.cue) }
  })
}

// Why `fire` would refuse a cue, even with a fresh press.
fn Panel.obstacle(self, cue: CueId) -> Refusal? {
  found = @live_cue(cue) catch reason { return reason }
  found.fire_refusal()
}
