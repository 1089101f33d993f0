// Loading a timed script of cues.
part of firing_panel

// A cue, and when to fire it by the show's clock.
pub data ScriptEntry { cue: CueId, show_time: Duration }

// Replaces the last script and its results. The entries may be in any order, and those with the
// same show time fire as they're listed.
pub fn Panel.load_script(edit self, script: [ScriptEntry]) fails ScriptRefusal {
  claim succeeds
    == ((old self).show_state() is :no_script | :ready | :over
      and script.size > 0
      and (old self).may_load_first(script, script.size))
  claim if fails reason {
    (old self).is_true_of_script(reason, script) and @show == old @show
  }

  claim if succeeds { @show_state() == :ready and @show_clock() == 0s }
  claim if succeeds { @show.entries.size == script.size }
  claim if succeeds {
    every entry in script {
      @show.entries.has(ShowEntry { cue: entry.cue, show_time: entry.show_time, state: :waiting })
    }
  }

  claim if succeeds {
    every entry in @show.entries { @outcome_of(entry) == :waiting }
  }

  claim @rails == old @rails and @latest_time == old @latest_time

  if @show.is_in_progress() { fail :show_in_progress }
  if script.is_empty() { fail :empty }

  var listed = Set<CueId>()
  for index, entry in script {
    invariant every cue: CueId {
      listed.has(cue) == script[..index].any(earlier => earlier.cue == cue)
    }

    invariant @may_load_first(script, index)

    state = @cue_state(entry.cue) else fail :bad_entry(index, :no_such_cue)
    if state == :fired { fail :bad_entry(index, :already_fired) }
    if listed.has(entry.cue) { fail :bad_entry(index, :listed_again) }
    if entry.show_time < 0s { fail :bad_entry(index, :negative_time) }
    listed.add(entry.cue)
  }

  entries = script
    .sorted_by(entry => entry.show_time)
    .map(entry => ShowEntry { cue: entry.cue, show_time: entry.show_time, state: :waiting })
  @show = Show { state: :ready, entries }
}

// Definitions for the claims

// Whether the first `count` entries that a script lists could be loaded.
pub spec fn Panel.may_load_first(self, script: [ScriptEntry], count: Int) -> Bool {
  every index, entry in script {
    if index < count {
      @has_cue(entry.cue)
        and not @has_fired(entry.cue)
        and entry.show_time >= 0s
        and every earlier in 0..index { script[earlier].cue != entry.cue }
    }
  }
}

pub spec fn Panel.is_true_of_script(self, reason: ScriptRefusal, script: [ScriptEntry]) -> Bool {
  match reason {
    :show_in_progress => @show_state() is :running | :held(_)
    :empty => script.size == 0
    :bad_entry(index, problem) => {
      index < script.size and @may_load_first(script, index) and match problem {
        :no_such_cue => not @has_cue(script[index].cue)
        :already_fired => @has_fired(script[index].cue)
        :listed_again => any earlier in 0..index { script[earlier].cue == script[index].cue }
        :negative_time => script[index].show_time < 0s
      }
    }
  }
}

pub spec fn is_sound_script(entries: [ShowEntry]) -> Bool {
  every later in 0..entries.size {
    every earlier in 0..later {
      entries[earlier].show_time <= entries[later].show_time
        and entries[earlier].cue != entries[later].cue
    }
  }
}

pub spec fn is_same_script(entries: [ShowEntry], others: [ShowEntry]) -> Bool {
  entries.size == others.size and every index in 0..entries.size {
    entries[index].cue == others[index].cue and entries[index].show_time == others[index].show_time
  }
}
