// Why the panel turned a request down, in words that can go on its display.

pub type Refusal =
  | out_of_order
  | no_such_rail
  | no_such_cue
  | key_off
  | switch_already_on
  | not_armed
  | already_fired
  | untested
  | continuity_failed
  | no_recent_press
  | no_script
  | already_started
  | show_over
  | not_held
  | negative_position
  | position_too_far
  | too_much_correction

Refusal is Shown {
  fn text(self) -> Text {
    match self {
      :out_of_order => "the time is earlier than one that was already reported"
      :no_such_rail => "the panel has no such rail"
      :no_such_cue => "the panel has no such cue"
      :key_off => "the key is off"
      :switch_already_on => "the rail's arm switch is already on, and has to be turned off first"
      :not_armed => "the rail isn't armed"
      :already_fired => "it has already been fired"
      :untested => "the cue hasn't been tested since its rail was armed"
      :continuity_failed => "the cue failed its continuity test"
      :no_recent_press => "the dead-man switch hasn't been pressed in the last two seconds"
      :no_script => "no script has been loaded"
      :already_started => "the show has already been started"
      :show_over => "the show is over"
      :not_held => "there's no held show to resume"
      :negative_position => "the music's position is negative"
      :position_too_far => "the music's position is more than a second from the show's clock"
      :too_much_correction => "the music's corrections would add up to more than a second"
    }
  }
}

// Why a script wasn't loaded. `bad_entry` holds the entry's position as listed, counting from 0.
pub type ScriptRefusal = show_in_progress | empty | bad_entry(Size, EntryProblem)

pub type EntryProblem = no_such_cue | already_fired | listed_again | negative_time

ScriptRefusal is Shown {
  fn text(self) -> Text {
    match self {
      :show_in_progress => "a show is running or held, and has to be stopped first"
      :empty => "the script has no entries"
      :bad_entry(index, problem) =>
        "entry {index} of the script, counting from 0, is bad: {problem}"
    }
  }
}

EntryProblem is Shown {
  fn text(self) -> Text {
    match self {
      :no_such_cue => "the panel has no such cue"
      :already_fired => "its cue has already been fired"
      :listed_again => "its cue is listed earlier in the script"
      :negative_time => "its show time is negative"
    }
  }
}

// What held a show.
pub type HoldCause = operator | key | dead_man

HoldCause is Shown {
  fn text(self) -> Text {
    match self {
      :operator => "the operator held the show"
      :key => "the key was removed"
      :dead_man => "the dead-man switch wasn't pressed for two seconds"
    }
  }
}

// Why a show skipped an entry. `refused` holds what `fire` would have said.
pub type SkipReason = late | refused(Refusal) | stopped

SkipReason is Shown {
  fn text(self) -> Text {
    match self {
      :late => "the cue would have been more than a quarter of a second late"
      :refused(reason) => reason.text()
      :stopped => "the show was stopped"
    }
  }
}
