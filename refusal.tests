fn wording(reason: Refusal) -> Text { "{reason}" }

test wording {
  :out_of_order        => "the time is earlier than one that was already reported"
  :no_such_rail        => "the panel has no such rail"
  :no_such_cue         => "the panel has no such cue"
  :key_off             => "the key is off"
  :switch_already_on   => "the rail's arm switch is already on, and has to be turned off first"
  :not_armed           => "the rail isn't armed"
  :already_fired       => "it has already been fired"
  :untested            => "the cue hasn't been tested since its rail was armed"
  :continuity_failed   => "the cue failed its continuity test"
  :no_recent_press     => "the dead-man switch hasn't been pressed in the last two seconds"
  :no_script           => "no script has been loaded"
  :already_started     => "the show has already been started"
  :show_over           => "the show is over"
  :not_held            => "there's no held show to resume"
  :negative_position   => "the music's position is negative"
  :position_too_far    => "the music's position is more than a second from the show's clock"
  :too_much_correction => "the music's corrections would add up to more than a second"
}

fn script_wording(reason: ScriptRefusal) -> Text { "{reason}" }

test script_wording {
  :show_in_progress            => "a show is running or held, and has to be stopped first"
  :empty                       => "the script has no entries"
  :bad_entry(2, :listed_again) => "entry 2 of the script, counting from 0, is bad: its cue is listed earlier in the script"
}

fn entry_wording(problem: EntryProblem) -> Text { "{problem}" }

test entry_wording {
  :no_such_cue   => "the panel has no such cue"
  :already_fired => "its cue has already been fired"
  :listed_again  => "its cue is listed earlier in the script"
  :negative_time => "its show time is negative"
}

fn hold_wording(cause: HoldCause) -> Text { "{cause}" }

test hold_wording {
  :operator => "the operator held the show"
  :key      => "the key was removed"
  :dead_man => "the dead-man switch wasn't pressed for two seconds"
}

fn skip_wording(reason: SkipReason) -> Text { "{reason}" }

test skip_wording {
  :late                => "the cue would have been more than a quarter of a second late"
  :refused(:not_armed) => "the rail isn't armed"
  :stopped             => "the show was stopped"
}
