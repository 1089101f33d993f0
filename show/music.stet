// Keeping a show's clock in time with its music.
part of firing_panel

// A position that's further than this from the show's clock is more likely a misread or a skipped
// track than drift.
pub const max_correction = 1000ms

// The panel can't know which positions are true, so this is as far as all of them together may move
// the clock, either way, until the show is next resumed.
pub const max_total_correction = 1000ms

// Reports the music's position, as a show time, and when it was read. That sets a running show's
// clock, forward or back, and the next advance goes by it. A held show's clock stays still.
pub fn Panel.report_music_position(edit self, position: Duration, at: Duration) fails Refusal {
  spec clock = (old self).show_clock_at(at)

  claim succeeds
    == (not (old self).is_backdated(at)
      and ((old self).show_state() is :no_script | :ready | :over
        or (position >= 0s
          and is_within_a_second(position, clock)
          and not (old self).would_overcorrect(position, at))))
  claim if fails reason { (old self).is_true_of_position(reason, position, at) }
  claim @show_clock() == if succeeds and @show_state() == :running { position } else { clock }
  claim @latest_time == (old self).time_after(at)

  // It fires and settles nothing, and doesn't keep a show running as a press would.
  claim @rails == old @rails and @show.entries == old @show.entries
  claim @last_press == old @last_press and @show_state() == (old self).show_state_at(at)

  @advance_time(at)
  if @is_out_of_order(at) { fail :out_of_order }
  if not @show.is_in_progress() { return }
  if position < 0s { fail :negative_position }

  correction = position - @show.clock
  if correction.abs() > max_correction { fail :position_too_far }
  if @show.state != :running { return }

  total = @show.total_correction + correction
  if total.abs() > max_total_correction { fail :too_much_correction }
  @show.total_correction = total
  @show.clock = position
}

// Definitions for the claims

pub spec fn is_within_a_second(time: Duration, other: Duration) -> Bool {
  -1000ms <= time - other <= 1000ms
}

// What the music has added to the show's clock since the last start or resume.
pub spec fn Panel.total_correction(self) -> Duration { @show.total_correction }

pub spec fn Panel.would_overcorrect(self, position: Duration, now: Duration) -> Bool {
  @show_state_at(now) == :running
    and not is_within_a_second(@total_correction() + (position - @show_clock_at(now)), 0s)
}

// Whether the reason for refusing the music's position is true.
pub spec fn Panel.is_true_of_position(
  self,
  reason: Refusal,
  position: Duration,
  now: Duration,
) -> Bool {
  match reason {
    :out_of_order => @is_backdated(now)
    :negative_position => position < 0s
    :position_too_far => not is_within_a_second(position, @show_clock_at(now))
    :too_much_correction => @would_overcorrect(position, now)
    else => false
  }
}
