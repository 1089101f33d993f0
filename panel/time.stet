// The panel's time, which is that of its latest report, and the dead-man press that ages by it.
part of firing_panel

// A dead-man press allows firing until it's this old.
pub const dead_man_window = 2000ms

// Reports a press of the dead-man switch. While it's held down, keep reporting it.
pub fn Panel.press_dead_man(edit self, at: Duration) fails Refusal {
  claim if (old self).is_backdated(at) { fails :out_of_order } else { succeeds }
  claim @last_press == if succeeds { some(at) } else { old @last_press }
  claim @latest_time == (old self).time_after(at)
  claim @rails == old @rails

  @advance_time(at)
  if @is_out_of_order(at) { fail :out_of_order }
  @last_press = at
}

fn Panel.has_recent_press(self, now: Duration) -> Bool {
  @last_press is some(press) and now - press < dead_man_window
}

fn Panel.is_out_of_order(self, at: Duration) -> Bool {
  @latest_time is some(latest) and at < latest
}

fn Panel.advance_time(edit self, at: Duration) {
  if @is_out_of_order(at) { return }
  if @latest_time is some(latest) and @last_press is some(press) {
    @show.run_clock(press, latest, at)
  }

  @latest_time = at
}

// Definitions for the claims

// The last dead-man press is under 2000 ms old.
pub spec fn Panel.is_pressed(self, now: Duration) -> Bool {
  @last_press is some(press) and now - press < 2000ms
}

// Whether a report with this time would be out of order.
pub spec fn Panel.is_backdated(self, time: Duration) -> Bool {
  @latest_time is some(latest) and latest > time
}

pub spec fn Panel.has_reached(self, time: Duration) -> Bool {
  @latest_time is some(latest) and latest >= time
}

// The panel's time after a report, whether that's accepted or refused.
pub spec fn Panel.time_after(self, at: Duration) -> Duration { max(at, @latest_time else at) }
