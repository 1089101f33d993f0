// Continuity tests: which cues may be tested, at what current, and what was found.
part of firing_panel

pub type Continuity = passed | failed

// A cue that may be tested, and the current to test it with.
pub data CueTest { cue: CueId, current: Microamps }

// Lists the cues that may be tested, rail by rail.
pub fn Panel.testable_cues(self) -> List<CueTest> {
  // No test in the list can light its igniter.
  claim every cue_test in result {
    @igniter_class(cue_test.cue) is some(class)
      and 0 < Int(cue_test.current) < Int(class.no_fire_current)
  }

  claim every cue_test in result { @is_rated_current(cue_test.cue, cue_test.current) }
  claim every cue_test in result { @is_testable(cue_test.cue) }
  claim is_sorted_rail_by_rail(result.map(cue_test => cue_test.cue))
  claim every cue: CueId {
    if @is_testable(cue) { result.any(cue_test => cue_test.cue == cue) }
  }

  @cues().filter_map(cue => CueTest { cue, current: @test_current(cue) catch _ { return none } })
}

// Returns the current to test a cue with, or fails if it may not be tested.
pub fn Panel.test_current(self, cue: CueId) -> Microamps fails Refusal {
  claim succeeds == @is_testable(cue)
  claim if fails reason { @is_true_of_cue(reason, cue, none) }
  claim if succeeds { @is_rated_current(cue, result) }
  claim if succeeds {
    @igniter_class(cue) is some(class) and 0 < Int(result) < Int(class.no_fire_current)
  }

  if @test_refusal(cue) is some(reason) { fail reason }
  @rails[cue.rail].cues[cue.position].igniter.test_current()
}

// Reports the result of a cue's continuity test. While the rail is armed, a failure counts whatever
// its time, since refusing a backdated one would leave the cue free to fire on an earlier pass.
pub fn Panel.record_test(edit self, cue: CueId, outcome: Continuity, at: Duration) fails Refusal {
  claim succeeds
    == ((old self).is_testable(cue) and (outcome == :failed or not (old self).is_backdated(at)))
  claim if fails reason { (old self).is_true_of_cue(reason, cue, at) }
  claim if fails { @rails == old @rails }
  claim @latest_time == (old self).time_after(at)
  claim if succeeds {
    @cue_state(cue) == if outcome == :passed { :passed } else { :failed }
  }

  claim every other: CueId {
    other == cue or @cue_state(other) == (old self).cue_state(other)
  }

  @advance_time(at)
  if outcome == :passed and @is_out_of_order(at) { fail :out_of_order }
  if @test_refusal(cue) is some(reason) { fail reason }
  @rails[cue.rail].cues[cue.position].state = match outcome {
    :passed => :passed
    :failed => :failed
  }
}

// Returns why a cue may not be tested, or none if it may. A result is only taken for a test that
// was allowed, so this decides both the current and the report.
fn Panel.test_refusal(self, cue: CueId) -> Refusal? {
  found = @live_cue(cue) catch reason { return reason }
  match found.state {
    :untested | :passed => none
    // A marginal connection would pass sooner or later, so a failure stands until the next arming.
    :failed => :continuity_failed
    :fired => :already_fired
  }
}

// Definitions for the claims

pub spec fn Panel.is_testable(self, cue: CueId) -> Bool {
  @is_key_on and @rail_state(cue.rail) == :armed and @cue_state(cue) is some(:untested | :passed)
}

// A fifth of the cue's no-fire current, up to 50 mA.
pub spec fn Panel.is_rated_current(self, cue: CueId, current: Microamps) -> Bool {
  @igniter_class(cue) is some(class) and Int(current) == min(Int(class.no_fire_current) / 5, 50_000)
}
