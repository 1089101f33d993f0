// Which cues may fire, and firing them.
part of firing_panel

// Lists the cues that `fire` would accept now, rail by rail.
pub fn Panel.fireable_cues(self, now: Duration) -> List<CueId> {
  claim every cue: CueId { result.has(cue) == @may_fire(cue, now) }
  claim is_sorted_rail_by_rail(result)

  @cues().filter(cue => @fire_refusal(cue, now) is none)
}

// Returns why `fire` would refuse a cue now, or none if it wouldn't. It's :continuity_failed only
// if nothing else is in the way.
pub fn Panel.fire_refusal(self, cue: CueId, now: Duration) -> Refusal? {
  claim (result is none) == @may_fire(cue, now)
  claim if result is some(reason) { @is_true_of_cue(reason, cue, now) }
  claim (result == :continuity_failed)
    == (@interlocks_are_closed(cue.rail, now) and @cue_state(cue) == :failed)

  @obstacle(cue, now)
}

// Returns the first thing in the way of firing a cue. If it's given no time, it leaves out the
// order of reports and the dead-man switch.
fn Panel.obstacle(self, cue: CueId, time: Duration?) -> Refusal? {
  if time is some(now) and @is_out_of_order(now) { return :out_of_order }
  found = @live_cue(cue) catch reason { return reason }
  if time is some(now) and not @has_recent_press(now) { return :no_recent_press }
  match found.state {
    :untested => :untested
    :passed => none
    :failed => :continuity_failed
    :fired => :already_fired
  }
}

// Records a cue as fired. Send the firing current only if this succeeds.
pub fn Panel.fire(edit self, cue: CueId, at: Duration) fails Refusal {
  claim succeeds == (old self).may_fire(cue, at)
  claim if fails reason { (old self).fire_refusal(cue, at) == reason }
  claim if succeeds { @differs_by_firing(old self, [cue]) } else { @rails == old @rails }
  claim @latest_time == (old self).time_after(at)

  @advance_time(at)
  if @fire_refusal(cue, at) is some(reason) { fail reason }
  @mark_fired(cue)
}

// Does what `fire` does, and also accepts a cue whose continuity test failed, since a marginal
// connection often still lights. Every other rule applies.
pub restricted fn Panel.fire_despite_failed_test(edit self, cue: CueId, at: Duration)
    fails Refusal {
  weakens "A cue whose continuity test failed is fired, so it may light late or not at all."

  claim succeeds
    == ((old self).interlocks_are_closed(cue.rail, at)
      and (old self).cue_state(cue) is some(:passed | :failed))
  claim if fails reason { (old self).fire_refusal(cue, at) == reason }
  claim if succeeds { @differs_by_firing(old self, [cue]) } else { @rails == old @rails }
  claim @latest_time == (old self).time_after(at)

  @advance_time(at)
  if @fire_refusal(cue, at) is some(reason) and reason != :continuity_failed { fail reason }
  @mark_fired(cue)
}

// Whether a cue has fired, and its test stood as failed when it did. Such a cue is the likeliest to
// be still live, so nothing clears this.
pub fn Panel.was_fired_despite_failed_test(self, cue: CueId) -> Bool {
  @find_cue(cue) is some(found) and found.was_fired_despite_failed_test
}

// Every cue fires through here, by hand or by the show, so the show never waits for a fired one.
inline fn Panel.mark_fired(edit self, cue: CueId) {
  // A `proved require` would hide this body from a caller's proof that `disarm` can't panic.
  require @find_cue(cue) is not none

  @rails[cue.rail].mark_fired(cue.position)
  @show.move_to_waiting(@rails)
}

fn Rail.mark_fired(edit self, position: Size) {
  require position < @cues.size

  if @cues[position].state == :failed { @cues[position].was_fired_despite_failed_test = true }
  @cues[position].state = :fired
  if @cues.all(cue => cue.state == :fired) { @state = :fired }
}

// Definitions for the claims

// The key is on, the rail is armed and the dead-man is pressed, at a time that's not out of order.
pub spec fn Panel.interlocks_are_closed(self, rail: Int, now: Duration) -> Bool {
  @is_key_on and @rail_state(rail) == :armed and @is_pressed(now) and not @is_backdated(now)
}

pub spec fn Panel.may_fire(self, cue: CueId, now: Duration) -> Bool {
  @interlocks_are_closed(cue.rail, now) and @cue_state(cue) == :passed
}

pub spec fn Panel.has_fired(self, cue: CueId) -> Bool { @cue_state(cue) == :fired }

// The given cues have fired, and every other is as it was. So is every rail, unless it was armed
// and its last cue is among them.
pub spec fn Panel.differs_by_firing(self, before: Panel, fired: [CueId]) -> Bool {
  (every cue: CueId {
    @cue_state(cue) == if fired.has(cue) { some(CueState.fired) } else { before.cue_state(cue) }
  })
    and every rail: Int {
      @rail_state(rail) == before.rail_state(rail)
        or (fired.any(cue => cue.rail == rail)
          and before.rail_state(rail) == :armed
          and @rail_state(rail) == :fired)
    }
}
