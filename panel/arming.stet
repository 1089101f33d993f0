// The key, and each rail's arm switch.
part of firing_panel

// Stands for an arm switch that's on. It can't be copied or dropped, so code that arms a rail only
// compiles if every path hands this back to `disarm`.
pub unique type ArmedRail { pub readonly panel_id: Int, pub readonly rail: Size } must finish

pub fn Panel.turn_key_on(edit self, at: Duration) fails Refusal {
  claim if (old self).is_backdated(at) { fails :out_of_order } else { succeeds }
  claim @is_key_on == (succeeds or old @is_key_on)
  claim @latest_time == (old self).time_after(at)
  claim @rails == old @rails

  @advance_time(at)
  if @is_out_of_order(at) { fail :out_of_order }
  @is_key_on = true
}

// Reports that the key was turned off or pulled out. That's never refused, whatever the time.
pub fn Panel.remove_key(edit self, at: Duration) {
  claim not @is_key_on
  claim every rail: Int { @rail_state(rail) != :armed }
  claim every rail: Int {
    if (old self).rail_state(rail) == :armed {
      @rail_state(rail) == :disarmed
    } else {
      @rail_state(rail) == (old self).rail_state(rail)
    }
  }

  claim @show_state() == (old self).show_state_if_held(:key, at)
  claim @latest_time == (old self).time_after(at)

  @advance_time(at)
  @show.hold(:key)
  for edit rail in @rails { rail.disarm() }
  @is_key_on = false
}

// Reports that a rail's arm switch was turned on. Its cues have to be tested anew, since they may
// have been rewired while it was disarmed.
pub fn Panel.arm(edit self, rail: Int, at: Duration) -> ArmedRail fails Refusal {
  claim succeeds == (old self).may_arm(rail, at)
  claim if fails reason { (old self).is_true_of_rail(reason, rail, at) }
  claim if succeeds { @rail_state(rail) == :armed }
  claim if succeeds { result.rail == rail and @can_take_back(result) }
  claim every other: Int {
    @is_switch_on(other) == ((succeeds and other == rail) or (old self).is_switch_on(other))
  }

  claim every other: Int {
    other == rail or @rail_state(other) == (old self).rail_state(other)
  }

  claim every cue: CueId {
    if succeeds and cue.rail == rail and @has_cue(cue) {
      @cue_state(cue) is some(:untested | :fired)
    } else {
      @cue_state(cue) == (old self).cue_state(cue)
    }
  }

  claim if fails { @rails == old @rails }
  claim @latest_time == (old self).time_after(at)

  @advance_time(at)
  if @arm_refusal(rail, at) is some(reason) { fail reason }
  @rails[rail].arm()
  ArmedRail { panel_id: @id, rail }
}

fn Panel.arm_refusal(self, position: Int, at: Duration) -> Refusal? {
  rail = @rails.get(position) else return :no_such_rail
  if @is_out_of_order(at) { return :out_of_order }
  if not @is_key_on { return :key_off }
  if rail.state == :fired { return :already_fired }
  if rail.is_switch_on { :switch_already_on } else { none }
}

// Reports that a rail's arm switch was turned off. That's never refused, whatever the time. The
// rail ends as fired if its last cue was, and otherwise as disarmed.
pub fn Panel.disarm(edit self, take armed: ArmedRail, at: Duration) {
  // Accepting another panel's would leave that panel's rail armed, and forgotten.
  require @can_take_back(armed)

  // Each ArmedRail that's used up turns exactly one switch off.
  claim (old self).is_switch_on(old armed.rail) and not @is_switch_on(old armed.rail)
  claim every other: Int {
    @is_switch_on(other) == (other != old armed.rail and (old self).is_switch_on(other))
  }

  claim @rail_state(old armed.rail)
    == if (old self).rail_state(old armed.rail) == :fired { :fired } else { :disarmed }
  claim every other: Int {
    other == old armed.rail or @rail_state(other) == (old self).rail_state(other)
  }

  claim @latest_time == (old self).time_after(at)

  ArmedRail { rail, .. } = take armed
  @advance_time(at)
  @rails[rail].disarm()
  @rails[rail].is_switch_on = false
}

// Whether `disarm` accepts an ArmedRail: it has this panel's id, and that rail's switch is on here.
// Panels that share an id can swap theirs for the same rail, but then each still has to get one.
pub fn Panel.can_take_back(self, armed: ArmedRail) -> Bool {
  claim result == (armed.panel_id == @id and @is_switch_on(armed.rail))

  armed.panel_id == @id and @rails.get(armed.rail) is some(rail) and rail.is_switch_on
}

fn Rail.arm(edit self) {
  require @state != :fired

  @is_switch_on = true
  @state = :armed
  for edit cue in @cues {
    if cue.state != :fired { cue.state = :untested }
  }
}

fn Rail.disarm(edit self) {
  if @state == :armed { @state = :disarmed }
}

// Definitions for the claims

pub spec fn Panel.is_switch_on(self, rail: Int) -> Bool {
  0 <= rail < @rails.size and @rails[rail].is_switch_on
}

pub spec fn Panel.may_arm(self, rail: Int, now: Duration) -> Bool {
  @is_key_on
    and @rail_state(rail) == :disarmed
    and not @is_switch_on(rail)
    and not @is_backdated(now)
}

// Whether the reason for refusing to arm a rail is true.
pub spec fn Panel.is_true_of_rail(self, reason: Refusal, rail: Int, now: Duration) -> Bool {
  match reason {
    :out_of_order => @is_backdated(now)
    :no_such_rail => @rail_state(rail) is none
    :key_off => not @is_key_on
    :switch_already_on => @is_switch_on(rail)
    :already_fired => @rail_state(rail) == :fired
    else => false
  }
}
