// The interlock rules of a fireworks firing panel: key, arm, continuity test, fire.
//
// The package reads no clock and drives no hardware. Each time is a Duration since a start that the
// caller chooses, such as power-on. Each report moves the panel's time forward, even if it's
// refused, and a refusal changes nothing else.

pub module

must not panic

import ./igniter
import ./refusal

pub type Microamps = igniter.Microamps
pub type IgniterClass = igniter.IgniterClass
pub type NoSafeTestCurrent = igniter.NoSafeTestCurrent
pub type Refusal = refusal.Refusal

pub type RailState = disarmed | armed

type Cue { igniter: IgniterClass }

// The switch is on while the caller holds the rail's ArmedRail, which can outlast the arming.
type Rail { cues: List<Cue>, state: RailState = :disarmed, is_switch_on: Bool = false }
  where state != :armed or is_switch_on

// It's unique because a copy would stay armed after the key was removed from the original.
pub unique type Panel {
  pub readonly id: Int,
  pub readonly is_key_on: Bool = false,
  pub readonly latest_time: Duration? = none,
  rails: List<Rail>,
}
  // No rail is armed without the key.
  claim @is_key_on or every rail in @rails { rail.state != :armed }

// Stands for an arm switch that's on. It can't be copied or dropped, so code that arms a rail only
// compiles if every path hands this back to `disarm`.
pub unique type ArmedRail { pub readonly panel_id: Int, pub readonly rail: Size } must finish

// Makes a panel with its key out. Each rail lists the igniter classes of its cues. Give each panel
// of a program its own id, so that one can't be handed another's ArmedRail.
pub fn Panel.new(id: Int, rails: [List<IgniterClass>]) -> Panel {
  claim result.id == id and not result.is_key_on and result.latest_time is none

  Panel { id, rails: rails.map(classes => Rail { cues: classes.map(igniter => Cue { igniter }) }) }
}

pub fn Panel.rail_state(self, rail: Int) -> RailState? { @rails.get(rail)?.state }

// Time

fn Panel.is_out_of_order(self, at: Duration) -> Bool {
  @latest_time is some(latest) and at < latest
}

fn Panel.advance_time(edit self, at: Duration) {
  if not @is_out_of_order(at) { @latest_time = at }
}

// The key

pub fn Panel.turn_key_on(edit self, at: Duration) fails Refusal {
  claim fails == (old self).is_out_of_order(at)
  claim @is_key_on == (succeeds or old @is_key_on)
  claim @rails == old @rails

  @advance_time(at)
  if @is_out_of_order(at) { fail :out_of_order }
  @is_key_on = true
}

// Reports that the key was turned off or pulled out. That's never refused, whatever the time.
pub fn Panel.remove_key(edit self, at: Duration) {
  claim not @is_key_on
  claim every rail: Int { @rail_state(rail) != :armed }

  @advance_time(at)
  for edit rail in @rails { rail.disarm() }
  @is_key_on = false
}

// Arming

// Reports that a rail's arm switch was turned on.
pub fn Panel.arm(edit self, rail: Int, at: Duration) -> ArmedRail fails Refusal {
  claim if succeeds { old @is_key_on and @rail_state(rail) == :armed }
  claim if succeeds { result.rail == rail and @can_take_back(result) }
  claim if fails { @rails == old @rails }

  @advance_time(at)
  if @arm_refusal(rail, at) is some(reason) { fail reason }
  @rails[rail].arm()
  ArmedRail { panel_id: @id, rail }
}

fn Panel.arm_refusal(self, position: Int, at: Duration) -> Refusal? {
  rail = @rails.get(position) else return :no_such_rail
  if @is_out_of_order(at) { return :out_of_order }
  if not @is_key_on { return :key_off }
  if rail.is_switch_on { :switch_already_on } else { none }
}

// Reports that a rail's arm switch was turned off. That's never refused, whatever the time.
pub fn Panel.disarm(edit self, take armed: ArmedRail, at: Duration) {
  // Accepting another panel's would leave that panel's rail armed, and forgotten.
  require @can_take_back(armed)
  claim @rail_state(old armed.rail) == :disarmed

  ArmedRail { rail, .. } = take armed
  @advance_time(at)
  @rails[rail].disarm()
  @rails[rail].is_switch_on = false
}

// Whether an ArmedRail is from this panel.
pub fn Panel.can_take_back(self, armed: ArmedRail) -> Bool {
  armed.panel_id == @id and armed.rail < @rails.size
}

fn Rail.arm(edit self) {
  @is_switch_on = true
  @state = :armed
}

fn Rail.disarm(edit self) { @state = :disarmed }
