// The rails and their cues, and the calls that read them.
part of firing_panel

// A rail is fired once its last cue is.
pub type RailState = disarmed | armed | fired
pub type CueState = untested | passed | failed | fired

// A rail's position on the panel, and a cue's position on that rail. Both count from 0.
pub data CueId { rail: Int, position: Int }

type Cue {
  igniter: IgniterClass,
  state: CueState = :untested,
  was_fired_despite_failed_test: Bool = false,
}

// The switch is on while the caller holds the rail's ArmedRail, which can outlast the arming.
type Rail { cues: List<Cue>, state: RailState = :disarmed, is_switch_on: Bool = false }
  where state != :armed or is_switch_on
  // A rail is fired exactly when it has cues and they've all been fired.
  claim (@state == :fired) == (@cues.size > 0 and every cue in @cues { cue.state == :fired })

pub fn Panel.rail_state(self, rail: Int) -> RailState? { @rails.get(rail)?.state }

pub fn Panel.cue_state(self, cue: CueId) -> CueState? { @find_cue(cue)?.state }

pub fn Panel.igniter_class(self, cue: CueId) -> IgniterClass? { @find_cue(cue)?.igniter }

// Lists every cue, rail by rail.
pub fn Panel.cues(self) -> List<CueId> {
  claim every cue: CueId { result.has(cue) == @has_cue(cue) }
  claim is_sorted_rail_by_rail(result)

  var cues = List<CueId>()
  for rail in 0..@rails.size {
    for position in 0..@rails[rail].cues.size {
      invariant every cue: CueId {
        cues.has(cue)
          == if cue.rail == rail {
            0 <= cue.position < position
          } else {
            cue.rail < rail and @has_cue(cue)
          }
      }

      cues.push(CueId { rail, position })
    }
  }

  cues
}

// Returns a cue that current may be sent to, for a test or to fire it.
fn Panel.live_cue(self, cue: CueId) -> Cue fails Refusal {
  found = @find_cue(cue) else fail :no_such_cue
  if not @is_key_on { fail :key_off }
  if @rail_state(cue.rail) != :armed { fail :not_armed }
  found
}

fn Panel.find_cue(self, cue: CueId) -> Cue? { cue_on(@rails, cue) }

fn cue_on(rails: [Rail], cue: CueId) -> Cue? { (try rails.get(cue.rail)).cues.get(cue.position) }

// Definitions for the claims

pub spec fn Panel.has_cue(self, cue: CueId) -> Bool { @cue_state(cue) is not none }

// Whether the reason for refusing a cue is true. A call that's given no time can't blame the time.
pub spec fn Panel.is_true_of_cue(self, reason: Refusal, cue: CueId, time: Duration?) -> Bool {
  match reason {
    :out_of_order => time is some(now) and @is_backdated(now)
    :no_such_cue => not @has_cue(cue)
    :key_off => not @is_key_on
    :not_armed => @rail_state(cue.rail) != :armed
    :already_fired => @has_fired(cue)
    :untested => @cue_state(cue) == :untested
    :continuity_failed => @cue_state(cue) == :failed
    :no_recent_press => time is some(now) and not @is_pressed(now)
    :no_such_rail | :switch_already_on | :no_script | :already_started | :show_over | :not_held =>
      false
    :negative_position | :position_too_far | :too_much_correction => false
  }
}

// Rail by rail, and then by position, with no cue twice.
pub spec fn is_sorted_rail_by_rail(cues: [CueId]) -> Bool {
  every later in 0..cues.size {
    every earlier in 0..later {
      (cues[earlier].rail, cues[earlier].position) < (cues[later].rail, cues[later].position)
    }
  }
}
