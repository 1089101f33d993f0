// Compares the panel with a model that's written from the rules in NOTES.md. The model keeps no
// state but a log of what happened, and works each answer out from that.
import firing_panel { ArmedRail, CueId, IgniterClass, Microamps, Panel }

// Rail 0 has two cues and rail 1 has one, so a step can also name a cue that doesn't exist.
const all_cues = [
  CueId { rail: 0, position: 0 },
  CueId { rail: 0, position: 1 },
  CueId { rail: 1, position: 0 },
]

type Index = Int where 0 <= it <= 1

type Event =
  | key_on
  | key_out
  | arm(Index)
  | disarm(Index)
  | passed(Index, Index)
  | failed(Index, Index)
  | press
  | fire(Index, Index)
  | fire_anyway(Index, Index)

// How far the clock moves before an event. These add up to each side of the dead-man's limit.
table Pause | ms: Int {
  instant   | 0
  tick      | 1
  half      | 1000
  almost    | 1999
  back      | -1
}

type Entry { event: Event, ms: Int }

// The log has only the events that were allowed.
type Model { log: List<Entry> = [], latest_ms: Int = Int.min_value() }

// The position of an event's last entry, or -1 if it has none.
fn Model.last(self, event: Event) -> Int {
  @log.find_last_where(entry => entry.event == event) else -1
}

fn Model.has_fired(self, rail: Index, position: Index) -> Bool {
  @last(:fire(rail, position)) >= 0 or @last(:fire_anyway(rail, position)) >= 0
}

fn Model.is_spent(self, rail: Index) -> Bool {
  @has_fired(rail, 0) and (rail == 1 or @has_fired(rail, 1))
}

fn Model.is_armed(self, rail: Index) -> Bool {
  @last(:arm(rail)) > max(@last(:disarm(rail)), @last(:key_out)) and not @is_spent(rail)
}

fn Model.is_live(self, rail: Index, position: Index) -> Bool {
  (rail, position) != (1, 1) and @is_armed(rail) and not @has_fired(rail, position)
}

fn Model.is_testable(self, rail: Index, position: Index) -> Bool {
  @is_live(rail, position) and @last(:failed(rail, position)) < @last(:arm(rail))
}

fn Model.is_pressed(self, ms: Int) -> Bool {
  @log.any(entry => entry.event == :press and ms - entry.ms < 2000)
}

fn Model.allows(self, event: Event, ms: Int) -> Bool {
  is_in_order = ms >= @latest_ms
  match event {
    :key_out => true
    :key_on | :press => is_in_order
    :arm(rail) => {
      is_in_order
        and @last(:key_on) > @last(:key_out)
        and @last(:arm(rail)) <= @last(:disarm(rail))
        and not @is_spent(rail)
    }
    :disarm(rail) => @last(:arm(rail)) > @last(:disarm(rail))
    :passed(rail, position) => is_in_order and @is_testable(rail, position)
    :failed(rail, position) => @is_testable(rail, position)
    :fire(rail, position) => {
      is_in_order
        and @is_pressed(ms)
        and @is_testable(rail, position)
        and @last(:passed(rail, position)) > @last(:arm(rail))
    }
    :fire_anyway(rail, position) => {
      last_test = max(@last(:passed(rail, position)), @last(:failed(rail, position)))
      is_in_order and @is_pressed(ms) and @is_live(rail, position) and last_test > @last(:arm(rail))
    }
  }
}

// Reports an event to the real panel, and returns whether it was accepted.
fn report(edit panel: Panel, edit held: List<ArmedRail>, event: Event, at: Duration) -> Bool {
  {
    match event {
      :key_on => panel.turn_key_on(at)
      :key_out => panel.remove_key(at)
      :arm(rail) => held.push(panel.arm(rail, at))
      :disarm(rail) => {
        index = held.find_where(armed => armed.rail == rail) else panic("the switch is off")
        panel.disarm(held.remove(index), at)
      }
      :passed(rail, position) => panel.record_test(CueId { rail, position }, :passed, at)
      :failed(rail, position) => panel.record_test(CueId { rail, position }, :failed, at)
      :press => panel.press_dead_man(at)
      :fire(rail, position) => panel.fire(CueId { rail, position }, at)
      :fire_anyway(rail, position) => panel.fire_despite_failed_test(CueId { rail, position }, at)
    }
  } catch _ {
    return false
  }

  true
}

fn compare(steps: [(Pause, Event)]) {
  class = IgniterClass.new(Microamps(200_000))
  var panel = Panel.new(1, [[class, class], [class]])
  var held = List<ArmedRail>(), model = Model {}, ms = 0
  for (pause, event) in steps {
    // A caller has no ArmedRail to hand back for a switch that's off.
    if event is :disarm(_) and not model.allows(event, ms) { continue }

    ms += pause.ms
    is_allowed = model.allows(event, ms)
    expect report(edit panel, edit held, event, ms * 1ms) == is_allowed
    if is_allowed { model.log.push(Entry { event, ms }) }
    model.latest_ms = max(model.latest_ms, ms)

    expect panel.fireable_cues(ms * 1ms)
      == all_cues.filter(cue => model.allows(:fire(cue.rail, cue.position), ms))
    expect panel.testable_cues().map(allowed => allowed.cue)
      == all_cues.filter(cue => model.is_testable(cue.rail, cue.position))
    for rail in 0..2 {
      expect (panel.rail_state(rail) == :armed) == model.is_armed(rail)
      expect (panel.rail_state(rail) == :fired) == model.is_spent(rail)
    }
  }

  for armed in take held { panel.disarm(take armed, ms * 1ms) }
  expect panel.rail_state(0) != :armed and panel.rail_state(1) != :armed
}

test "a new panel agrees with the model" (steps: List<(Pause, Event)>) { compare(steps) }

// Random steps seldom get as far as firing, so these start with every cue tested.
test "a panel that's ready to fire agrees with the model" (steps: List<(Pause, Event)>) {
  setup: List<Event> = [
    :key_on,
    :arm(0),
    :arm(1),
    :passed(0, 0),
    :failed(0, 1),
    :passed(1, 0),
    :press,
  ]
  compare(setup.map(event => (Pause.instant, event)) + steps)
}
