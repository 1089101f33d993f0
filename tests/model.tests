// Compares the panel with a model that's written from the rules in README.md and NOTES.md. The
// model keeps no state but a log of what happened, and works each answer out from that. Its show
// runs a millisecond at a time.
import firing_panel {
  ArmedRail, CueId, EntryState, IgniterClass, Microamps, Panel, Refusal, ScriptEntry, ScriptRefusal,
  ShowEntry, ShowState,
}

// Rail 0 has two cues and rail 1 has one, so a step can also name a cue that doesn't exist.
const all_cues = [
  CueId { rail: 0, position: 0 },
  CueId { rail: 0, position: 1 },
  CueId { rail: 1, position: 0 },
]

type Index = Int where 0 <= it <= 1

type Event =
  | key_on
  | key_out
  | arm(Index)
  | disarm(Index)
  | passed(Index, Index)
  | failed(Index, Index)
  | press
  | fire(Index, Index)
  | fire_anyway(Index, Index)

type Step =
  | by_hand(Event)
  | load(List<(Index, Index, Pause)>)
  | start
  | advance
  | music(Drift)
  | hold
  | resume
  | stop

// How far the clock moves before a step, or an entry's show time. These add up to each side of the
// dead-man's limit, and of the show's limit on lateness.
table Pause | ms: Int {
  instant   | 0
  tick      | 1
  quarter   | 250
  half      | 1000
  almost    | 1999
  back      | -1
}

// How far the music is from the show's clock. These fall on each side of the limits on corrections,
// and can put a cue on each side of being due or late.
table Drift     | ms: Int {
  in_time       | 0
  just_ahead    | 1
  just_behind   | -1
  ahead         | 250
  behind        | -250
  most_ahead    | 1000
  most_behind   | -1000
  too_far_ahead | 1001
  too_far_back  | -1001
}

type Entry { event: Event, ms: Int }

// The log has only the events that were allowed. The script is kept as it was listed.
type Model {
  log: List<Entry> = [],
  latest_ms: Int = Int.min_value(),
  script: List<ShowEntry> = [],
  show: ShowState = :no_script,
  clock_ms: Int = 0,
  corrections_ms: List<Int> = [],
}

// The position of an event's last entry, or -1 if it has none.
fn Model.last(self, event: Event) -> Int {
  @log.find_last_where(entry => entry.event == event) else -1
}

fn Model.has_fired(self, rail: Index, position: Index) -> Bool {
  @last(:fire(rail, position)) >= 0 or @last(:fire_anyway(rail, position)) >= 0
}

// Looks at the log as it was when the cue fired.
fn Model.had_failed_when_fired(self, rail: Index, position: Index) -> Bool {
  fired_at = max(@last(:fire(rail, position)), @last(:fire_anyway(rail, position)))
  if fired_at < 0 { return false }
  before = Model { log: @log[..fired_at] }
  before.last(:failed(rail, position)) > before.last(:arm(rail))
}

fn Model.is_spent(self, rail: Index) -> Bool {
  @has_fired(rail, 0) and (rail == 1 or @has_fired(rail, 1))
}

fn Model.is_armed(self, rail: Index) -> Bool {
  @last(:arm(rail)) > max(@last(:disarm(rail)), @last(:key_out)) and not @is_spent(rail)
}

fn Model.is_live(self, rail: Index, position: Index) -> Bool {
  (rail, position) != (1, 1) and @is_armed(rail) and not @has_fired(rail, position)
}

fn Model.is_testable(self, rail: Index, position: Index) -> Bool {
  @is_live(rail, position) and @last(:failed(rail, position)) < @last(:arm(rail))
}

fn Model.is_pressed(self, ms: Int) -> Bool {
  @log.any(entry => entry.event == :press and ms - entry.ms < 2000)
}

fn Model.allows(self, event: Event, ms: Int) -> Bool {
  is_in_time_order = ms >= @latest_ms
  match event {
    :key_out => true
    :key_on | :press => is_in_time_order
    :arm(rail) => {
      is_in_time_order
        and @last(:key_on) > @last(:key_out)
        and @last(:arm(rail)) <= @last(:disarm(rail))
        and not @is_spent(rail)
    }
    :disarm(rail) => @last(:arm(rail)) > @last(:disarm(rail))
    :passed(rail, position) => is_in_time_order and @is_testable(rail, position)
    :failed(rail, position) => @is_testable(rail, position)
    :fire(rail, position) => {
      is_in_time_order
        and @is_pressed(ms)
        and @is_testable(rail, position)
        and @last(:passed(rail, position)) > @last(:arm(rail))
    }
    :fire_anyway(rail, position) => {
      last_test = max(@last(:passed(rail, position)), @last(:failed(rail, position)))
      is_in_time_order
        and @is_pressed(ms)
        and @is_live(rail, position)
        and last_test > @last(:arm(rail))
    }
  }
}

fn Model.pass_time(edit self, ms: Int) {
  while @show == :running and @latest_ms < ms {
    @latest_ms += 1
    @clock_ms += 1
    if not @is_pressed(@latest_ms) { @show = :held(:dead_man) }
  }

  @latest_ms = max(@latest_ms, ms)
}

fn Model.is_key_on(self) -> Bool { @last(:key_on) > @last(:key_out) }

// Why a cue that hasn't fired couldn't, whatever the dead-man and the time.
fn Model.obstacle(self, cue: CueId) -> Refusal? {
  armed_at = @last(:arm(cue.rail))
  if not @is_key_on() { return :key_off }
  if not @is_armed(cue.rail) { return :not_armed }
  if @last(:failed(cue.rail, cue.position)) > armed_at { return :continuity_failed }
  if @last(:passed(cue.rail, cue.position)) < armed_at { :untested } else { none }
}

fn Model.in_firing_order(self) -> List<ShowEntry> {
  List
    .filled_by(@script.size, index => (@script[index].show_time, index))
    .sorted()
    .map(((_, index)) => @script[index])
}

fn Model.settle(edit self, cue: CueId, state: EntryState) {
  for edit entry in @script {
    if entry.cue == cue { entry.state = state }
  }

  if @show != :no_script and @script.all(entry => entry.state != :waiting) { @show = :over }
}

fn Model.load(edit self, script: [ScriptEntry]) -> ScriptRefusal? {
  if @show is :running | :held(_) { return :show_in_progress }
  if script.is_empty() { return :empty }
  for index, entry in script {
    if not all_cues.has(entry.cue) { return :bad_entry(index, :no_such_cue) }
    if @has_fired(entry.cue.rail, entry.cue.position) { return :bad_entry(index, :already_fired) }
    if script[..index].any(other => other.cue == entry.cue) {
      return :bad_entry(index, :listed_again)
    }

    if entry.show_time < 0s { return :bad_entry(index, :negative_time) }
  }

  @script =
    script.map(entry => ShowEntry { cue: entry.cue, show_time: entry.show_time, state: :waiting })
  @show = :ready
  @clock_ms = 0
  none
}

fn Model.advance(edit self, ms: Int) -> List<CueId> {
  var fired = List<CueId>()
  for entry in @in_firing_order() {
    late_ms = @clock_ms - entry.show_time.ms()
    if @show != :running or entry.state != :waiting or late_ms < 0 { continue }

    event = Event.fire(entry.cue.rail, entry.cue.position)
    if late_ms > 250 {
      @settle(entry.cue, :skipped(:late))
    } else if not @allows(event, ms) {
      @settle(entry.cue, :skipped(:refused(@obstacle(entry.cue) else panic("there's no reason"))))
    } else {
      @log.push(Entry { event, ms })
      @settle(entry.cue, :fired_by_show(@clock_ms * 1ms))
      fired.push(entry.cue)
    }
  }

  fired
}

fn Model.follow_music(edit self, position_ms: Int, ms: Int) -> Refusal? {
  if ms < @latest_ms { return :out_of_order }
  if @show is :no_script | :ready | :over { return none }
  if position_ms < 0 { return :negative_position }
  if position_ms < @clock_ms - 1000 or position_ms > @clock_ms + 1000 { return :position_too_far }
  if @show is :held(_) { return none }

  corrections_ms = @corrections_ms + [position_ms - @clock_ms]
  if corrections_ms.sum() < -1000 or corrections_ms.sum() > 1000 { return :too_much_correction }
  @corrections_ms = corrections_ms
  @clock_ms = position_ms
  none
}

fn Model.run(edit self) {
  @show = :running
  @corrections_ms.clear()
}

fn Model.stop(edit self) {
  if @show is not (:running | :held(_)) { return }
  for entry in @in_firing_order() {
    if entry.state == :waiting { @settle(entry.cue, :skipped(:stopped)) }
  }
}

// Takes an event that's allowed.
fn Model.record(edit self, event: Event, ms: Int) {
  @log.push(Entry { event, ms })
  if event == :key_out and @show == :running { @show = :held(:key) }
  if event is :fire(rail, position) | :fire_anyway(rail, position) {
    @settle(CueId { rail, position }, :fired_by_hand)
  }
}

// Reports an event to the real panel, and returns whether it was accepted.
fn report(edit panel: Panel, edit held: List<ArmedRail>, event: Event, at: Duration) -> Bool {
  {
    match event {
      :key_on => panel.turn_key_on(at)
      :key_out => panel.remove_key(at)
      :arm(rail) => held.push(panel.arm(rail, at))
      :disarm(rail) => {
        index = held.find_where(armed => armed.rail == rail) else panic("the switch is off")
        panel.disarm(held.remove(index), at)
      }
      :passed(rail, position) => panel.record_test(CueId { rail, position }, :passed, at)
      :failed(rail, position) => panel.record_test(CueId { rail, position }, :failed, at)
      :press => panel.press_dead_man(at)
      :fire(rail, position) => panel.fire(CueId { rail, position }, at)
      :fire_anyway(rail, position) => panel.fire_despite_failed_test(CueId { rail, position }, at)
    }
  } catch _ {
    return false
  }

  true
}

fn is_accepted(call: fn() fails Refusal) -> Bool {
  call() catch _ { return false }
  true
}

// Takes a step in both the panel and the model, and compares their answers.
fn take_step(
  edit panel: Panel,
  edit held: List<ArmedRail>,
  edit model: Model,
  step: Step,
  ms: Int,
) {
  at = ms * 1ms
  if step is not :load(_) { model.pass_time(ms) }
  is_in_time_order = ms >= model.latest_ms
  may_run = is_in_time_order and model.is_key_on() and model.is_pressed(ms)
  match step {
    :by_hand(event) => {
      is_allowed = model.allows(event, ms)
      expect report(edit panel, edit held, event, at) == is_allowed
      if is_allowed { model.record(event, ms) }
    }
    :load(listed) => {
      script = listed.map(((rail, position, time)) => ScriptEntry {
        cue: CueId { rail, position },
        show_time: time.ms * 1ms,
      })

      var refusal: ScriptRefusal? = none
      panel.load_script(script) catch reason { refusal = reason }
      expect refusal == model.load(script)
    }
    :start => {
      is_allowed = may_run and model.show == :ready
      expect is_accepted(() => panel.start_show(at)) == is_allowed
      if is_allowed { model.run() }
    }
    :resume => {
      is_allowed = may_run and model.show is :held(_)
      expect is_accepted(() => panel.resume_show(at)) == is_allowed
      if is_allowed { model.run() }
    }
    :advance => {
      fired: List<CueId>? = panel.advance_show(at) catch _ { none }
      expect fired == if is_in_time_order { some(model.advance(ms)) } else { none }
    }
    :music(drift) => {
      position_ms = model.clock_ms + drift.ms
      var refusal: Refusal? = none
      panel.report_music_position(position_ms * 1ms, at) catch reason { refusal = reason }
      expect refusal == model.follow_music(position_ms, ms)
    }
    :hold => {
      panel.hold_show(at)
      if model.show == :running { model.show = :held(:operator) }
    }
    :stop => {
      panel.stop_show(at)
      model.stop()
    }
  }
}

fn compare(steps: [(Pause, Step)]) {
  class = IgniterClass.new(Microamps(200_000))
  var panel = Panel.new(1, [[class, class], [class]])
  var held = List<ArmedRail>(), model = Model {}, ms = 0
  for (pause, step) in steps {
    // A caller has no ArmedRail to hand back for a switch that's off.
    if step is :by_hand(:disarm(rail)) and not model.allows(:disarm(rail), ms) { continue }

    ms += pause.ms
    take_step(edit panel, edit held, edit model, step, ms)

    expect panel.fireable_cues(ms * 1ms)
      == all_cues.filter(cue => model.allows(:fire(cue.rail, cue.position), ms))
    expect panel.testable_cues().map(cue_test => cue_test.cue)
      == all_cues.filter(cue => model.is_testable(cue.rail, cue.position))
    expect all_cues.filter(cue => panel.was_fired_despite_failed_test(cue))
      == all_cues.filter(cue => model.had_failed_when_fired(cue.rail, cue.position))
    for rail in 0..2 {
      expect (panel.rail_state(rail) == :armed) == model.is_armed(rail)
      expect (panel.rail_state(rail) == :fired) == model.is_spent(rail)
    }

    expect panel.show_state() == model.show and panel.show_clock() == model.clock_ms * 1ms
    expect panel.show_entries() == model.in_firing_order()
    expect panel.check_script().map(entry => (entry.cue, entry.reason))
      == model.in_firing_order()
        .filter(entry => entry.state == :waiting)
        .filter_map(entry => (entry.cue, try model.obstacle(entry.cue)))
  }

  for armed in take held { panel.disarm(take armed, ms * 1ms) }
  expect panel.rail_state(0) != :armed and panel.rail_state(1) != :armed
}

fn by_hand(events: [(Pause, Event)]) -> List<(Pause, Step)> {
  events.map(((pause, event)) => (pause, Step.by_hand(event)))
}

test "a new panel agrees with the model" (steps: List<(Pause, Event)>) { compare(by_hand(steps)) }

// Random steps seldom get as far as firing, so these start with every cue tested.
test "a panel that's ready to fire agrees with the model" (steps: List<(Pause, Event)>) {
  setup: List<Event> = [
    :key_on,
    :arm(0),
    :arm(1),
    :passed(0, 0),
    :failed(0, 1),
    :passed(1, 0),
    :press,
  ]
  compare(by_hand(setup.map(event => (Pause.instant, event)) + steps))
}

test "a new panel's shows agree with the model" (steps: List<(Pause, Step)>) { compare(steps) }

// Random steps seldom get a show running, or keep it so. So these start with every cue tested and
// in the script, and may follow each step with a press, a resume and an advance.
test "a show that's under way agrees with the model" (
  times: [Pause; 3],
  has_failure: Bool,
  steps: List<(Pause, Step, Bool)>,
) {
  setup: List<Step> = [
    :by_hand(:key_on),
    :by_hand(:arm(0)),
    :by_hand(:arm(1)),
    :by_hand(:passed(0, 0)),
    :by_hand(if has_failure { :failed(0, 1) } else { :passed(0, 1) }),
    :by_hand(:passed(1, 0)),
    :load([(1, 0, times[0]), (0, 0, times[1]), (0, 1, times[2])]),
    :by_hand(:press),
    :start,
  ]
  var all = setup.map(step => (Pause.instant, step))
  for (pause, step, carries_on) in steps {
    all.push((pause, step))
    if carries_on {
      all.extend([(:instant, :by_hand(:press)), (:instant, :resume), (:instant, :advance)])
    }
  }

  compare(all)
}
