# firing_panel

This Stet package holds the safety rules of a fireworks firing panel, so that a panel's firmware and
a training simulator can share them. Your program tells it what the operator does, and when. It says
which fireworks may be tested, at what current, and which may fire. It can also run a timed show, in
step with music. It reads no clock and drives no hardware.

A **cue** is one firework's electric igniter, and a **rail** is a group of cues that share an arm
switch. The operator fires a cue in four steps:
1. Turn the panel's **key** on.
2. **Arm** the cue's rail.
3. Run a **continuity test**, which sends a small current through the igniter to check its wiring.
   That current is below the **no-fire current** of the igniter's class, which is the most that its
   maker guarantees won't light it.
4. Press the **dead-man** switch, which shows that someone is at the controls, and fire within two
   seconds.

A call that tells the panel what happened, and takes its time `at`, is a **report**. The panel
refuses a report that would break a rule, and says why. Crews sometimes fire a cue that failed its
test, since a marginal connection often still lights. Only `fire_despite_failed_test` allows that.
It's called the **marked function**, and a venue can forbid it.

## Two limits to know first
Arming a rail gives your program an `ArmedRail`, which it has to hand back by disarming, or it
doesn't build. So an armed rail can never be forgotten, but that has two costs:
- **Firmware in another language can't arm a rail in one call and disarm it in a later one.** Such a
  library doesn't build. Write the event loop in Stet, and have it call your firmware. See
  [Firmware in another language](#firmware-in-another-language).
- **A web page can't keep a panel between events.** Keep the reports, and replay them on a new panel
  at each event. See [A simulator on a web page](#a-simulator-on-a-web-page).

## Firing your first cue
Make a project and add the package to it, where DIR is the full path of this folder:

```sh
stet new venue tool empty
cd venue
stet add DIR pyro/firing_panel
```

Replace src/main.stet with this program:

```stet file=src/main.stet
import pyro/firing_panel { CueId, IgniterClass, Microamps, Panel }

fn test_and_fire(edit panel: Panel, cue: CueId) {
  current = panel.test_current(cue)
  Console.print("testing at {Int(current)} microamps")
  panel.record_test(cue, :passed, 2s)  // Report what your test circuit found.

  panel.press_dead_man(3s)  // Report only a real press, with the time that it was made.
  panel.fire(cue, 4s)
  Console.print("fire")  // Send the firing current only once `fire` has succeeded.
}

fn main() {
  e_match = IgniterClass.new(Microamps(200_000))  // Its no-fire current, from its data sheet.
  var panel = Panel.new(1, [[e_match]])  // Panel 1 has one rail, with one cue.

  panel.turn_key_on(0s)
  armed = panel.arm(0, 1s)
  test_and_fire(edit panel, CueId { rail: 0, position: 0 }) catch reason {
    Console.print("refused: {reason}")
  }

  panel.disarm(take armed, 5s)  // The program doesn't compile if any path skips this.
}
```

Run it with `stet run`, and it prints:

```text
testing at 40000 microamps
fire
```

For a longer example, demo/main.stet is an event loop with several rails. Run it from this folder
with `stet run demo/main.stet`.

## Calls
Rails and cues count from 0. A refused call fails with a `Refusal`, or for a show's script a
`ScriptRefusal`. Both print as sentences.

A time is a Duration since a start that you choose, such as power-on, on a clock that doesn't stop,
go back or wrap. **If the times stop rising, a dead-man press never gets old.** That also happens
past 36,000 years, where a Duration stops, as it does if you give `Duration.from_ms` the
microseconds since 1970.

| Call | What it does |
|-|-|
| `turn_key_on(at)` | Lets rails be armed. |
| `remove_key(at)` | Disarms every rail, and holds a running show. It's never refused. |
| `arm(rail, at)` | Arms a rail, and returns an `ArmedRail` that you have to hand back. |
| `disarm(take armed, at)` | Turns the arm switch off. The rail ends as fired if all its cues were, and otherwise as disarmed. |
| `testable_cues()`, `test_current(cue)` | Say which cues may be tested, and at what current: a fifth of the no-fire current, rounded down, and at most 50 mA. |
| `record_test(cue, outcome, at)` | Records `:passed` or `:failed`. A failure stands until the rail is armed again. |
| `press_dead_man(at)` | Allows firing for the next 2000 ms. While the switch is held, keep reporting it. A switch that's jammed down therefore allows firing. |
| `fireable_cues(now)`, `fire_refusal(cue, now)` | Say which cues may fire now, or why one may not. |
| `fire(cue, at)` | Records a cue that passed its test as fired. |
| `fire_despite_failed_test(cue, at)` | Does the same, and also accepts a cue that failed its test. |
| `was_fired_despite_failed_test(cue)` | Says if a cue's test stood as failed when it was fired. **Such a cue may well be still live,** though it reads as fired, so check before you clear the site. It lasts as long as the panel. |
| `cues()`, `rail_state(rail)`, `cue_state(cue)`, `igniter_class(cue)` | Read the panel, for a display. |

## Running a scripted show
A **script** lists cues, each with its **show time**, which is when to fire it by the show's own
clock. A show that's **held** is paused, with that clock stopped. An entry of the script is
**waiting** until it's fired or skipped. The reasons for a hold and a skip print as sentences.

Start from demo/scripted_show.stet, which is a whole show in one file. Run it from this folder with
`stet run demo/scripted_show.stet`. To use it in your project, change its import to
`pyro/firing_panel`. It loads a script, arms and tests the rails, checks the script and starts.
Then, many times a second, it reports the switches, calls `advance_show` and lights the cues that
come back.

| Call | What it does |
|-|-|
| `load_script(entries)` | Takes a `ScriptEntry { cue, show_time }` for each cue, in any order. Ties fire as listed. It's refused while a show is running or held, if it's empty, or for a cue that doesn't exist, has fired or is listed again, or a negative time. |
| `check_script()` | Lists the waiting entries that couldn't fire as things stand, and why. It ignores the dead-man and the time. |
| `start_show(at)`, `resume_show(at)` | Start a ready script, or restart a held show. Both need the key on and a press under 2000 ms old. |
| `advance_show(at)` | Fires each waiting entry whose time has come, and returns the cues to light. It skips for good an entry that's over 250 ms late, or that `fire` would refuse. |
| `report_music_position(position, at)` | Sets a running show's clock to the music's position. See below. |
| `hold_show(at)` | Holds a running show, and stops its clock. It's never refused. |
| `stop_show(at)` | Ends a running or held show, and skips its waiting entries. It's never refused. |
| `show_state()`, `show_clock()` | Read the show as of the latest report: `:no_script`, `:ready`, `:running`, `:held(cause)` or `:over`. |
| `show_entries()` | Lists the entries in firing order, each `:waiting`, `:fired_by_show(clock)`, `:fired_by_hand` or `:skipped(reason)`. `clock` is what the show's clock read as the cue fired. |

- A show also holds when the key is removed, and at the instant that the last press becomes 2000 ms
  old. Only `resume_show` restarts it, so call that only when the operator asks.
- Start or resume once for each push of the button, however long it stays down, or a stuck button
  will restart a show that holds. If a push is refused, **catch that, and go on advancing.**
- A show runs whether or not its rails are armed, and skips the cues that can't fire. So call
  `check_script` before you start or resume, above all once the key has been removed.
- The check gives one reason for each entry, so it doesn't show a failed test while the key is out
  or the rail is disarmed. `cue_state` does, until the rail is armed again.
- Testing, arming and firing by hand work during a show too. The show never uses the marked
  function.
- A show is over once no entry is waiting. That disarms nothing, and **a skipped cue is still
  live.** Read `show_entries` before you load the next script, which replaces them.

## Following a soundtrack
Write the script's show times as positions in the music, and start the show as the music starts.
Several times a second, call `report_music_position(position, at)` with the player's position and
the time at which you read it, and then `advance_show` as usual. demo/soundtrack.stet does that for
a show that's started 400 ms late. Run it with `stet run demo/soundtrack.stet`.

- The report sets the show's clock, forward or back, and fires nothing. The next advance fires
  what's now due, and skips what's now over 250 ms late. Going back repeats or retries no entry.
- During a show, a position is refused if it's negative, or over 1000 ms from the show's clock.
  **Catch the refusal, and go on advancing.** The show runs on by its own clock. If it was started
  more than a second from the music, it won't catch up.
- **The corrections since the last start or resume can add up to 1000 ms either way, and no more.**
  Forward counts as plus, and back as minus. While the show runs, a position that would take the
  total further is refused as `:too_much_correction`. A late start uses up part of that second, and
  music that drifts past the rest isn't followed.
- **A wrong position inside those limits can still fire a cue early, or lose it.** The panel can't
  know which positions are true.
- Report a position as soon as you read it. It's refused as out of order if any report with a later
  time got in first.
- With no script, before the start or once the show is over, the report only moves the time.
- A position doesn't move a held show's clock. So pause the music when the show holds, and cue it to
  `show_clock()` before you resume.
- A position isn't a press of the dead-man, so keep reporting that too.

## Forbidding cues that failed their test
To forbid the marked function, `fire_despite_failed_test`, make the `limits` block in the venue's
package.stet begin like this. A program or a library that calls it then doesn't build, whichever
copy of the package it uses, and whatever name that was added under.

    limits
      nobody may use other opt-outs

- **That also forbids other opt-outs,** which are the calls that turn off a safe default, whether
  they're Stet's or another package's. `system.any_path`, `net.any_host` and `exec.any_argument` are
  some, and `stet needs` lists those that your program uses. To allow one, add a line that names it,
  such as `only src/main may use system.any_path`. Never add one for the marked function, though
  the compiler's error suggests it.
- Add each copy with `stet add`. Files that are pasted into your project, even as a `trusted`
  folder, count as your own code, and the ban doesn't cover those.
- Take the path off the block's first line. `stet new` writes `limits src/main.stet`, and a ban
  there leaves out any other program, and any library that you build for firmware with `--lib`.
- A program can have only one block, so change the one that's there, and don't start a second.
- A web page needs a block of its own. In a project that has one, keep the paths, and put the ban in
  a block for each program, library and page.
- The ban doesn't stop a crew from disarming the rail, arming it again and testing the cue anew. If
  it then passes, `fire` accepts it.

## Firmware in another language
A library can't leave an `ArmedRail` with its caller, who could drop it. So export one call that
runs the whole event loop, and disarms what's left before it returns. It reaches your hardware
through a port, whose functions you write in your own language. Build this with
`stet build src/firmware.stet --lib c -o out`, or `rust` or `python`, and call `run_panel` once.
`stet doc C-API` shows the C side.

```stet file=src/firmware.stet
import pyro/firing_panel { ArmedRail, Continuity, CueId, IgniterClass, Microamps, Panel }

const e_match = IgniterClass.new(Microamps(200_000))

pub type Action = key_on | key_out | arm(Int) | disarm(Int) | check(CueId) | press | fire(CueId)
pub data Event { action: Action, at: Duration }

// Your firmware provides these.
pub port Hardware {
  next_event() -> Event?  // Waits for the operator, and gives none to shut down.
  measure(cue: CueId, microamps: Int) -> Continuity
  light(cue: CueId)
  show_refusal(reason: Str)
}

fn report(edit panel: Panel, edit held: List<ArmedRail>, action: Action, at: Duration) {
  match action {
    :key_on => panel.turn_key_on(at)
    :key_out => panel.remove_key(at)
    :arm(rail) => held.push(panel.arm(rail, at))
    :disarm(rail) => {
      index = held.find_where(armed => armed.rail == rail) else return
      panel.disarm(held.remove(index), at)
    }
    :check(cue) => panel.record_test(cue, Hardware.measure(cue, Int(panel.test_current(cue))), at)
    :press => panel.press_dead_man(at)
    :fire(cue) => {
      panel.fire(cue, at)
      Hardware.light(cue)
    }
  }
}

export fn run_panel() {
  var panel = Panel.new(1, [[e_match]])
  var held = List<ArmedRail>()
  while Hardware.next_event() is some(event) {
    report(edit panel, edit held, event.action, event.at) catch reason {
      Hardware.show_refusal("{reason}")
    }
  }

  for armed in take held { panel.disarm(take armed, panel.latest_time else 0s) }
}
```

To run a scripted show, add an event that comes many times a second, and advance the show on it.

## A simulator on a web page
A page's var can't hold a `Panel` or an `ArmedRail`. So keep each report with its time, and work out
what to show by replaying them all on a new panel. Each replay fires the same cues again, so it
should only return what to show, and never drive real hardware. It also takes longer as the reports
pile up, so clear them for each new exercise. This page goes in a project from `stet new DIR web`.

```stet file=site/src/app.stet
import pyro/firing_panel { ArmedRail, CueId, IgniterClass, Microamps, Panel }

type Action = key_on | arm | pass_test | press | fire | disarm

const cue = CueId { rail: 0, position: 0 }
const e_match = IgniterClass.new(Microamps(200_000))

var opened_at = Clock.monotonic()
var reports = List<(Action, Duration)>()

fn report(edit panel: Panel, edit held: List<ArmedRail>, action: Action, at: Duration) {
  match action {
    :key_on => panel.turn_key_on(at)
    :arm => held.push(panel.arm(0, at))
    :pass_test => panel.record_test(cue, :passed, at)
    :press => panel.press_dead_man(at)
    :fire => panel.fire(cue, at)
    :disarm => if held.pop() is some(armed) { panel.disarm(take armed, at) }
  }
}

// Replays every report on a new panel, and returns what to show.
fn replay(reports: [(Action, Duration)]) -> Text {
  var panel = Panel.new(1, [[e_match]])
  var held = List<ArmedRail>(), refusal = ""
  for (action, at) in reports {
    refusal = ""
    report(edit panel, edit held, action, at) catch reason { refusal = ", refused: {reason}" }
  }

  // Read the panel first, since this replay's rails have to be disarmed before it ends.
  rail_state = panel.rail_state(0) else panic("rail 0 exists")
  cue_state = panel.cue_state(cue) else panic("the cue exists")
  for armed in take held { panel.disarm(take armed, panel.latest_time else 0s) }
  "rail {rail_state}, cue {cue_state}{refusal}"
}

view Page() {
  <main>
    for action in Action.all {
      <button on.click={@reports.push((action, Clock.monotonic() - @opened_at))}>
        {action.name}
      </button>
    }
    <p>{replay(@reports)}</p>
  </main>
}
```

## What's proved
These four main rules are proved for every sequence of reports:
1. **A cue's test current is always below the no-fire current** of the class that it was given.
2. **A cue fires only while the key is on, its rail is armed and the last dead-man press is under
   2000 ms old.**
3. **Removing the key disarms every rail at once.**
4. **A cue that has failed a test since its rail was armed fires only through the marked function.**

The proofs stop at the package's calls. It can't tell if your reports are true. Sending the right
current, and only when it's allowed, is your code's job, and so is lighting a show's cues as soon as
an advance returns them. Nothing is saved, so after a restart a new panel doesn't know which cues
fired or failed.

The rules below are proved too.

### Arming
- Only `arm` arms a rail, and only with the key on. The rail's switch has to be turned off between
  armings, even if the key was removed.
- A rail stays armed until it's disarmed, the key is removed or its last cue fires. `disarm` leaves
  it fired if all its cues are, and otherwise disarmed.
- Once every `ArmedRail` has been handed back, no rail is armed. That's proved for a program with
  one or two panels, even if they share an id and their `ArmedRail`s get swapped.

### Testing and firing
- The test current is the one that [Calls](#calls) gives, and is never zero.
- A cue fires only if it was tested since its rail was armed, and only once. Only arming clears a
  test result.
- The lists of cues that may be tested and fired have just those that the rules allow, in order and
  each once. `fire` accepts each cue that's listed for that time.
- A cue reads as fired despite a failed test exactly when it was, and nothing clears that.

### Reports
- Every report moves the panel's time up to its own, even if it's refused, and nothing moves it
  back. So once a report is dated 2000 ms or more after the last press, nothing fires until the next
  press. A question such as `fireable_cues(now)` isn't a report, and doesn't move the time.
- A refused report changes nothing but the time, which a running show follows. Its reason is true,
  and `fire` gives the one that `fire_refusal` foretold.
- A report about one rail or cue leaves the others as they were.
- No call panics, if each `ArmedRail` goes back to the panel that it came from.

### Shows
These rules go by the show's own clock, which the music can put up to a second out each time that
the show is started or resumed.
- **Loading.** A script is refused in just the cases given above, and then nothing changes. If an
  entry is blamed, it's the first bad one. Any other script is loaded whole, in order of show time.
- **Checking.** `check_script` lists just the waiting entries that the key, the arming or a test
  would keep from firing, each with a true reason. One that it doesn't list can still be skipped as
  late.
- **Starting.** Only a start or a resume sets a show running, and both need the key on and a press
  under 2000 ms old.
- **Firing.** The show fires a cue only while it's running, only from the cue's show time to 250 ms
  after, and only if `fire` would accept it. An advance fires every waiting entry that meets those
  rules, and returns just those cues, each once.
- **Skipping.** A running show's advance skips any other entry that's due, with a true reason, and
  never retries it. Stopping skips just the waiting entries. Neither call ever hangs.
- **Holding.** A show holds when the operator says so, when the key is removed, or at the instant
  that the last press becomes 2000 ms old. It stays held, with its clock still, until it's resumed
  or stopped, or its last waiting cue is fired by hand.
- **Reading.** A show is over exactly when no entry is waiting. An entry reads as fired by hand
  exactly when its cue has fired, but not by the show.

### Music
- The show's clock starts at zero, is never negative, and moves with the panel's time only while the
  show runs. Only the music's position corrects it, by at most 1000 ms for each report.
- From a start or a resume, and for as long as the show runs, its clock stays within 1000 ms of
  where time alone would have put it. That's proved for a show of up to 36,000 years.
- A position is refused in just the cases that [Following a soundtrack](#following-a-soundtrack)
  gives. Reporting one fires no cue, skips no entry, and never counts as a press of the dead-man.

## What's checked as you build and run
Your program doesn't build unless it hands each `ArmedRail` back on every path. Nor can it copy,
forge or change one, copy a panel, or set a panel's fields. **A program that panics, hangs or is
killed hands nothing back, so the hardware has to disarm by itself then.**

`disarm` panics on an `ArmedRail` from a panel with another id, or for a rail whose switch is off on
this panel, unless the compiler catches it first. `can_take_back(armed)` says if it's accepted. Give
each panel its own id: two with the same id and the same rail armed can swap theirs unnoticed,
though each panel still has to get one.

## What's only tested
- Which reason a refusal or a skip gives if several are true is only tested, and so is its wording.
- Tests check that a script's ties fire as listed, that an advance and the check list their cues in
  firing order, and that a show of 10,000 cues runs quickly.
- Generated sequences of reports, with and without a show, are compared with a separate model.
- Scripts try the ban and each misuse above in a new project. They also run the first program, the
  firmware library from C and the page in a simulated browser, and check both of the two limits.

## Working on the package
Run `stet prove --thorough`, and then `stet test --thorough --scripts`. The scripts need `cc` and
`node`. NOTES.md has the rules that must always hold, and the finer ones that this page leaves out.

| Where | What belongs there |
|-|-|
| firing_panel.stet | It has the `Panel`, and the claims that hold across all its calls, by subject. |
| panel/ and show/ | Each file has one subject's calls, their claims and the definitions that those use. |
| proved.stet | It proves the rules that are about whole sequences of reports. |
| NAME.tests | The tests of one subject go beside its NAME.stet. Shared helpers are in firing_panel.tests and show/helpers.tests. |
| tests/ | Stet tests that cross subjects go here, and use only what a caller can. |
| test/ | Shell scripts go here, for what needs the compiler or another project. interface.sh fails if the package gains a public call that the panel's claims wouldn't cover. |
| demo/ | These are the examples, each with its tests. |
