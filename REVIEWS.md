# Reviews

## 2027-01-07, at a304117
**No bug found** in the package.

### Tried
- 1.5 million random calls from a venue's project, against a model written anew from the spec, the
  tickets and NOTES.md. They had ties, reports out of order, negative times, positions at both ends
  of a Duration's range, and the 250, 1000 and 2000 ms limits to the microsecond. Nothing differed.
  A refused call was compared only as refused, and not by its reason.
- Large shows, which each fired every cue once and in order. 10,000 cues with a jittery soundtrack,
  and 100,000 tied cues on rails of 40, each took under 0.1 s. One rail of 100,000 took 2.6 s.
- Seventeen programs that try to get round a venue's ban, drop an `ArmedRail` or forge a panel, as
  by a function value, a trait, a collection, a failure or a decoder. None built.
- The three demos, and players that misread, stick, race ahead or play through a hold.

### For the owner to decide
None of these breaks a written rule, but each could hurt a crew. Times are in milliseconds. Unless
it's a demo, the show is TICKET.md's: started at 10,000, with D and B at 1000, C at 3000 and E at
5000.

1. **Positions can run a show at any speed.** The 1000 ms limit is on each report. Positions of
   1000, 2000, 3000, 4000 and 5000, all dated 10,000 and each followed by an advance, fire the whole
   show in one instant. A player that fast-forwards at ten times, read every 100, fires it in 500.
   Nothing is refused. So if the firmware's clock stops, the music now fires the rest of the show on
   one old press, where the show used to stop too. Should the total correction be limited?
2. **One misread position can fire cues early, or lose them.** At 10,200, a position of 1100 and an
   advance fire D and B 800 early. At 10,400, a position of 1390 and an advance skip both as late,
   600 before they're due. The next good position mends the clock, but they're never retried.
3. **The example shows stop advancing while a start or resume button is down.** README.md says to
   start from demo/scripted_show.stet. Its stand-in buttons are down for exactly one tick, which
   hides this. With `is_resume_pressed` true from 32,000 to 33,500, each later tick prints "there's
   no held show to resume", and the willow is skipped as late. With `is_start_pressed` true for 500,
   a cue at show time 100 is lost too. demo/soundtrack.stet loses its first cue to a start button
   that's down for 1000. Should the examples cope with a button that stays down?
4. **Music that plays through a hold** (NOTES.md's open question). After a hold from 10,500 to
   12,000, every position is refused, and every cue fires 1500 behind the music. After one from
   10,500 to 11,300, the clock jumps at the resume, and D and B are skipped. A position that's
   ignored during a hold isn't refused unless it's negative or too far, so the caller isn't told.
5. **A stuck player stalls a show that still reads as running.** With the position stuck at 900 for
   a minute and the dead-man held, nothing fires or is refused. D and B fire 100 after the player
   recovers, with no resume by the operator.
6. **A position that's read just before another report is refused.** A loop that reports the
   dead-man first, and then a position that was read 5 earlier, has every one refused as out of
   order. The show never follows its music. README.md warns of this.

These gaps are already written down as rules or warnings, and behave as written:
- Resuming after the key was removed, without arming again, skips every remaining cue for good.
- Under a venue's ban, a failed cue fires once its rail is armed again and it passes.
- A press that's dated in the future allows firing when that time comes. One that's dated past
  36,000 years never gets old.
- Two panels with one id can swap `ArmedRail`s, so `disarm` can leave the intended rail armed.

## 2027-01-07, at f7f3069
**No bug found** in the package. This review looked where the one above didn't, whose hazards stand.

### Tried
- 300,000 random calls against a model, comparing each refusal's and skip's exact reason and
  wording. After each call, it also compared the show's state, clock and entries, `check_script`,
  and the lists of cues that may be tested and fired. Nothing differed. The model's order of reasons
  is the code's, where no rule gives one.
- The same calls through libraries built for JavaScript, WebAssembly and Python, with times that
  cross 2^31 and 2^53 microseconds and 2^32 ms, and cue numbers past 2^32. Nothing differed.
- The calls that a display makes on each tick. With 100,000 cues, `show_entries`, `check_script`,
  `fireable_cues` and `testable_cues` each took under 1 ms, and loading a shuffled script took 5.
- A venue's ban under `stet check`, `stet run`, `--dev` and `--debug`, in a web page, through the
  package's `proved` module, and with the package added under another name. None built, but see 3.
- The package inside the two kinds of program that SPEC.md names. See 1 and 2.

### For the owner to decide
None of these breaks a written rule, and README.md warns of none of the first four.

1. **Firmware in another language can't keep a rail armed between its calls.** README.md speaks of
   building for firmware with `--lib`. A library that exports a `Rig { panel: Panel, held:
   List<ArmedRail> }`, with a call to arm and a later one to disarm, is refused as `not-yours` for
   C, Python and JavaScript. It builds only if one exported call both arms and disarms, so the whole
   event loop has to be in Stet. Should the package serve a host that has its own loop?
2. **A training simulator on a web page can't keep a panel.** README.md speaks of pages too, but
   `var panel = Panel.new(1, [])` in one is refused as `view`, and so is a list of `ArmedRail`s. A
   page has to keep the reports, and replay them on a new panel at each event. Should README.md
   say so?
3. **A venue's ban misses a second copy of the package.** Add it as `pyro/firing_panel`, with
   README.md's ban, and again as `other/firing_panel`. A program that imports the second builds with
   no warning, and fires a failed cue. Should README.md say that each copy needs its own line?
4. **A cue that was fired despite its failed test leaves no trace of that.** Fail a cue, load it in
   a script, and fire it through the marked function. Its entry reads `:fired_by_hand`, just as a
   sound cue's would. It's the cue most likely to be still live, and a crew that clears the site by
   the panel can't pick it out. Should the panel remember which those were?
5. **`check_script` hides a failed test once the key is out.** With one of three cues failed, it
   lists that one. Remove the key, and it lists all three as "the key is off", and then as "the rail
   isn't armed" once the key is back. Every reason is true, but a crew that takes the key out to go
   and mend the cue no longer sees there which it was. `cue_state` has it until the next arming.
