# Reviews

## 2027-01-07, at a304117
**No bug found** in the package.

### Tried
- 1.5 million random calls from a venue's project, against a model written anew from the spec, the
  tickets and NOTES.md. They had ties, reports out of order, negative times, positions at both ends
  of a Duration's range, and the 250, 1000 and 2000 ms limits to the microsecond. Nothing differed.
  A refused call was compared only as refused, and not by its reason.
- Large shows, which each fired every cue once and in order. 10,000 cues with a jittery soundtrack,
  and 100,000 tied cues on rails of 40, each took under 0.1 s. One rail of 100,000 took 2.6 s.
- Seventeen programs that try to get round a venue's ban, drop an `ArmedRail` or forge a panel, as
  by a function value, a trait, a collection, a failure or a decoder. None built.
- The three demos, and players that misread, stick, race ahead or play through a hold.

### For the owner to decide
None of these breaks a written rule, but each could hurt a crew. Times are in milliseconds. Unless
it's a demo, the show is TICKET.md's: started at 10,000, with D and B at 1000, C at 3000 and E at
5000.

1. **Positions can run a show at any speed.** The 1000 ms limit is on each report. Positions of
   1000, 2000, 3000, 4000 and 5000, all dated 10,000 and each followed by an advance, fire the whole
   show in one instant. A player that fast-forwards at ten times, read every 100, fires it in 500.
   Nothing is refused. So if the firmware's clock stops, the music now fires the rest of the show on
   one old press, where the show used to stop too. Should the total correction be limited?
2. **One misread position can fire cues early, or lose them.** At 10,200, a position of 1100 and an
   advance fire D and B 800 early. At 10,400, a position of 1390 and an advance skip both as late,
   600 before they're due. The next good position mends the clock, but they're never retried.
3. **The example shows stop advancing while a start or resume button is down.** README.md says to
   start from demo/scripted_show.stet. Its stand-in buttons are down for exactly one tick, which
   hides this. With `is_resume_pressed` true from 32,000 to 33,500, each later tick prints "there's
   no held show to resume", and the willow is skipped as late. With `is_start_pressed` true for 500,
   a cue at show time 100 is lost too. demo/soundtrack.stet loses its first cue to a start button
   that's down for 1000. Should the examples cope with a button that stays down?
4. **Music that plays through a hold** (NOTES.md's open question). After a hold from 10,500 to
   12,000, every position is refused, and every cue fires 1500 behind the music. After one from
   10,500 to 11,300, the clock jumps at the resume, and D and B are skipped. A position that's
   ignored during a hold isn't refused unless it's negative or too far, so the caller isn't told.
5. **A stuck player stalls a show that still reads as running.** With the position stuck at 900 for
   a minute and the dead-man held, nothing fires or is refused. D and B fire 100 after the player
   recovers, with no resume by the operator.
6. **A position that's read just before another report is refused.** A loop that reports the
   dead-man first, and then a position that was read 5 earlier, has every one refused as out of
   order. The show never follows its music. README.md warns of this.

These gaps are already written down as rules or warnings, and behave as written:
- Resuming after the key was removed, without arming again, skips every remaining cue for good.
- Under a venue's ban, a failed cue fires once its rail is armed again and it passes.
- A press that's dated in the future allows firing when that time comes. One that's dated past
  36,000 years never gets old.
- Two panels with one id can swap `ArmedRail`s, so `disarm` can leave the intended rail armed.
