# Notes

## Open questions
None.

## Rules that must always hold
1. Testing a cue never lights it: the test current is below its igniter class's no-fire current.
2. A cue fires only while the key is on, its rail is armed and the last dead-man press is under
   2000 ms old.
3. Removing the key disarms every rail at once, and putting it back arms none.
4. A cue whose continuity test failed fires only through the one marked function, which a venue's
   build can forbid.
5. An armed rail ends as fired or disarmed. It's never forgotten.
6. No step is skipped or repeated: a rail is armed only with the key on, a cue is tested only on an
   armed rail, and it fires only after its test, and only once.
7. The show fires a cue only while it's running, never before the cue's show time, and never more
   than 250 ms after it by the show's clock.
8. A held show stays held, with its clock still, until the operator resumes or stops it, or its last
   waiting cue is fired by hand.
9. The show fires only what ordinary firing would accept at that moment.
10. Reporting the music's position fires no cue, and never counts as a press of the dead-man.
11. One report never corrects the show's clock by more than 1000 ms, and the clock is never
    negative.
12. The music's corrections since a show was last started or resumed never add up to more than
    1000 ms either way.
13. A cue reads as fired despite a failed test exactly when it was, and nothing clears that.

## Other rules
- A test uses a fifth of the no-fire current, rounded down, and never more than 50 mA.
- A later pass undoes a failed test only after the rail has been disarmed and armed again. The
  failure then leaves no trace, so a mended cue can fire under a venue's ban.
- A cue that was never tested doesn't fire, even through the marked function.
- A cue that the panel doesn't have reads as not fired despite a failed test.
- A cue that didn't light can't be fired again.
- A report whose time is earlier than one before it is refused, unless it removes the key, disarms a
  rail, fails a test, or holds or stops the show. So one time far in the future stops the panel
  until the clock reaches it. If that report was a press, it then allows firing for 2000 ms.
- A time at the end of a Duration's range isn't refused. All times past 36,000 years are equal, so a
  press that's dated there never gets old.
- Holding the dead-man switch down counts as pressing it, so one that's jammed allows firing.
- Turning the key off counts as removing it.
- After the key is removed, an arm switch has to be turned off before it can arm its rail again.
- A panel takes back an `ArmedRail` only if it has that panel's id and that rail's switch is on.
  Anything else stops the program. Panels that share an id can swap theirs for the same rail:
  `disarm` acts on the panel that it's called on.
- A rail stops being armed as its last cue fires, and can't be armed again.
- A rail with no cues can be armed, and ends as disarmed.
- A rail's test results can still be read once it's disarmed. Arming it clears them.
- A cue that passed may be tested again, and may then fail.
- A failure that's reported once its rail is no longer armed is refused, even if it's dated earlier.
  The cue may still read as passed, but can't fire until it's tested again.
- A dead-man press counts even if it came before the key or the arming. One press covers any number
  of cues, and releasing the switch isn't reported.
- A refused report still moves the panel's time forward, so a stale press can't be used by giving an
  earlier time. Reports may share a time, and are taken in the order they're made.
- An igniter class is refused if its no-fire current is under 5 microamps, which leaves no current
  to test with.

### Shows
- Loading replaces the last script and its results, and sets the show's clock to zero. It has no
  time, so it goes by the latest report.
- Loading is refused, and changes nothing, while a show is running or held, or else if the script is
  empty, or else for its first bad entry as listed, counting from 0. An entry is bad if its cue
  doesn't exist, has fired or was listed earlier, or its time is negative. It's given the first of
  those reasons that applies.
- The show's clock moves with the panel's time while the show runs, so any report moves it, even a
  refused one. Once the show is over, it stays where it ended.
- While the show runs, a report of the music's position sets its clock, forward or back, and settles
  nothing. Entries that were already settled stay so.
- A position is refused if it's out of order, or else, while a show is running or held, if it's
  negative, or else more than 1000 ms from what the clock reads at that time, or else, only while
  the show runs, if it would break rule 12. With no script, before the start or once the show is
  over, any position that's in order only moves the time.
- A position doesn't move a held show's clock, and adds nothing to the total of corrections. Nor
  does one that's refused. A start or a resume that's refused doesn't clear the total.
- A script whose cues are all fired by hand before the start is over, and starting it is refused.
- An entry that's late, and that `fire` would also refuse, is skipped as late. A skip doesn't hold
  the show.
- An advance is refused only for being out of order, even if there's no show.
- A held show reads as held by whatever came first. A press that becomes 2000 ms old comes before
  any report with the same time.
- Entries that were due but not yet settled when a show held go on waiting. After a resume they
  fire, unless they're over 250 ms late by the show's clock.
- Stopping skips each waiting entry as stopped, even one that was already late.
- Holding and stopping are never refused, act at the panel's latest time if theirs is earlier, and
  disarm nothing. A script that hasn't been started stays ready.
- An entry whose cue is fired by hand reads so from then on, even if it had been skipped or the show
  is over.
