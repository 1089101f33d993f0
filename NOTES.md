# Notes

## Open questions
None.

## Rules that must always hold
1. Testing a cue never lights it: the test current is below its igniter class's no-fire current.
2. A cue fires only while the key is on, its rail is armed and the last dead-man press is under
   2000 ms old.
3. Removing the key disarms every rail at once, and putting it back arms none.
4. A cue whose continuity test failed fires only through the one marked function, which a venue's
   build can forbid. It then reads as fired despite a failed test, for good, and no other cue does.
5. An armed rail ends as fired or disarmed. It's never forgotten.
6. No step is skipped or repeated, even by the marked function: a rail is armed only with the key
   on, and a cue is tested only on an armed rail. It fires only after its test, and only once, even
   if it didn't light.
7. The show fires a cue only while it's running, only if ordinary firing would accept it at that
   moment, and only from the cue's show time to 250 ms after it by the show's clock.
8. A held show stays held, with its clock still, until the operator resumes or stops it, or its last
   waiting cue is fired by hand.
9. Reporting the music's position fires no cue, and never counts as a press of the dead-man.
10. The music never corrects the show's clock by more than 1000 ms either way, in one report or in
    all since the show was last started or resumed. The clock is never negative.

## Other rules
### Time
- Reports may share a time, and are taken in the order they're made. One that's earlier than the
  latest is refused, unless it removes the key, disarms a rail, fails a test, or holds or stops the
  show. Those act at the panel's latest time.
- No time is refused for being too large. So one that's far in the future stops the panel until the
  clock reaches it. If that report was a press, it then allows firing for 2000 ms.
- A dead-man press counts even if it came before the key or the arming. One press covers any number
  of cues, and releasing the switch isn't reported.

### Rails and cues
- Turning the key off counts as removing it.
- A fired rail can't be armed again. A rail with no cues can be armed, and ends as disarmed.
- `disarm` acts on the panel that it's called on, even if the `ArmedRail` came from another with the
  same id.
- An igniter class is refused if its no-fire current is under 5 microamps, which leaves no current
  to test with.
- A cue that passed may be tested again, and may then fail.
- A failure that's reported once its rail is no longer armed is refused, even if it's dated earlier.
  The cue may still read as passed, but can't fire until it's tested again.
- A cue that the panel doesn't have reads as not fired despite a failed test.

### Shows
- Loading sets the show's clock to zero. It has no time, so it goes by the latest report.
- A script is refused for a show in progress, or else for being empty, or else for its first bad
  entry, counting from 0. That entry's reason is the first that applies of: no such cue, already
  fired, listed again and a negative time.
- A script whose cues are all fired by hand before the start is over, and starting it is refused.
- An advance is refused only for being out of order, even if there's no show.
- An entry that's late, and that `fire` would also refuse, is skipped as late. A skip doesn't hold
  the show.
- A held show reads as held by whatever came first. A press that becomes 2000 ms old comes before
  any report with the same time.
- Entries that were due but still waiting when a show held go on waiting. After a resume they fire,
  unless they're over 250 ms late by the show's clock.
- Stopping skips each waiting entry as stopped, even one that was already late.
- Holding disarms nothing. Holding or stopping a script that hasn't been started leaves it ready.
- A refused position's reason is the first that applies of: out of order, negative, too far from the
  clock and too much correction.
- The total of the music's corrections isn't changed by a position that's refused or that comes
  during a hold, or by a start or a resume that's refused.
