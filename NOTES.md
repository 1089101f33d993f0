# Notes

## Open questions
SPEC.md leaves these open. Each answer is what the package does today, and is the owner's to change.

- **How far below the no-fire current should a test be?** A test uses a fifth of it, rounded down,
  and never more than 50 mA. Check that against the standard that the panel has to meet.
- **Does a later pass undo a failed test?** Only after the rail has been disarmed and armed again.
  Nobody mends a wire on an armed rail, so a pass before then would be the same marginal
  connection, and testing until it passed would get round a venue's ban. A crew can still do that by
  turning the arm switch off and on between tests, and the failure then leaves no trace. The other
  choice is to keep a failure for good, so that a mended cue couldn't fire under a ban.
- **May a cue that was never tested fire?** No, not even through the marked function.
- **May a cue that didn't light be fired again?** No. A cue fires once.
- **What if a report's time is earlier than one before it?** It's refused, unless it removes the
  key, disarms a rail or fails a test. So one time far in the future stops the panel until the
  clock reaches it. If that report was a press, it then allows firing for 2000 ms with nobody at the
  switch. The other choice is to forget the last press whenever a report comes out of order.
- **Should a time at the end of a Duration's range be refused?** It isn't. All times past 36,000
  years are equal, so a caller that mixes up its units can have a press that never gets old.
  Refusing to fire there would need a new `Refusal`, and wouldn't catch a clock that has stopped.
- **Does holding the dead-man switch down count as pressing it?** Yes, README.md tells callers to
  keep reporting it. So a switch that's jammed or taped down allows firing. The other choice is to
  report only the moment that it goes down, so that the operator has to press it again and again.

## Rules that must always hold
1. Testing a cue never lights it: the test current is below its igniter class's no-fire current.
2. A cue fires only while the key is on, its rail is armed and the last dead-man press is under
   2000 ms old.
3. Removing the key disarms every rail at once, and putting it back arms none.
4. A cue whose continuity test failed fires only through the one marked function, which a venue's
   build can forbid.
5. An armed rail ends as fired or disarmed. It's never forgotten.
6. No step is skipped or repeated: a rail is armed only with the key on, a cue is tested only on an
   armed rail, and it fires only after its test, and only once.

## Other rules
- Turning the key off counts as removing it.
- After the key is removed, an arm switch has to be turned off before it can arm its rail again.
- A panel takes back an `ArmedRail` only if it has that panel's id and that rail's switch is on.
  Anything else stops the program. Panels that share an id can swap theirs for the same rail:
  `disarm` acts on the panel that it's called on.
- A rail stops being armed as its last cue fires, and can't be armed again.
- A rail with no cues can be armed, and ends as disarmed.
- A rail's test results can still be read once it's disarmed. Arming it clears them.
- A cue that passed may be tested again, and may then fail.
- A failure that's reported once its rail is no longer armed is refused, even if it's dated earlier.
  The cue may still read as passed, but can't fire until it's tested again.
- A dead-man press counts even if it came before the key or the arming. One press covers any number
  of cues, and releasing the switch isn't reported.
- A refused report still moves the panel's time forward, so a stale press can't be used by giving an
  earlier time. Reports may share a time, and are taken in the order they're made.
- An igniter class is refused if its no-fire current is under 5 microamps, which leaves no current
  to test with.
