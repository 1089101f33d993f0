# Notes

## Open questions
SPEC.md leaves these open. Each answer is the one that seemed safer, and is the owner's to change.

- **How far below the no-fire current should a test be?** A test uses a fifth of it, rounded down,
  and never more than 50 mA. Check that against the standard that the panel has to meet.
- **Does a later pass undo a failed test?** Only after the rail has been disarmed and armed again.
  Nobody mends a wire on an armed rail, so a pass before then would be the same marginal
  connection, and testing until it passed would get round a venue's ban.
- **May a cue that was never tested fire?** No, not even through the marked function.
- **May a cue that didn't light be fired again?** No. A cue fires once.
- **What if a report's time is earlier than one before it?** It's refused, unless it removes the
  key, disarms a rail or fails a test. So one time far in the future stops the panel until the
  clock reaches it.

## Rules that must always hold
1. Testing a cue never lights it: the test current is below its igniter class's no-fire current.
2. A cue fires only while the key is on, its rail is armed and the last dead-man press is under
   2000 ms old.
3. Removing the key disarms every rail at once, and putting it back arms none.
4. A cue whose continuity test failed fires only through the one marked function, which a venue's
   build can forbid.
5. An armed rail ends as fired or disarmed. It's never forgotten.
6. No step is skipped or repeated: a rail is armed only with the key on, a cue is tested only on an
   armed rail, and it fires only after its test, and only once.

## Other rules
- Turning the key off counts as removing it.
- After the key is removed, an arm switch has to be turned off before it can arm its rail again.
- A panel takes back an `ArmedRail` only if it has that panel's id and that rail's switch is on.
  Anything else stops the program. Panels that share an id can swap theirs for the same rail:
  `disarm` acts on the panel that it's called on.
- A rail stops being armed as its last cue fires, and can't be armed again.
- A rail with no cues can be armed, and ends as disarmed.
- A rail's test results can still be read once it's disarmed. Arming it clears them.
- A cue that passed may be tested again, and may then fail.
- A dead-man press counts even if it came before the key or the arming. One press covers any number
  of cues, and releasing the switch isn't reported.
- A refused report still moves the panel's time forward, so a stale press can't be used by giving an
  earlier time. Reports may share a time, and are taken in the order they're made.
- An igniter class is refused if its no-fire current is under 5 microamps, which leaves no current
  to test with.
