# Notes

## Open questions
SPEC.md leaves these open. Each answer is the one that seemed safer, and is the owner's to change.

- **How far below the no-fire current should a test be?** A test uses a fifth of it, rounded down,
  and never more than 50 mA. Check that against the standard that the panel has to meet.
- **Does a later pass undo a failed test?** Only after the rail has been disarmed and armed again.
  Nobody mends a wire on an armed rail, so a pass before then would be the same marginal
  connection, and testing until it passed would get round a venue's ban.
- **May a cue that was never tested fire?** No, not even through the marked function.
- **May a cue that didn't light be fired again?** No. A cue fires once.
- **What if a report's time is earlier than one before it?** It's refused, unless it removes the
  key, disarms a rail or fails a test. So one time far in the future stops the panel until the
  clock reaches it.

## Rules that must always hold
1. Testing a cue never lights it: the test current is below its igniter class's no-fire current.
2. A cue fires only while the key is on, its rail is armed and the last dead-man press is under
   2000 ms old.
3. Removing the key disarms every rail at once, and putting it back arms none.
4. A cue whose continuity test failed fires only through the one marked function, which a venue's
   build can forbid.
5. An armed rail ends as fired or disarmed. It's never forgotten.
6. No step is skipped or repeated: a rail is armed only with the key on, a cue is tested only on an
   armed rail, and it fires only after its test, and only once.
