# Notes

## Open questions
- **Does a release need the messages that it accepts?** Taken as yes, which is the safer reading:
  some other linked release has to speak each one. So a manifest leaves out messages that come
  from outside the bench.
- **What does it mean to speak two versions of a message?** Taken as sending both side by side, so
  a listener needs just one of them. It needs that of every other linked release that speaks the
  message.
- **Who restarts the programs?** Not the updater. It changes the links that they start from.

## Rules that must always hold
1. After every single flip, the linked releases are compatible with one another.
2. No link ever points to an incomplete release, even after a kill or a power cut.
3. If the catalog has a safe sequence, the updater finds one, with bridges only when it needs them.
4. If it has none, nothing changes, and I'm told which requirements are in the way.
5. After a kill or a failed self-test, the bench can still get to the target or back home.
6. An update is never reported as done while a release that it linked has failed or missed its
   self-test.
