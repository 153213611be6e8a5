# Notes

## Rules that must always hold
README.md says how each is checked, and names the limits where today's relay falls short of one.

1. **A second marker is never heard.** Nothing that they say reaches the student or the examiner, who aren't told when they come or go.
2. **A second marker never sees the first mark** before giving their own.
3. **My mark is adjusted only between examiners who are joined by a chain of shared interviews,** and only once there's enough evidence.
4. **I'm never kept waiting just to provide a second marker,** either for my interview or for my mark.
5. **Nobody hears my interview, or sees my marks or my name, who isn't meant to.** Students never see a reason or a second mark, examiners learn nothing of any change, and `WHO` shows a student's name to managers alone.
6. **No mark as given, and no confirmed change, is ever lost or altered.** If my `MARK` gets `OK`, that very mark was saved.
7. **Once my interview's mark is no longer due, I can look up its one outcome,** a result or `UNMARKED`, and I'm never told both, whatever save fails and however the relay is then stopped. So it waits while the disk may hold a first mark whose save failed.
8. **Only an examiner can mark my interview.**
9. **Only a manager can make a change,** and it's on record with who made it and why.
10. **Nobody who is off the roster keeps a call.**
11. **A roster that repeats a name or lists nobody never takes effect.**
12. **Once it has caught up, the scale is just what it would be** had the corrected marks been given, and the excluded interviews never shared.
13. **Two marks that are equal on one panel's scale get the same adjusted mark.**
14. **No interview waits for a manager's request or for `WHO`,** and asking `WHO` changes nothing, so nobody loses their place in line.
15. **A call ends within 90 seconds of its link dying.**

## Other rules
### The line and second markers
- Students are served in the order that they got in line, and so are idle examiners.
- A second marker is only attached as an interview begins. If they hang up, they lose their turn to mark and owe nothing, so `WHO` never shows them as `away`.
- A second marker is recalled only if no examiner is idle. The first to go is the one who began listening last, and the last is one who is already deciding on a mark.
- A second marker who is recalled while their mark is being saved gets `ERR try_again` if the disk takes another 200 ms, so that the interview can start. The mark counts if it does get saved. Until that save ends, another second mark in the same call gets `ERR try_again` at once.
- A second marker may always skip, even while the disk may hold that interview's first mark.

### Marks and results
- An examiner who hangs up owing a first mark is asked again when they dial in. A mark is owed until it's saved, so `SKIP` waits for a save that's under way, and is refused if that succeeds.
- A first mark that the store refused outright, as it does when the disk is full or has already failed, can be skipped at once.
- A repeated `MARK` is compared with the mark given, and not with a correction.
- An examiner who is taken off the roster while their mark is being saved gets its reply before `BYE denied`.
- No examiner is ever shown another's mark, or their own strictness. The second mark counts only toward strictness.
- Evidence doesn't fade with time. An adjusted mark can move as more comes in, and `RESULTS` gives the latest.
- An outcome is sent to a student who is on a call however old its interview is, and so is a result whose first mark is corrected. One that gains or loses its adjustment is sent only while it's among their last 100 outcomes.

### Changes
- A corrected result is sent once the scale has caught up, so that it has its new adjustment. Corrections that come faster than that may be sent as one. `RESULTS` shows a correction as soon as it's saved.
- A change that's being saved when its manager's call ends, or they're taken off the roster, counts if the save succeeds.
- From a failed sync until the disk works again, even a change that would change nothing gets `ERR try_again`, since the disk may hold one that it would undo.
- A reason is kept just as it was typed, from after the one space that comes before it. It's blank if it has only spaces of any kind, including no-break and zero-width ones.

### Calls and the roster
- A token whose role isn't 1, 2 or 3 can't dial in, and a roster that has only such lines lists nobody.
- Names are compared byte for byte, so `Sam` and `sam` are two people. If a roster repeats several names, the log gives the first.
- A `SAY` or a reason with a control character (even a tab) or a line break in it isn't a request. Nor is a `CORRECT` with no mark at all, or a `GAPS` with no points.
- A caller who sends over 64 KB a second is slowed down, and one who falls 512 KB behind in reading is cut off.
- A caller who is behind when an interview of theirs begins misses the rest of the speech from the one before.
- For `WHO`, a call is over as soon as the relay cuts it off or sees it close. An ordinary close may not be seen until a save that the caller is waiting for has ended, but a dead link is.
- A restart ends all calls and forgets the line. A relay that's stopped by a signal first waits for a slow disk to take its last interviews.
