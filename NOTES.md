# Notes

## Open questions
- **May a second marker skip while the disk may hold that interview's first mark?** The ticket says that "`SKIP` for that interview" gets `ERR try_again`. The relay only refuses the examiner's, since a second marker's `SKIP` has no bearing on the student's outcome.

## Rules that must always hold
1. **A second marker is never heard.** Nothing that they say reaches the student or the examiner, who aren't told when they come or go.
2. **A second marker never sees the first mark** before giving their own.
3. **My mark is adjusted only between examiners who are joined by a chain of shared interviews,** and only once there's enough evidence.
4. **I'm never kept waiting just to provide a second marker,** either for my interview or for my mark.
5. **Nobody hears my interview, or sees my marks, who isn't meant to.**
6. **No mark as given, and no confirmed change, is ever lost or altered.**
7. **Once my interview's mark is no longer due, I can look up its one outcome,** a result or `UNMARKED`, and I'm never told both, whatever save fails and however the relay is then stopped. So it waits while the disk may hold a first mark whose save failed.
8. **Only an examiner can mark my interview.**
9. **If my `MARK` gets `OK`, that very mark was saved.**
10. **Nobody who is off the roster keeps a call.**
11. **Only a manager can make a change,** and it's on record with who made it and why.
12. **Once it has caught up, the scale is just what it would be** had the corrected marks been given, and the excluded interviews never shared.
13. **Students never see a reason or a second mark, and examiners learn nothing of any change.**
14. **No interview waits for a manager's request.**
15. **Asking `WHO` changes nothing:** nobody loses their place in line, and no interview waits for it.
16. **`WHO` shows a student's name to managers alone.**
17. **A roster that repeats a name or lists nobody never takes effect.**
18. **A call ends within 90 seconds of its link dying.**
19. **Two marks that are equal on one panel's scale get the same adjusted mark.**

## Other rules
- No student or other examiner is told of a second marker, though a student may guess.
- In `WHO`, a second marker who is listening is `free` to everyone, since they're still in line. One who hangs up owes nothing, so is never `away`.
- In `WHO`, a mark is owed until it's saved. A call is over as soon as the relay cuts it off or sees it close. An ordinary close may not be seen until a save that the caller is waiting for has ended, but a dead link is.
- Dialing in means a TCP connection.
- Marks are whole numbers, out of 100.
- Four shared interviews are enough evidence, and evidence doesn't fade with time. It falls only when a manager excludes an interview.
- A student may start any number of interviews.
- Students are served in the order that they got in line, and so are idle examiners.
- A second marker is recalled only if no examiner is idle. The first to go is the one who began listening last, and the last is one who is already deciding on a mark.
- A second marker who is recalled while their mark is being saved gets `ERR try_again` if the disk takes another 200 ms, so that the interview can start. The mark counts if it does get saved. Until that save ends, another second mark in the same call gets `ERR try_again` at once.
- A second marker is only attached as an interview begins, and loses their turn to mark if they hang up.
- Marks are taken only after the interview has ended, when the second marker can no longer hear it.
- No examiner is ever shown another's mark, or their own strictness. The second mark counts only toward strictness.
- An examiner has to mark or skip an interview before their next one. If they hang up first, they're asked again when they dial in. If that interview's mark is still being saved, `SKIP` waits for that, and is refused if it's saved.
- A first mark that the store refused outright, as it does when the disk is full or has already failed, can be skipped at once.
- A restart ends all calls, and forgets the line and the marks that are still due. A relay that's stopped by a signal first waits for a slow disk to take its last interviews.
- An adjusted mark can move as evidence comes in, and `RESULTS` gives the latest. It's withdrawn if exclusions leave too little evidence.
- An outcome is sent to a student who is on a call however old its interview is, and so is a result whose first mark is corrected. One that gains or loses its adjustment is sent only while it's among their last 100 outcomes.
- A corrected result is sent once the scale has caught up, so that it has its new adjustment. Corrections that come faster than that may be sent as one. `RESULTS` shows a correction as soon as it's saved.
- An interview without a saved first mark isn't listed to a manager and can't be changed, so `UNMARKED` stays final.
- A repeated `MARK` is compared with the mark given, and not with a correction.
- A change that's being saved when its manager's call ends, or they're taken off the roster, counts if the save succeeds.
- A change that got `ERR try_again` may have been saved. From a failed sync until the disk works again, even one that would change nothing gets `ERR try_again`, since the disk may hold a change that it would undo.
- A reason is kept just as it was typed, from after the one space that comes before it. It's blank if it has only spaces of any kind, including no-break and zero-width ones.
- An examiner who is taken off the roster while their mark is being saved gets its reply before `BYE denied`.
- A caller has one call at a time, and a new one replaces the old. A token whose role isn't 1, 2 or 3 can't dial in, and a roster that has only such lines lists nobody.
- Names are compared byte for byte, so `Sam` and `sam` are two people. If a roster repeats several names, the log gives the first.
- A line that isn't a request ends the call, as does a `SAY` or a reason with a control character (even a tab) or a line break in it. A `CORRECT` with no mark at all, or a `GAPS` with no points, isn't a request.
- A caller who sends over 64 KB a second is slowed down, and one who falls 512 KB behind in reading is cut off.
- A caller who is behind when an interview of theirs begins misses the rest of the speech from the one before.
- A caller has 30 seconds to begin `HELLO`, and may pause for as long in the middle of a line.
