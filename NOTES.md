# Notes

## Open questions
- **Do students and examiners have to be told that someone is listening?** The spec calls the second marker silent, so nobody in an interview is told. The center should tell everyone beforehand that any interview may have one.
- **Does "dial in" mean real telephones?** It's taken to mean a TCP connection. Sound is passed on as it comes, so clients have to agree on its format.
- **What is "enough evidence"?** It's taken to be as much as four shared interviews give.
- **What are marks out of?** They're whole numbers from 0 to 100.
- **Should old evidence fade?** All shared interviews count equally, so an examiner who changes their ways is slow to show it.
- **Can a name be given to someone new?** Marks are filed under the roster's names, so a student who gets an old name sees its results, and an examiner inherits its strictness. The center should never reuse one.
- **May someone who is no longer an examiner give a mark that they still owe?** For now they may, if the roster keeps their name under another role, and as a student they can't get in line until they have. If they're taken off the roster, their student is never told that no mark is coming. The alternative is to drop the mark and send `UNMARKED`.
- **Should a student always be told that they have no mark?** `UNMARKED` only reaches one who is on a call. One who has hung up, or whose mark was still due at a restart, never hears. Telling them would mean saving unmarked interviews too.
- **Should there be a limit on how many interviews a student may start?** There's none. A student who keeps starting and ending them takes every examiner out of line, until each has skipped and got in line again.

## Rules that must always hold
1. **A second marker is never heard.** Nothing that they say reaches the student or the examiner, who aren't told when they come or go.
2. **A second marker never sees the first mark** before giving their own.
3. **My mark is adjusted only between examiners who are joined by a chain of shared interviews,** and only once there's enough evidence.
4. **I'm never kept waiting just to provide a second marker,** either for my interview or for my mark.
5. **Nobody hears my interview, or sees my marks, who isn't meant to.**
6. **A mark that was confirmed is never lost or changed.**

## Other rules
- Students are served in the order that they got in line, and so are idle examiners.
- A second marker is recalled only if no examiner is idle. The first to go is the one who began listening last, and the last is one who is already deciding on a mark.
- A second marker who is recalled while their mark is being saved gets `ERR try_again` if the disk takes another 200 ms, so that the interview can start. The mark counts if it does get saved.
- A second marker is only attached as an interview begins, and loses their turn to mark if they hang up.
- Marks are taken only after the interview has ended, when the second marker can no longer hear it. The relay can't stop an examiner from saying a mark aloud before then.
- No examiner is ever shown another's mark, or their own strictness. A student is never shown the second mark, which counts only toward strictness.
- An examiner has to mark or skip an interview before their next one. If they hang up first, they're asked again when they dial in. If their mark is still being saved, `SKIP` waits for that, and is refused if it's saved.
- A restart ends all calls, and forgets the line and the marks that are still due. The numbers of the last unmarked interviews are used again.
- An adjusted mark is rounded and kept within 0 to 100. It can move as evidence comes in, and `RESULTS` gives the latest. It's never withdrawn.
- A caller has one call at a time, and a new one replaces the old. A name that the roster gives two roles can't dial in, and nor can a token whose role isn't 1, 2 or 3.
- A line that isn't a request ends the call, as does a `SAY` with a control character (even a tab) or a line break in it.
- A caller who sends over 64 KB a second is slowed down, and one who falls 512 KB behind in reading is cut off.
- A caller who is behind when an interview of theirs begins misses the rest of the speech from the one before.
- A caller has 30 seconds to begin `HELLO`, and can then be silent for any time.
