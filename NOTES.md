# Notes

## Open questions
- **Do students and examiners have to be told that someone is listening?** The spec calls the second marker silent, so nobody in an interview is told. The center should tell everyone beforehand that any interview may have one.
- **Does "dial in" mean real telephones?** It's taken to mean a TCP connection. Sound is passed on as it comes, so clients have to agree on its format.
- **What is "enough evidence"?** It's taken to be as much as four shared interviews give.
- **What are marks out of?** They're whole numbers from 0 to 100.

## Rules that must always hold
1. **A second marker is never heard.** Nothing that they say or do reaches the student or the examiner.
2. **A second marker never sees the first mark** before giving their own.
3. **My mark is adjusted only between examiners who are joined by a chain of shared interviews,** and only once there's enough evidence.
4. **I'm never kept waiting just to provide a second marker,** either for my interview or for my mark.
5. **Nobody hears my interview, or sees my marks, who isn't meant to.**
6. **A mark that was confirmed is never lost or changed.**
