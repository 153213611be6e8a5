# Reviews

## 2027-01-09, at d560995
Two bugs, both small. The first needs a failing disk, and the second moves a mark by one point.

### Bugs
**1. A student is told `UNMARKED`, and then gets a mark after an ordinary restart.**
- *Input:* Eve and Sam begin and end interview 1. The disk fails one sync and the truncate that follows it, and is healthy from then on. To get that, attach `strace -f -p PID -e inject=fdatasync:error=EIO:when=1 -e inject=ftruncate:error=EIO:when=1`. Eve's `MARK 1 7` gets `ERR try_again`, her `SKIP 1` gets `OK`, and Sam gets `UNMARKED 1`. Detach strace, wait 10 seconds, stop the relay with SIGTERM, and start it again.
- *Right answer:* Sam still has `UNMARKED 1`. Rule 7 in NOTES.md says that he's never told both. README.md made an exception only for a power cut, and there was none.
- *What it did:* It exited with 0. After the restart, Sam got `RESULT 1 eve raw 7`, the mark that Eve had skipped. It did the same after a wait of 40 seconds, and after SIGKILL. It was right after 130 seconds, or if another interview began before the stop, or if only the sync failed.

**2. Two marks that are equal on the scale can be adjusted to different marks.**
- *Input:* Eve gives Sue 70, and Eli gives Sid 53, with no second marker. Then Eve and Eli share five interviews, in each of which Eve gives 70 and Eli, as second marker, gives 53. `SCALE` shows strictness -8.5 and 8.5. Sue and Sid send `RESULTS`.
- *Right answer:* Both get the same adjusted mark, since each is exactly 61.5 before rounding. That's 62, as a half goes up in most other cases.
- *What it did:* Sue got `raw 70 adjusted 62`, and Sid got `raw 53 adjusted 61`. With four shared interviews in place of five, both marks come to 62. Ten shared interviews of 70 and 61 likewise turn Eve's 60 into 56, and Eli's 51 into 55. Against exact arithmetic, 31 of 258 results that fell on a half went down, and the rest went up.

### For the owner to decide
I saw each of these. They're documented or look deliberate, but could hurt someone.
- **A roster that holds only a blank line or a comment isn't ignored,** though README.md says that an empty one is. It ends every call, and each mark that was due is `UNMARKED` for good, even if the roster is put back seconds later. So are the marks of examiners who are missing from a half-written roster. Should a mark stay due for a while?
- **A planned restart loses the marks that are due.** The examiner gets `ERR no_mark_due`, the student gets `UNMARKED`, and no manager can put that right.
- **One student can empty the line at once.** Three rounds of `READY` and `END` left all three examiners `marking`, and the next student waiting.
- **A student who isn't on a call is never told of a correction that's older than their last 100 outcomes.** They'd have to page back to find it.
- **A second marker who hangs up while a slow disk is saving their mark stays in line.** The next student was paired with them, got `ENDED` at once, lost her place, and was left waiting for a mark from someone who was `away`.
- **With a full disk, a stop forgets interviews, and still exits with 0.** Sam had been told `UNMARKED 1`. After the restart he had no outcomes, and Sue's interview was numbered 1.
- **A journal that's cut short after a crash is accepted,** with one line in the log, and confirmed marks are gone. After a clean stop, the relay refuses it.
- **A mark that the examiner says aloud reaches the second marker,** as "The center's duties" warns.

### What else I tried, with the built relay, and found right
- **The scale:** 60 random histories with corrections, exclusions and restarts. About 91,000 results matched an exact model, apart from bug 2.
- **Races:** 16 random callers at once for 10,000 interviews, with redials and roster changes, and then a kill. No mark was lost, no interview had two outcomes, and no speech or result went to the wrong caller.
- **Lines:** the longest ones, CR LF, half-sent lines, huge ids, odd base64, and odd reasons, names and tokens.
- **Rosters:** with CR LF, a byte order mark, hashes, repeats or bad lines, and deleted or swapped through a link.
- **Data:** damaged, removed or replaced while in use, reached through a link, or opened by a second relay. Also a recall and a signal while the disk was stalled.
- **Size:** 70 seconds of sound both ways, a listener who stops reading, 3,000 strangers, an outcome 200 interviews late, and a chain of 2,000 examiners, which starts in 1.5 seconds.

### What README.md calls proved
In a scratch copy, I made the relay number interviews from half of the last saved id, and let any caller mark an interview that awaited its first mark. `stet prove` still passed. The committed program has neither fault, but README.md called both things proved, under rules 6, 8 and 9. I corrected those, and the gap under rule 7.

## 2027-01-09, at 9a0cce0
A second look, where the review above didn't go. One small bug, which needs a stalled disk. The two bugs above weren't tried again, and the code hasn't changed since.

### Bugs
**1. Every interview waits for a manager's change, if the disk stalls on the write and not on the sync.**
- *Input:* Eve has given interview 1 a 7, and is now in interview 2 with Sam. Eli is in line. The disk takes 10 seconds over one write, as a frozen volume might. To get that, attach `strace -f -p PID -e trace=pwrite64 -e inject=pwrite64:delay_enter=10s:when=1`. Max sends `CORRECT 1 eve 70 Typing slip`. A moment later, Sam sends `SAY 2 Hello`, Sue sends `READY`, and Sid sends `WHO`.
- *Right answer:* Only Max waits. That's rule 14 in NOTES.md. README.md says that an interview starts, runs and ends while a change is stalled on the disk, and that `WHO` is answered meanwhile.
- *What it did:* Eve got Sam's words, Sue her `INTERVIEW`, and Sid his answer only after 9.9 seconds. Nothing was lost. A stalled write of a `MARK` likewise held up speech in another interview. With the same delay on `fdatasync`, only Max waited.

### For the owner to decide
I saw each of these. They're documented or could be meant, but could hurt someone.
- **A connection that dies without closing can count as a call for 16 minutes.** Eve got in line, and her link then dropped every packet. Sam's `READY` got `INTERVIEW 1 eve`. He sent nothing more, and `WHO` said `DUTY eve busy` for 945 seconds. When Eve's link died just before `END`, she was `marking`, and not `away`, for 939 seconds, so a manager wouldn't have known to chase her. A dead student kept an examiner `busy` as long. A dead caller who was sent nothing was dropped after 193 seconds. Should the relay give up sooner?
- **Two students with one name are one person to the relay.** I added a second `sam`, with his own token. He was sent the first Sam's result, and his call ended the first Sam's interview. README.md says never to reuse a name, but the log only said `reload: done`.
- **Adding a student who has an examiner's name gives up that examiner's mark for good.** Eve got `BYE denied`, her student got `UNMARKED`, and again the log only said `reload: done`. Should such a roster be ignored, like one with a bad line?
- **A stall in opening the roster stops the whole relay.** It's opened every second, even when it hasn't changed. A delay of 5 seconds there held up speech for 5 seconds. That matters if the roster is on a network share.
- **Two time limits end a call, and its interview, with no `BYE`, and neither README.md nor NOTES.md gives them.** One is a pause of 30 seconds in the middle of a line. The other is not reading for 60 seconds: an examiner who was only 96 KB behind had her connection reset, where NOTES.md speaks of 512 KB.

### What else I tried, with the built relay, and found right
- **The line and the second marker:** 9,000 random interviews among 2 to 7 examiners, with skips, cancels and exclusions, against a model in exact fractions. Every pairing, all 679 recalls and every choice of second marker matched. There were 180 spot checks in 1,602 chances.
- **Stopping while busy:** 15 stops by SIGTERM or SIGINT, each after a SIGHUP, during 35,000 interviews. Every student got `BYE shutdown`, no number was used twice, and no outcome changed.
- **Upgrading:** data from the builds at adec158 and b32dfa6, after a stop and after a kill, was kept and could be corrected. Those builds then refused the newer data.
- **Long calls:** 15 minutes of sound both ways at the top rate, with a second marker, lost no frame and took no more memory. The same four calls got through 77,000 interviews and corrections, and the relay then started in 0.3 seconds.
- **Crowds:** 200 interviews kept up with their sound while 5,000 students waited. With every slot taken, marks were saved and the roster was read, and strangers displaced nobody who had signed in.
- **Text:** control, space and format characters in speech and reasons, and names with unusual spaces in `MARKS` and `CORRECT`.
- **Scripts:** requests sent all at once and followed by a half-close were answered, and a `CORRECT` that was cut short wasn't made. A roster that was mended after 70 seconds of being bad applied within a second.
