# Examiners on One Scale

At an exam preparation center, a student's practice mark depends on who interviews them, because some examiners are stricter than others. This relay runs those interviews, and puts their marks on one scale.

Students and examiners dial in over TCP, and the relay pairs them and passes on what they say. It sometimes attaches an idle examiner as a *second marker*, who listens in silence and gives a mark of their own. From those *shared* interviews, it works out who is strict and who is lenient. Each student gets their raw mark and, once there's enough evidence, an adjusted one. Anyone can ask who is on duty, and a manager can find a wrong mark and put it right.

## A first interview
You need Stet and bash. In this project's folder, build the relay, and then move to an empty folder.

```sh
stet build
relay=$PWD/tmp/main
cd "$(mktemp -d)"
```

Now paste this into the same shell. It starts the relay, dials in as a student called Sam and an examiner called Eve, and shows what Sam is sent.

```bash
# The roster lists who may dial in. Role 1 is a student, 2 an examiner and 3 a manager.
new_token() { od -An -N16 -tx1 /dev/urandom | tr -d ' '; }
sam=$(new_token) eve=$(new_token)
printf '%s\n' "sam 1 $sam" "eve 2 $eve" > roster

# Start the relay, and wait until it's listening.
"$relay" --listen 127.0.0.1:7000 --roster roster --data data > log 2>&1 &
while kill -0 $! && ! grep -qs listening log; do sleep 0.1; done

# This prints what Sam is sent, up to a line that begins with the given word.
show_until() { while read -r line <&3; do echo "$line"; [[ $line == $1* ]] && break; done; }

# Sam dials in, and gets in line.
exec 3<> /dev/tcp/127.0.0.1/7000
printf '%s\n' "HELLO $sam" READY >&3
show_until OK

# Eve dials in, interviews him, and gives her mark.
exec 4<> /dev/tcp/127.0.0.1/7000
printf '%s\n' "HELLO $eve" READY "SAY 1 Tell me about your home town." "END 1" "MARK 1 70" >&4
show_until RESULT

# Stop the relay.
kill $!
```

It prints this, and the last line is Sam's result.

```text
WELCOME sam student
OK
INTERVIEW 1 eve
SAY 1 examiner Tell me about your home town.
ENDED 1
RESULT 1 eve raw 70
```

If it can't connect, look in the file `log`, and see whether something else has port 7000.

To dial in by hand, use any client that sends lines, such as `nc 127.0.0.1 7000` if you have netcat. Type `HELLO`, a space and your token within 30 seconds. "The protocol", below, lists what you can send next.

## Running it
`--listen` says where callers dial in, `--roster` names the roster, and `--data` names the folder for what's saved. The relay runs until it's stopped by a signal. It exits with 2 for a bad option or roster, 3 if another relay is using the data, 4 if the data is damaged, and 1 for any other failure.

### The roster
Each line of the roster has a name, a role's number and a random token. Changes to the roster apply within a few seconds, even to open calls. Once it no longer lets someone dial in as an examiner, an interview whose mark they owe is unmarked for good, unless that mark was already on its way to the disk and is kept there. A new token alone leaves the mark due. To change the roster, write a new file and rename that over it, since a half-written roster would end the calls, and give up the marks, of everyone who isn't in it yet.

A roster is bad if it lists nobody, has a bad line, or has a name on more than one line, whatever their roles and tokens. So a caller has one token at a time. A running relay ignores all of a bad roster and keeps the last good one, and at the start it's refused with exit code 2. Either way the log says why, with the name that's repeated, and never a token.

### Connections
Connections aren't encrypted, so keep the relay on the center's own network, or behind a TLS tunnel.

A call ends within 90 seconds of its link dying, just as if the caller had hung up. A link that's back within 10 seconds keeps its call, and a caller on a good link may be silent for any time. A caller who stops reading is cut off once their system has had no room for more for 35 seconds. Neither they nor a caller whose link has died get a `BYE`. The relay can only watch its own connections, so a tunnel has to notice its callers' dead links itself.

### What's saved
Interviews, marks and managers' changes are saved in the data folder. After a restart, each interview that was under way or awaiting its first mark is unmarked, and no number is used twice. There's a limit to that, since starting, ending and skipping an interview don't wait for the disk: a crash may forget an interview that began in its last second, and any restart may forget one that a slow or full disk hadn't managed to take. A forgotten interview isn't listed, and its number may be used again. Nor are unmarked interviews listed from before the relay began to save them.

If a first mark's save fails, the disk may hold it all the same. Until that's ruled out, its examiner's `SKIP` gets `ERR try_again`, and its student is neither sent nor listed `UNMARKED`, even if the examiner is off the roster. The relay sees to that by itself, within ten seconds of the disk working again. If it's stopped before then, the student may have either outcome after the restart. No other `UNMARKED` waits for the disk.

## Known limits
The rule numbers here and below are those of NOTES.md.
- **A stalled disk can hold up every call,** despite rules 14 and 15. That happens if it stalls on a write, or on opening the roster. Keep both the data and the roster on a local disk.
- **A 30-second pause in the middle of a line ends the call,** with no `BYE`.
- **A mistyped role number isn't a bad line.** The roster takes effect, so an examiner whose number is mistyped loses their call, and the mark that they owe is given up.
- **A stop on a full disk can forget interviews,** and the relay still exits with 0.
- **A journal that's cut short after a crash is accepted,** and the confirmed marks that were cut from it are lost. The journal is the record of saves in the data folder.
- **A second marker who hangs up during a slow save stays in line until it ends,** and may be given a student meanwhile.
- **A caller who watches `WHO` can guess a second marker,** from an examiner who is passed over in line.

## The center's duties
The relay can't see to these itself.
- **Never reuse a name.** Marks are filed under the roster's names, so a student who got an old name would see its results, and an examiner would inherit its strictness.
- **Remove a student who abuses the line.** A student may start any number of interviews, and each takes an examiner out of line until they've marked or skipped it.
- **See that examiners never say a mark aloud.** A second marker would hear it, and nobody is told when there is one.

## An interview with a second marker
Eli is idle when Sam's interview begins, so he listens to it. Here `>` is sent and `<` is received, and TOKEN is the caller's own.

    eve > HELLO TOKEN
    eve < WELCOME eve examiner
    eve > READY
    eve < OK
    eli > HELLO TOKEN
    eli < WELCOME eli examiner
    eli > READY
    eli < OK
    sam > HELLO TOKEN
    sam < WELCOME sam student
    sam > READY
    sam < OK
    sam < INTERVIEW 1 eve
    eve < INTERVIEW 1 sam
    eli < LISTEN 1 sam
    eve > SAY 1 Tell me about your home town.
    sam < SAY 1 examiner Tell me about your home town.
    eli < SAY 1 examiner Tell me about your home town.
    eve > END 1
    eve < OK
    sam < ENDED 1
    eve < ENDED 1
    eve < ASSESS 1 sam
    eli < ENDED 1
    eli < ASSESS 1 sam
    eve > MARK 1 70
    eve < OK
    sam < RESULT 1 eve raw 70
    eli > MARK 1 60
    eli < OK

After four such interviews, Sam also gets `RESULT 1 eve raw 70 adjusted 65 among 2`.

## Who is on duty
Here Eve has hung up owing Sam a mark, and Sue is in line.

    sue > WHO
    sue < DUTY eli resting
    sue < DUTY eve away
    sue < WAITING 1 place 1
    sue < OK
    max > WHO
    max < DUTY eli resting
    max < DUTY eve away 1 sam
    max < WAITING 1
    max < OK

There's a `DUTY` line for each examiner who is on a call or owes a mark, in the same order as in `SCALE`. For a manager, such as Max, a `busy`, `marking` or `away` line goes on with the interview's id and its student.

| State | The examiner |
|-|-|
| `busy` | is in an interview |
| `marking` | has been asked for a mark, and has yet to give it or skip it |
| `away` | owes a mark, and isn't on a call |
| `free` | is in line for a student |
| `resting` | is on a call, and doing none of these |

A second marker is still in line, and so is `free`. While their mark is due, they and the managers see `marking` instead, but nobody else does.

`WAITING` counts the students in line. One of those also gets their `place`, where 1 is the next to be served. The answer shows one moment, and nothing about it is saved.

## Putting a mark right
Here Eve has typed 7 for 70, and Max is a manager.

    max > GAPS 30
    max < MARKED 1 sam eve 7 second eli 60
    max < OK
    max > CORRECT 1 eve 70 Typing slip
    max < OK
    sam < RESULT 1 eve raw 70 was 7
    max > HISTORY 1
    max < GIVEN eve 7
    max < GIVEN eli 60
    max < CORRECTED eve 70 by max Typing slip
    max < OK

A correction, an exclusion or an inclusion is a *change*. It needs a reason, which is words as in `SAY`, from 1 to 200 bytes and not all spaces. It gets `OK` once it's saved, and else `ERR try_again`. One that would change nothing gets `OK` and isn't recorded, so it's safe to repeat. An interview without a saved first mark isn't listed and can't be changed. The refusals, in the order that they're checked, are `forbidden`, `bad_mark`, `bad_reason`, `no_mark` and `not_shared`.

## The protocol
Lines are UTF-8. A caller's may have up to 8,192 bytes, and the relay's a few more, since it adds the speaker's role to speech. The first is `HELLO token`, which gets `WELCOME name role`. Each request after that gets `OK` or `ERR reason`, except that speech gets no `OK`. A caller has 30 seconds to begin `HELLO`, and has one call at a time.

| Request | From | What it does |
|-|-|-|
| `READY` | a student or an examiner | Gets in line for one interview. An examiner may be a second marker meanwhile |
| `CANCEL` | anyone in line | Leaves the line, and any second marking |
| `WHO` | anyone | Lists `DUTY name state` for each examiner on duty, with `id student` for a manager if there's an interview to name. Then comes `WAITING count`, with `place number` for a student in line |
| `SAY id words`, `VOICE id base64` | an interview's student or examiner | Passes on typed words, or a frame of sound in whatever format the clients share |
| `END id` | the same | Ends the interview, as hanging up also does |
| `MARK id mark`, `SKIP id` | an examiner who got `ASSESS` | Gives a mark from 0 to 100, or none. After `ERR try_again`, send the same request again, unless you're then recalled |
| `RESULTS`, `RESULTS id` | a student | Lists their last 100 outcomes, or the last 100 before that interview. Each is a `RESULT` or an `UNMARKED` line, in order of id. An interview isn't listed while it's under way, or its mark is due, is being saved or may be on the disk |
| `SCALE` | a manager | Lists `EXAMINER name shared count`, followed by `strictness points panel name` once that's known. A positive strictness is strict |
| `MARKS name`, `MARKS name id` | a manager | Lists the last 100 marked interviews in which that person was the student or gave a mark, or the last 100 before that one, in order of id. Each is `MARKED id student examiner mark`, then `second name mark` if that's saved, then `excluded` if it is. The marks are those that now count |
| `GAPS points`, `GAPS points id` | a manager | Lists, likewise, the shared interviews that aren't excluded and whose marks differ by at least that much |
| `CORRECT id name mark reason` | a manager | Makes that mark count in place of the first or second mark that `name` gave. The latest correction counts |
| `EXCLUDE id reason`, `INCLUDE id reason` | a manager | Leaves a shared interview out of the scale, or puts it back. Its student keeps the result |
| `HISTORY id` | a manager | Lists `GIVEN name mark` for the first mark and any second, and then each change, oldest first. That's `CORRECTED name mark`, `EXCLUDED` or `INCLUDED`, followed by `by manager reason` |
| `PING`, `BYE` | anyone | Does nothing, or hangs up |

| The relay may send, at any time | Meaning |
|-|-|
| `INTERVIEW id partner` | Your interview has begun |
| `LISTEN id student` | You're this interview's second marker |
| `RECALLED id` | A student needs you, so your second mark is no longer wanted |
| `SAY id role words`, `VOICE id role base64` | The student or the examiner spoke |
| `ENDED id` | The interview is over |
| `ASSESS id student` | Give your mark |
| `RESULT id examiner raw mark`, perhaps with `adjusted mark among count`, and then perhaps `was mark` | A student's result. `raw` is the mark that counts, and `was` is the mark given, while that's different. It's sent when it's marked or corrected, and when it gains or loses its adjustment. A student's last 100 outcomes are also sent on dialing in |
| `UNMARKED id` | The other outcome: this interview has no mark, and won't get one |
| `BYE reason` | The call is over |

An `ERR` refuses one request, and the call goes on.

| `ERR` reason | Meaning |
|-|-|
| `forbidden` | Your role doesn't allow that request |
| `busy` | You're already in line or in an interview, or you have to mark or skip your last one first |
| `not_in_line` | You aren't in line, so there's nothing to cancel |
| `not_speaking` | You aren't that interview's student or examiner, or it's over |
| `no_mark_due` | You don't owe a mark for that interview. None is owed until it has ended |
| `bad_mark` | The mark or the points isn't a whole number from 0 to 100 |
| `already_marked` | A different mark of yours has been saved for that interview |
| `bad_reason` | The reason is missing, blank or longer than 200 bytes |
| `no_mark` | The interview has no saved first mark, or no mark from that examiner |
| `not_shared` | The interview has no second mark |
| `try_again` | The disk may or may not have the mark or the change, so send the same request again |

| `BYE` reason | Meaning |
|-|-|
| `goodbye` | You sent `BYE` |
| `denied` | The roster doesn't let your token in, or no longer does |
| `try_later` | There have been too many wrong tokens, so wait before you dial in again |
| `bad_line` | Your line was too long, or wasn't a request |
| `replaced` | You dialed in again, and the new call replaces this one |
| `too_slow` | You fell too far behind in reading |
| `full` | The relay has no room for another call |
| `shutdown` | The relay is stopping |

## How marks are adjusted
All of this goes by the marks that count, and ignores excluded interviews.
- **Strictness** is fitted by least squares to the gaps between two marks for the same interview, so an examiner who gets the weaker students doesn't look strict.
- **Evidence** about two examiners is counted in shared interviews, and chains count for less. If Eve and Ed have each shared 8 with Eli, that's worth 4 between Eve and Ed.
- **A panel** is examiners who are joined by steps that are each worth at least 4. A mark is adjusted to what its examiner's panel would give on average, and `among` is the size of that panel. Panels merge as evidence grows, and until they do, their marks aren't on one scale. An exclusion can split a panel, and withdraw an adjustment.
- **An adjusted mark** is rounded, and kept within 0 to 100. An exact half goes up, as does anything up to half a millionth below one.
- **The second marker** is an idle examiner who has no chain to the first, or else has never shared an interview with them, and in any case the one with least evidence. Two who have shared an interview, and have evidence worth 12, only get a spot check of one interview in ten.

## What's proved, and what's tested
What's *proved* is checked for every possible input, by `stet prove`. What's *tested* is tried on chosen or generated cases, by `stet test --scripts`. Most of the tests are *scenes*, which run the whole relay on a simulated network and disk. The scripts in test/ run the built relay, through the first example above, 200 interviews at once, and a history of 75,000 changes.

Below, the *switchboard* is the part of the relay that keeps the line, the interviews and who owes a mark. The *gradebook* holds the saved marks, and the *store* is the library that writes it to disk.

Two gaps apply throughout. The proofs take the store and the other libraries on trust, and say nothing of timing. And the switchboard, the choice of second marker and `WHO`'s list are each proved by themselves. Unless a rule says otherwise, it's only tested that the relay asks them the right thing, with the right caller and the latest scale, and then goes by their answer.

### 1. A second marker is never heard
It's proved that their speech and their `END` are refused, and that a caller can only speak under the name that they signed in with. It's also proved that the student and the examiner get no notice when a second marker is attached, is recalled, skips or hangs up, and that `WHO` shows a second marker as `free` to everyone but them and the managers.

Generated scenes test that the student and the examiner are sent the same lines with a second marker as without one, and get the same answers to `WHO` as if that examiner were only in line. A student may still guess afterward that there was one, since a second mark can be what gets theirs adjusted.

### 2. A second marker never sees the first mark before giving their own
Three things are proved.
- Until an interview's second mark is saved, its first mark makes no difference to the scale, or to any answer or refusal that another examiner gets from the gradebook.
- Between `WELCOME` and `BYE`, an examiner is sent only notices, speech, the answer to `WHO`, `OK`, and `ERR` with a reason. Saving a mark doesn't pass it to the part of the relay that makes notices or answers `WHO`.
- No mark is due while its interview can be heard, whoever owes a mark hears no interview, and a second marker who has lost their turn never gets it back.

Those are separate proofs, and not one about a whole run. So it's only tested, in generated scenes, that every line to a second marker is the same for two different first marks.

### 3. Marks are adjusted only along chains, and with enough evidence
It's proved that everyone on a panel is joined by a chain of shared interviews, and by steps that the fit rates at four interviews or more (less a millionth, for rounding). It's also proved that a result is adjusted just when its own examiner has such a step, and by how far that examiner's strictness is from their panel's average.

The fit's arithmetic, which works out strictness and evidence, is only tested, by comparing it with plain models. So is what `SCALE` lists.

### 4. No student waits for the sake of a second marker
It's proved that no student is in line while an examiner is, that second markers stay in line, and that a student starts at once if any examiner is in line. It's also proved that the examiner's mark is due as soon as the interview ends, and that a page of results has every first mark that belongs on it, whether or not there's a second.

The order of the line and of recalls is only tested. Tests also show that results are sent promptly, that a second marker who stops reading holds nobody up, and that a recalled examiner can talk to their new student at once, even if their second mark is still being saved or they had fallen behind in listening. They do still have to read any speech that had already left the relay, such as what a TLS tunnel holds.

### 5. Nobody hears an interview, or sees a mark or a name, who isn't meant to
Four things are proved.
- Speech is posted only to the speaker's partner and whoever is listening to that interview.
- Results are given to students alone, and each is the saved mark of the student who signed in on that connection, with any correction of it.
- `SCALE`, `MARKS`, `GAPS` and `HISTORY` are refused to anyone but a manager, and an examiner gets the same answer or refusal from the gradebook whether or not a change was made.
- `WHO` names an interview, and so its student, only to a caller who signed in as a manager. Given which examiners are on a call, it lists just those and the ones who owe a first mark, and it shows a manager the interview for which each is owed.

Signing in is only tested, and so is the wording of each line. Tests also show that what's posted to someone reaches only their latest call, and that examiners are sent nothing when a change is made. The rest of `WHO`'s answer, such as who is on a call, the states, the count and the place, is only tested too.

A change isn't wholly hidden. An exclusion can affect who is chosen as second marker, and correcting a second mark can move a student's adjusted one.

### 6. No mark as given, and no confirmed change, is ever lost or altered
Four things are proved.
- Nothing that's saved edits or removes a mark as given or a manager's change. That's also checked on every save.
- `MARK` gets `OK` only after the store has accepted that examiner's mark, as given. Its reply is the one for that very request, or `ERR try_again` if the examiner was recalled during the save.
- A change gets `OK` only after the store has accepted that very change, or found that it would change nothing.
- At a restart, the relay finds a number that no saved interview or mark is above.

It's only tested that marks and corrections survive crashes, power cuts and disk faults, and that new interviews are numbered on from that number. The same goes for reading a request's line, filing a mark under the interview that it names, and telling when an examiner has been recalled. "Known limits" has a way in which a confirmed mark can still be lost.

### 7. Every interview has one outcome, which its student can look up
It's proved that a page lists a student's outcomes once each and in order, and leaves one out only if it belongs on another page. A page never says `UNMARKED` of an interview that has a saved first mark, or that the relay says is still open, and nothing that's saved drops an interview that has no first mark.

It's also proved that while the relay has it on record that the disk may hold a failed first mark, it says that the interview is open, and its examiner can't skip it. The task that clears such records only does so once the store has accepted a later change.

It's only tested that the relay knows which interviews have begun, which are open and which failed marks the disk may hold, that it saves the interviews, and that it sends their outcomes. So it's only tested that a student is never told both outcomes, among new calls, roster changes, restarts and disk faults, and that one follows soon after the disk works again. A restart can forget an interview, as "What's saved" says.

### 8. Only an examiner can mark an interview
It's proved that the switchboard only says that a mark is due from someone who owes it, that `MARK` saves a mark under its caller's own name, and that a new roster leaves no first mark due from anyone it doesn't list as an examiner.

It's only tested that `MARK` goes by the switchboard's answer, and so refuses anyone who doesn't owe that interview's mark. Tests also cover how the roster's roles are read, that only examiners come to owe a mark, and that a new token leaves a mark due.

### 9. Only a manager can make a change, and it's on record
It's proved that a change can only be made by a caller who signed in as a manager, and that it holds their name and their reason. It takes effect and is recorded, unless it's refused or would change nothing, and it touches no other mark or interview. An interview without a saved first mark can't be changed. What counts only moves by a change that's recorded in the same save, which is also checked on every save.

Reading the request's line is only tested. So is what `MARKS`, `GAPS` and `HISTORY` list, which is compared with a plain model.

### 10. Nobody who is off the roster keeps a call
It's proved that a call is only set up if the roster that's then in force admits its caller, even if an earlier one accepted their `HELLO`. It's only tested whom a roster admits, and that a new one ends the calls that it wouldn't let in, just as if those callers had hung up.

### 11. A roster that repeats a name or lists nobody never takes effect
It's proved that every roster that's loaded has at least one student, examiner or manager. Finding a repeated name is only tested, on generated rosters. So is what's logged, and that a bad roster is ignored or refused.

### 12. The scale goes by the marks that count
It's proved that each scale is made from exactly the interviews that then had both marks saved and weren't excluded, with the marks that then counted. It's also proved that a result has the mark that counts and that mark's adjustment, and has the mark given just when that's different.

It's only tested, against a plain model, that the scale catches up after each mark or change, and which results a student is then sent.

### 13. Marks that are equal on one panel's scale get the same adjusted mark
It's proved that an adjusted mark is the nearest to what the fit gives, and that a half goes up even if the fit has left it a ten-millionth short. That the fit is so close is only tested, by comparing adjusted marks with exact arithmetic. Its errors could still part two equal marks that lie almost exactly half a millionth below a half.

### 14. No interview waits for a manager's request or for `WHO`
It's proved that the answer to `WHO` comes from one look at the calls and the line, and that making it changes neither and doesn't use the store.

The rest is only tested. An interview starts, runs and ends while a change waits for a slow sync, and `WHO` is answered while a mark waits for one. Interviews go on while a caller leaves `WHO`'s answers unread, and everyone is sent the same lines whether or not they all keep asking. A stalled write does hold up every call, as "Known limits" says.

The speeds were only measured. `MARKS` and `GAPS` may read every marked interview, which takes about 50 ms for 200,000, and other calls carry on meanwhile, as they do during a long `HISTORY`. An answer to `WHO` takes under 1 ms for 400 examiners, and about 2 ms for 3,000. With 400 examiners, and 200 callers all asking as fast as they could, speech typically took 4 ms, and at worst 55 ms.

### 15. A call ends within 90 seconds of its link dying
This is only tested. The system times a link, so test/dead_link.py and slow/links.py drop packets to the built relay's callers, on Linux, and the slowest call to end took 70 seconds. The second script also checks who keeps their call. Scenes check that a broken link ends a call that's waiting for a slow sync.

### The choice of second marker
It's proved that if some idle examiner has never shared an interview with the one who is beginning, one such is attached, and that one who has no chain to them is chosen first. Both go by the latest scale, which doesn't count interviews that are excluded or still to be marked. The choice by least evidence, and the rate of spot checks, are only tested.
