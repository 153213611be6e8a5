# Examiners on One Scale

A relay for practice speaking tests. Students and examiners dial in over TCP, and it pairs them and passes on what they say. It sometimes attaches an idle examiner as a silent second marker, works out from those shared interviews who is strict and who is lenient, and gives each student their raw mark and, once there's enough evidence, an adjusted one.

## Running it
Build it with `stet build`. Then list who may dial in, with a name, a role and a random token on each line. Role 1 is a student, 2 an examiner and 3 a manager.

    for caller in "sam 1" "eve 2" "eli 2" "max 3"; do
      echo "$caller $(od -An -N16 -tx1 /dev/urandom | tr -d ' ')"
    done > roster
    tmp/main --listen 127.0.0.1:7000 --roster roster --data data

Changes to the roster apply within a few seconds, even to open calls. Marks are saved in the data folder. Connections aren't encrypted, so keep the relay on the center's own network, or behind a TLS tunnel.

## An interview
Any client that sends lines will do. Here `>` is sent and `<` is received, and TOKEN is the caller's own.

    eve > HELLO TOKEN
    eve < WELCOME eve examiner
    eve > READY
    eve < OK
    eli > HELLO TOKEN
    eli < WELCOME eli examiner
    eli > READY
    eli < OK
    sam > HELLO TOKEN
    sam < WELCOME sam student
    sam > READY
    sam < OK
    sam < INTERVIEW 1 eve
    eve < INTERVIEW 1 sam
    eli < LISTEN 1 sam
    eve > SAY 1 Tell me about your home town.
    sam < SAY 1 examiner Tell me about your home town.
    eli < SAY 1 examiner Tell me about your home town.
    eve > END 1
    eve < OK
    sam < ENDED 1
    eve < ENDED 1
    eve < ASSESS 1 sam
    eli < ENDED 1
    eli < ASSESS 1 sam
    eve > MARK 1 70
    eve < OK
    sam < RESULT 1 eve raw 70
    eli > MARK 1 60
    eli < OK

After four such interviews, Sam also gets `RESULT 1 eve raw 70 adjusted 65 among 2`.

## The protocol
Lines are UTF-8, of up to 8,192 bytes. The first is `HELLO token`, which gets `WELCOME name role`. Each request after that gets `OK` or `ERR reason`, except that speech gets no `OK`. src/terms.stet explains the reasons.

| Request | From | What it does |
|-|-|-|
| `READY` | a student or an examiner | Gets in line for one interview. An examiner may be a second marker meanwhile |
| `CANCEL` | anyone in line | Leaves the line, and any second marking |
| `SAY id words`, `VOICE id base64` | an interview's student or examiner | Passes on typed words, or a frame of sound in whatever format the clients share |
| `END id` | the same | Ends the interview, as hanging up also does |
| `MARK id mark`, `SKIP id` | an examiner who got `ASSESS` | Gives a mark from 0 to 100, or none. After `ERR try_again`, send the same mark again |
| `RESULTS`, `RESULTS id` | a student | Lists their last 100 results, or the last 100 before that interview |
| `SCALE` | a manager | Lists `EXAMINER name shared count`, followed by `strictness points panel name` once that's known. A positive strictness is strict |
| `PING`, `BYE` | anyone | Does nothing, or hangs up |

| The relay may send, at any time | Meaning |
|-|-|
| `INTERVIEW id partner` | Your interview has begun |
| `LISTEN id student` | You're this interview's second marker |
| `RECALLED id` | A student needs you, so your second mark is no longer wanted |
| `SAY id role words`, `VOICE id role base64` | The student or the examiner spoke |
| `ENDED id` | The interview is over |
| `ASSESS id student` | Give your mark |
| `RESULT id examiner raw mark`, perhaps with `adjusted mark among count` | A student's result. It's sent when it's marked and when it's first adjusted, and the last 100 are sent on dialing in |
| `UNMARKED id` | The examiner gave no mark |
| `BYE reason` | The call is over: `goodbye`, `denied`, `try_later`, `bad_line`, `replaced`, `too_slow`, `full` or `shutdown` |

## How marks are adjusted
- **Strictness** is fitted by least squares to the gaps between two marks for the same interview, so an examiner who gets the weaker students doesn't look strict.
- **Evidence** about two examiners is counted in shared interviews, and chains count for less. If Eve and Ed have each shared 8 with Eli, that's worth 4 between Eve and Ed.
- **A panel** is examiners who are joined by steps that are each worth at least 4. A mark is adjusted to what its examiner's panel would give on average, and `among` is the size of that panel. Panels merge as evidence grows, and until they do, their marks aren't on one scale.
- **The second marker** is an idle examiner who has no chain to the first, or else has never shared an interview with them, and in any case the one with least evidence. Two who have shared an interview, and have evidence worth 12, only get a spot check of one interview in ten.

## What's proved, and what's tested
These are proved of the functions that decide them, in src/switchboard.stet, src/scale.stet and src/results.stet:
- **A second marker is never heard.** While someone is one, their speech and their `END` are refused, and their skipping or hanging up sends nobody a notice. The audience for an interview's speech is exactly the speaker's partner and whoever is listening to it.
- **No student waits while an examiner is in line.** Second markers stay in line, and a student who gets in line starts at once if any examiner is there.
- **A mark is adjusted only against examiners who are joined to its own by a chain of shared interviews.** Collecting those interviews from the saved marks is only tested.
- **A request for results is refused unless it's a student's.** That nothing else shows a second marker the first mark is tested.

That a saved mark is never changed or removed is checked on every save.

The rest is only tested. That includes the connections and outboxes around those functions, signing in, the order of the line, the choice of second marker, the arithmetic of strictness and evidence, that students see only their own results, and that a confirmed mark survives crashes and disk faults. test/run.py runs 200 interviews at once through the built relay.
