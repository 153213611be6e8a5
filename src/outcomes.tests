// Scenes about how students learn the outcome of an interview: a result, or UNMARKED.
import tasks
import server/scenarios { close, power_loss, send_sigterm, set_disk_fault, start, wait }
import ./scenes {
  begin, dial_in, end, hello, receive, relist, restart, roster, roster_line, send, Stop, token_of,
  with_mark_due, with_second_marker, with_server,
}

with scenarios

// Leaves the examiner owing the mark.
fn interview(id: Int, student: Str, examiner: Str) {
  begin(id, student, examiner)
  end(id, student, examiner)
}

fn skip_sams(id: Int, examiner: Str) {
  expect send(examiner, "SKIP {id}") == "OK"
  expect receive("sam") == "UNMARKED {id}"
}

fn mark_sams(id: Int, examiner: Str, mark: Int) {
  expect send(examiner, "MARK {id} {mark}") == "OK"
  expect receive("sam") == "RESULT {id} {examiner} raw {mark}"
}

test "unmarked interviews are listed among a student's results, even if he had hung up" {
  with_mark_due(["sue"], () => {
    mark_sams(1, "eve", 60)
    interview(2, "sam", "eve")
    close("sam")
    expect send("eve", "SKIP 2") == "OK"
    expect hello("sam") == "WELCOME sam student\nRESULT 1 eve raw 60\nUNMARKED 2"

    interview(3, "sam", "eve")
    mark_sams(3, "eve", 70)
    interview(4, "sam", "eve")
    expect send("sam", "RESULTS") == "RESULT 1 eve raw 60\nUNMARKED 2\nRESULT 3 eve raw 70\nOK"
    expect send("sam", "RESULTS 3") == "RESULT 1 eve raw 60\nUNMARKED 2\nOK"
    expect send("sue", "RESULTS") == "OK"
  })
}

test "unmarked interviews count toward a page's 100" {
  with_mark_due(() => {
    mark_sams(1, "eve", 60)
    for id in 2..=101 {
      interview(id, "sam", "eve")
      skip_sams(id, "eve")
    }

    latest = List.filled_by(100, i => "UNMARKED {i + 2}").join("\n")
    expect send("sam", "RESULTS") == "{latest}\nOK"
    expect send("sam", "RESULTS 2") == "RESULT 1 eve raw 60\nOK"
    close("sam")
    expect hello("sam") == "WELCOME sam student\n{latest}"
  })
}

test "a student is sent an outcome that comes too late for the latest page" {
  with_mark_due(["eli"], () => {
    for id in 2..=101 {
      interview(id, "sam", "eli")
      skip_sams(id, "eli")
    }

    if each(false, true) { mark_sams(1, "eve", 60) } else { skip_sams(1, "eve") }
    interview(102, "sam", "eve")
    skip_sams(102, "eve")
  })
}

// ## Restarts

// A crash may forget an interview that began in its last second, so this lets that second pass.
fn restart_when_saved(stop: Stop, callers: [Str]) {
  if stop is not :signal { wait(1s) }
  restart(stop, callers)
}

test "a restart leaves open interviews unmarked, and doesn't use their numbers again" {
  with_mark_due(["sue", "eli"], () => {
    begin(2, "sue", "eli")
    restart_when_saved(each(Stop.all), ["sam", "sue", "eve", "eli"])
    expect hello("sam") == "WELCOME sam student\nUNMARKED 1"
    expect hello("sue") == "WELCOME sue student\nUNMARKED 2"
    expect hello("eve") == "WELCOME eve examiner"
    expect send("eve", "MARK 1 70") == "ERR no_mark_due"
    begin(3, "sue", "eve")
  })
}

test "interviews don't wait for a bad disk, and are kept once it's mended" {
  with_server(() => {
    dial_in(["sam", "eve"])
    set_disk_fault(each(:slow(20s), :full, :error), optional: true)
    for id in 1..=2 {
      interview(id, "sam", "eve")
      skip_sams(id, "eve")
    }

    expect send("sam", "RESULTS") == "UNMARKED 1\nUNMARKED 2\nOK"
    wait(each(1s, 5m))
    set_disk_fault(:ok, optional: true)
    wait(20s)
    restart_when_saved(:power_cut, ["sam", "eve"])
    expect hello("sam") == "WELCOME sam student\nUNMARKED 1\nUNMARKED 2"
  })
}

test "a signal waits for the interviews that the disk hasn't taken yet" {
  with_server(() => {
    dial_in(["sam", "eve"])
    set_disk_fault(each(:slow(2s), :full), optional: true)
    interview(1, "sam", "eve")
    skip_sams(1, "eve")
    begin(2, "sam", "eve")
    set_disk_fault(:ok, optional: true)
    restart_when_saved(:signal, ["sam", "eve"])
    expect hello("sam") == "WELCOME sam student\nUNMARKED 1\nUNMARKED 2"
  })
}

// This runs many times, with a crash, a power loss or a bad disk at each step in turn.
test "whatever fails, an interview has one outcome after a restart, and it's the one that was told" {
  with_mark_due(() => {
    requests = each("SKIP 1", "MARK 1 60\nSKIP 1")
    (_, told) = simulate(() => (send("eve", requests), receive("sam")))
    power_loss()
    start([])
    [_, outcome] = send("again", "HELLO {token_of("sam")}").lines() else panic("not one outcome")
    expect outcome is "UNMARKED 1" | "RESULT 1 eve raw 60"
    if told.contains("UNMARKED") or told.contains("RESULT") { expect told.starts_with(outcome) }
    dial_in(["sue", "eli"])
    begin(2, "sue", "eli")
  })
}

// ## The roster

test "an examiner who is made a student no longer owes her mark, and can't give it" {
  with_mark_due(() => {
    close("eve")
    relist("eve", roster_line("eve", 1))
    expect receive("sam") == "UNMARKED 1"
    expect hello("eve") == "WELCOME eve student"
    expect send("eve", "MARK 1 5") == "ERR no_mark_due"
    expect send("eve", "READY") == "OK"
  })
}

test "an examiner who only gets a new token still owes her mark" {
  with_mark_due(() => {
    close("eve")
    relist("eve", "eve 2 {token_of("new")}\n")
    expect send("sam", "RESULTS") == "OK"
    expect send("eve", "HELLO {token_of("new")}") == "WELCOME eve examiner\nASSESS 1 sam"
    mark_sams(1, "eve", 60)
  })
}

test "an interview whose examiner is taken off the roster is unmarked for good" {
  with_second_marker(() => {
    relist("eve", "")
    expect receive("eve") == "BYE denied"
    expect receive("sam") == "ENDED 1\nUNMARKED 1"
    expect receive("eli") == "ENDED 1\nASSESS 1 sam"
    expect send("eli", "MARK 1 50") == "OK"
    expect send("sam", "RESULTS") == "UNMARKED 1\nOK"

    if each(false, true) {
      restart_when_saved(:crash, ["sam", "eli"])
      expect hello("sam") == "WELCOME sam student\nUNMARKED 1"
    }

    relist("eve", roster_line("eve", 2))
    expect send("again", "HELLO {token_of("eve")}") == "WELCOME eve examiner"
    expect send("sam", "RESULTS") == "UNMARKED 1\nOK"
  })
}

test "a mark that's being saved when its examiner is taken off the roster counts if it's saved" {
  with_server(() => {
    dial_in(["sam", "eve"])

    // The mark may have to wait behind the interview itself.
    is_behind = each(false, true)
    if is_behind { set_disk_fault(:slow(20s)) }
    interview(1, "sam", "eve")
    if not is_behind { set_disk_fault(:slow(20s)) }
    expect send("eve", "MARK 1 60") == ""
    relist("eve", "")
    expect send("sam", "RESULTS") == "OK"

    fails_to_save = is_behind and each(false, true)
    if fails_to_save { set_disk_fault(:error) }
    wait(1m)

    // After a failed sync, the disk may hold the mark until it works again.
    if fails_to_save {
      expect send("sam", "RESULTS") == "OK"
      set_disk_fault(:ok)
      wait(9s)
    }

    outcome = if fails_to_save { "UNMARKED 1" } else { "RESULT 1 eve raw 60" }
    expect receive("sam") == outcome
    expect send("sam", "RESULTS") == "{outcome}\nOK"

    set_disk_fault(:ok)
    restart_when_saved(:crash, ["sam"])
    expect hello("sam") == "WELCOME sam student\n{outcome}"
  })
}

test "a signal that comes while a removed examiner's mark is being saved gives no second outcome" {
  with_mark_due(() => {
    set_disk_fault(:slow(20s))
    expect send("eve", "MARK 1 60") == ""
    relist("eve", "")
    send_sigterm()
    expect receive("sam") == "BYE shutdown"
    set_disk_fault(:ok)
    start([])
    expect send("again", "HELLO {token_of("sam")}") == "WELCOME sam student\nRESULT 1 eve raw 60"
  })
}

test "a mark, its examiner's removal and the student's question may come at once" {
  with_mark_due(() => {
    without_eve = roster().replace(roster_line("eve", 2), "")
    (reply, _, heard) = simulate(only: [], () => {
      tasks.all(
        () => send("eve", "MARK 1 60"),
        () => scenarios.reload_config([("roster", without_eve.bytes)]),
        () => send("sam", "RESULTS"),
      )
    })

    outcome = if reply.starts_with("OK") { "RESULT 1 eve raw 60" } else { "UNMARKED 1" }
    told = heard + "\n" + receive("sam")
    expect told.contains(outcome)
    expect told.trim().lines().all(line => line == outcome or line == "OK")
    expect send("sam", "RESULTS") == "{outcome}\nOK"
  })
}

// ## Any order of events
// A model that follows each interview to its outcome.

type Student = sam | sue
type Examiner = eve | eli

// What a roster may say of someone who was an examiner. OLD and NEW stand for tokens.
table Listing | lines: Str                 | is_examiner: Bool {
  removed     | ""                         | false
  student     | "NAME 1 OLD\n"             | false
  manager     | "NAME 3 OLD\n"             | false
  no_role     | "NAME 4 OLD\n"             | false
  repeated    | "NAME 2 OLD\nNAME 1 NEW\n" | true  // This is ignored, so nothing changes.
  new_token   | "NAME 2 NEW\n"             | true
}

// A step that doesn't apply is passed over.
type Step =
  | begin(Student, Examiner)
  | end(Examiner)
  | mark(Examiner)  // This and `skip` end the interview first, if it's under way.
  | skip(Examiner)
  | hang_up(Student)
  | dial_in(Student)
  | restart(Stop)
  | relist(Examiner, Listing, has_hung_up: Bool)  // The examiner is then put back.

type Steps = List<Step> where it.size <= 12

type Stage = under_way | due | marked | unmarked

data Entry { id: Int, student: Student, examiner: Examiner, stage: Stage = :under_way }

type Model {
  entries: List<Entry> = [],
  told: Map<Student, List<Text>> = Map(),  // the outcomes that each open call has been sent
}

fn Entry.outcome(self) -> Text? {
  match @stage {
    :under_way | :due => none
    :marked => "RESULT {@id} {@examiner.name} raw 60"
    :unmarked => "UNMARKED {@id}"
  }
}

fn Model.find_open(self, examiner: Examiner) -> Size? {
  @entries.find_where(entry => entry.examiner == examiner and entry.outcome() is none)
}

fn Model.find_under_way(self, student: Student) -> Size? {
  @entries.find_where(entry => entry.student == student and entry.stage is :under_way)
}

fn Model.hear(edit self, student: Student, text: Str) {
  outcomes = text.lines().filter(line => line.starts_with("RESULT") or line.starts_with("UNMARKED"))
  for line in outcomes { @told.get_or_insert(student, []).push(line) }
}

fn Model.play(edit self, step: Step) {
  match step {
    :begin(student, examiner) => {
      if @find_open(examiner) is not none or @find_under_way(student) is not none { return }
      @play(:dial_in(student))
      _ = receive(examiner.name)
      id = @entries.size + 1
      begin(id, student.name, examiner.name)
      @entries.push(Entry { id, student, examiner })
    }
    :end(examiner) => {
      edit entry = @entries[@find_open(examiner) else return]
      if entry.stage is :under_way { end(entry.id, entry.student.name, examiner.name) }
      entry.stage = :due
    }
    :mark(examiner) | :skip(examiner) => {
      @play(:end(examiner))
      edit entry = @entries[@find_open(examiner) else return]
      request = if step is :mark(_) { "MARK {entry.id} 60" } else { "SKIP {entry.id}" }
      expect send(examiner.name, request).ends_with("OK")
      entry.stage = if step is :mark(_) { :marked } else { :unmarked }
    }
    :hang_up(student) => {
      if @told.swap_remove(student) is not none { close(student.name) }
      if @find_under_way(student) is some(at) { @entries[at].stage = :due }
      wait(1s)
      for examiner in Examiner.all { _ = receive(examiner.name) }
    }
    :dial_in(student) => {
      if @told.has(student) { return }
      @told[student] = []
      @hear(student, hello(student.name))
    }
    :restart(stop) => {
      restart_when_saved(stop, @told.keys().map(student => student.name) + ["eve", "eli"])
      @told = Map()
      for edit entry in @entries {
        if entry.stage is not :marked { entry.stage = :unmarked }
      }

      for examiner in Examiner.all {
        expect hello(examiner.name) == "WELCOME {examiner.name} examiner"
      }
    }
    :relist(examiner, listing, has_hung_up) => @relist(examiner, listing, has_hung_up)
  }
}

fn Model.relist(edit self, examiner: Examiner, listing: Listing, has_hung_up: Bool) {
  name = examiner.name
  if has_hung_up { close(name) }
  relist(
    name,
    listing.lines
      .replace("NAME", name)
      .replace("OLD", token_of(name))
      .replace("NEW", token_of("new")),
  )
  if not has_hung_up { close(name) }

  var welcome = "WELCOME {name} examiner"
  if @find_open(examiner) is some(at) {
    edit entry = @entries[at]
    entry.stage = if listing.is_examiner { :due } else { :unmarked }
    if listing.is_examiner { welcome += "\nASSESS {entry.id} {entry.student.name}" }
  }

  @check()
  relist(name, roster_line(name, 2))
  expect hello(name) == welcome
}

fn Model.check(edit self) {
  for student in @told.keys() {
    @hear(student, receive(student.name))
    outcomes = @entries.filter(entry => entry.student == student).filter_map(Entry.outcome)
    expect @told.get(student)?.sorted() == outcomes.sorted()
    expect send(student.name, "RESULTS") == (outcomes + ["OK"]).join("\n")
  }
}

test "whatever happens, each call of a student's is told each outcome once, and can look it up" (
  steps: Steps,
) {
  with_server(() => {
    dial_in(["eve", "eli"])
    var model = Model {}

    // Random steps seldom see an interview through, so one is opened and then they're all closed.
    opening: List<Step> = [:begin(:sam, :eve)]
    closing: List<Step> = [:skip(:eve), :mark(:eli), :dial_in(:sam), :dial_in(:sue)]
    for step in opening + steps + closing {
      model.play(step)
      model.check()
    }
  })
}
