// Handles one connection: it signs the caller in, and then reads their lines and sends their
// outbox.
import cores
import error
import net
import shared_state
import sockets { Sockets }
import tasks
import server/listener
import server/rules
import server/saved_state
import ./changes { Change }
import ./gradebook { database }
import ./outbox
import ./protocol { Request }
import ./relay { Call, Cutoff, Relay, Shared }
import ./results { Feed, Outcome }
import ./review { Search }
import ./roster { Pass }
import ./switchboard { Interview }
import ./talk/link { OpenCall }
import ./talk/pace { Pace }
import ./terms { InterviewId, Mark, Refusal }
import ./who

const max_hello_size = 512
const max_line_size = 8 << 10

// How much longer a second marker waits for their mark to be saved, once they've been recalled.
// It's enough for a healthy disk, and too short for their new student to notice.
const recall_grace = 200ms

pub const options: listener.Options = listener.Options {
  idle_timeout: 30s,
  read_timeout: 30s,
  write_timeout: link.timeout,
  shutdown_timeout: 4s,
  files_per_connection: 0,
  memory_per_connection: 3 * relay.max_outbox_size,
  limits: tasks.Limits { cpu: :per_slice(10s), memory: 16 << 20 },
}

// Why the relay ends a call of its own accord. The caller gets "BYE" and the case's name.
type Farewell = goodbye | bad_line

// What a call's own task keeps between requests.
data Session { pace: Pace, feed: Feed }

pub fn handle_connection(edit connection: listener.Connection) {
  // These are the only ways in which a call reaches a mark or a strictness. See secrecy.stet.
  claim never uses saved_state.Store except [
    read_results,
    give_mark,
    marked_lines,
    answer_history,
    save_change,
  ]
  claim never uses relay.current_scale except [read_results, standing_lines]

  connection.mark_idle()
  hello = connection.read_line(max_hello_size)
  token = protocol.parse_hello(hello) else return connection.send("BYE bad_line\n")
  pass = relay.current_roster().sign_in(connection.socket, token) catch denial {
    return connection.send("BYE {denial.name}\n")
  }

  connection.idle_timeout = forever
  link.set_time_limits(connection.socket)

  // Otherwise the system may take megabytes from the outbox of a caller who is behind. The call
  // works without this, so it goes ahead on a system that lacks the option.
  _ = Sockets.set_option(connection.socket, :unsent_limit, :number(outbox.batch_size))

  reason = serve_call(edit connection, pass) catch e {
    match e {
      Farewell(farewell) => farewell.name
      Cutoff(cutoff) => cutoff.name
      listener.EndReason(ending) => fail ending
    }
  }

  connection.send("BYE {reason}\n")
}

fn serve_call(edit connection: listener.Connection, pass: Pass) -> never {
  claim before relay.Relay.speak(_, _, call, _, _) { call.caller == pass.caller }
  claim before relay.Relay.collect_mail(_, call) { call.caller == pass.caller }
  claim before results.page(_, _, caller, _, _) { caller == pass.caller }
  claim before results.standings(_, caller) { caller == pass.caller }
  claim before review.find(_, caller, _, _) { caller == pass.caller }
  claim before review.history(_, caller, _, _) { caller == pass.caller }
  claim before who.report(_, _, caller) { caller == pass.caller }
  claim before Change.new(caller, _, _, _) { caller == pass.caller }

  // **A caller is sent their mail, and the replies to their own requests, and nothing else.**
  // Each of these three functions has a claim on what it sends.
  claim never uses listener.Connection.send except [send_mail, answer, answer_mark]
  claim before answer(_, _, request) { last next_request returned some(request) }
  claim before answer_mark(_, _, _, request) { last next_request returned some(request) }

  open = OpenCall(shared_state.change(Shared, (state, tx) => state.dial_in(edit tx, pass)))

  socket = copy connection.socket
  tasks.cancel_when(
    () => answer_requests(edit connection, open.call),
    () => link.watch_link(socket, open.call),
  )
  panic("a call only ends by failing")
}

fn answer_requests(edit connection: listener.Connection, call: Call) -> never {
  var session = Session { pace: Pace(), feed: Feed() }
  loop {
    request = next_request(edit connection, edit session, call, _ => false) else continue
    if request is :mark(_, _) {
      answer_mark(edit connection, edit session, call, request)
    } else {
      answer(edit connection, call, request)
    }
  }
}

// Sends the caller's mail, and then reads a request. Returns none if there's more mail first, or if
// `should_stop` becomes true.
fn next_request(
  edit connection: listener.Connection,
  edit session: Session,
  call: Call,
  should_stop: concurrent nonblocking fn(Relay) -> Bool,
) -> Request? {
  send_mail(edit connection, call, edit session.feed)
  connection.mark_idle()
  line = try connection.read_line_or(
    max_line_size,
    relay.wake_key(call.caller.name),
    () => shared_state.read(Shared, state => state.needs_attention(call) or should_stop(state)),
  )

  request = protocol.parse(line) else fail Farewell.bad_line
  session.pace.wait_for(edit connection, line.size)
  shared_state.read(Shared, state => state.check_connected(call))
  if request is :bye { fail Farewell.goodbye }
  request
}

fn send_mail(edit connection: listener.Connection, call: Call, edit feed: Feed) {
  claim before listener.Connection.send(_, bytes) {
    last collect_mail returned mail and bytes == mail.bytes
  }

  connection.send(collect_mail(call, edit feed))
}

fn answer(edit connection: listener.Connection, call: Call, request: Request) {
  claim before listener.Connection.send(_, bytes) {
    (last reply_to(call, request) returned reply and bytes == reply.bytes)
      or (request is :history(_) and is_for_managers_only(call, bytes))
  }

  if request is :history(id) { return answer_history(edit connection, call, id) }
  connection.send(reply_to(call, request))
}

spec fn is_for_managers_only(call: Call, bytes: [u8]) -> Bool {
  call.caller.role is :manager or bytes == "ERR forbidden\n".bytes
}

// A history can outgrow a call's memory, so it's sent a page at a time, and other calls get a turn
// between pages.
fn answer_history(edit connection: listener.Connection, call: Call, id: InterviewId) {
  claim before listener.Connection.send(_, bytes) { is_for_managers_only(call, bytes) }

  book = database.state()
  var cursor: Int? = none
  loop {
    page = review.history(book, call.caller, id, cursor) catch refusal {
      return connection.send("ERR {refusal.name}\n")
    }

    lines = page.entries.map(entry => "{protocol.history_line(entry)}\n").join("")
    if page.next is none { return connection.send(lines + "OK\n") }
    connection.send(lines)
    cursor = page.next
    if not tasks.yield_now() { fail listener.EndReason.aborted }
  }
}

// A save can't be canceled, so it gets a task of its own, in case a student needs this call before
// the disk answers.
fn answer_mark(
  edit connection: listener.Connection,
  edit session: Session,
  call: Call,
  request: Request,
) {
  // **A mark gets one reply, and it's the reply to that request,** unless its examiner is recalled.
  claim before answer_mark_with(_, reply) {
    reply_to(call, request) returned reply
      or (reply == "ERR try_again\n" and is_recalled_while_saving(call) returned true)
  }

  claim answer_mark_with.calls.size <= 1 and (fails or answer_mark_with called)
  claim never uses listener.Connection.send except [answer_mark_with, carry_on_while_saving]

  // The second task starts first, so its save has begun by the time that the first one looks.
  (has_answered, reply) = tasks.all(
    () => {
      is_needed = is_recalled_while_saving(call)
      if is_needed { carry_on_while_saving(edit connection, edit session, call) }
      is_needed
    },
    () => reply_to(call, request),
  )

  if not has_answered { answer_mark_with(edit connection, reply) }
}

// This is a function so that claims can tell it from what else is sent during the save.
fn answer_mark_with(edit connection: listener.Connection, reply: Str) {
  claim before listener.Connection.send(_, bytes) { bytes == reply.bytes }

  connection.send(reply)
}

fn is_saving(call: Call) -> Bool { shared_state.read(Shared, state => state.is_saving(call)) }

// Waits for the save to end, unless the caller is recalled and it outlasts `recall_grace`.
fn is_recalled_while_saving(call: Call) -> Bool {
  key = relay.wake_key(call.caller.name)
  _ = key.wait_until(
    forever,
    () => not is_saving(call) or shared_state.read(Shared, state => state.is_speaking(call)),
  )
  not key.wait_until(recall_grace, () => not is_saving(call))
}

fn carry_on_while_saving(edit connection: listener.Connection, edit session: Session, call: Call) {
  claim never uses listener.Connection.send except [answer_mark_with, send_mail, answer]
  claim before answer(_, _, request) { last next_request returned some(request) }

  // If the call ends here, the student mustn't have to wait for the disk to hear of it.
  open = OpenCall(call)
  answer_mark_with(edit connection, "ERR try_again\n")
  while is_saving(call) {
    request = next_request(edit connection, edit session, call, state => not state.is_saving(call))
      else continue
    answer(edit connection, call, request)
  }

  open.leave_open()
}

fn reply_to(call: Call, request: Request) -> Text {
  claim before respond(asker, asked) { asker == call and asked == request }
  claim if succeeds {
    (last respond returned reply and result == reply)
      or any respond failed Refusal(refusal) { result == "ERR {refusal.name}\n" }
  }

  // **If a mark gets OK, that very mark was saved.**
  claim if succeeds and result == "OK\n" and request is :mark(id, mark) {
    mark is some(given) and give_mark(call, id, given) returned _
  }

  // **If a change gets OK, that very change was saved,** or was already so.
  claim if succeeds and result == "OK\n" and request is :change(id, action, reason) {
    last Change.new(call.caller, id, action, reason) returned change
      and save_change(change) returned _
  }

  respond(call, request) catch Refusal(refusal) { "ERR {refusal.name}\n" }
}

fn collect_mail(call: Call, edit feed: Feed) -> Text {
  // Only a student's mail has more than their outbox.
  claim if succeeds and call.caller.role is not :student {
    last relay.Relay.collect_mail returned mail and result == mail.text
  }

  mail = shared_state.change(Shared, (state, _) => state.collect_mail(call))
  news = mail.news else return mail.text
  latest = read_news(call, news) catch _ { panic("only a student's line has news") }
  feed.forget(news.corrected)
  mail.text + outcome_lines(feed.update(latest))
}

// A mark may be settled or corrected so late that its interview is no longer on the latest page.
fn read_news(call: Call, news: relay.News) -> List<Outcome> {
  latest = read_results(call, none)
  var older = List<Outcome>()
  for id in news.ids {
    if latest.any(outcome => outcome.id() == id) { continue }
    older += read_results(call, id + 1).filter(outcome => outcome.id() == id)
  }

  older + latest
}

fn read_results(call: Call, before: InterviewId?) -> List<Outcome> {
  claim before results.page(_, _, caller, progress, _) {
    last relay.Relay.progress_of(student: caller.name) returned progress
  }

  progress = shared_state.read(Shared, state => state.progress_of(call.caller.name))
  results.page(database.state(), relay.current_scale(), call.caller, progress, before)
}

fn outcome_lines(outcomes: [Outcome]) -> Text {
  outcomes.map(outcome => "{protocol.outcome_line(outcome)}\n").join("")
}

fn who_lines(call: Call) -> Text {
  // **Asking changes nothing,** and the answer comes from one look at the state.
  claim shared_state.change never called
  claim never uses saved_state.Store
  claim relay.Relay.who.calls.size <= 1
  claim if succeeds {
    last relay.Relay.who(call: call) returned report and result == protocol.report_lines(report)
  }

  protocol.report_lines(shared_state.read(Shared, state => state.who(call)))
}

fn standing_lines(call: Call) -> Text {
  standings = results.standings(relay.current_scale(), call.caller)
  standings.map(standing => "{protocol.standing_line(standing)}\n").join("")
}

// A search may read the whole gradebook, so other calls carry on meanwhile.
fn marked_lines(call: Call, search: Search, before: InterviewId?) -> Text {
  book = database.state()
  found = cores.compute(() => review.find(book, call.caller, search, before))
    else fail listener.EndReason.aborted
  found.map(marked => "{protocol.marked_line(marked)}\n").join("")
}

fn respond(call: Call, request: Request) -> Text {
  claim before relay.Relay.speak(_, _, speaker, _, _) { speaker.caller == call.caller }
  claim before results.page(_, _, caller, _, _) { caller == call.caller }
  claim before results.standings(_, caller) { caller == call.caller }
  claim before review.find(_, caller, _, _) { caller == call.caller }
  claim before who.report(_, _, caller) { caller == call.caller }
  claim before Change.new(caller, _, _, _) { caller == call.caller }

  // **A reply to an examiner is a bare OK, if it isn't a refusal or the answer to WHO.**
  claim if succeeds and call.caller.role is :examiner and request is not :who {
    result == if request is :speak(_, _) { "" } else { "OK\n" }
  }

  claim if succeeds and request is :who {
    last who_lines(call) returned lines and result == lines + "OK\n"
  }

  // **A mark is only confirmed once it has been saved.**
  claim if succeeds and request is :mark(id, mark) {
    mark is some(given) and give_mark(call, id, given) returned _
  }

  // **So is a change,** and it's the one that this caller asked for.
  claim if succeeds and request is :change(id, action, reason) {
    last Change.new(call.caller, id, action, reason) returned change
      and save_change(change) returned _
  }

  match request {
    :ping | :bye => {}
    :ready => shared_state.change(Shared, (state, tx) => state.join(edit tx, call))
    :cancel => shared_state.change(Shared, (state, _) => state.cancel(call))
    :who => return who_lines(call) + "OK\n"
    :speak(id, speech) => {
      shared_state.change(Shared, (state, tx) => state.speak(edit tx, call, id, speech))
      return ""
    }
    :end(id) => shared_state.change(Shared, (state, tx) => state.end(edit tx, call, id))
    :mark(id, mark) => give_mark(call, id, mark else fail Refusal.bad_mark)
    :skip(id) => skip(call, id)
    :results(before) => return outcome_lines(read_results(call, before)) + "OK\n"
    :scale => return standing_lines(call) + "OK\n"
    :find(search, before) => return marked_lines(call, search, before) + "OK\n"
    :history(_) => panic("`answer` sends a history by itself")
    :change(id, action, reason) => save_change(Change(call.caller, id, action, reason))
  }

  "OK\n"
}

// The mark stays due until it's on disk, so the examiner can send it again after any failure.
fn give_mark(call: Call, id: InterviewId, mark: Mark) {
  // What's saved is this caller's mark, for the interview that they owe it for.
  claim before gradebook.Gradebook.add_mark(_, interview, examiner, saved) {
    examiner == call.caller.name
      and saved == mark
      and relay.Relay.mark_due(call: call, id: id) returned interview
  }

  claim if succeeds {
    gradebook.Gradebook.add_mark returned _ and saved_state.Database.change returned _
  }

  claim before settle { saved_state.Database.change returned _ }

  // **The mark isn't passed to the state that callers share,** from which their mail comes.
  claim never uses Shared except [interview_to_mark, begin_save, end_save, settle]
  claim if succeeds { settle.calls.size == 1 }

  interview = interview_to_mark(call, id)
  save = begin_save(call, interview)
  database.change(
    rules.no_caller(),
    (book, _) => book.add_mark(interview, call.caller.name, mark),
  ) catch error.Error(e) {
    Log.line("can't save a mark: {e}")
    end_save(save.number, is_in_doubt: not e.had_no_effect())
    fail Refusal.try_again
  }

  settle(call, interview)
  end_save(save.number, is_in_doubt: false)
}

fn save_change(change: Change) {
  claim before gradebook.Gradebook.add_change(_, added) { added == change }
  claim if succeeds {
    gradebook.Gradebook.add_change returned _ and saved_state.Database.change returned _
  }

  // A refusal needn't wait for the disk. But a change that seems to be made already does, since
  // another that undoes it may be on its way there, or have been left there by a failed sync.
  _ = database.state().is_already_so(change)
  database.change(rules.no_caller(), (book, _) => book.add_change(change)) catch error.Error(e) {
    Log.line("can't save a change: {e}")
    fail Refusal.try_again
  }
}

// A mark stays due while it's being saved, perhaps by an earlier call. So this waits to see, or the
// student could be told that there's no mark and then get one.
fn skip(call: Call, id: InterviewId) {
  name = call.caller.name
  if interview_to_mark(call, id).examiner == name {
    is_clear = relay.wake_key(name).wait_until(
      forever,
      () => shared_state.read(Shared, state => not state.is_saving_first_mark(id)),
    )
    if not is_clear { fail Refusal.try_again }
  }

  shared_state.change(Shared, (state, tx) => state.skip(edit tx, call, id))
}

// If a save hasn't ended by the time that this is dropped, as in a panic, it ends in doubt.
unique type Save { number: Int } cleanup end_save(number, is_in_doubt: true)

fn begin_save(call: Call, interview: Interview) -> Save {
  Save { number: shared_state.change(Shared, (state, _) => state.begin_save(call, interview)) }
}

fn end_save(number: Int, is_in_doubt: Bool) {
  shared_state.change(Shared, (state, tx) => state.end_save(edit tx, number, is_in_doubt))
}

fn interview_to_mark(call: Call, id: InterviewId) -> Interview {
  shared_state.read(Shared, state => state.mark_due(call, id))
}

fn settle(call: Call, interview: Interview) {
  shared_state.change(Shared, (state, tx) => state.settle(edit tx, call.caller.name, interview))
}

pub fn send_goodbye(socket: net.Conn, reason: listener.EndReason) {
  match reason {
    :full => _ = Net.write(socket, "BYE full\n")
    :draining => _ = Net.write(socket, "BYE shutdown\n")
    :too_long => _ = Net.write(socket, "BYE bad_line\n")
    :idle | :stopped(_) | :closed | :aborted => {}
  }
}
