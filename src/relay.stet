// The state that connections share, none of which is saved. Each caller has one line, with an
// outbox that only their own task sends from, so a slow caller holds up nobody else.
import shared_state { Queue, SharedState, Table, Tx, Visitor }
import tasks
import ./outbox { Kind, Outbox }
import ./overlaps
import ./pending { Pending, Saving }
import ./protocol { Speech }
import ./results { Progress }
import ./roster { Pass, Roster }
import ./scale { Scale }
import ./switchboard { Interview, Notice, Switchboard }
import ./terms { Caller, InterviewId, Name, Refusal }
import ./who { Report }

pub const max_outbox_size = 512 << 10  // A caller who falls further behind is cut off.
const line_changed = tasks.Notify.new()
pub const interview_begun = tasks.Notify.new()
pub const doubt_raised = tasks.Notify.new()

pub shared port Shared = SharedState<Relay>

// One connection by one caller. Its number tells it from their earlier and later ones.
pub data Call { caller: Caller, number: Int }

// Why a call is over, though its connection may still be open.
pub type Cutoff = replaced | too_slow | denied

pub data Mail { text: Text, news: News? }

// A student's own task looks up their outcomes. It looks at their latest, and at `ids`, which may
// be older. Those that were `corrected` are sent even if they have been before.
pub data News { ids: Set<InterviewId> = Set(), corrected: Set<InterviewId> = Set() }

data Line {
  call_number: Int,
  pass: Pass,
  outbox: Outbox = Outbox(),
  news: News? = none,
  cutoff: Cutoff? = none,
}

pub type Relay {
  lines: Table<Name, Line> = Table(),
  call_count: Int = 0,
  pending: Pending = Pending(),
  unsaved: Queue<Interview> = Queue(),  // those that have begun, until the gradebook has them

  // These are frozen so that only the changes that edit them have to copy them.
  board: Frozen<Switchboard>,
  scale: Frozen<Scale>,
  roster: Frozen<Roster>,
}

fn Line.visit_tables(edit self, edit visitor: Visitor) { @outbox.visit_tables(edit visitor) }

fn Relay.visit_tables(edit self, edit visitor: Visitor) {
  @lines.visit_with_rows(edit visitor, Line.visit_tables)
  @pending.visit_tables(edit visitor)
  @unsaved.visit(edit visitor)
}

pub fn new(last_id: InterviewId, take scale: Scale, take roster: Roster) -> SharedState<Relay> {
  relay = Relay {
    board: Frozen.of(Switchboard(last_id)),
    scale: Frozen.of(scale),
    roster: Frozen.of(roster),
  }

  shared_state.new(relay, Relay.visit_tables)
}

// What a caller's task waits on.
pub fn wake_key(name: Str) -> tasks.Notify { line_changed.derive_from_text(name) }

// ## The scale

pub fn current_scale() -> Frozen<Scale> { shared_state.read(Shared, state => state.scale) }

pub fn Relay.set_scale(edit self, edit tx: Tx, scale: Frozen<Scale>) {
  if scale.adjusted_examiners() != @scale.adjusted_examiners() {
    for name in @lines.keys() { @flag_results(edit tx, name, none) }
  }

  @scale = scale
}

// ## The roster

pub fn current_roster() -> Frozen<Roster> { shared_state.read(Shared, state => state.roster) }

// Ends each call that the new roster wouldn't let in, even one that's waiting in silence. Then it
// gives up the marks that are due from anyone who is no longer an examiner.
pub fn Relay.set_roster(edit self, edit tx: Tx, roster: Frozen<Roster>) {
  // **Whoever dials in from now on is checked against this roster.**
  claim identical(@roster, roster)

  // **No first mark stays due from anyone who isn't an examiner.**
  claim every interview: Interview {
    if @board.is_awaiting_mark(interview) { roster.has_examiner(interview.examiner) }
  }

  for name in @lines.keys() {
    if not roster.admits(@lines.at(name).pass) { @cut_off(edit tx, name, :denied) }
  }

  awaiting = @board.awaiting_marks()
  for done, interview in awaiting {
    invariant every other: Interview {
      if @board.is_awaiting_mark(other) {
        roster.has_examiner(other.examiner) or awaiting[done..].has(other)
      }
    }

    if not roster.has_examiner(interview.examiner) {
      @settle(edit tx, interview.examiner, interview)
    }
  }

  @roster = roster
}

// ## Lines

// A new call replaces the caller's old one, which may be a dead connection that hasn't timed out.
pub fn Relay.dial_in(edit self, edit tx: Tx, pass: Pass) -> Call {
  claim if succeeds { result.caller == pass.caller }

  // **Nobody who is off the roster gets a call,** even if they signed in by an earlier one.
  claim if succeeds {
    any Roster.admits(roster, checked) returned true {
      checked == pass and identical(roster, (old @roster).value)
    }
  }

  // A second marker loses their turn by dialing in again, as they do by hanging up.
  claim if succeeds { Switchboard.hang_up(name: pass.caller.name) called }

  if not @roster.admits(pass) { fail Cutoff.denied }
  caller = pass.caller
  @leave_board(edit tx, caller.name)
  @call_count += 1
  @lines.put(caller.name, Line { call_number: @call_count, pass })
  @flag_results(edit tx, caller.name, none)
  @welcome(edit tx, caller)
  @announce(edit tx, @board.reminders(caller.name))
  Call { caller, number: @call_count }
}

// It's safe to repeat this, and to call it for a call that was replaced.
pub fn Relay.hang_up(edit self, edit tx: Tx, call: Call) {
  if @cutoff(call) is some(:replaced) { return }
  @leave_board(edit tx, call.caller.name)
  @lines.remove(call.caller.name)
}

// The caller's own task may be stuck in a send, so they're taken off the board here.
fn Relay.cut_off(edit self, edit tx: Tx, name: Name, reason: Cutoff) {
  @lines.at_to_edit(name).cutoff = reason
  @leave_board(edit tx, name)
  tx.wake_all(wake_key(name))
}

fn Relay.leave_board(edit self, edit tx: Tx, name: Name) {
  @announce(edit tx, @board.edit_value(board => board.hang_up(name)))
}

fn Relay.cutoff(self, call: Call) -> Cutoff? {
  line = @lines.get(call.caller.name) else return :replaced
  if line.call_number != call.number { return :replaced }
  line.cutoff
}

pub fn Relay.check_connected(self, call: Call) {
  if @cutoff(call) is some(reason) { fail reason }
}

// ## Requests

pub fn Relay.join(edit self, edit tx: Tx, call: Call) {
  @check_connected(call)
  is_spot_check = Random.below(overlaps.spot_check_odds) == 0
  notices =
    @board.edit_value(board => overlaps.join(edit board, @scale, call.caller, is_spot_check))
  if @board.speaking_in(call.caller.name) is some(interview) {
    @unsaved.push_back(interview)
    tx.wake_all(interview_begun)
  }

  @announce(edit tx, notices)
}

pub fn Relay.cancel(edit self, call: Call) {
  @check_connected(call)
  @board.edit_value(board => board.cancel(call.caller.name))
}

pub fn Relay.who(self, call: Call) -> Report {
  claim if succeeds { who.report(caller: call.caller) returned result }

  @check_connected(call)

  // A call that's been cut off keeps its line for as long as its task is stuck in a send or a save.
  on_call =
    @lines.keys_where((_, line) => line.pass.caller.role is :examiner and line.cutoff is none)
  who.report(@board, Set.of(on_call), call.caller)
}

pub fn Relay.speak(edit self, edit tx: Tx, call: Call, id: InterviewId, speech: Speech) {
  claim before Relay.pass_on(_, _, speaker, _, _) { speaker == call.caller }

  @check_connected(call)
  for name in @pass_on(edit tx, call.caller, id, speech) {
    if @lines.at(name).outbox.size > max_outbox_size { @cut_off(edit tx, name, :too_slow) }
  }
}

pub fn Relay.end(edit self, edit tx: Tx, call: Call, id: InterviewId) {
  @check_connected(call)
  @announce(edit tx, @board.edit_value(board => board.end(call.caller.name, id)))
}

pub fn Relay.is_speaking(self, call: Call) -> Bool {
  @cutoff(call) is none and @board.speaking_in(call.caller.name) is not none
}

pub fn Relay.mark_due(self, call: Call, id: InterviewId) -> Interview {
  @check_connected(call)
  @board.mark_due(call.caller.name, id) else fail Refusal.no_mark_due
}

// The mark has been saved or given up, so this goes ahead even if the examiner's call is over.
pub fn Relay.settle(edit self, edit tx: Tx, examiner: Name, interview: Interview) {
  // **A student's outcome is sent as soon as their examiner has settled it,** and they get nothing
  // for what a second marker does.
  claim if examiner == interview.examiner {
    Relay.flag_results(name: interview.student, id: some(interview.id)) called
  } else {
    Relay.flag_results never called
  }

  @board.edit_value(board => board.settle(examiner, interview.id))
  if interview.is_first_marker(examiner) { @flag_results(edit tx, interview.student, interview.id) }
}

// An examiner may give no mark, as when the line dropped in the first minute.
pub fn Relay.skip(edit self, edit tx: Tx, call: Call, id: InterviewId) {
  claim if succeeds {
    last Relay.mark_due(call: call, id: id) returned interview
      and Relay.settle(examiner: call.caller.name, interview: interview) called
  }

  claim never uses Relay.post

  // **An examiner can't skip a first mark that the disk may hold.**
  claim before Relay.settle(_, _, examiner, skipped) {
    examiner != skipped.examiner or not (old @pending.doubts).has(skipped)
  }

  interview = @mark_due(call, id)
  if @pending.skip_ruling(call.caller.name, interview) is not :allowed { fail Refusal.try_again }
  @settle(edit tx, call.caller.name, interview)
}

pub fn Relay.must_wait_to_skip(self, examiner: Name, interview: Interview) -> Bool {
  @pending.skip_ruling(examiner, interview) is :wait
}

pub fn Relay.progress_of(self, student: Name) -> Progress {
  // **An interview that's in doubt is open,** so it isn't called unmarked.
  claim every doubt in @pending.doubts { doubt.student != student or result.open.has(doubt.id) }

  var unsaved = List<InterviewId>()
  @unsaved.each(interview => {
    if interview.student == student { unsaved.push(interview.id) }
  })

  Progress { unsaved, open: @pending.open_interviews(@board, student) }
}

// ## Interviews that aren't saved yet

pub fn Relay.first_unsaved(self, limit: Size) -> List<Interview> {
  List.filled_by(min(limit, @unsaved.size()), at => @unsaved.get(at) else panic("it's in range"))
}

pub fn Relay.forget_unsaved(edit self, count: Size) {
  for _ in 0..count { @unsaved.pop_front() }
}

// ## Marks that are being saved, or are in doubt
// pending.stet keeps track of them, and these wake whoever is waiting for the answer.

// Returns the save's number.
pub fn Relay.begin_save(edit self, call: Call, interview: Interview) -> Int {
  @pending.begin_save(Saving { call, interview })
}

// It's safe to repeat this.
pub fn Relay.end_save(edit self, edit tx: Tx, number: Int, is_in_doubt: Bool) {
  save = @pending.end_save(number, is_in_doubt) else return
  tx.wake_all(wake_key(save.call.caller.name))

  if not save.is_first_mark() { return }
  if is_in_doubt {
    tx.wake_all(doubt_raised)
  } else {
    // This save may have been all that kept the interview open.
    @flag_results(edit tx, save.interview.student, save.interview.id)
  }
}

pub fn Relay.is_saving(self, call: Call) -> Bool { @pending.is_saving(call) }

pub fn Relay.doubt_count(self) -> Size { @pending.doubts.size }

pub fn Relay.clear_doubts(edit self, edit tx: Tx, count: Size) {
  // Any doubt that came later stays.
  claim @pending.doubts == (old @pending.doubts)[count..]

  for interview in @pending.clear_doubts(count) {
    @flag_results(edit tx, interview.student, interview.id)
  }
}

// ## Outboxes

fn Relay.welcome(edit self, edit tx: Tx, caller: Caller) {
  claim before Relay.post(_, _, to, text, _) {
    to == caller.name and text == "WELCOME {caller.name} {caller.role.name}"
  }

  @post(edit tx, caller.name, "WELCOME {caller.name} {caller.role.name}", :notice)
}

// Returns who was sent the speech.
fn Relay.pass_on(
  edit self,
  edit tx: Tx,
  speaker: Caller,
  id: InterviewId,
  speech: Speech,
) -> List<Name> {
  claim before Relay.post(_, _, to, text, _) {
    (old @board).audience(speaker.name, id).has(to)
      and text == protocol.speech_line(id, speaker.role, speech)
  }

  text = protocol.speech_line(id, speaker.role, speech)
  audience = @board.audience(speaker.name, id)
  for name in audience { @post(edit tx, name, text, :speech) }
  audience
}

fn Relay.announce(edit self, edit tx: Tx, notices: [Notice]) {
  claim before Relay.post(_, _, to, text, _) {
    any notice in notices {
      to == notice.to and text == protocol.event_line(notice.event)
    }
  }

  for notice in notices {
    // A caller who is behind mustn't keep their new partner waiting while they catch up.
    if notice.event is :interview(_, _) { @lines.at_to_edit(notice.to).outbox.drop_speech() }
    @post(edit tx, notice.to, protocol.event_line(notice.event), :notice)
  }
}

// Does nothing if the caller has no line.
fn Relay.post(edit self, edit tx: Tx, name: Name, text: Str, kind: Kind) {
  edit line = @lines.get_to_edit(name) else return
  line.outbox.push(text, kind)
  tx.wake_all(wake_key(name))
}

// Does nothing unless a student of that name has a line.
fn Relay.flag_results(
  edit self,
  edit tx: Tx,
  name: Name,
  id: InterviewId?,
  is_corrected: Bool = false,
) {
  edit line = @lines.get_to_edit(name) else return
  if line.pass.caller.role is not :student { return }
  var news = line.news.take() else News {}
  if id is some(changed) {
    news.ids.add(changed)
    if is_corrected { news.corrected.add(changed) }
  }

  line.news = news
  tx.wake_all(wake_key(name))
}

pub fn Relay.flag_correction(edit self, edit tx: Tx, interview: Interview) {
  @flag_results(edit tx, interview.student, interview.id, is_corrected: true)
}

pub fn Relay.needs_attention(self, call: Call) -> Bool {
  if @cutoff(call) is not none { return true }
  line = @lines.at(call.caller.name)
  line.news is not none or not line.outbox.is_empty()
}

pub fn Relay.collect_mail(edit self, call: Call) -> Mail {
  @check_connected(call)
  edit line = @lines.at_to_edit(call.caller.name)
  text = line.outbox.take_batch()

  // An outcome mustn't come before the end of its interview.
  Mail { text, news: if line.outbox.is_empty() { line.news.take() } else { none } }
}
