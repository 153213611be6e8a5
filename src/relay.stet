// The state that connections share, none of which is saved. Each caller has one line, with an
// outbox that only their own task sends from, so a slow caller holds up nobody else.
import shared_state { Queue, SharedState, Table, Tx, Visitor }
import tasks
import ./protocol
import ./switchboard { Notice, Switchboard }
import ./terms { Caller, InterviewId, Name }

const line_changed = tasks.Notify.new()

pub shared port Shared = SharedState<Relay>

// One connection by one caller. Its number tells it from their earlier and later ones.
pub data Call { caller: Caller, number: Int }

// Why a call is over, though its connection may still be open.
pub type Cutoff = replaced

data Line { call_number: Int, outbox: Queue<Text> = Queue() }

pub type Relay {
  lines: Table<Name, Line> = Table(),
  call_count: Int = 0,

  // This is frozen so that only the changes that edit it have to copy it.
  board: Frozen<Switchboard> = Frozen.of(Switchboard(0)),
}

fn Line.visit_tables(edit self, edit visitor: Visitor) { @outbox.visit(edit visitor) }

fn Relay.visit_tables(edit self, edit visitor: Visitor) {
  @lines.visit_with_rows(edit visitor, Line.visit_tables)
}

pub fn new() -> SharedState<Relay> { shared_state.new(Relay {}, Relay.visit_tables) }

// What a caller's task waits on.
pub fn wake_key(name: Str) -> tasks.Notify { line_changed.derive_from_text(name) }

// ## Lines

// A new call replaces the caller's old one, which may be a dead connection that hasn't timed out.
pub fn Relay.dial_in(edit self, edit tx: Tx, caller: Caller) -> Call {
  @leave_board(edit tx, caller.name)
  @call_count += 1
  @lines.put(caller.name, Line { call_number: @call_count })
  @post(edit tx, caller.name, "WELCOME {caller.name} {caller.role.name}")
  Call { caller, number: @call_count }
}

// It's safe to repeat this, and to call it for a call that was replaced.
pub fn Relay.hang_up(edit self, edit tx: Tx, call: Call) {
  if @cutoff(call) is some(:replaced) { return }
  @leave_board(edit tx, call.caller.name)
  @lines.remove(call.caller.name)
}

fn Relay.leave_board(edit self, edit tx: Tx, name: Name) {
  @announce(edit tx, @board.edit_value(board => board.hang_up(name)))
}

fn Relay.cutoff(self, call: Call) -> Cutoff? {
  if @lines.get(call.caller.name)?.call_number == call.number { none } else { :replaced }
}

fn Relay.check_connected(self, call: Call) {
  if @cutoff(call) is some(reason) { fail reason }
}

// ## Requests

pub fn Relay.join(edit self, edit tx: Tx, call: Call) {
  @check_connected(call)
  @announce(edit tx, @board.edit_value(board => board.join(call.caller)))
}

pub fn Relay.cancel(edit self, call: Call) {
  @check_connected(call)
  @board.edit_value(board => board.cancel(call.caller.name))
}

pub fn Relay.end(edit self, edit tx: Tx, call: Call, id: InterviewId) {
  @check_connected(call)
  @announce(edit tx, @board.edit_value(board => board.end(call.caller.name, id)))
}

// ## Outboxes

fn Relay.announce(edit self, edit tx: Tx, notices: [Notice]) {
  for notice in notices { @post(edit tx, notice.to, protocol.event_line(notice.event)) }
}

// Does nothing if the caller has no line.
fn Relay.post(edit self, edit tx: Tx, name: Name, text: Str) {
  edit line = @lines.get_to_edit(name) else return
  line.outbox.push_back("{text}\n")
  tx.wake_all(wake_key(name))
}

pub fn Relay.needs_attention(self, call: Call) -> Bool {
  @cutoff(call) is not none or not @lines.at(call.caller.name).outbox.is_empty()
}

pub fn Relay.empty_outbox(edit self, call: Call) -> Text {
  @check_connected(call)
  edit line = @lines.at_to_edit(call.caller.name)
  var text = ""
  while line.outbox.pop_front() is some(next) { text.add(next) }
  text
}
