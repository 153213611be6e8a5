// What a caller is shown when they ask who is on duty.
import ./switchboard { Interview, Switchboard }
import ./terms { Caller, Name }

pub type State = busy | marking | away | free | resting

// `interview` is the one that the examiner is in or owes a mark for, if the caller may know it.
pub data Entry { examiner: Name, state: State, interview: Interview? }

// `place` is the caller's own among the students who are `waiting`, where 1 is served next.
pub data Report { entries: List<Entry>, waiting: Size, place: Int? }

// `on_call` holds the examiners who are on a call.
pub fn report(board: Switchboard, on_call: Set<Name>, caller: Caller) -> Report {
  // **Only managers are shown a student's name.**
  claim every entry in result.entries { caller.role is :manager or entry.interview is none }

  // **An examiner is listed just if they're on a call or owe a first mark.**
  claim every name: Name {
    (any entry in result.entries { entry.examiner == name })
      == (on_call.has(name) or board.activity_of(name) is some(:marking(_)))
  }

  // **A second marker looks like any other examiner in line,** except to themselves and managers.
  claim every entry in result.entries {
    if board.activity_of(entry.examiner) is some(:ready(_)) {
      entry.state is :free or caller.role is :manager or caller.name == entry.examiner
    }
  }

  // **A manager is shown whom to chase for each first mark, and who is waiting for it.**
  claim every entry in result.entries {
    if caller.role is :manager and board.activity_of(entry.examiner) is some(:marking(owed)) {
      entry.interview == owed
        and entry.state == if on_call.has(entry.examiner) { :marking } else { :away }
    }
  }

  owing = Set.of(board.awaiting_marks().map(interview => interview.examiner))
  examiners = on_call.union(owing).keys().sorted()
  prove every name: Name {
    examiners.has(name) == (on_call.has(name) or board.activity_of(name) is some(:marking(_)))
  }

  entries = examiners.map(name => entry_for(board, name, on_call.has(name), caller))
  prove every at in 0..examiners.size { entries[at].examiner == examiners[at] }

  line = board.students_in_line()
  Report { entries, waiting: line.size, place: line.find(caller.name).map(at => at + 1) }
}

fn entry_for(board: Switchboard, examiner: Name, is_on_call: Bool, caller: Caller) -> Entry {
  (state, interview): (State, Interview?) = match board.activity_of(examiner) {
    some(:speaking(current)) => (:busy, current)
    some(:marking(owed)) => (if is_on_call { :marking } else { :away }, owed)
    some(:ready(:second_marking(owed))) if may_know_of_second_marker(caller, examiner) =>
      (:marking, owed)
    some(:ready(_)) => (:free, none)
    some(:waiting) | none => (:resting, none)
  }

  Entry { examiner, state, interview: if caller.role is :manager { interview } else { none } }
}

// To anyone else, a second marker has to look like any other examiner in line.
fn may_know_of_second_marker(caller: Caller, second_marker: Name) -> Bool {
  caller.role is :manager or caller.name == second_marker
}
