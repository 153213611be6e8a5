// What a caller is shown when they ask who is on duty.
import ./switchboard { Interview, Switchboard }
import ./terms { Caller, Name }

pub type State = busy | marking | away | free | resting

// `interview` is the one that the examiner is in or owes a mark for, if the caller may know it.
pub data Entry { examiner: Name, state: State, interview: Interview? }

// `place` is the caller's own among the students who are `waiting`, where 1 is served next.
pub data Report { entries: List<Entry>, waiting: Size, place: Int? }

// `on_call` holds the examiners who are on a call.
pub fn report(board: Switchboard, on_call: Set<Name>, caller: Caller) -> Report {
  owing = Set.of(board.awaiting_marks().map(interview => interview.examiner))
  examiners = on_call.union(owing).keys().sorted()
  line = board.students_in_line()
  Report {
    entries: examiners.map(name => entry_for(board, name, on_call.has(name), caller)),
    waiting: line.size,
    place: line.find(caller.name).map(at => at + 1),
  }
}

fn entry_for(board: Switchboard, examiner: Name, is_on_call: Bool, caller: Caller) -> Entry {
  (state, interview): (State, Interview?) = match board.activity_of(examiner) {
    some(:speaking(current)) => (:busy, current)
    some(:marking(owed)) => (if is_on_call { :marking } else { :away }, owed)
    some(:ready(:second_marking(owed))) if may_know_of_second_marker(caller, examiner) =>
      (:marking, owed)
    some(:ready(_)) => (:free, none)
    some(:waiting) | none => (:resting, none)
  }

  Entry { examiner, state, interview: if caller.role is :manager { interview } else { none } }
}

// To anyone else, a second marker has to look like any other examiner in line.
fn may_know_of_second_marker(caller: Caller, second_marker: Name) -> Bool {
  caller.role is :manager or caller.name == second_marker
}
