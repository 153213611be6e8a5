// What a caller is shown when they ask who is on duty.
import ./switchboard { Switchboard }
import ./terms { Caller }

// `place` is the caller's own among the students who are `waiting`, where 1 is served next.
pub data Report { waiting: Size, place: Int? }

pub fn report(board: Switchboard, caller: Caller) -> Report {
  line = board.students_in_line()
  Report { waiting: line.size, place: line.find(caller.name).map(at => at + 1) }
}
