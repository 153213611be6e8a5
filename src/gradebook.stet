// The marks, which are all that's saved.
import server/saved_state
import server/store
import ./scale { SharedInterview }
import ./switchboard { Interview }
import ./terms { InterviewId, Mark, Name, Refusal }

pub data FirstMark { student: Name, examiner: Name, mark: Mark }
data SecondMark { examiner: Name, mark: Mark }
data FirstMarkIndexes { student: store.Index<Name> }

FirstMarkIndexes is store.Indexes<InterviewId, FirstMark> {
  fn add_keys(edit self, _id: InterviewId, row: FirstMark) { @student.add(row.student) }
}

pub type Gradebook {
  first_marks: store.Table<InterviewId, FirstMark, store.InMemory, FirstMarkIndexes> =
    store.Table(),
  second_marks: store.Table<InterviewId, SecondMark> = store.Table(),
}

pub Gradebook is store.Tables

pub const database = saved_state.Database<Gradebook>.new()

pub Gradebook is saved_state.Stored {
  fn rules(before: Gradebook, after: Gradebook, edit tx: saved_state.Tx) {
    marks_are_final = after.first_marks.all_old_rows(before.first_marks, _ => false)
      and after.second_marks.all_old_rows(before.second_marks, _ => false)
    tx.guard_rule("a mark is never changed or removed", marks_are_final)
  }
}

pub fn Gradebook.new() -> Gradebook { Gradebook {} }

// An interview's two marks may come in either order. The same mark can be given again, since an
// examiner may not know whether it was saved.
pub fn Gradebook.add_mark(edit self, interview: Interview, examiner: Name, mark: Mark)
    fails Refusal {
  if examiner == interview.examiner {
    row = FirstMark { student: interview.student, examiner, mark }
    saved = @first_marks.get(interview.id) else return @first_marks.insert(interview.id, row)
    if saved != row { fail Refusal.already_marked }
  } else {
    row = SecondMark { examiner, mark }
    saved = @second_marks.get(interview.id) else return @second_marks.insert(interview.id, row)
    if saved != row { fail Refusal.already_marked }
  }
}

// Returns the highest id that has a mark, or 0.
pub fn Gradebook.last_id(self) -> InterviewId {
  last_ids =
    @first_marks.all().reversed().limit(1).keys() + @second_marks.all().reversed().limit(1).keys()
  last_ids.max() else 0
}

// Returns a student's last `count` marks, from oldest to newest.
pub fn Gradebook.marks_of(
  self,
  student: Name,
  before: InterviewId?,
  count: Size,
) -> List<(InterviewId, FirstMark)> {
  newest_first = @first_marks.all_with_key(it => it.student, student).before(before).reversed()
  newest_first.limit(count).to_list().reversed()
}

pub fn Gradebook.mark_count(self) -> Int { @first_marks.size() + @second_marks.size() }

// Returns the interviews that have both of their marks.
pub fn Gradebook.shared_interviews(self) -> List<SharedInterview> {
  var interviews = List<SharedInterview>()
  for row in @second_marks.all() {
    first = @first_marks.get(row.key()) else continue
    second = row.value()
    interviews.push(SharedInterview {
      examiner: first.examiner,
      mark: first.mark,
      second_marker: second.examiner,
      second_mark: second.mark,
    })
  }

  interviews
}
