// All that's saved: the marks, the interviews that don't have one, and managers' changes.
import server/saved_state
import server/store
import ./changes { Action, Amendment, Change, Marking }
import ./scale { SharedInterview }
import ./switchboard { Interview }
import ./terms { InterviewId, is_before, later, Mark, Name, Refusal }

// These hold the marks as they were given.
pub data FirstMark { student: Name, examiner: Name, mark: Mark }
pub data SecondMark { examiner: Name, mark: Mark }
data FirstMarkIndexes { student: store.Index<Name> }

FirstMarkIndexes is store.Indexes<InterviewId, FirstMark> {
  fn add_keys(edit self, _id: InterviewId, row: FirstMark) { @student.add(row.student) }
}

// An interview that has begun and has no first mark, though it may yet get one.
data Unmarked { student: Name }
data UnmarkedIndexes { student: store.Index<Name> }

UnmarkedIndexes is store.Indexes<InterviewId, Unmarked> {
  fn add_keys(edit self, _id: InterviewId, row: Unmarked) { @student.add(row.student) }
}

data ChangeIndexes { interview: store.Index<InterviewId> }

ChangeIndexes is store.Indexes<Int, Change> {
  fn add_keys(edit self, _number: Int, change: Change) { @interview.add(change.id) }
}

// An interview that has its first mark, as it stands after managers' changes.
pub data Marked {
  id: InterviewId,
  student: Name,
  first: Marking,
  second: Marking?,
  is_excluded: Bool,
}

fn Marked.counted_for(self, examiner: Name) -> Mark? {
  if @first.examiner == examiner { return @first.counted }
  if @second?.examiner == examiner { @second?.counted } else { none }
}

pub type Gradebook {
  first_marks: store.Table<InterviewId, FirstMark, store.InMemory, FirstMarkIndexes> =
    store.Table(),
  second_marks: store.Table<InterviewId, SecondMark> = store.Table(),
  unmarked: store.Table<InterviewId, Unmarked, store.InMemory, UnmarkedIndexes> = store.Table(),

  // Changes are numbered from 0, in the order that they were made.
  changes: store.Table<Int, Change, store.InMemory, ChangeIndexes> = store.Table(),
  amendments: store.Table<InterviewId, Amendment> = store.Table(),
}

pub Gradebook is store.Tables

pub const database = saved_state.Database<Gradebook>.new()

pub Gradebook is saved_state.Stored {
  fn rules(before: Gradebook, after: Gradebook, edit tx: saved_state.Tx) {
    marks_are_final = after.first_marks.all_old_rows(before.first_marks, _ => false)
      and after.second_marks.all_old_rows(before.second_marks, _ => false)
    kept_marks_final = tx.keeps_rule("a mark is never changed or removed", marks_are_final)
    proved require kept_marks_final

    interviews_are_kept = after.unmarked.all_changes(before.unmarked, (id, old_row, _) => {
      old_row is none or after.first_marks.has(id)
    })

    kept_interviews = tx.keeps_rule("an interview is never forgotten", interviews_are_kept)
    proved require kept_interviews

    changes_are_final = after.changes.all_old_rows(before.changes, _ => false)
    kept_changes_final = tx.keeps_rule("a change is never altered or removed", changes_are_final)
    proved require kept_changes_final

    next = before.changes.size()
    is_on_record = after.amendments.all_changes(before.amendments, (id, _, amendment) => {
      not before.changes.has(next)
        and after.changes.get(next) is some(change)
        and change.id == id
        and amendment == before.amendment_of(id).after(change.action)
    })

    kept_on_record = tx.keeps_rule("what counts only moves by a change on record", is_on_record)
    proved require kept_on_record
  }
}

pub spec fn Gradebook.first_mark(self, id: InterviewId) -> FirstMark? { @first_marks.row(id) }

pub spec fn Gradebook.has_interview(self, student: Name, id: InterviewId) -> Bool {
  @first_marks.row(id)?.student == student or @unmarked.row(id)?.student == student
}

pub spec fn Gradebook.has_second_mark(self, id: InterviewId) -> Bool {
  @second_marks.row(id) is not none
}

// The mark that counts in place of one that this examiner gave.
pub spec fn Gradebook.counted(self, id: InterviewId, examiner: Name, given: Mark) -> Mark {
  amendment = @amendments.row(id) else return given
  amendment.marks.get(examiner) else given
}

pub spec fn Gradebook.is_excluded(self, id: InterviewId) -> Bool {
  @amendments.row(id) is some(amendment) and amendment.is_excluded
}

// The first or second mark that this examiner gave, once the interview has a first mark.
spec fn Gradebook.given_by(self, id: InterviewId, examiner: Name) -> Mark? {
  first = @first_marks.row(id) else return none
  if first.examiner == examiner { return first.mark }
  second = @second_marks.row(id) else return none
  if second.examiner == examiner { second.mark } else { none }
}

// Whether things stand as this action would have them.
spec fn Gradebook.reflects(self, id: InterviewId, action: Action) -> Bool {
  match action {
    :correct(examiner, mark) =>
      @given_by(id, examiner) is some(given) and @counted(id, examiner, given) == mark
    :exclude => @is_excluded(id)
    :include => not @is_excluded(id)
  }
}

pub fn Gradebook.new() -> Gradebook { Gradebook {} }

// Its mark may have been saved first, and so may the interview, by a change that seemed to fail.
pub fn Gradebook.add_interview(edit self, interview: Interview) {
  claim @first_marks.row(interview.id) is not none or @unmarked.row(interview.id) is not none

  if @first_marks.has(interview.id) or @unmarked.has(interview.id) { return }
  @unmarked.insert(interview.id, Unmarked { student: interview.student })
}

// An interview's two marks may come in either order. The same mark can be given again, since an
// examiner may not know whether it was saved.
pub fn Gradebook.add_mark(edit self, interview: Interview, examiner: Name, mark: Mark)
    fails Refusal {
  // **The mark is recorded as it was given,** unless a different one has been.
  claim if examiner == interview.examiner {
    row = FirstMark { student: interview.student, examiner, mark }
    fails == ((old @first_marks).row(interview.id) is some(saved) and saved != row)
      and (fails or @first_marks.row(interview.id) == row)
      and @first_marks.differs_only_at(old @first_marks, interview.id)
      and identical(@second_marks, old @second_marks)
  }

  // **Whether a second mark is accepted doesn't depend on any first mark.**
  claim if examiner != interview.examiner {
    row = SecondMark { examiner, mark }
    fails == ((old @second_marks).row(interview.id) is some(saved) and saved != row)
      and (fails or @second_marks.row(interview.id) == row)
      and @second_marks.differs_only_at(old @second_marks, interview.id)
      and identical(@first_marks, old @first_marks)
  }

  claim if fails { fails :already_marked and identical(self, old self) }

  if interview.is_first_marker(examiner) {
    row = FirstMark { student: interview.student, examiner, mark }
    saved = @first_marks.get(interview.id) else {
      @unmarked.remove(interview.id)
      return @first_marks.insert(interview.id, row)
    }

    if saved != row { fail Refusal.already_marked }
  } else {
    row = SecondMark { examiner, mark }
    saved = @second_marks.get(interview.id) else return @second_marks.insert(interview.id, row)
    if saved != row { fail Refusal.already_marked }
  }
}

// A change that would make no difference isn't recorded, so it's safe to repeat one.
pub fn Gradebook.add_change(edit self, change: Change) fails Refusal {
  claim if @first_marks.row(change.id) is none {
    fails :no_mark
  } else if change.action is :correct(examiner, _) {
    if @given_by(change.id, examiner) is none { fails :no_mark } else { succeeds }
  } else {
    if @has_second_mark(change.id) { succeeds } else { fails :not_shared }
  }

  // **The change takes effect and goes on record,** unless it's refused or was already so.
  claim if fails or (old self).reflects(change.id, change.action) {
    identical(self, old self)
  } else {
    @reflects(change.id, change.action) and @changes.row((old @changes).size()) == change
  }

  // **It touches no other interview, and no other mark.**
  claim identical(self, Gradebook { ..old self, changes: @changes, amendments: @amendments })
  claim @amendments.differs_only_at(old @amendments, change.id)
  claim if change.action is :correct(_, _) {
    @is_excluded(change.id) == (old self).is_excluded(change.id)
  }

  claim every examiner: Name, given: Mark {
    (change.action is :correct(corrected, _) and corrected == examiner)
      or @counted(change.id, examiner, given) == (old self).counted(change.id, examiner, given)
  }

  if @is_already_so(change) { return }
  @amendments.put(change.id, @amendment_of(change.id).after(change.action))
  @changes.insert(@changes.size(), change)
}

// Fails if the change can't be made.
pub fn Gradebook.is_already_so(self, change: Change) -> Bool fails Refusal {
  first = @first_marks.get(change.id) else fail Refusal.no_mark
  marked = @as_marked(change.id, first, @second_marks.get(change.id))
  match change.action {
    :correct(examiner, mark) => mark == (marked.counted_for(examiner) else fail Refusal.no_mark)
    :exclude | :include if marked.second is none => fail Refusal.not_shared
    :exclude => marked.is_excluded
    :include => not marked.is_excluded
  }
}

fn Gradebook.amendment_of(self, id: InterviewId) -> Amendment {
  @amendments.get(id) else Amendment {}
}

// Results, managers' lists and the scale all get the marks that count from here.
fn Gradebook.as_marked(
  self,
  id: InterviewId,
  take first: FirstMark,
  take second: SecondMark?,
) -> Marked {
  amendment = @amendment_of(id)
  Marked {
    id,
    student: take first.student,
    first: amendment.apply_to(take first.examiner, first.mark),
    second: match take second {
      some(row) => amendment.apply_to(take row.examiner, row.mark)
      none => none
    },
    is_excluded: amendment.is_excluded,
  }
}

// Returns the highest id that has been saved, or 0.
pub fn Gradebook.last_id(self) -> InterviewId {
  // So after a restart, no new interview can clash with a saved one.
  claim every id: InterviewId {
    if @first_marks.row(id) is not none
        or @second_marks.row(id) is not none
        or @unmarked.row(id) is not none {
      id <= result
    }
  }

  last_ids = @first_marks.all().reversed().limit(1).keys()
    + @second_marks.all().reversed().limit(1).keys()
    + @unmarked.all().reversed().limit(1).keys()
  last_ids.max() else 0
}

// Returns the id of a student's last interview, or their last before another.
pub fn Gradebook.last_of(self, student: Name, before: InterviewId?) -> InterviewId? {
  claim if result is some(id) { @has_interview(student, id) and is_before(id, before) }
  claim every id: InterviewId {
    if @has_interview(student, id) and is_before(id, before) { result is some(last) and id <= last }
  }

  marked = @first_marks.all_with_key(it => it.student, student).before(before).reversed()
  unmarked = @unmarked.all_with_key(it => it.student, student).before(before).reversed()

  // These steps make the proof much quicker.
  prove every id: InterviewId {
    marked.rows_left().has(id)
      == (@first_marks.row(id)?.student == student and is_before(id, before))
  }

  prove every id: InterviewId {
    unmarked.rows_left().has(id)
      == (@unmarked.row(id)?.student == student and is_before(id, before))
  }

  later(marked.limit(1).keys().first(), unmarked.limit(1).keys().first())
}

// Returns an interview for its student's result, which has no use for the second mark.
pub fn Gradebook.without_second_mark(self, id: InterviewId) -> Marked? {
  claim match (result, @first_mark(id)) {
    (some(marked), some(saved)) => (marked.student, marked.first.examiner, marked.first.given)
        == (saved.student, saved.examiner, saved.mark)
      and marked.first.counted == @counted(id, saved.examiner, saved.mark)
      and marked.second is none
    (none, none) => true
    else => false
  }

  @as_marked(id, try @first_marks.get(id), none)
}

// Returns the last `count` that are wanted, in order of id. It may have to look at every interview.
pub fn Gradebook.last_marked(
  self,
  count: Size,
  before: InterviewId?,
  is_wanted: fn(Marked) -> Bool,
) -> List<Marked> {
  var found = List<Marked>()
  for row in @first_marks.all().before(before).reversed() {
    if found.size == count { break }
    id = row.key()
    marked = @as_marked(id, row.value(), @second_marks.get(id))
    if is_wanted(marked) { found.push(marked) }
  }

  found.reverse()
  found
}

// Returns who gave each of an interview's marks, and what they gave.
pub fn Gradebook.given_marks(self, id: InterviewId) -> List<(Name, Mark)> fails Refusal {
  first = @first_marks.get(id) else fail Refusal.no_mark
  second = @second_marks.get(id) else return [(first.examiner, first.mark)]
  [(first.examiner, first.mark), (second.examiner, second.mark)]
}

// Returns an interview's first `count` changes, or its first after a number, with their numbers.
pub fn Gradebook.changes_to(
  self,
  id: InterviewId,
  count: Size,
  after: Int?,
) -> List<(Int, Change)> {
  @changes.all_with_key(it => it.interview, id).after(after).limit(count).to_list()
}

pub fn Gradebook.mark_count(self) -> Int { @first_marks.size() + @second_marks.size() }

pub fn Gradebook.change_count(self) -> Int { @changes.size() }

// Returns the interviews whose first marks were corrected by all but the first `count` changes.
pub fn Gradebook.corrected_after(self, count: Int) -> List<Interview> {
  @changes.all().from(count).values().filter_map(change => {
    first = @first_marks.get(change.id) else panic("only a marked interview can be changed")
    if not (change.action is :correct(examiner, _) and examiner == first.examiner) { return none }
    Interview { id: change.id, student: first.student, examiner: first.examiner }
  })
}

// Returns the interviews that have both of their marks, and aren't excluded.
pub fn Gradebook.shared_interviews(self) -> List<SharedInterview> {
  // Each comes once, with the examiners and the marks that count for it.
  claim result
    == @second_marks.entries().filter_map(((id, second)) => @paired_with_first(id, second))

  @second_marks.all().to_list().filter_map(((id, row)) => {
    marked = @as_marked(id, try @first_marks.get(id), row)
    if marked.is_excluded { return none }
    second = try take marked.second
    SharedInterview {
      examiner: take marked.first.examiner,
      mark: marked.first.counted,
      second_marker: take second.examiner,
      second_mark: second.counted,
    }
  })
}

spec fn Gradebook.paired_with_first(self, id: InterviewId, second: SecondMark) -> SharedInterview? {
  first = @first_marks.row(id) else return none
  if first.examiner == second.examiner or @is_excluded(id) { return none }
  SharedInterview {
    examiner: first.examiner,
    mark: @counted(id, first.examiner, first.mark),
    second_marker: second.examiner,
    second_mark: @counted(id, second.examiner, second.mark),
  }
}
