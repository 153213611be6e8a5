// Which interviews may yet get a first mark, and so can't be called unmarked. One is *open* while:
// - it's under way, or its first mark is due, which the switchboard knows;
// - its first mark is being saved, which can outlast both the examiner's call and their duty; or
// - it's *in doubt*, because that save failed and the disk may hold the mark. See doubts.stet.
import shared_state { Table, Visitor }
import ./relay { Call }
import ./switchboard { Interview, Switchboard }
import ./terms { InterviewId, Name, Refusal }

// A mark that's on its way to the disk.
pub data Saving { call: Call, interview: Interview }

pub fn Saving.is_first_mark(self) -> Bool { @interview.is_first_marker(@call.caller.name) }

// The marks that the disk has neither confirmed nor ruled out.
pub type Pending {
  saves: Table<Int, Saving> = Table(),
  save_count: Int = 0,

  // There's one for each failed first mark that the disk may hold, oldest first.
  pub readonly doubts: List<Interview> = [],
}

pub fn Pending.new() -> Pending { Pending {} }

pub fn Pending.visit_tables(edit self, edit visitor: Visitor) { @saves.visit(edit visitor) }

// ## Open interviews

pub fn Pending.open_interviews(self, board: Switchboard, student: Name) -> List<InterviewId> {
  board.open_interviews(student) + @being_saved(student) + @in_doubt(student)
}

pub type SkipRuling = allowed | wait | refused

// A skip says that there will be no mark. If the disk may come to hold a first mark, the student
// could be told that and then get one. A second mark has no bearing on their outcome.
pub fn Pending.skip_ruling(self, examiner: Name, interview: Interview) -> SkipRuling {
  if not interview.is_first_marker(examiner) { return :allowed }
  if @being_saved(interview.student).has(interview.id) { return :wait }
  if @in_doubt(interview.student).has(interview.id) { :refused } else { :allowed }
}

fn Pending.being_saved(self, student: Name) -> List<InterviewId> {
  var ids = List<InterviewId>()
  @saves.each((_, save) => {
    if save.interview.student == student and save.is_first_mark() { ids.push(save.interview.id) }
  })

  ids
}

fn Pending.in_doubt(self, student: Name) -> List<InterviewId> {
  @doubts.filter(doubt => doubt.student == student).map(doubt => doubt.id)
}

// ## Saves

// Returns the save's number.
pub fn Pending.begin_save(edit self, take save: Saving) -> Int fails Refusal {
  // A second marker who is carrying on beside one save couldn't be recalled from another.
  if not save.is_first_mark() and @is_saving(save.call) { fail Refusal.try_again }
  @save_count += 1
  @saves.put(@save_count, save)
  @save_count
}

// Returns none if the save has already been ended.
pub fn Pending.end_save(edit self, number: Int, is_in_doubt: Bool) -> Saving? {
  save = copy @saves.get(number) else return none
  @saves.remove(number)
  if is_in_doubt and save.is_first_mark() { @doubts.push(save.interview) }
  save
}

pub fn Pending.is_saving(self, call: Call) -> Bool { @saves.any((_, save) => save.call == call) }

// Removes the oldest doubts, and returns them.
pub fn Pending.clear_doubts(edit self, count: Size) -> List<Interview> {
  cleared = copy @doubts[..count]
  @doubts.remove_range(0, count)
  cleared
}
