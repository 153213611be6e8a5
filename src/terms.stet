// The words that all of the modules share.

pub type Name = Text

// The number is how the roster spells the role.
pub table Role | number: Int {
  student      | 1
  examiner     | 2
  manager      | 3
}

pub data Caller { name: Name, role: Role }

// Interviews count from 1.
pub type InterviewId = Int

pub spec fn is_before(id: InterviewId, limit: InterviewId?) -> Bool {
  if limit is some(end) { id < end } else { true }
}

pub fn later(one: InterviewId?, other: InterviewId?) -> InterviewId? {
  max(one else return other, other else return one)
}

pub const max_mark = 100
pub type Mark = Int where 0 <= it <= max_mark

// Why a request was refused. The caller gets "ERR" and the case's name.
pub type Refusal =
  | forbidden       // The caller's role doesn't allow it.
  | busy            // The caller is already in line or in an interview, or owes a mark.
  | not_in_line     // There's nothing to cancel.
  | not_speaking    // The caller isn't the student or the examiner of that interview, or it's over.
  | no_mark_due     // The caller doesn't owe a mark for that interview.
  | bad_mark        // The mark or the points isn't a whole number from 0 to 100.
  | already_marked  // A different mark has been saved.
  | bad_reason      // The reason is missing, blank or too long.
  | no_mark         // The interview has no saved first mark, or none from that examiner.
  | not_shared      // The interview has no second mark.
  | try_again       // The disk may or may not have the mark or the change.

// Why the relay ends a call of its own accord. The caller gets "BYE" and the case's name.
pub type Farewell = goodbye | bad_line
