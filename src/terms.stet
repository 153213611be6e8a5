// The words that all of the modules share.

pub type Name = Text

// The number is how the roster spells the role.
pub table Role | number: Int {
  student      | 1
  examiner     | 2
  manager      | 3
}

pub data Caller { name: Name, role: Role }

// Interviews count from 1.
pub type InterviewId = Int

// Why a request was refused. The caller gets "ERR" and the case's name.
pub type Refusal =
  | forbidden     // The caller's role doesn't allow it.
  | busy          // The caller is already in line or in an interview.
  | not_in_line   // There's nothing to cancel.
  | not_speaking  // The caller isn't the student or the examiner of that interview, or it's over.
