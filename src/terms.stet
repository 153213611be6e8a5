// The words that all of the modules share.

pub type Name = Text

// The number is how the roster spells the role.
pub table Role | number: Int {
  student      | 1
  examiner     | 2
  manager      | 3
}

pub data Caller { name: Name, role: Role }
