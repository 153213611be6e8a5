// What a manager may change about an interview. The marks as given are never touched.
import server/store
import ./terms { Caller, InterviewId, Mark, Name, Refusal }

pub type Action = correct(examiner: Name, mark: Mark) | exclude | include

pub type Reason = Text where it.size <= 200 and not it.is_blank()

pub type Change {
  pub readonly id: InterviewId,
  pub readonly action: Action,
  pub readonly manager: Name,
  pub readonly reason: Reason,
}

pub Change is store.Row

// This is the only way to make one. `action` is none if its mark was mistyped, and `reason` if it's
// missing or won't do.
pub fn Change.new(caller: Caller, id: InterviewId, action: Action?, reason: Reason?) -> Change
    fails Refusal {
  // **Only a manager can make a change, and it says who made it and why.**
  claim if caller.role is not :manager {
    fails :forbidden
  } else if action is none {
    fails :bad_mark
  } else if reason is none {
    fails :bad_reason
  } else {
    succeeds
      and (result.id, result.manager) == (id, caller.name)
      and result.action == action
      and result.reason == reason
  }

  if caller.role is not :manager { fail Refusal.forbidden }
  Change {
    id,
    action: action else fail Refusal.bad_mark,
    manager: caller.name,
    reason: reason else fail Refusal.bad_reason,
  }
}

// What one interview's changes add up to.
pub data Amendment { marks: Map<Name, Mark> = Map(), is_excluded: Bool = false }

pub fn Amendment.after(take self, action: Action) -> Amendment {
  match action {
    :correct(examiner, mark) => @marks[examiner] = mark
    :exclude => @is_excluded = true
    :include => @is_excluded = false
  }

  self
}

// One examiner's mark for an interview. `counted` is its latest correction, or else the mark given.
pub data Marking { examiner: Name, given: Mark, counted: Mark }

pub fn Amendment.apply_to(self, take examiner: Name, given: Mark) -> Marking {
  counted = @marks.get(examiner) else given
  Marking { examiner, given, counted }
}
