// Who is waiting, and who is in which interview. Nothing here waits or knows about connections:
// each change returns the notices that are to be sent.
import ./terms { Caller, InterviewId, Name, Refusal }

pub data Interview { id: InterviewId, student: Name, examiner: Name }

// Everyone does one thing at a time. A caller who is doing nothing has no Activity.
pub type Activity =
  | waiting  // a student who is in line
  | ready    // an examiner who is in line
  | speaking(Interview)
  | marking(Interview)  // an examiner who owes the mark, even if they've hung up

pub type Event =
  | interview(id: InterviewId, partner: Name)
  | ended(id: InterviewId)
  | assess(id: InterviewId, student: Name)
  | unmarked(id: InterviewId)

pub data Notice { to: Name, event: Event }

// The map's order is the order in which callers got in line.
pub type Switchboard { activities: Map<Name, Activity> = Map(), last_id: InterviewId }

pub fn Switchboard.new(last_id: InterviewId) -> Switchboard { Switchboard { last_id } }

// ## The line

// Puts the caller in line, or straight into an interview if someone is waiting for them.
pub fn Switchboard.join(edit self, caller: Caller) -> List<Notice> fails Refusal {
  if @activities.has(caller.name) { fail Refusal.busy }
  match caller.role {
    :student => {
      if @first_doing(:ready) is some(examiner) { return @begin(caller.name, examiner) }
      @activities[caller.name] = :waiting
    }
    :examiner => {
      if @first_doing(:waiting) is some(student) { return @begin(student, caller.name) }
      @activities[caller.name] = :ready
    }
    :manager => fail Refusal.forbidden
  }

  []
}

pub fn Switchboard.cancel(edit self, name: Name) fails Refusal {
  if @activities.get(name) is not some(:waiting | :ready) { fail Refusal.not_in_line }
  @release(name)
}

fn Switchboard.first_doing(self, wanted: Activity) -> Name? {
  for name, activity in @activities {
    if activity == wanted { return name }
  }

  none
}

// swap_remove would move the last caller in line ahead of the others.
fn Switchboard.release(edit self, name: Name) { @activities.retain((other, _) => other != name) }

// ## Interviews

fn Switchboard.begin(edit self, student: Name, examiner: Name) -> List<Notice> {
  @last_id += 1
  interview = Interview { id: @last_id, student, examiner }
  @activities[student] = :speaking(interview)
  @activities[examiner] = :speaking(interview)
  [
    Notice { to: student, event: :interview(interview.id, partner: examiner) },
    Notice { to: examiner, event: :interview(interview.id, partner: student) },
  ]
}

fn Switchboard.spoken_in(self, name: Name, id: InterviewId) -> Interview fails Refusal {
  if @activities.get(name) is some(:speaking(interview)) and interview.id == id { return interview }
  fail Refusal.not_speaking
}

// Returns who is to hear what the speaker says in this interview.
pub fn Switchboard.audience(self, speaker: Name, id: InterviewId) -> List<Name> fails Refusal {
  interview = @spoken_in(speaker, id)
  [if speaker == interview.student { interview.examiner } else { interview.student }]
}

// Either the student or the examiner can end an interview.
pub fn Switchboard.end(edit self, name: Name, id: InterviewId) -> List<Notice> fails Refusal {
  @finish(@spoken_in(name, id))
}

fn Switchboard.finish(edit self, interview: Interview) -> List<Notice> {
  @release(interview.student)
  @activities[interview.examiner] = :marking(interview)
  [
    Notice { to: interview.student, event: :ended(interview.id) },
    Notice { to: interview.examiner, event: :ended(interview.id) },
    Notice { to: interview.examiner, event: :assess(interview.id, interview.student) },
  ]
}

// ## Marks
// The marks themselves never come here.

pub fn Switchboard.mark_due(self, name: Name, id: InterviewId) -> Interview? {
  if @activities.get(name) is some(:marking(interview)) and interview.id == id { return interview }
  none
}

// Call this once the mark has been saved. It may no longer be due by then.
pub fn Switchboard.settle(edit self, name: Name, id: InterviewId) {
  if @mark_due(name, id) is not none { @release(name) }
}

// An examiner may give no mark, as when the line dropped in the first minute.
pub fn Switchboard.skip(edit self, name: Name, id: InterviewId) -> List<Notice> fails Refusal {
  interview = @mark_due(name, id) else fail Refusal.no_mark_due
  @release(name)
  [Notice { to: interview.student, event: :unmarked(id) }]
}

// ## Connections

// Returns what a caller has to be told when they dial in again.
pub fn Switchboard.reminders(self, name: Name) -> List<Notice> {
  some(:marking(interview)) = @activities.get(name) else return []
  [Notice { to: name, event: :assess(interview.id, interview.student) }]
}

pub fn Switchboard.hang_up(edit self, name: Name) -> List<Notice> {
  match @activities.get(name) {
    some(:speaking(interview)) => return @finish(interview)
    some(:waiting | :ready) => @release(name)
    some(:marking(_)) | none => {}
  }

  []
}
