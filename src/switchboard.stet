// Who is waiting, and who is in which interview. Nothing here waits or knows about connections:
// each change returns the notices that are to be sent.
//
// Second marking is something that examiners do while they're in line. They keep their place, and
// are recalled as soon as a student needs them, so it never makes a student wait.
import ./terms { Caller, InterviewId, Name, Refusal }

pub data Interview { id: InterviewId, student: Name, examiner: Name } where student != examiner

// Anyone else who marks the interview is its second marker.
pub fn Interview.is_first_marker(self, name: Name) -> Bool { name == @examiner }

// Everyone does one thing at a time. A caller who is doing nothing has no Activity.
pub type Activity =
  | waiting      // a student who is in line
  | ready(Duty)  // an examiner who is in line
  | speaking(Interview)
  | marking(Interview)  // an examiner who owes the mark, even if they've hung up

// What an examiner who is in line does meanwhile.
pub type Duty = idle | listening(Interview) | second_marking(Interview)

pub type Event =
  | interview(id: InterviewId, partner: Name)
  | listen(id: InterviewId, student: Name)
  | recalled(id: InterviewId)
  | ended(id: InterviewId)
  | assess(id: InterviewId, student: Name)

// Only this module can make one, so no other can tell a caller something of its own.
pub type Notice { pub readonly to: Name, pub readonly event: Event }

// Given an interview's examiner and the idle ones, returns the position of its second marker, if
// any.
type Chooser = fn(Name, [Name]) -> Size?

// The map's order is the order in which callers got in line.
pub type Switchboard { activities: Map<Name, Activity> = Map(), last_id: InterviewId }
  // **No student waits while an examiner is in line,** even one who is a second marker.
  claim not (@activities.any((_, activity) => activity is :waiting)
    and @activities.any((_, activity) => activity is :ready(_)))

  // Everyone's part in an interview agrees with everyone else's.
  claim every name, activity in @activities { is_consistent(@activities, name, activity) }

  // An id is never shared by two interviews.
  claim every name: Name {
    if @interview_of(name) is some(interview) { interview.id <= @last_id }
  }

  claim every a: Name {
    every b: Name {
      if (@interview_of(a), @interview_of(b)) is (some(first), some(second)) {
        first.id != second.id or first == second
      }
    }
  }

  // **A second marker's turn is never regained.** They have heard their interview from its start,
  // and have done nothing else since, so they can't have been told its first mark in another.
  claim every pub method {
    @last_id >= old @last_id and every name: Name {
      before = (old @activities).get(name)
      match @activities.get(name) {
        some(:ready(:listening(interview))) =>
          before == :ready(:listening(interview)) or interview.id > old @last_id
        some(:ready(:second_marking(interview))) =>
          before == :ready(:listening(interview)) or before == :ready(:second_marking(interview))
        else => true
      }
    }
  }

spec fn is_party(name: Name, interview: Interview) -> Bool {
  name == interview.student or name == interview.examiner
}

spec fn is_live(activities: Map<Name, Activity>, interview: Interview) -> Bool {
  activities.get(interview.student) == :speaking(interview)
    and activities.get(interview.examiner) == :speaking(interview)
}

spec fn is_consistent(activities: Map<Name, Activity>, name: Name, activity: Activity) -> Bool {
  match activity {
    :waiting | :ready(:idle) => true
    :speaking(interview) => is_party(name, interview) and is_live(activities, interview)
    :marking(interview) => name == interview.examiner
    :ready(:listening(interview)) => is_live(activities, interview)
    :ready(:second_marking(interview)) =>
      not is_party(name, interview) and activities.get(interview.examiner) != :speaking(interview)
  }
}

pub spec fn Switchboard.interview_of(self, name: Name) -> Interview? {
  match @activities.get(name) {
    some(:speaking(interview) | :marking(interview)) => interview
    some(:ready(:listening(interview) | :second_marking(interview))) => interview
    some(:waiting | :ready(:idle)) | none => none
  }
}

spec fn Switchboard.is_in_line(self, name: Name) -> Bool {
  @activities.get(name) is some(:ready(_))
}

pub spec fn Switchboard.is_idle(self, name: Name) -> Bool { @activities.get(name) == :ready(:idle) }

pub spec fn Switchboard.is_listening(self, name: Name, interview: Interview) -> Bool {
  @activities.get(name) == :ready(:listening(interview))
}

pub spec fn Switchboard.is_awaiting_mark(self, interview: Interview) -> Bool {
  @activities.get(interview.examiner) == :marking(interview)
}

spec fn Switchboard.is_second_marker(self, name: Name) -> Bool {
  @activities.get(name) is some(:ready(:listening(_) | :second_marking(_)))
}

// Nobody but `name` is doing anything different.
spec fn Switchboard.differs_only_for(self, before: Switchboard, name: Name) -> Bool {
  every other: Name {
    other == name or @activities.get(other) == before.activities.get(other)
  }
}

spec fn events_for(name: Name, notices: [Notice]) -> [Event] {
  notices.filter(notice => notice.to == name).map(notice => notice.event)
}

// What a caller is told when their own activity changes. A student's or an examiner's activity has
// no trace of a second marker, so this can't reveal one.
spec fn news(name: Name, before: Activity?, after: Activity?) -> [Event] {
  if before == after { return [] }
  match (before, after) {
    (some(:ready(:listening(dropped) | :second_marking(dropped))), some(:speaking(interview))) => [
      :recalled(dropped.id),
      :interview(interview.id, interview.student),
    ]
    (_, some(:speaking(interview))) => {
      partner = if name == interview.student { interview.examiner } else { interview.student }
      [:interview(interview.id, partner)]
    }
    (_, some(:ready(:listening(interview)))) => [:listen(interview.id, interview.student)]
    (_, some(:marking(interview) | :ready(:second_marking(interview)))) => [
      :ended(interview.id),
      :assess(interview.id, interview.student),
    ]
    (some(:speaking(interview)), _) => [:ended(interview.id)]
    else => []
  }
}

// Everyone is sent the news of their own activity, once, and nothing else.
spec fn Switchboard.is_announced_by(self, before: Switchboard, notices: [Notice]) -> Bool {
  every name: Name {
    events_for(name, notices) == news(name, before.activities.get(name), @activities.get(name))
  }
}

pub fn Switchboard.new(last_id: InterviewId) -> Switchboard { Switchboard { last_id } }

pub fn Switchboard.activity_of(self, name: Name) -> Activity? { @activities.get(name) }

// ## The line

// Puts the caller in line, or straight into an interview if someone is waiting for them.
pub fn Switchboard.join(edit self, caller: Caller, choose: Chooser) -> List<Notice> fails Refusal {
  claim fails == ((old @activities).has(caller.name) or caller.role is :manager)

  // **A student starts at once if any examiner is in line,** whatever second marking is going on.
  claim if succeeds and caller.role is :student {
    every name: Name {
      if (old self).is_in_line(name) { @activities.get(caller.name) is some(:speaking(_)) }
    }
  }

  // **Only the interview's own examiner leaves the line,** whoever is chosen as second marker.
  claim every name: Name {
    if (old self).is_in_line(name) and not @is_in_line(name) {
      @activities.get(caller.name) is some(:speaking(interview)) and interview.examiner == name
    }
  }

  // **Nobody else is told when a second marker is attached or recalled.**
  claim if succeeds { @is_announced_by(old self, result) }

  // An interview that's under way isn't disturbed, even if its second marker is recalled.
  claim every name, activity in old @activities {
    if activity is :speaking(_) | :marking(_) { @activities.get(name) == activity }
  }

  if @activities.has(caller.name) { fail Refusal.busy }
  match caller.role {
    :student => {
      if @next_examiner() is some(examiner) { return @begin(caller.name, examiner, choose) }
      @activities[caller.name] = :waiting
    }
    :examiner => {
      if @students_in_line().first() is some(student) {
        return @begin(student, caller.name, choose)
      }

      @activities[caller.name] = :ready(:idle)
    }
    :manager => fail Refusal.forbidden
  }

  []
}

pub fn Switchboard.cancel(edit self, name: Name) fails Refusal {
  claim @differs_only_for(old self, name)
  claim succeeds == ((old @activities).get(name) is some(:waiting | :ready(_)))
  claim if succeeds { not @activities.has(name) }

  if @activities.get(name) is not some(:waiting | :ready(_)) { fail Refusal.not_in_line }
  release(edit @activities, name)
}

// The first is the next to be served.
pub fn Switchboard.students_in_line(self) -> List<Name> { @everyone(:waiting) }

// Returns those who are doing just that, in the order that they got in line.
fn Switchboard.everyone(self, wanted: Activity) -> List<Name> {
  claim every name: Name { result.has(name) == (@activities.get(name) == wanted) }
  claim every j in 0..result.size {
    every i in 0..j { result[i] != result[j] }
  }

  @activities.filter_map((name, activity) => if activity == wanted { name } else { none })
}

// Returns the first examiner in line among those who have least to lose by starting an interview.
fn Switchboard.next_examiner(self) -> Name? {
  claim if result is some(name) {
    @is_in_line(name)
  } else {
    every name: Name { not @is_in_line(name) }
  }

  var best: (Name, Duty)? = none
  for name, activity in @activities {
    :ready(duty) = activity else continue
    if best is some((_, best_duty)) and work_done(best_duty) <= work_done(duty) { continue }
    best = (name, duty)
  }

  best?.0
}

// Ranks duties by how far along they are. An interview with a higher id began later.
fn work_done(duty: Duty) -> (Int, Int) {
  match duty {
    :idle => (0, 0)
    :listening(interview) => (1, -interview.id)
    :second_marking(_) => (2, 0)
  }
}

// swap_remove would move the last caller in line ahead of the others.
fn release(edit activities: Map<Name, Activity>, name: Name) {
  claim every other: Name {
    activities.get(other) == if other == name { none } else { (old activities).get(other) }
  }

  activities.retain((other, _) => other != name)
}

// ## Interviews

fn Switchboard.begin(edit self, student: Name, examiner: Name, choose: Chooser) -> List<Notice> {
  proved require @activities.get(student) is none | some(:waiting)
  proved require @activities.get(examiner) is none | some(:ready(_))
  proved require student != examiner
  claim every name: Name {
    name == student
      or name == examiner
      or (old self).is_idle(name)
      or @activities.get(name) == (old @activities).get(name)
  }

  claim @is_announced_by(old self, result)

  var notices = List<Notice>()
  if @activities.get(examiner) is some(:ready(:listening(dropped) | :second_marking(dropped))) {
    notices.push(Notice { to: examiner, event: :recalled(dropped.id) })
  }

  @last_id += 1
  interview = Interview { id: @last_id, student, examiner }
  @activities[student] = :speaking(interview)
  @activities[examiner] = :speaking(interview)
  notices.push(Notice { to: student, event: :interview(interview.id, partner: examiner) })
  notices.push(Notice { to: examiner, event: :interview(interview.id, partner: student) })

  // A second marker has to hear all of an interview, so one is only attached here.
  idle = @everyone(:ready(:idle))
  if choose(examiner, idle) is some(at) {
    @activities[idle[at]] = :ready(:listening(interview))
    notices.push(Notice { to: idle[at], event: :listen(interview.id, student) })
  }

  notices
}

pub fn Switchboard.speaking_in(self, name: Name) -> Interview? {
  some(:speaking(interview)) = @activities.get(name) else return none
  interview
}

fn Switchboard.spoken_in(self, name: Name, id: InterviewId) -> Interview fails Refusal {
  if @activities.get(name) is some(:speaking(interview)) and interview.id == id { return interview }
  fail Refusal.not_speaking
}

// Returns who is to hear what the speaker says in this interview.
pub fn Switchboard.audience(self, speaker: Name, id: InterviewId) -> List<Name> fails Refusal {
  // **A second marker is never heard.** An interview's student and its examiner always are.
  claim if @is_second_marker(speaker) { fails }
  claim succeeds == (@activities.get(speaker) is some(:speaking(interview)) and interview.id == id)

  // **Speech reaches the speaker's partner and their second marker, and nobody else.**
  claim if succeeds and @activities.get(speaker) is some(:speaking(interview)) {
    every name: Name {
      result.has(name)
        == ((name != speaker and is_party(name, interview))
          or @activities.get(name) == :ready(:listening(interview)))
    }
  }

  interview = @spoken_in(speaker, id)
  partner = if speaker == interview.student { interview.examiner } else { interview.student }
  @everyone(:ready(:listening(interview))) + [partner]
}

// Either the student or the examiner can end an interview.
pub fn Switchboard.end(edit self, name: Name, id: InterviewId) -> List<Notice> fails Refusal {
  claim if (old self).is_second_marker(name) { fails and identical(self, old self) }
  claim succeeds
    == ((old @activities).get(name) is some(:speaking(interview)) and interview.id == id)
  claim if succeeds and (old self).interview_of(name) is some(interview) {
    @activities.get(interview.examiner) == :marking(interview)
  }

  // A second marker stays in line while their mark is due.
  claim every other: Name { @is_in_line(other) == (old self).is_in_line(other) }
  claim if succeeds { @is_announced_by(old self, result) }

  @finish(@spoken_in(name, id))
}

fn Switchboard.finish(edit self, interview: Interview) -> List<Notice> {
  proved require is_live(@activities, interview)
  claim @is_announced_by(old self, result)

  second_markers = @everyone(:ready(:listening(interview)))
  stop_speaking(edit @activities, interview)

  var notices: List<Notice> = [Notice { to: interview.student, event: :ended(interview.id) }]
  markers = second_markers + [interview.examiner]
  for done, name in markers {
    invariant every other: Name {
      events_for(other, notices)
        == if other == interview.student {
          [:ended(interview.id)]
        } else if markers[..done].has(other) {
          [:ended(interview.id), :assess(interview.id, interview.student)]
        } else {
          []
        }
    }

    prove name != interview.student and not markers[..done].has(name)
    notices.push(Notice { to: name, event: :ended(interview.id) })
    notices.push(Notice { to: name, event: :assess(interview.id, interview.student) })
  }

  notices
}

fn stop_speaking(edit activities: Map<Name, Activity>, interview: Interview) {
  claim every name: Name {
    before = (old activities).get(name)
    activities.get(name)
      == if name == interview.student {
        none
      } else if name == interview.examiner {
        :marking(interview)
      } else if before == :ready(:listening(interview)) {
        :ready(:second_marking(interview))
      } else {
        before
      }
  }

  for _, edit activity in activities {
    if activity == :ready(:listening(interview)) { activity = :ready(:second_marking(interview)) }
  }

  release(edit activities, interview.student)
  activities[interview.examiner] = :marking(interview)
}

// ## Marks
// The marks themselves never come here.

pub fn Switchboard.mark_due(self, name: Name, id: InterviewId) -> Interview? {
  claim if result is some(interview) { interview.id == id and @interview_of(name) == interview }

  // **An examiner's mark is due as soon as their interview ends,** whatever its second marker does.
  claim (result is not none)
    == (@activities.get(name) is some(:marking(interview) | :ready(:second_marking(interview)))
      and interview.id == id)

  // **Nobody who owes a mark can hear anything, and nobody can hear an interview that's being
  // marked.**
  claim if result is not none {
    every speaker: Name {
      every spoken_id: InterviewId {
        if @audience(speaker, spoken_id) returns audience {
          spoken_id != id and not audience.has(name)
        }
      }
    }
  }

  match @activities.get(name) {
    some(:marking(interview) | :ready(:second_marking(interview))) if interview.id == id =>
      interview
    else => none
  }
}

// Call this once the mark has been saved or given up. It may no longer be due by then.
pub fn Switchboard.settle(edit self, name: Name, id: InterviewId) {
  claim @differs_only_for(old self, name)
  claim @is_in_line(name) == (old self).is_in_line(name)
  claim if (old self).mark_due(name, id) is none {
    identical(self, old self)
  } else {
    @interview_of(name) is none
  }

  interview = @mark_due(name, id) else return
  if interview.is_first_marker(name) {
    release(edit @activities, name)
  } else {
    @activities[name] = :ready(:idle)
  }
}

// Returns the interviews whose first mark is due.
pub fn Switchboard.awaiting_marks(self) -> List<Interview> {
  claim every interview: Interview { result.has(interview) == @is_awaiting_mark(interview) }

  @activities.filter_map((_, activity) => if activity is :marking(interview) {
    interview
  } else {
    none
  })
}

// Returns the ids of a student's interviews that are under way, or whose first mark is due.
pub fn Switchboard.open_interviews(self, student: Name) -> List<InterviewId> {
  // A second marker makes no difference.
  claim every id: InterviewId {
    result.has(id) == any name: Name {
      @activities.get(name) is some(:speaking(interview) | :marking(interview))
        and (interview.id, interview.student) == (id, student)
    }
  }

  @activities.filter_map((_, activity) => match activity {
    :speaking(interview) | :marking(interview) if interview.student == student => interview.id
    else => none
  })
}

// ## Connections

// Returns what a caller has to be told when they dial in again.
pub fn Switchboard.reminders(self, name: Name) -> List<Notice> {
  claim every notice in result { notice.to == name }

  some(:marking(interview)) = @activities.get(name) else return []
  [Notice { to: name, event: :assess(interview.id, interview.student) }]
}

// A second marker who hangs up loses their turn to mark, since they might learn the first mark.
pub fn Switchboard.hang_up(edit self, name: Name) -> List<Notice> {
  claim if (old self).is_second_marker(name) {
    result.is_empty() and @differs_only_for(old self, name) and not @activities.has(name)
  }

  claim @is_announced_by(old self, result)
  claim if (old @activities).get(name) is some(:speaking(interview)) {
    @activities.get(interview.examiner) == :marking(interview)
  }

  match @activities.get(name) {
    some(:speaking(interview)) => return @finish(interview)
    some(:waiting | :ready(_)) => release(edit @activities, name)
    some(:marking(_)) | none => {}
  }

  []
}
