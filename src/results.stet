// What a student is told about their marks, and a manager about the examiners. Apart from
// review.stet, this is the only way that a mark, or anything worked out from one, leaves the relay.
import ./changes { Marking }
import ./gradebook { Gradebook }
import ./scale { Adjusted, Scale, Standing }
import ./terms { Caller, InterviewId, is_before, later, Mark, Name, Refusal }

pub const page_size = 100

// `raw` is the mark that counts, and `was` is the mark that was given, if that's different.
pub data Result {
  id: InterviewId,
  examiner: Name,
  raw: Mark,
  adjusted: Adjusted?,
  was: Mark? = none,
}

pub type Outcome = marked(Result) | unmarked(InterviewId)

pub fn Outcome.id(self) -> InterviewId {
  match self {
    :marked(result) => result.id
    :unmarked(id) => id
  }
}

// What the relay knows of one student's interviews, and the gradebook may not.
pub data Progress {
  unsaved: List<InterviewId> = [],  // those that have begun, until the gradebook has them
  open: List<InterviewId> = [],     // those that may yet get a first mark
} where unsaved.is_sorted()

spec fn is_known(book: Gradebook, progress: Progress, student: Name, id: InterviewId) -> Bool {
  book.has_interview(student, id) or progress.unsaved.has(id)
}

// A student's own interview is unmarked if it has no first mark, and can no longer get one.
spec fn is_unmarked(book: Gradebook, progress: Progress, student: Name, id: InterviewId) -> Bool {
  is_known(book, progress, student, id)
    and book.first_mark(id) is none
    and not progress.open.has(id)
}

spec fn has_outcome(book: Gradebook, progress: Progress, student: Name, id: InterviewId) -> Bool {
  (book.first_mark(id) is some(saved) and saved.student == student)
    or is_unmarked(book, progress, student, id)
}

// Returns the caller's latest outcomes, or the latest that came before an interview, oldest first.
pub fn page(
  book: Gradebook,
  scale: Scale,
  caller: Caller,
  progress: Progress,
  before: InterviewId?,
) -> List<Outcome> fails Refusal {
  // **Only students see marks.** So a second marker never does.
  claim succeeds == (caller.role is :student)
  claim if fails { fails :forbidden }

  // **Each result is the caller's own,** with the mark that counts, the mark that was given if
  // that differs, and its own examiner's adjustment. **No interview is called unmarked if it has a
  // mark, or is still open.**
  claim if succeeds {
    every outcome in result {
      match outcome {
        :marked(entry) => book.first_mark(entry.id) is some(saved)
          and (saved.student, saved.examiner, saved.mark)
            == (caller.name, entry.examiner, entry.was else entry.raw)
          and entry.raw == book.counted(entry.id, saved.examiner, saved.mark)
          and entry.was != entry.raw
          and scale.is_adjustment(saved.examiner, entry.raw, entry.adjusted)
        :unmarked(id) => is_unmarked(book, progress, caller.name, id)
      }
    }
  }

  // **None is held back,** unless it belongs on another page.
  claim if succeeds {
    every id: InterviewId {
      if has_outcome(book, progress, caller.name, id) and is_before(id, before) {
        (any outcome in result { outcome.id() == id })
          or (result.size == 100 and every outcome in result { id < outcome.id() })
      }
    }
  }

  // **No interview is listed twice,** and they're in order.
  claim if succeeds {
    every j in 0..result.size {
      every i in 0..j { result[i].id() < result[j].id() }
    }
  }

  if caller.role is not :student { fail Refusal.forbidden }
  var outcomes = List<Outcome>(), limit = before
  while outcomes.size < page_size {
    invariant every outcome in outcomes { not is_before(outcome.id(), limit) }

    invariant every id: InterviewId {
      if has_outcome(book, progress, caller.name, id) and is_before(id, before) {
        is_before(id, limit) or any outcome in outcomes { outcome.id() == id }
      }
    }

    id = last_known(book, progress, caller.name, limit) else break
    if outcome_of(book, scale, progress, caller.name, id) is some(outcome) {
      outcomes.push(outcome)
    }

    limit = id
  }

  outcomes.reverse()
  outcomes
}

fn last_known(
  book: Gradebook,
  progress: Progress,
  student: Name,
  before: InterviewId?,
) -> InterviewId? {
  claim if result is some(id) {
    is_known(book, progress, student, id) and is_before(id, before)
  }

  claim every id: InterviewId {
    if is_known(book, progress, student, id) and is_before(id, before) {
      result is some(last) and id <= last
    }
  }

  count = progress.unsaved.partition_point(id => not (before is some(limit) and id >= limit))
  later(book.last_of(student, before), progress.unsaved[..count].last())
}

fn outcome_of(
  book: Gradebook,
  scale: Scale,
  progress: Progress,
  student: Name,
  id: InterviewId,
) -> Outcome? {
  marked = book.without_second_mark(id)
    else return if progress.open.has(id) { none } else { :unmarked(id) }
  if marked.student != student { panic("an id is never shared by two interviews") }
  Marking { examiner, given, counted } = take marked.first
  adjusted = scale.adjust(examiner, counted)
  was: Mark? = if counted == given { none } else { given }
  :marked(Result { id, examiner, raw: counted, adjusted, was })
}

// An examiner who knew their strictness would make up for it, and be adjusted twice.
pub fn standings(scale: Scale, caller: Caller) -> List<Standing> fails Refusal {
  // **Only managers see the scale.**
  claim succeeds == (caller.role is :manager)

  if caller.role is not :manager { fail Refusal.forbidden }
  scale.standings()
}

// What a student has been told during one call.
pub type Feed { told: List<Outcome> = [] }

pub fn Feed.new() -> Feed { Feed {} }

// The student will be told these again.
pub fn Feed.forget(edit self, ids: Set<InterviewId>) {
  @told.retain(told => not ids.has(told.id()))
}

// Returns those of the `latest` outcomes that the student has to be told about, because they're new
// or have just gained or lost their adjustment.
pub fn Feed.update(edit self, take latest: List<Outcome>) -> List<Outcome> {
  claim every entry in result { (old latest).has(entry) }
  claim every entry in old latest {
    result.has(entry) or any told in old @told { told.id() == entry.id() }
  }

  // **A result that the student has is sent again only if it gained or lost its adjustment.**
  claim every entry in old latest {
    if (old @told).first_where(told => told.id() == entry.id()) is some(earlier) {
      result.has(entry) == (entry.is_adjusted() != earlier.is_adjusted())
    }
  }

  news = latest.filter(outcome => {
    earlier = @told.first_where(told => told.id() == outcome.id()) else return true
    outcome.is_adjusted() != earlier.is_adjusted()
  })

  @told = latest
  news
}

fn Outcome.is_adjusted(self) -> Bool { self is :marked(result) and result.adjusted is not none }
