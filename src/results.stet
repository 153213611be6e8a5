// What a student is told about their marks, and a manager about the examiners. These are the only
// ways that a mark, or anything that's worked out from one, leaves the relay.
import ./gradebook { Gradebook }
import ./scale { Adjusted, Scale, Standing }
import ./terms { Caller, InterviewId, Mark, Name, Refusal }

const page_size = 100

pub data Result { id: InterviewId, examiner: Name, raw: Mark, adjusted: Adjusted? }

// Returns the caller's latest results, or the latest that came before an interview, oldest first.
pub fn page(book: Gradebook, scale: Scale, caller: Caller, before: InterviewId?) -> List<Result>
    fails Refusal {
  // **Only students see marks.** So a second marker never does.
  claim succeeds == (caller.role is :student)

  // **Each result is the caller's own,** with the mark that was saved for it and that mark's own
  // examiner's adjustment.
  claim if succeeds {
    every entry in result {
      book.first_mark(entry.id) is some(saved)
        and (saved.student, saved.examiner, saved.mark) == (caller.name, entry.examiner, entry.raw)
        and scale.is_adjustment(saved.examiner, saved.mark, entry.adjusted)
    }
  }

  // **None is held back,** unless it belongs on another page.
  claim if succeeds {
    every id: InterviewId {
      if book.first_mark(id) is some(saved) and saved.student == caller.name {
        (any entry in result { entry.id == id })
          or (before is some(limit) and id >= limit)
          or (result.size == 100 and every entry in result { id < entry.id })
      }
    }
  }

  if caller.role is not :student { fail Refusal.forbidden }
  book.marks_of(caller.name, before, page_size).map(((id, row)) => {
    Result {
      id,
      examiner: row.examiner,
      raw: row.mark,
      adjusted: scale.adjust(row.examiner, row.mark),
    }
  })
}

// An examiner who knew their strictness would make up for it, and be adjusted twice.
pub fn standings(scale: Scale, caller: Caller) -> List<Standing> fails Refusal {
  // **Only managers see the scale.**
  claim succeeds == (caller.role is :manager)

  if caller.role is not :manager { fail Refusal.forbidden }
  scale.standings()
}

// What a student has been told during one call.
pub type Feed { told: List<Result> = [] }

pub fn Feed.new() -> Feed { Feed {} }

// Returns those of the `latest` results that the student has to be told about, because they're new
// or have just been adjusted for the first time.
pub fn Feed.update(edit self, take latest: List<Result>) -> List<Result> {
  claim every entry in result { (old latest).has(entry) }
  claim every entry in old latest {
    result.has(entry) or any told in old @told { told.id == entry.id }
  }

  news = latest.filter(result => {
    earlier = @told.first_where(told => told.id == result.id) else return true
    earlier.adjusted is none and result.adjusted is not none
  })

  @told = latest
  news
}
