// What a student is told about their marks. This is the only way that a mark leaves the relay.
import ./gradebook { Gradebook }
import ./scale { Adjusted, Scale }
import ./terms { Caller, InterviewId, Mark, Name, Refusal }

const page_size = 100

pub data Result { id: InterviewId, examiner: Name, raw: Mark, adjusted: Adjusted? }

// Returns the caller's latest results, or the latest that came before an interview, oldest first.
pub fn page(book: Gradebook, scale: Scale, caller: Caller, before: InterviewId?) -> List<Result>
    fails Refusal {
  // **Only students see marks.** So a second marker never does.
  claim succeeds == (caller.role is :student)

  if caller.role is not :student { fail Refusal.forbidden }
  book.marks_of(caller.name, before, page_size).map(((id, row)) => {
    Result {
      id,
      examiner: row.examiner,
      raw: row.mark,
      adjusted: scale.adjust(row.examiner, row.mark),
    }
  })
}

// What a student has been told during one call.
pub type Feed { told: List<Result> = [] }

pub fn Feed.new() -> Feed { Feed {} }

// Returns those of the `latest` results that the student has to be told about, because they're new
// or have just been adjusted for the first time.
pub fn Feed.update(edit self, take latest: List<Result>) -> List<Result> {
  news = latest.filter(result => {
    earlier = @told.first_where(told => told.id == result.id) else return true
    earlier.adjusted is none and result.adjusted is not none
  })

  @told = latest
  news
}
