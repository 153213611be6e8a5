// Proves that the gradebook tells an examiner nothing about a first mark until that interview's
// second mark has been saved, and nothing about any change. Nothing calls this code.
import ./changes { Action, Change, Reason }
import ./gradebook { Gradebook, Marked }
import ./results { Progress }
import ./review { HistoryPage, Search }
import ./scale { Scale, Standing }
import ./switchboard { Interview }
import ./terms { Caller, InterviewId, Mark, Name, Refusal }

// The requests whose answers come from the gradebook or the scale. Claims in talk.stet show that
// there are no others, so add a case for each exception that's added there.
pub type Question =
  | results(Progress, before: InterviewId?)
  | scale
  | mark(Interview, Mark)
  | find(Search, before: InterviewId?)
  | history(InterviewId, cursor: Int?)
  | change(InterviewId, Action?, Reason?)

type Answer =
  | results(List<results.Outcome>)
  | standings(List<Standing>)
  | found(List<Marked>)
  | history(HistoryPage)
  | saved

type Outcome = answered(Answer) | refused(Refusal)

// **Whatever the first mark is, another examiner gets the same answer or refusal.** The scale is
// the same too, and that's all that the rest of the relay knows of any mark.
pub fn first_mark_is_hidden(
  book: Gradebook,
  interview: Interview,
  marks: (Mark, Mark),
  asker: Name,
  question: Question,
) -> ProofOnly<Bool> fails nothing {
  claim result

  if asker == interview.examiner { return proof_only(true) }

  var one = copy book, other = copy book

  // allow(lost-edit): this world is only compared, and never saved.
  one.add_mark(interview, interview.examiner, marks.0) catch _ { return proof_only(true) }

  // allow(lost-edit): nor is this one.
  other.add_mark(interview, interview.examiner, marks.1) catch _ { return proof_only(true) }

  (shared, other_shared) = (one.shared_interviews(), other.shared_interviews())
  prove book.has_second_mark(interview.id) or identical(shared, other_shared)
  (scale, other_scale) = (Scale(shared), Scale(other_shared))

  examiner = Caller { name: asker, role: :examiner }
  outcome = outcome_of(edit one, scale, examiner, question)
  other_outcome = outcome_of(edit other, other_scale, examiner, question)
  proof_only(
    book.has_second_mark(interview.id)
      or (outcome == other_outcome and identical(scale, other_scale))
  )
}

// **An examiner gets the same answer or refusal whether or not a change was made,** whatever that
// does to the scale.
pub fn change_is_hidden(
  book: Gradebook,
  change: Change,
  scales: (Scale, Scale),
  asker: Name,
  question: Question,
) -> Bool fails nothing {
  claim result

  var unchanged = copy book, changed = copy book

  // allow(lost-edit): this world is only compared, and never saved.
  changed.add_change(change) catch _ { return true }

  examiner = Caller { name: asker, role: :examiner }
  outcome = outcome_of(edit changed, scales.0, examiner, question)

  // allow(lost-edit): nor is this one.
  outcome == outcome_of(edit unchanged, scales.1, examiner, question)
}

fn outcome_of(edit book: Gradebook, scale: Scale, caller: Caller, question: Question) -> Outcome {
  :answered(answer(edit book, scale, caller, question) catch refusal { return :refused(refusal) })
}

fn answer(edit book: Gradebook, scale: Scale, caller: Caller, question: Question) -> Answer {
  match question {
    :results(progress, before) => :results(results.page(book, scale, caller, progress, before))
    :scale => :standings(results.standings(scale, caller))
    :mark(interview, mark) => {
      book.add_mark(interview, caller.name, mark)
      :saved
    }
    :find(search, before) => :found(review.find(book, caller, search, before))
    :history(id, cursor) => :history(review.history(book, caller, id, cursor))
    :change(id, action, reason) => {
      book.add_change(Change(caller, id, action, reason))
      :saved
    }
  }
}
