// What a manager is shown, so that they can find a wrong mark.
import ./gradebook { Gradebook, Marked }
import ./results { page_size }
import ./terms { Caller, InterviewId, Mark, Name, Refusal }

pub type Search = by_person(Name) | by_gap(points: Mark?)  // The points may have been mistyped.

// Returns the latest interviews that match, or the latest that came before one, oldest first.
pub fn find(book: Gradebook, caller: Caller, search: Search, before: InterviewId?) -> List<Marked>
    fails Refusal {
  if caller.role is not :manager { fail Refusal.forbidden }
  match search {
    :by_person(name) => book.last_marked(page_size, before, marked => involves(marked, name))
    :by_gap(some(points)) => book.last_marked(page_size, before, marked => has_gap(marked, points))
    :by_gap(none) => fail Refusal.bad_mark
  }
}

fn involves(marked: Marked, name: Name) -> Bool {
  marked.first.student == name or marked.first.examiner == name or marked.second?.examiner == name
}

fn has_gap(marked: Marked, points: Mark) -> Bool {
  second = marked.second else return false
  not marked.is_excluded and (Int(marked.first.mark) - second.mark).abs() >= points
}
