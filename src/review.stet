// What a manager is shown, so that they can find a wrong mark, and see what was done about it.
import ./changes { Change }
import ./gradebook { Gradebook, Marked }
import ./results { page_size }
import ./terms { Caller, InterviewId, Mark, Name, Refusal }

pub type Search = by_person(Name) | by_gap(points: Mark?)  // The points may have been mistyped.

// Returns the latest interviews that match, or the latest that came before one, oldest first.
pub fn find(book: Gradebook, caller: Caller, search: Search, before: InterviewId?) -> List<Marked>
    fails Refusal {
  // **Only managers see other people's marks.**
  claim (fails :forbidden) == (caller.role is not :manager)

  if caller.role is not :manager { fail Refusal.forbidden }
  match search {
    :by_person(name) => book.last_marked(page_size, before, marked => involves(marked, name))
    :by_gap(some(points)) => book.last_marked(page_size, before, marked => has_gap(marked, points))
    :by_gap(none) => fail Refusal.bad_mark
  }
}

fn involves(marked: Marked, name: Name) -> Bool {
  marked.student == name or marked.first.examiner == name or marked.second?.examiner == name
}

fn has_gap(marked: Marked, points: Mark) -> Bool {
  second = marked.second else return false
  not marked.is_excluded and (Int(marked.first.counted) - second.counted).abs() >= points
}

pub type Entry = given(examiner: Name, mark: Mark) | changed(Change)

// `next` is none on the last page.
pub data HistoryPage { entries: List<Entry>, next: Int? }

// Returns the first page of an interview's history, or the one that another page's `next` leads to.
pub fn history(book: Gradebook, caller: Caller, id: InterviewId, cursor: Int?) -> HistoryPage
    fails Refusal {
  // **Only managers see a reason.**
  claim (fails :forbidden) == (caller.role is not :manager)

  if caller.role is not :manager { fail Refusal.forbidden }
  given = book.given_marks(id).map(((examiner, mark)) => Entry.given(examiner, mark))
  numbered = book.changes_to(id, page_size, cursor)
  changed = numbered.map(((_, change)) => Entry.changed(change))
  HistoryPage {
    entries: if cursor is none { given + changed } else { changed },
    next: numbered.get(page_size - 1).map(((number, _)) => number),
  }
}
