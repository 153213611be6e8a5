import ./terms { Caller }

const interview = Interview { id: 7, student: "sam", examiner: "eve" }
const sams_mark = FirstMark { student: "sam", examiner: "eve", mark: 60 }

fn book_with_marks() -> Gradebook {
  var book = Gradebook()
  book.add_mark(interview, "eli", 50)
  book.add_mark(interview, "eve", 60)
  book
}

test "a mark can be repeated, but not changed" {
  var book = book_with_marks()
  (examiner, mark) = each(("eve", 60), ("eli", 50))
  expect book.add_mark(interview, examiner, mark) succeeds
  expect book.add_mark(interview, examiner, mark + 1) fails :already_marked
}

test "an interview that has only its second mark still keeps its id" {
  var book = book_with_marks()
  book.add_mark(Interview { ..interview, id: 9 }, "eli", 50)
  expect book.last_id() == 9
}

test "an interview's mark may be saved before the interview is" {
  var book = book_with_marks()
  book.add_interview(interview)
  expect book.first_marks.get(7) == sams_mark and book.unmarked.size() == 0
}

fn is_allowed(make_edit: fn(edit Gradebook)) -> Bool {
  var before = book_with_marks()
  before.add_interview(Interview { ..interview, id: 6 })
  before.add_change(correction("eli", 55))
  var after = copy before, tx = saved_state.fake_tx("", Moment.epoch())
  make_edit(edit after)
  saved_state.run_rules(before, after, edit tx)
  tx.broken_rule is none
}

test "the store's rule refuses a change that edits or removes a mark" {
  expect is_allowed(book => book.first_marks.put(8, sams_mark))
  expect not is_allowed(book => book.first_marks.put(7, FirstMark { ..sams_mark, mark: 61 }))
  expect not is_allowed(book => book.first_marks.remove(7))
  expect not is_allowed(book => book.second_marks.remove(7))
}

test "the store's rule refuses a change that forgets an interview, or gives it to someone else" {
  expect is_allowed(book => book.add_mark(Interview { ..interview, id: 6 }, "eve", 60) catch _ {})
  expect not is_allowed(book => book.unmarked.remove(6))
  expect not is_allowed(book => book.unmarked.put(6, Unmarked { student: "sue" }))
}

fn correction(examiner: Name, mark: Mark) -> Change {
  Change(Caller { name: "max", role: :manager }, 7, :correct(examiner, mark), "Why") catch _ {
    panic("that's a good change")
  }
}

test "a repeated mark is compared with the mark given, and not with its correction" {
  var book = book_with_marks()
  (examiner, mark) = each(("eve", 60), ("eli", 50))
  book.add_change(correction(examiner, 99))
  expect book.add_mark(interview, examiner, mark) succeeds
  expect book.add_mark(interview, examiner, 99) fails :already_marked
}

test "the store's rules refuse to lose a change, or to amend an interview off the record" {
  amended = Amendment {}.after(:correct("eve", 70))
  expect is_allowed(book => book.add_change(correction("eve", 70)) catch _ {})
  expect not is_allowed(book => book.changes.remove(0))
  expect not is_allowed(book => book.changes.put(0, correction("eli", 56)))
  expect not is_allowed(book => book.amendments.remove(7))
  expect not is_allowed(book => book.amendments.put(7, amended))
  expect not is_allowed(book => {
    book.changes.put(1, correction("eve", 71))
    book.amendments.put(7, book.amendment_of(7).after(:correct("eve", 70)))
  })
}
