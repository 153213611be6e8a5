const sams_mark = FirstMark { student: "sam", examiner: "eve", mark: 60 }

fn book_with_a_mark() -> Gradebook {
  var book = Gradebook()
  book.add_first_mark(7, sams_mark)
  book
}

test "a mark can be repeated, but not changed" {
  var book = book_with_a_mark()
  expect book.add_first_mark(7, sams_mark) succeeds
  expect book.add_first_mark(7, FirstMark { ..sams_mark, mark: 61 }) fails :already_marked
}

fn is_allowed(make_edit: fn(edit Gradebook)) -> Bool {
  before = book_with_a_mark()
  var after = copy before, tx = saved_state.fake_tx("", Moment.epoch())
  make_edit(edit after)
  saved_state.run_rules(before, after, edit tx)
  tx.broken_rule is none
}

test "the store's rule refuses a change that edits or removes a mark" {
  expect is_allowed(book => book.first_marks.put(8, sams_mark))
  expect not is_allowed(book => book.first_marks.put(7, FirstMark { ..sams_mark, mark: 61 }))
  expect not is_allowed(book => book.first_marks.remove(7))
}
