import ./switchboard { Interview }

const sam = Caller { name: "sam", role: :student }

test "a student can page back through all of their own results" {
  var book = Gradebook()
  for id in 1..=500 {
    student = if id % 2 == 0 { "sam" } else { "samantha" }
    book.add_mark(Interview { id, student, examiner: "eve" }, "eve", 50)
  }

  scale = Scale([])
  expect page(book, scale, sam, Progress {}, none).map(Outcome.id)
    == List.filled_by(100, i => 302 + 2 * i)
  expect page(book, scale, sam, Progress {}, 302).map(Outcome.id)
    == List.filled_by(100, i => 102 + 2 * i)
  expect page(book, scale, sam, Progress {}, 102).size == 50
  expect page(book, scale, sam, Progress {}, 2).is_empty()
}

// Sending it each time that it moved would tell a student when a second mark had been given.
test "a result is sent when it's new and when it's first adjusted, and not when that moves" {
  result = Result { id: 1, examiner: "eve", raw: 70, adjusted: none }
  raw = Outcome.marked(result)
  adjusted = Outcome.marked(Result { ..result, adjusted: Adjusted { mark: 65, among: 2 } })
  moved = Outcome.marked(Result { ..result, adjusted: Adjusted { mark: 64, among: 3 } })

  var feed = Feed()
  expect feed.update([raw]) == [raw]
  expect feed.update([raw]).is_empty()
  expect feed.update([adjusted]) == [adjusted]
  expect feed.update([moved]).is_empty()
}
