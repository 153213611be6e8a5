import ./switchboard { Interview }

const sam = Caller { name: "sam", role: :student }

test "a student can page back through all of their own results" {
  var book = Gradebook()
  for id in 1..=500 {
    student = if id % 2 == 0 { "sam" } else { "samantha" }
    book.add_mark(Interview { id, student, examiner: "eve" }, "eve", 50)
  }

  scale = Scale([])
  expect page(book, scale, sam, Progress {}, none).map(Outcome.id)
    == List.filled_by(100, i => 302 + 2 * i)
  expect page(book, scale, sam, Progress {}, 302).map(Outcome.id)
    == List.filled_by(100, i => 102 + 2 * i)
  expect page(book, scale, sam, Progress {}, 102).size == 50
  expect page(book, scale, sam, Progress {}, 2).is_empty()
}

// Sending it each time that it moved would tell a student when a second mark had been given.
test "a result is sent when it's new or gains or loses its adjustment, and not when that moves" {
  result = Result { id: 1, examiner: "eve", raw: 70, adjusted: none }
  raw = Outcome.marked(result)
  adjusted = Outcome.marked(Result { ..result, adjusted: Adjusted { mark: 65, among: 2 } })
  moved = Outcome.marked(Result { ..result, adjusted: Adjusted { mark: 64, among: 3 } })

  var feed = Feed()
  expect feed.update([raw]) == [raw]
  expect feed.update([raw]).is_empty()
  expect feed.update([adjusted]) == [adjusted]
  expect feed.update([moved]).is_empty()
  expect feed.update([raw]) == [raw]
}

test "a page has 100 outcomes in order, whether they're saved or not, and no open interview" {
  var book = Gradebook(), unsaved = List<Int>()
  for id in 1..=300 {
    interview = Interview { id, student: "sam", examiner: "eve" }
    if id <= 260 { book.add_interview(interview) }
    if id > 240 { unsaved.push(id) }
    if id % 3 == 0 { book.add_mark(interview, "eve", 50) }
  }

  progress = Progress { unsaved, open: [250, 299] }
  before = each(301, 270, 120, 50)
  expected = List.filled_by(before - 1, i => i + 1).filter(id => not progress.open.has(id))
  outcomes = page(book, Scale([]), sam, progress, before)
  expect outcomes.map(Outcome.id) == expected.last_items(100)
  expect outcomes.all(outcome => (outcome is :marked(_)) == (outcome.id() % 3 == 0))
}
