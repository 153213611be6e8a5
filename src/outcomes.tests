// Scenes about how students learn the outcome of an interview: a result, or UNMARKED.
import server/scenarios { close }
import ./scenes { begin, dial_in, end, hello, receive, send, with_server }

with scenarios

// Leaves the examiner owing the mark.
fn interview(id: Int, student: Str, examiner: Str) {
  begin(id, student, examiner)
  end(id, student, examiner)
}

fn skip_sams(id: Int, examiner: Str) {
  expect send(examiner, "SKIP {id}") == "OK"
  expect receive("sam") == "UNMARKED {id}"
}

fn mark_sams(id: Int, examiner: Str, mark: Int) {
  expect send(examiner, "MARK {id} {mark}") == "OK"
  expect receive("sam") == "RESULT {id} {examiner} raw {mark}"
}

test "unmarked interviews are listed among a student's results, even if he had hung up" {
  with_server(() => {
    dial_in(["sam", "sue", "eve"])
    interview(1, "sam", "eve")
    mark_sams(1, "eve", 60)
    interview(2, "sam", "eve")
    close("sam")
    expect send("eve", "SKIP 2") == "OK"
    expect hello("sam") == "WELCOME sam student\nRESULT 1 eve raw 60\nUNMARKED 2"

    interview(3, "sam", "eve")
    mark_sams(3, "eve", 70)
    interview(4, "sam", "eve")
    expect send("sam", "RESULTS") == "RESULT 1 eve raw 60\nUNMARKED 2\nRESULT 3 eve raw 70\nOK"
    expect send("sam", "RESULTS 3") == "RESULT 1 eve raw 60\nUNMARKED 2\nOK"
    expect send("sue", "RESULTS") == "OK"
  })
}

test "unmarked interviews count toward a page's 100" {
  with_server(() => {
    dial_in(["sam", "eve"])
    interview(1, "sam", "eve")
    mark_sams(1, "eve", 60)
    for id in 2..=101 {
      interview(id, "sam", "eve")
      skip_sams(id, "eve")
    }

    latest = List.filled_by(100, i => "UNMARKED {i + 2}").join("\n")
    expect send("sam", "RESULTS") == "{latest}\nOK"
    expect send("sam", "RESULTS 2") == "RESULT 1 eve raw 60\nOK"
    close("sam")
    expect hello("sam") == "WELCOME sam student\n{latest}"
  })
}
