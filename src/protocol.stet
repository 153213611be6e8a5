// The lines that callers send and receive. README.md describes them.
import codec
import ./changes { Action, Change, Reason }
import ./gradebook { Marked }
import ./results { Outcome, Result }
import ./review { Entry, Search }
import ./scale { Standing }
import ./switchboard { Event }
import ./terms { InterviewId, Mark, Refusal, Role }
import ./who { Report }

// Sound stays in base64, since it's only passed on.
pub type Speech = words(Text) | sound(Text)

pub type Request =
  | ping
  | bye
  | ready
  | cancel
  | who
  | speak(InterviewId, Speech)
  | end(InterviewId)
  | mark(InterviewId, Mark?)  // A mistyped mark is refused, and doesn't end the call.
  | skip(InterviewId)
  | results(before: InterviewId?)
  | scale
  | find(Search, before: InterviewId?)
  | history(InterviewId)
  | change(InterviewId, Action?, Reason?)  // A bad mark or reason is refused too.

// Returns the token in a connection's first line.
pub fn parse_hello(line: [u8]) -> Str? { (try line.utf8()).strip_prefix("HELLO ") }

// Returns none if the line isn't a request.
pub fn parse(line: [u8]) -> Request? {
  text = try line.utf8()
  if text.strip_prefix("SAY ") is some(rest) { return parse_say(rest) }
  if text.strip_prefix("CORRECT ") is some(rest) { return parse_correct(rest) }
  if text.strip_prefix("EXCLUDE ") is some(rest) { return parse_exclusion(rest, :exclude) }
  if text.strip_prefix("INCLUDE ") is some(rest) { return parse_exclusion(rest, :include) }
  match text.words().list() {
    ["PING"] => :ping
    ["BYE"] => :bye
    ["READY"] => :ready
    ["CANCEL"] => :cancel
    ["WHO"] => :who
    ["VOICE", id, sound] if codec.from_base64(sound) is not none =>
      :speak(try id.parse_digits(10), :sound(sound))
    ["END", id] => :end(try id.parse_digits(10))
    ["MARK", id, mark] => :mark(try id.parse_digits(10), parse_mark(mark))
    ["SKIP", id] => :skip(try id.parse_digits(10))
    ["RESULTS"] => :results(none)
    ["RESULTS", id] => :results(try id.parse_digits(10))
    ["SCALE"] => :scale
    ["MARKS", name] => :find(:by_person(name), none)
    ["MARKS", name, id] => :find(:by_person(name), try id.parse_digits(10))
    ["GAPS", points] => :find(:by_gap(parse_mark(points)), none)
    ["GAPS", points, id] => :find(:by_gap(parse_mark(points)), try id.parse_digits(10))
    ["HISTORY", id] => :history(try id.parse_digits(10))
    else => none
  }
}

fn parse_mark(word: Str) -> Mark? { Mark.of(try word.parse_digits(10)) }

fn parse_say(arguments: Str) -> Request? {
  (id, rest) = arguments.cut(' ')
  words = try rest
  if could_break_line(words) { return none }
  :speak(try id.parse_digits(10), :words(words))
}

// With a control character, such as CR, or one of Unicode's line breaks, words could pass for a
// line from the relay.
fn could_break_line(words: Str) -> Bool {
  words.has_controls() or words.contains("\u{2028}") or words.contains("\u{2029}")
}

fn parse_correct(arguments: Str) -> Request? {
  (id, after_id) = try cut_word(arguments)
  (examiner, after_examiner) = try cut_word(after_id)
  (mark, reason) = try cut_word(after_examiner)
  parse_change(id, parse_mark(mark).map(valid => Action.correct(examiner, valid)), reason)
}

fn parse_exclusion(arguments: Str, action: Action) -> Request? {
  (id, reason) = try cut_word(arguments)
  parse_change(id, action, reason)
}

fn parse_change(id: Str, action: Action?, reason: Str) -> Request? {
  if could_break_line(reason) { return none }
  :change(try id.parse_digits(10), action, Reason.of(reason))
}

// Returns the first word, and all that follows the space after it.
fn cut_word(text: Str) -> (Str, Str)? {
  (word, rest) = text.trim_start().cut(' ')
  if word.is_empty() { none } else { (word, rest else "") }
}

pub fn refusal_line(refusal: Refusal) -> Text { "ERR {refusal.name}\n" }

pub fn speech_line(id: InterviewId, speaker: Role, speech: Speech) -> Text {
  match speech {
    :words(words) => "SAY {id} {speaker.name} {words}"
    :sound(sound) => "VOICE {id} {speaker.name} {sound}"
  }
}

pub fn event_line(event: Event) -> Text {
  match event {
    :interview(id, partner) => "INTERVIEW {id} {partner}"
    :listen(id, student) => "LISTEN {id} {student}"
    :recalled(id) => "RECALLED {id}"
    :ended(id) => "ENDED {id}"
    :assess(id, student) => "ASSESS {id} {student}"
  }
}

pub fn report_lines(report: Report) -> Text {
  var lines = report.entries.map(entry => "{duty_line(entry)}\n").join("")
  lines.add("WAITING {report.waiting}")
  if report.place is some(place) { lines.add(" place {place}") }
  lines + "\n"
}

fn duty_line(entry: who.Entry) -> Text {
  line = "DUTY {entry.examiner} {entry.state.name}"
  interview = entry.interview else return line
  "{line} {interview.id} {interview.student}"
}

pub fn outcome_line(outcome: Outcome) -> Text {
  match outcome {
    :marked(result) => result_line(result)
    :unmarked(id) => "UNMARKED {id}"
  }
}

fn result_line(result: Result) -> Text {
  var line = "RESULT {result.id} {result.examiner} raw {result.raw}"
  if result.adjusted is some(adjusted) {
    line.add(" adjusted {adjusted.mark} among {adjusted.among}")
  }

  if result.was is some(given) { line.add(" was {given}") }
  line
}

pub fn standing_line(standing: Standing) -> Text {
  line = "EXAMINER {standing.examiner} shared {standing.shared}"
  rating = standing.rating else return line
  strictness = if rating.strictness.abs() < 0.05 { 0.0 } else { rating.strictness }  // not "-0.0"
  "{line} strictness {strictness.to_fixed(1)} panel {rating.panel}"
}

pub fn marked_line(marked: Marked) -> Text {
  var line = "MARKED {marked.id} {marked.student} {marked.first.examiner} {marked.first.counted}"
  if marked.second is some(second) { line.add(" second {second.examiner} {second.counted}") }
  if marked.is_excluded { line.add(" excluded") }
  line
}

pub fn history_line(entry: Entry) -> Text {
  match entry {
    :given(examiner, mark) => "GIVEN {examiner} {mark}"
    :changed(change) => change_line(change)
  }
}

fn change_line(change: Change) -> Text {
  what = match change.action {
    :correct(examiner, mark) => "CORRECTED {examiner} {mark}"
    :exclude => "EXCLUDED"
    :include => "INCLUDED"
  }

  "{what} by {change.manager} {change.reason}"
}
