// That many interviews, in each of which the first examiner gave `gap` points more.
fn shared(count: Size, examiner: Str, second_marker: Str, gap: Int) -> List<SharedInterview> {
  List.filled(count, SharedInterview { examiner, mark: 50 + gap, second_marker, second_mark: 50 })
}

test "four shared interviews are enough evidence, and three aren't" {
  expect Scale([]).adjust("eve", 60) is none
  expect Scale(shared(3, "eve", "eli", 10)).adjust("eve", 60) is none

  scale = Scale(shared(2, "eve", "eli", 10) + shared(2, "eli", "eve", -10))
  expect scale.adjust("eve", 60) == Adjusted { mark: 55, among: 2 }
  expect scale.adjust("eli", 50) == Adjusted { mark: 55, among: 2 }
  expect scale.adjust("ed", 50) is none
  expect scale.compare("eli", "eve").shared == 4
}

test "an adjusted mark stays in range" {
  scale = Scale(shared(4, "eve", "eli", 40))
  expect scale.adjust("eve", 3)?.mark == 0 and scale.adjust("eli", 97)?.mark == 100
}

test "examiners who never met are put on one scale by a chain" {
  scale = Scale(shared(4, "eve", "eli", 6) + shared(4, "eli", "ed", 6))
  expect scale.adjust("eve", 66) == Adjusted { mark: 60, among: 3 }
  expect scale.adjust("ed", 54) == Adjusted { mark: 60, among: 3 }
}

test "many thin chains add up to enough evidence" {
  var everyone_once = List<SharedInterview>()
  for b in 0..8 {
    for a in 0..b { everyone_once += shared(1, "e{a}", "e{b}", 0) }
  }

  expect Scale(everyone_once).adjust("e0", 60) == Adjusted { mark: 60, among: 8 }
  expect Scale(everyone_once[..21]).adjust("e0", 60) is none
}

test "one odd interview between two panels moves nobody's mark" {
  panels = shared(9, "eve", "eli", 10) + shared(9, "ed", "emma", 2)
  scale = Scale(panels + shared(1, "eve", "ed", 45))
  expect scale.adjust("eve", 60) == Adjusted { mark: 55, among: 2 }
  expect scale.adjust("ed", 60) == Adjusted { mark: 59, among: 2 }
}

type Examiner = Int where 0 <= it < 4
type Repeats = Int where 1 <= it <= 5
data Sample { a: Examiner, b: Examiner, mark: Mark, second_mark: Mark, repeats: Repeats }

fn interviews_at(center: Str, samples: [Sample]) -> List<SharedInterview> {
  samples.filter(sample => sample.a != sample.b).flat_map(sample => {
    List.filled(sample.repeats, SharedInterview {
      examiner: "{center}{sample.a}",
      mark: sample.mark,
      second_marker: "{center}{sample.b}",
      second_mark: sample.second_mark,
    })
  })
}

test "marks by examiners with no chain to mine make no difference" (
  ours: List<Sample>,
  theirs: List<Sample>,
  raw: Mark,
) {
  alone = Scale(interviews_at("north", ours))
  together = Scale(interviews_at("south", theirs) + interviews_at("north", ours))
  for at in 0..4 {
    expect together.adjust("north{at}", raw) == alone.adjust("north{at}", raw)
  }
}

test "more interviews never shrink a panel" (first: List<Sample>, later: List<Sample>) {
  before = Scale(interviews_at("e", first))
  after = Scale(interviews_at("e", first + later))
  for at in 0..4 {
    expect (after.adjust("e{at}", 50)?.among else 1) >= (before.adjust("e{at}", 50)?.among else 1)
  }
}

test "the adjusted examiners are those whose marks are adjusted" (samples: List<Sample>) {
  scale = Scale(interviews_at("e", samples))
  for at in 0..4 {
    expect scale.adjusted_examiners().has("e{at}") == (scale.adjust("e{at}", 50) is not none)
  }
}

test "no mark is adjusted for an examiner who has shared fewer than four interviews" (
  samples: List<Sample>,
) {
  interviews = interviews_at("e", samples)
  scale = Scale(interviews)
  for at in 0..4 {
    name = "e{at}"
    count = interviews.count(it => it.examiner == name or it.second_marker == name)
    if count < 4 { expect scale.adjust(name, 50) is none }
  }
}

type Strictness = Int where -15 <= it <= 15
data Meeting { a: Examiner, b: Examiner, is_strong_student: Bool, repeats: Repeats }

test "on one panel, a student's adjusted mark doesn't depend on who examined them" (
  strictness: [Strictness; 4],
  meetings: List<Meeting>,
) {
  // These make one panel of all four, whatever else they've shared.
  chain = List.filled_by(3, a => Meeting { a, b: a + 1, is_strong_student: false, repeats: 4 })
  samples = (meetings + chain).map(meeting => {
    ability = if meeting.is_strong_student { 80 } else { 30 }
    Sample {
      a: meeting.a,
      b: meeting.b,
      mark: ability - strictness[meeting.a],
      second_mark: ability - strictness[meeting.b],
      repeats: meeting.repeats,
    }
  })

  scale = Scale(interviews_at("e", samples))
  average_mark = 60.0 - F64(strictness.sum()) / 4.0
  for at in 0..4 {
    expect scale.adjust("e{at}", 60 - strictness[at]) is some(adjusted)
      and adjusted.among == 4
      and (F64(adjusted.mark) - average_mark).abs() <= 0.5
  }
}

test "four interviews are enough at the far end of a long, thin chain, and three aren't" {
  var chain = List<SharedInterview>()
  for at in 0..300 { chain += shared(1, "e{at}", "e{at + 1}", 40) }

  count = each(3, 4)
  adjusted = Scale(chain + shared(count, "e300", "last", 10)).adjust("last", 50)
  expect adjusted == if count == 4 { Adjusted { mark: 55, among: 2 } } else { none }
}

// ## Halves

type Gap = Int where -20 <= it <= 20
type Enough = Int where 4 <= it <= 10

// One step of a chain: `count` shared interviews, whose gap is `gap` in all but one.
data ChainStep { count: Enough, gap: Gap, odd_gap: Gap?, is_reversed: Bool }

type Chain = List<ChainStep> where 1 <= it.size <= 5

test "an adjusted mark is the exact one, rounded with halves going up" (chain: Chain) {
  // Along a chain, each step in strictness is that pair's average gap. Every count divides `unit`,
  // so in those units it's a whole number.
  unit = 2_520
  var interviews = List<SharedInterview>(), strictness: List<Int> = [0]
  for at, step in chain {
    (a, b) = ("e{at}", "e{at + 1}")
    gaps = List.filled(step.count - 1, Int(step.gap)) + [step.odd_gap else step.gap]
    for gap in gaps {
      interviews += if step.is_reversed { shared(1, b, a, -gap) } else { shared(1, a, b, gap) }
    }

    strictness.push(strictness[at] + gaps.sum() * unit / step.count)
  }

  scale = Scale(interviews)
  size = strictness.size
  for at, own in strictness {
    for raw in 0..=100 {
      exact = (raw * unit + own) * size - strictness.sum()  // in parts of `unit * size`
      rounded = (2 * exact + unit * size).floor_div(2 * unit * size)
      expect scale.adjust("e{at}", raw)?.mark == rounded.clamp(0, 100)
    }
  }
}

test "a half goes up on a large panel, and after very many interviews" {
  (size, count) = each((300, 5), (2, 199_999))
  var chain = List<SharedInterview>()
  for at in 1..size {
    chain += shared(count, "e{at - 1}", "e{at}", if at % 2 == 1 { 17 } else { -17 })
  }

  scale = Scale(chain)
  for at in 0..size {
    expect scale.adjust("e{at}", if at % 2 == 0 { 70 } else { 53 })?.mark == 62
  }
}
