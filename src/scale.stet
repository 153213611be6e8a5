// What the shared interviews show about the examiners.
//
// Two examiners are *well compared* if the chains between them give enough evidence. A *panel* is
// examiners who are joined by steps that are each well compared, and a mark is adjusted to what its
// examiner's panel would give on average. Evidence only grows, so panels merge and never split.
import ./chains { is_chained, is_cut_off, Link }
import ./fit { Fit }
import ./terms { Mark, max_mark, Name }

// In shared interviews. The margin keeps rounding errors from making exactly four too few.
const enough_evidence = 4.0 - 1e-6

pub data SharedInterview { examiner: Name, mark: Mark, second_marker: Name, second_mark: Mark }
  where examiner != second_marker

// `among` is the number of examiners on the panel.
pub data Adjusted { mark: Mark, among: Size }

// How many interviews two examiners have shared, and how much all of their chains are worth.
pub data Comparison { shared: Int, evidence: F64 }

// A panel goes by the name of one of its members.
pub data Rating { strictness: F64, panel: Name }
pub data Standing { examiner: Name, shared: Int, rating: Rating? }

// Examiners who have shared an interview are numbered, and the lists are indexed by that number.
pub type Scale {
  numbers: Map<Name, Size>,
  links: List<Link>,            // one for each shared interview
  link_counts: Map<Link, Int>,  // with the lower number first
  chain_leaders: List<Size>,
  panel_leaders: List<Size>,
  fit: Fit,
}
  // **Everyone on a panel is joined by a chain of shared interviews.**
  claim every at, leader in @panel_leaders { is_chained(@links, at, leader) }

pub fn Scale.new(interviews: [SharedInterview]) -> Scale {
  var numbers = Map<Name, Size>(), links = List<Link>(), link_counts = Map<Link, Int>()
  for interview in interviews {
    first = number_of(edit numbers, interview.examiner)
    second = number_of(edit numbers, interview.second_marker)
    links.push((first, second))
    link_counts.increment((min(first, second), max(first, second)))
  }

  chain_leaders = chains.leaders(numbers.size, links)
  gaps = interviews.map(interview => Int(interview.mark) - interview.second_mark)
  fit = Fit(chain_leaders, links, gaps)
  panel_leaders = chains.leaders(numbers.size, well_compared(chain_leaders, fit))
  Scale { numbers, links, link_counts, chain_leaders, panel_leaders, fit }
}

fn number_of(edit numbers: Map<Name, Size>, name: Name) -> Size {
  next = numbers.size
  numbers.get_or_insert(name, next)
}

fn well_compared(chain_leaders: [Size], fit: Fit) -> List<Link> {
  claim every pair in result {
    pair.0 < pair.1 < chain_leaders.size and chain_leaders[pair.0] == chain_leaders[pair.1]
  }

  var pairs = List<Link>()
  for b in 0..chain_leaders.size {
    for a in 0..b {
      if chain_leaders[a] == chain_leaders[b] and fit.evidence(a, b) >= enough_evidence {
        pairs.push((a, b))
      }
    }
  }

  pairs
}

pub fn Scale.interview_count(self) -> Size { @links.size }

// This rises whenever a panel is formed or grows.
pub fn Scale.merge_count(self) -> Int { @panel_leaders.size - Set.of(@panel_leaders).size }

pub fn Scale.compare(self, first: Name, second: Name) -> Comparison {
  require first != second

  if (@numbers.get(first), @numbers.get(second)) is (some(a), some(b))
      and @chain_leaders[a] == @chain_leaders[b] {
    shared = @link_counts.get((min(a, b), max(a, b))) else 0
    return Comparison { shared, evidence: @fit.evidence(a, b) }
  }

  Comparison { shared: 0, evidence: 0.0 }
}

// Returns the examiners whom this one is measured against, including this one.
fn Scale.panel_of(self, examiner: Size) -> List<Size> {
  // **An examiner is only measured against those who are joined to them by a chain.**
  claim every member in result { is_chained(@links, examiner, member) }
  claim every at in 1..result.size { result[at - 1] < result[at] }

  var members = List<Size>()
  for at, leader in @panel_leaders {
    if leader == @panel_leaders[examiner] { members.push(at) }
  }

  members
}

// `strictness` is how many points lower than their panel's average an examiner marks.
data Measure { strictness: F64, panel: List<Size> }

// Returns none until the examiner is on a panel with someone else.
fn Scale.measure(self, examiner: Size) -> Measure? {
  claim if result is some(measure) {
    measure.panel.size >= 2
      and measure.panel[0] != measure.panel[1]
      and every member in measure.panel { is_chained(@links, examiner, member) }
  }

  panel = @panel_of(examiner)
  if panel.size < 2 { return none }

  var total = 0.0
  for member in panel { total += @fit.strictness[member] }
  Measure { strictness: @fit.strictness[examiner] - total / F64(panel.size), panel }
}

pub fn Scale.adjust(self, examiner: Name, raw: Mark) -> Adjusted? {
  // **A mark is never adjusted unless a chain joins its examiner to another.**
  claim if result is not none {
    @numbers.get(examiner) is some(number)
      and any other: Int { other != number and is_chained(@links, number, other) }
  }

  measure = try @measure(try @numbers.get(examiner))

  // Like a raw mark, an adjusted one stops at the ends of the range.
  mark = (F64(raw) + measure.strictness).round().to_int_clamped(0, max_mark)
  Adjusted { mark, among: measure.panel.size }
}

// Lists each examiner who has shared an interview, by name.
pub fn Scale.standings(self) -> List<Standing> {
  var shared = List.filled(@numbers.size, 0)
  for (a, b), count in @link_counts {
    shared[a] += count
    shared[b] += count
  }

  names = @numbers.keys()
  standings = List.filled_by(names.size, at => Standing {
    examiner: names[at],
    shared: shared[at],
    rating: @measure(at)
      .map(measure => Rating { strictness: measure.strictness, panel: names[@panel_leaders[at]] }),
  })

  standings.sorted_by(standing => standing.examiner[..])
}
