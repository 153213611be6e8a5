// What the shared interviews show about the examiners.
//
// Two examiners are *well compared* if the chains between them give enough evidence. A *panel* is
// examiners who are joined by steps that are each well compared, and a mark is adjusted to what its
// examiner's panel would give on average. Panels merge as evidence grows, and may split if it
// falls.
part proofs/scale

import ./chains { is_chained, is_cut_off, Link }
import ./fit { Fit }
import ./terms { Mark, max_mark, Name }

// In shared interviews. The margin keeps rounding errors from making exactly four too few.
const enough_evidence = 4.0 - 1e-6

// In points. This keeps rounding errors from sending an exact half down.
const half_margin = 5e-7

pub data SharedInterview { examiner: Name, mark: Mark, second_marker: Name, second_mark: Mark }
  where examiner != second_marker

// `among` is the number of examiners on the panel.
pub data Adjusted { mark: Mark, among: Size }

// How many interviews two examiners have shared, whether any chain joins them, and how much all of
// their chains are worth.
pub data Comparison { shared: Int, has_chain: Bool, evidence: F64 }

// A panel goes by the name of one of its members.
pub data Rating { strictness: F64, panel: Name }
pub data Standing { examiner: Name, shared: Int, rating: Rating? }

// Examiners who have shared an interview are numbered, and the lists are indexed by that number.
pub type Scale {
  pub readonly interviews: ProofOnly<List<SharedInterview>>,  // what it was made from
  numbers: Map<Name, Size>,
  links: List<Link>,            // one for each shared interview
  link_counts: Map<Link, Int>,  // with the lower number first
  chain_leaders: List<Size>,
  panel_leaders: List<Size>,
  fit: Fit,
  steps: ProofOnly<List<Link>>,  // the pairs who are well compared
}
  claim is_numbering(@numbers)
  claim @chain_leaders.size == @numbers.size and @panel_leaders.size == @numbers.size
  claim @fit.strictness.size == @numbers.size

  // **Each link is a shared interview, between its two examiners.**
  claim are_links_of(@interviews, @numbers, @links)

  claim are_counts_of(@links, @link_counts)

  // Two examiners have the same chain leader just when a chain joins them.
  claim every at, leader in @chain_leaders { is_chained(@links, at, leader) }
  claim every link in @links { @chain_leaders.get(link.0) == @chain_leaders.get(link.1) }

  // **Strictness is fitted to those links, and to the gap between each one's marks.**
  claim @fit.links == @links
  claim @fit.gaps == @interviews.map(interview => Int(interview.mark) - interview.second_mark)

  // **Everyone on a panel is joined by a chain of shared interviews.**
  claim every at, leader in @panel_leaders { is_chained(@links, at, leader) }

  // **A panel is just those who are joined by steps that each have enough evidence.**
  claim are_well_compared(@steps, @chain_leaders, @fit)
  claim every at, leader in @panel_leaders { is_chained(@steps, at, leader) }
  claim every step in @steps { @panel_leaders[step.0] == @panel_leaders[step.1] }

// ## Terms for the claims

// The number is written out here, so that a slip in `enough_evidence` can't change the rule too.
spec fn is_well_compared(chain_leaders: [Size], fit: Fit, a: Int, b: Int) -> Bool {
  0 <= a < b < min(chain_leaders.size, fit.strictness.size)
    and chain_leaders[a] == chain_leaders[b]
    and fit.evidence(a, b) >= 4.0 - 1e-6
}

// These are all of the pairs who are well compared, and no others.
spec fn are_well_compared(pairs: [Link], chain_leaders: [Size], fit: Fit) -> Bool {
  every pair: Link {
    pairs.has(pair) == is_well_compared(chain_leaders, fit, pair.0, pair.1)
  }
}

// Examiners are numbered in the map's order.
spec fn is_numbering(numbers: Map<Name, Size>) -> Bool {
  every at, entry in numbers.entry_list() { entry.value == at }
}

spec fn are_links_of(
  interviews: [SharedInterview],
  numbers: Map<Name, Size>,
  links: [Link],
) -> Bool {
  links.size == interviews.size and every at, interview in interviews {
    numbers.get(interview.examiner) == links[at].0
      and numbers.get(interview.second_marker) == links[at].1
  }
}

spec fn are_counts_of(links: [Link], counts: Map<Link, Int>) -> Bool {
  every pair: Link {
    (counts.get(pair) else 0) == links.count(((a, b)) => (min(a, b), max(a, b)) == pair)
  }
}

pub spec fn have_shared(interviews: [SharedInterview], a: Name, b: Name) -> Bool {
  any interview in interviews {
    pair = (interview.examiner, interview.second_marker)
    pair == (a, b) or pair == (b, a)
  }
}

// No interview was shared between someone who is in `side` and someone who isn't.
pub spec fn keeps_to_itself(side: [Name], interviews: [SharedInterview]) -> Bool {
  every interview in interviews {
    side.has(interview.examiner) == side.has(interview.second_marker)
  }
}

// A chain of these interviews joins two examiners just when no such side parts them.
pub spec fn are_joined(interviews: [SharedInterview], a: Name, b: Name) -> Bool {
  every side: List<Name> {
    if keeps_to_itself(side, interviews) { side.has(a) == side.has(b) }
  }
}

// Whether two examiners are measured against each other.
pub spec fn Scale.share_a_panel(self, a: Name, b: Name) -> Bool {
  (@numbers.get(a), @numbers.get(b)) is (some(first), some(second))
    and @panel_leaders[first] == @panel_leaders[second]
}

// Whether there's enough evidence to compare this examiner with any other.
pub spec fn Scale.has_enough_evidence(self, examiner: Name) -> Bool {
  @numbers.get(examiner) is some(number)
    and any step in @steps { step.0 == number or step.1 == number }
}

spec fn Scale.panel(self, examiner: Size) -> [Int] {
  range_list(0, @panel_leaders.size)
    .filter(at => @panel_leaders.get(at) == @panel_leaders.get(examiner))
}

// How many points lower this examiner marks than their panel does on average.
spec fn Scale.strictness_on_panel(self, examiner: Size) -> F64 {
  panel = @panel(examiner)
  (@fit.strictness.get(examiner) else 0.0) - total_of(@fit.strictness, panel) / F64(panel.size)
}

spec fn total_of(values: [F64], positions: [Int]) -> F64 {
  last = positions.last() else return 0.0
  total_of(values, positions[..positions.size - 1]) + (values.get(last) else 0.0)
}

// Whether this is the adjusted mark that's owed for a raw one, if any is.
pub spec fn Scale.is_adjustment(self, examiner: Name, raw: Mark, adjusted: Adjusted?) -> Bool {
  if not @has_enough_evidence(examiner) { return adjusted is none }
  adjusted is some(Adjusted { mark, among })
    and @numbers.get(examiner) is some(number)
    and among == @panel(number).size
    and is_rounding(F64(raw) + @strictness_on_panel(number), mark)
}

// The nearest mark. **A half goes up,** even if the fit has left it a ten-millionth short, and
// nothing does that's over a millionth short. No mark is nearest to NaN, so that gets 0.
spec fn is_rounding(value: F64, mark: Mark) -> Bool {
  (mark == 0 or value >= F64(mark) - 0.5 - 1e-6)
    and (mark == 100 or not (value >= F64(mark) + 0.5 - 1e-7))
}

// ## Making and using a scale

pub fn Scale.new(interviews: [SharedInterview]) -> Scale {
  claim result.interviews == interviews

  var numbers = Map<Name, Size>(), links = List<Link>(), link_counts = Map<Link, Int>()
  for done, interview in interviews {
    invariant is_numbering(numbers) and are_links_of(interviews[..done], numbers, links)
    invariant are_counts_of(links, link_counts)

    first = number_of(edit numbers, interview.examiner)
    second = number_of(edit numbers, interview.second_marker)
    links.push((first, second))
    link_counts.increment((min(first, second), max(first, second)))
  }

  chain_leaders = chains.leaders(numbers.size, links)
  gaps = interviews.map(interview => Int(interview.mark) - interview.second_mark)
  fit = Fit(chain_leaders, links, gaps)
  steps = well_compared(chain_leaders, fit)
  panel_leaders = chains.leaders(numbers.size, steps)
  Scale {
    interviews: proof_only(interviews),
    numbers,
    links,
    link_counts,
    chain_leaders,
    panel_leaders,
    fit,
    steps: proof_only(steps),
  }
}

fn number_of(edit numbers: Map<Name, Size>, name: Name) -> Size {
  claim numbers.get(name) == result
  claim every other, number in old numbers { numbers.get(other) == number }
  claim if is_numbering(old numbers) { is_numbering(numbers) }

  next = numbers.size
  numbers.get_or_insert(name, next)
}

fn well_compared(chain_leaders: [Size], fit: Fit) -> List<Link> {
  require fit.strictness.size == chain_leaders.size
  claim are_well_compared(result, chain_leaders, fit)
  claim every pair in result {
    pair.0 < pair.1 < chain_leaders.size and chain_leaders[pair.0] == chain_leaders[pair.1]
  }

  var pairs = List<Link>()
  for b in 0..chain_leaders.size {
    for a in 0..b {
      invariant every pair: Link {
        is_done = pair.1 < b or (pair.1 == b and pair.0 < a)
        pairs.has(pair) == (is_done and is_well_compared(chain_leaders, fit, pair.0, pair.1))
      }

      if chain_leaders[a] == chain_leaders[b] and fit.evidence(a, b) >= enough_evidence {
        pairs.push((a, b))
      }
    }
  }

  pairs
}

pub fn Scale.interview_count(self) -> Size { @links.size }

// Returns the examiners whose marks are adjusted.
pub fn Scale.adjusted_examiners(self) -> Set<Name> {
  var sizes = Map<Size, Int>()
  for leader in @panel_leaders { sizes.increment(leader) }
  Set.of(@numbers.filter_map((name, number) => {
    if sizes.get(@panel_leaders[number]) == 1 { none } else { copy name }
  }))
}

pub fn Scale.compare(self, first: Name, second: Name) -> Comparison {
  require first != second
  claim result.shared >= 0 and (result.shared > 0) == have_shared(@interviews, first, second)
  claim result.has_chain == are_joined(@interviews, first, second)
  claim result.has_chain or result.shared == 0

  proof same_leader_is_joined(self, first, second)
  if (@numbers.get(first), @numbers.get(second)) is (some(a), some(b))
      and @chain_leaders[a] == @chain_leaders[b] {
    shared = @link_counts.get((min(a, b), max(a, b))) else 0
    return Comparison { shared, has_chain: true, evidence: @fit.evidence(a, b) }
  }

  Comparison { shared: 0, has_chain: false, evidence: 0.0 }
}

// Returns the examiners whom this one is measured against, including this one.
fn Scale.panel_of(self, examiner: Size) -> List<Size> {
  // **An examiner is only measured against those who are joined to them by a chain.**
  claim every member in result {
    member < @numbers.size and is_chained(@links, examiner, member)
  }

  claim every at in 1..result.size { result[at - 1] < result[at] }
  claim result.map(member => Int(member)) == @panel(examiner)
  claim every at, leader in @panel_leaders {
    result.has(at) == (leader == @panel_leaders[examiner])
  }

  var members = List<Size>()
  for at, leader in @panel_leaders {
    if leader == @panel_leaders[examiner] { members.push(at) }
  }

  members
}

// `strictness` is how many points lower than their panel's average an examiner marks.
data Measure { strictness: F64, panel: List<Size> }

// Returns none until the examiner is on a panel with someone else.
fn Scale.measure(self, examiner: Size) -> Measure? {
  require examiner < @numbers.size
  claim (result is not none) == any step in @steps { step.0 == examiner or step.1 == examiner }
  claim if result is some(measure) {
    measure.panel.size == @panel(examiner).size
      and identical(measure.strictness, @strictness_on_panel(examiner))
  }

  claim if result is some(measure) {
    measure.panel.size >= 2
      and measure.panel[0] != measure.panel[1]
      and every member in measure.panel {
        member < @numbers.size and is_chained(@links, examiner, member)
      }
  }

  panel = @panel_of(examiner)
  proof steps_make_panels(self, examiner, panel)
  if panel.size < 2 { return none }

  var total = 0.0
  for done, member in panel {
    invariant identical(total, total_of(@fit.strictness, @panel(examiner)[..done]))

    total += @fit.strictness[member]
  }

  Measure { strictness: @fit.strictness[examiner] - total / F64(panel.size), panel }
}

pub fn Scale.adjust(self, examiner: Name, raw: Mark) -> Adjusted? {
  // **A mark is adjusted just when there's enough evidence, and by its own examiner's strictness.**
  claim @is_adjustment(examiner, raw, result)

  // **A mark is never adjusted unless a chain of shared interviews joins its examiner to another.**
  claim if result is not none {
    any other: Name {
      other != examiner and are_joined(@interviews, examiner, other)
    }
  }

  number = try @numbers.get(examiner)
  measure = try @measure(number)

  // The panel has someone else on it.
  spec other = if measure.panel[0] == number { measure.panel[1] } else { measure.panel[0] }
  proof chained_is_joined(self, examiner, @numbers.entry_list()[other].key, number, other)

  Adjusted { mark: nearest_mark(F64(raw) + measure.strictness), among: measure.panel.size }
}

// Like a raw mark, an adjusted one stops at the ends of the range.
fn nearest_mark(value: F64) -> Mark {
  claim is_rounding(value, result)

  (value + 0.5 + half_margin).floor().to_int_clamped(0, max_mark)
}

// Lists each examiner who has shared an interview, by name.
pub fn Scale.standings(self) -> List<Standing> {
  var shared = List.filled(@numbers.size, 0)
  for (a, b), count in @link_counts {
    shared[a] += count
    shared[b] += count
  }

  names = @numbers.keys()
  standings = List.filled_by(names.size, at => Standing {
    examiner: names[at],
    shared: shared[at],
    rating: @measure(at)
      .map(measure => Rating { strictness: measure.strictness, panel: names[@panel_leaders[at]] }),
  })

  standings.sorted_by(standing => standing.examiner[..])
}
