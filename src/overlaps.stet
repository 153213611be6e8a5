// Chooses the second marker whose mark would tell us most.
import ./scale { are_joined, Comparison, have_shared, Scale }
import ./switchboard { Notice, Switchboard }
import ./terms { Caller, Name, Refusal }

// Two examiners who've been compared by this much, in shared interviews, are left in peace, apart
// from a spot check of one interview in `spot_check_odds`.
const ample_evidence = 12.0 - 1e-6
pub const spot_check_odds = 10

// Puts the caller in line, and chooses the second marker of any interview that this begins.
pub fn join(
  edit board: Switchboard,
  scale: Scale,
  caller: Caller,
  is_spot_check: Bool,
) -> List<Notice> fails Refusal {
  // **An interview links its examiner to one they've never been compared with, if any is idle.**
  claim if succeeds and board.interview_of(caller.name) is some(interview) {
    if any name: Name {
      (old board).is_idle(name) and is_stranger(scale, interview.examiner, name)
    } {
      any name: Name {
        board.is_listening(name, interview) and is_stranger(scale, interview.examiner, name)
      }
    }
  }

  board.join(caller, (examiner, idle) => choose(scale, examiner, idle, is_spot_check))
}

spec fn is_stranger(scale: Scale, examiner: Name, other: Name) -> Bool {
  other != examiner and not have_shared(scale.interviews, examiner, other)
}

// Returns the position in `idle` of the second marker for this examiner's interview, if it's worth
// having one. Of equally good ones, it takes the first.
fn choose(scale: Scale, examiner: Name, idle: [Name], is_spot_check: Bool) -> Size? {
  claim if result is some(at) { at < idle.size }

  // **If any idle examiner has no chain to this one, one of those is chosen.**
  claim if any other in idle { not are_joined(scale.interviews, examiner, other) } {
    result is some(at) and not are_joined(scale.interviews, examiner, idle[at])
  }

  // **If any has never shared an interview with this one, one of those is chosen.**
  claim if any other in idle { not have_shared(scale.interviews, examiner, other) } {
    result is some(at) and not have_shared(scale.interviews, examiner, idle[at])
  }

  claim if is_spot_check { (result is none) == idle.is_empty() }

  comparisons = idle.map(other => scale.compare(examiner, other))
  best = try comparisons.find_min_by(redundancy)
  if is_spot_check or needs_more(comparisons[best]) { best } else { none }
}

// Examiners who have no chain come first, and then those who've never shared an interview. Next,
// the less evidence the better. It's never negative, so its bits are in the same order, and unlike
// a float they can't be a NaN, for which `find_min_by` would pass over the examiner.
fn redundancy(comparison: Comparison) -> (Bool, Bool, u64) {
  (comparison.has_chain, comparison.shared > 0, comparison.evidence.bits())
}

fn needs_more(comparison: Comparison) -> Bool {
  comparison.shared == 0 or comparison.evidence < ample_evidence
}
