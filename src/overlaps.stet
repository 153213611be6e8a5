// Chooses the second marker whose mark would tell us most.
import ./scale { Comparison, Scale }
import ./terms { Name }

// Two examiners who've been compared by this much, in shared interviews, are left in peace, apart
// from a spot check of one interview in `spot_check_odds`.
const ample_evidence = 12.0 - 1e-6
pub const spot_check_odds = 10

// Returns the position in `idle` of the second marker for this examiner's interview, if it's worth
// having one. Of equally good ones, it takes the first.
pub fn choose(scale: Scale, examiner: Name, idle: [Name], is_spot_check: Bool) -> Size? {
  claim if result is some(at) { at < idle.size }

  comparisons = idle.map(other => scale.compare(examiner, other))
  best = try comparisons.find_min_by(redundancy)
  if is_spot_check or needs_more(comparisons[best]) { best } else { none }
}

// Examiners who've never shared an interview come first. Next, the less evidence the better, and
// there's none at all between two who have no chain.
fn redundancy(comparison: Comparison) -> (Bool, F64) {
  (comparison.shared > 0, comparison.evidence)
}

fn needs_more(comparison: Comparison) -> Bool {
  comparison.shared == 0 or comparison.evidence < ample_evidence
}
