// Estimates strictness by least squares. The model is that a mark is the student's ability, less
// the examiner's strictness, plus noise. Ability cancels out of the gap between two marks for one
// interview, so it doesn't matter who happens to get the strong students.
import ./chains { Link }

type Matrix = List<List<F64>>

pub type Fit {
  // Only the difference between two examiners who have the same leader means anything.
  pub readonly strictness: List<F64>,
  covariance: Matrix,

  // What it was fitted to.
  pub readonly links: ProofOnly<List<Link>>,
  pub readonly gaps: ProofOnly<List<Int>>,
}
  claim is_square(@covariance, @strictness.size)

spec fn is_square(matrix: [List<F64>], size: Int) -> Bool {
  matrix.size == size and every row in matrix { row.size == size }
}

// Each link is a shared interview, and its gap is its first examiner's mark less its second's.
// `leaders` comes from chains.leaders.
pub fn Fit.new(leaders: [Size], links: [Link], gaps: [Int]) -> Fit {
  require gaps.size == links.size
  claim result.strictness.size == leaders.size and result.links == links and result.gaps == gaps

  // The normal equations are `matrix * strictness == totals`.
  size = leaders.size
  var matrix = List.filled(size, List.filled(size, 0.0)), totals = List.filled(size, 0.0)
  for at, (a, b) in links {
    matrix[a][a] += 1.0
    matrix[b][b] += 1.0
    matrix[a][b] -= 1.0
    matrix[b][a] -= 1.0
    totals[a] -= F64(gaps[at])
    totals[b] += F64(gaps[at])
  }

  // Gaps can't show that a whole group is strict, so each leader's strictness is pinned at 0.
  for at, leader in leaders {
    if at == leader { matrix[at][at] += 1.0 }
  }

  invert(edit matrix)
  Fit {
    strictness: matrix.map(row => dot_product(row, totals)),
    covariance: matrix,
    links: proof_only(links),
    gaps: proof_only(gaps),
  }
}

// Returns how much is known about the difference between two examiners who have the same leader, as
// the number of interviews that they'd have to share to tell as much. Links add up as wires
// conduct: two side by side are worth 2, and a chain of two is worth a half.
pub fn Fit.evidence(self, a: Size, b: Size) -> F64 {
  require a != b, a < @strictness.size, b < @strictness.size
  claim never panics

  1.0 / (@covariance[a][a] + @covariance[b][b] - 2.0 * @covariance[a][b])
}

fn dot_product(left: [F64], right: [F64]) -> F64 {
  var total = 0.0
  for at, value in left { total += value * right[at] }
  total
}

// Gauss-Jordan elimination. The matrix is positive definite, so no rows need to be swapped.
fn invert(edit matrix: Matrix) {
  claim if is_square(old matrix, old matrix.size) { is_square(matrix, old matrix.size) }

  for pivot in 0..matrix.size {
    divisor = replace(edit matrix[pivot][pivot], 1.0)
    for edit value in matrix[pivot] { value /= divisor }

    pivot_row = copy matrix[pivot]
    for at, edit row in matrix {
      if at == pivot or row[pivot] == 0.0 { continue }
      factor = replace(edit row[pivot], 0.0)
      for column, edit value in row { value -= factor * pivot_row[column] }
    }
  }
}
