fn fit_of(size: Size, links: [Link], gaps: [Int]) -> Fit {
  Fit(chains.leaders(size, links), links, gaps)
}

fn is_near(a: F64, b: F64) -> Bool { (a - b).abs() < 1e-6 }

test "the examiner who gives lower marks is the stricter, by the average gap" {
  fit = fit_of(2, [(0, 1), (0, 1), (1, 0)], [10, 4, -1])
  expect is_near(fit.strictness[1] - fit.strictness[0], 5.0)
  expect is_near(fit.evidence(0, 1), 3.0)
}

test "gaps add up along a chain, and evidence thins out" {
  fit = fit_of(4, [(0, 1), (1, 2), (2, 3)], [5, 5, -2])
  expect is_near(fit.strictness[3] - fit.strictness[0], 8.0)
  expect is_near(fit.evidence(0, 3), 1.0 / 3.0)
}

test "a ring of gaps that contradict each other shows nobody to be stricter" {
  fit = fit_of(3, [(0, 1), (1, 2), (2, 0)], [6, 6, 6])
  expect fit.strictness.all(value => is_near(value, fit.strictness[0]))
  expect is_near(fit.evidence(0, 2), 1.5)
}

type Examiner = Int where 0 <= it < 7
data Sample { a: Examiner, b: Examiner, gap: i8 }

// That's the condition for the sum of squared errors to be least.
test "each examiner's errors cancel out" (samples: List<Sample>) {
  shared = samples.filter(sample => sample.a != sample.b)
  links = shared.map(sample => (Size(sample.a), Size(sample.b)))
  fit = fit_of(7, links, shared.map(sample => Int(sample.gap)))

  var errors = List.filled(7, 0.0)
  for sample in shared {
    error = F64(sample.gap) - (fit.strictness[sample.b] - fit.strictness[sample.a])
    errors[sample.a] += error
    errors[sample.b] -= error
  }

  expect errors.all(error => is_near(error, 0.0))
}

// A plain model of evidence, which takes out everyone but `a` and `b`, one at a time. Each two of
// an examiner's neighbors are then linked directly, by as much as the chain through them was worth.
fn plain_evidence(size: Size, links: [Link], a: Size, b: Size) -> F64 {
  var worth = List.filled(size, List.filled(size, 0.0))
  for (first, second) in links {
    worth[first][second] += 1.0
    worth[second][first] += 1.0
  }

  for gone in 0..size {
    if gone == a or gone == b { continue }
    row = replace(edit worth[gone], List.filled(size, 0.0))
    total = row.sum()
    for i in 0..size {
      worth[i][gone] = 0.0
      for j in 0..size {
        if i != j and total > 0.0 { worth[i][j] += row[i] * row[j] / total }
      }
    }
  }

  worth[a][b]
}

test "evidence agrees with a plain model, whatever the marks were" (samples: List<Sample>) {
  shared = samples.filter(sample => sample.a != sample.b)
  links = shared.map(sample => (Size(sample.a), Size(sample.b)))
  leaders = chains.leaders(7, links)
  fit = Fit(leaders, links, shared.map(sample => Int(sample.gap)))
  no_gaps = Fit(leaders, links, List.filled(links.size, 0))
  for a in 0..7 {
    for b in 0..7 {
      if a == b or leaders[a] != leaders[b] { continue }
      expect is_near(fit.evidence(a, b), plain_evidence(7, links, a, b))
      expect fit.evidence(a, b) == no_gaps.evidence(a, b)
    }
  }
}
