import random
import ./scale { SharedInterview }
import ./terms { Mark }

// Each entry is two examiners, and how many interviews they've shared.
fn scale_of(pairs: [(Str, Str, Size)]) -> Scale {
  Scale(pairs.flat_map(((examiner, second_marker, count)) => {
    List.filled(count, SharedInterview { examiner, mark: 50, second_marker, second_mark: 50 })
  }))
}

fn chosen_for_eve(scale: Scale, idle: List<Name>, is_spot_check: Bool = false) -> Name? {
  idle[try choose(scale, "eve", idle, is_spot_check)]
}

test "no chain comes first, then never compared, and then least evidence" {
  scale = scale_of([
    ("eve", "often", 9),
    ("eve", "once", 1),
    ("often", "near", 9),
    ("near", "far", 1),
    ("apart", "other", 9),
  ])

  expect chosen_for_eve(scale, ["often", "once", "near", "far", "apart"]) == "apart"
  expect chosen_for_eve(scale, ["often", "once", "near", "far", "new"]) == "new"
  expect chosen_for_eve(scale, ["often", "once", "near", "far"]) == "far"
  expect chosen_for_eve(scale, ["often", "once", "near"]) == "near"
  expect chosen_for_eve(scale, ["often", "once"]) == "once"
  expect chosen_for_eve(scale, [], is_spot_check: true) is none
}

test "examiners who've been compared enough only get spot checks" {
  expect chosen_for_eve(scale_of([("eve", "eli", 11)]), ["eli"]) == "eli"

  scale = scale_of([("eve", "eli", 12)])
  expect chosen_for_eve(scale, ["eli"]) is none
  expect chosen_for_eve(scale, ["eli"], is_spot_check: true) == "eli"
}

// ## A made-up center
// Its twelve examiners range from 11 points lenient to 11 strict. Each mark is also off by up to 5
// points at random, and the strictest examiners happen to get the best students.

fn true_strictness(examiner: Int) -> Int { 2 * examiner - 11 }

fn noisy_mark(edit rng: random.Rng, ability: Int, examiner: Int) -> Mark {
  Mark(ability - true_strictness(examiner) + rng.below(11) - 5)
}

// Runs that many interviews, with about a third of the other examiners idle at each.
fn run_center(edit rng: random.Rng, interview_count: Int) -> Scale {
  var shared = List<SharedInterview>()
  for _ in 0..interview_count {
    first = rng.below(12)
    var idle = List<Int>()
    for other in 0..12 {
      if other != first and rng.below(3) == 0 { idle.push(other) }
    }

    names = idle.map(other => "e{other}")
    at = choose(Scale(shared), "e{first}", names, rng.below(spot_check_odds) == 0) else continue
    ability = 30 + 2 * first + rng.below(20)
    shared.push(SharedInterview {
      examiner: "e{first}",
      mark: noisy_mark(edit rng, ability, first),
      second_marker: names[at],
      second_mark: noisy_mark(edit rng, ability, idle[at]),
    })
  }

  Scale(shared)
}

test "after 100 interviews, twelve examiners who were 22 points apart are within 3 of one scale" {
  var rng = random.new(u64(each(1..=10)))
  scale = run_center(edit rng, 100)
  for examiner in 0..12 {
    expect scale.adjust("e{examiner}", Mark(50 - true_strictness(examiner))) is some(adjusted)
      and adjusted.among == 12
      and (adjusted.mark - 50).abs() <= 3
  }
}
