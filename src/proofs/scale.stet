// Lemmas that carry facts about numbered examiners over to their names.
part of scale

// This guards against a definition under which everyone is joined.
pub proof fn stranger_is_not_joined(interviews: [SharedInterview], a: Name, b: Name) {
  require a != b
  require every interview in interviews { interview.examiner != a and interview.second_marker != a }
  claim not are_joined(interviews, a, b)

  spec alone: List<Name> = [a]
  prove keeps_to_itself(alone, interviews) and alone.has(a) and not alone.has(b)
}

proof fn chained_is_joined(scale: Scale, a: Name, b: Name, first: Size, second: Size) {
  require scale.numbers.get(a) == first, scale.numbers.get(b) == second
  require is_chained(scale.links, first, second)
  claim are_joined(scale.interviews, a, b)

  prove every side: List<Name> {
    if keeps_to_itself(side, scale.interviews) { side.has(a) == side.has(b) }
  } by {
    spec entries = scale.numbers.entry_list()
    spec numbered: List<Int> = range_list(0, entries.size).filter(at => side.has(entries[at].key))
    prove every name, number in scale.numbers { numbered.has(number) == side.has(name) }
    prove is_cut_off(numbered, scale.links)
  }
}

// **Everyone on a panel is joined by a chain of the interviews that the scale was made from.**
pub proof fn panel_is_joined(scale: Scale, a: Name, b: Name) {
  require scale.share_a_panel(a, b)
  claim are_joined(scale.interviews, a, b)

  if (scale.numbers.get(a), scale.numbers.get(b)) is (some(first), some(second)) {
    chained_is_joined(scale, a, b, first, second)
  }
}

proof fn same_leader_is_joined(scale: Scale, a: Name, b: Name) {
  require a != b
  claim are_joined(scale.interviews, a, b)
    == ((scale.numbers.get(a), scale.numbers.get(b)) is (some(first), some(second))
      and scale.chain_leaders[first] == scale.chain_leaders[second])

  if (scale.numbers.get(a), scale.numbers.get(b)) is (some(first), some(second)) {
    if scale.chain_leaders[first] == scale.chain_leaders[second] {
      chained_is_joined(scale, a, b, first, second)
    } else {
      spec side: List<Name> = scale.numbers.keys().filter(name => {
        scale.numbers.get(name) is some(number)
          and scale.chain_leaders.get(number) == scale.chain_leaders[first]
      })

      prove every name, number in scale.numbers {
        side.has(name) == (scale.chain_leaders[number] == scale.chain_leaders[first])
      }

      prove keeps_to_itself(side, scale.interviews) and side.has(a) and not side.has(b)
    }
  } else if scale.numbers.has(a) {
    stranger_is_not_joined(scale.interviews, b, a)
  } else {
    stranger_is_not_joined(scale.interviews, a, b)
  }
}

// An examiner has company on their panel just when some step leads to them.
proof fn steps_make_panels(scale: Scale, examiner: Size, panel: [Size]) {
  require examiner < scale.numbers.size
  require every member in panel { member < scale.numbers.size }
  require every at, leader in scale.panel_leaders {
    panel.has(at) == (leader == scale.panel_leaders[examiner])
  }

  claim if any step in scale.steps { step.0 == examiner or step.1 == examiner } {
    panel.size >= 2
  } else {
    every member in panel { member == examiner }
  }

  if every step in scale.steps { step.0 != examiner and step.1 != examiner } {
    prove every member in panel { member == examiner } by {
      if member != examiner { chains.unlinked_is_unchained(scale.steps, examiner, member) }
    }
  }
}
