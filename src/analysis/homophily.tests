// Each row is for recruiters of one choice, and says how many of their recruits made each.
fn measured(recruited: [[Size; 2]]) -> Homophily {
  var observations = List<Observation>()
  for from, row in recruited {
    for choice, count in row {
      pair = Observation { seed_id: 1, generation: 1, choice, recruiter_choice: from }
      observations.grow_by(count, pair)
    }
  }

  measure(["tacos", "curry"], observations)
}

test "the index is 1 for closed groups, 0 at chance and -1 for opposites" {
  expect measured([[9, 0], [0, 1]]).overall.index == some(1)
  expect measured([[81, 9], [9, 1]]).overall.index == some(0)
  expect measured([[0, 3], [7, 0]]).overall.index == some(-1)
}

test "a case worked by hand" {
  found = measured([[6, 2], [1, 1]])
  expect found.overall == Likeness { pairs: 10, alike: 0.7, by_chance: 0.62, index: 0.2105 }
  expect found.groups[0].likeness
    == Likeness { pairs: 8, alike: 0.75, by_chance: 0.7, index: 0.1667 }
  expect found.groups[1].likeness
    == Likeness { pairs: 2, alike: 0.5, by_chance: 0.3, index: 0.2857 }
  expect measured([[1, 3], [3, 1]]).overall.index == some(-0.5)
}

test "there's no index without pairs, or if everyone is alike" {
  expect measured([]).overall == Likeness { pairs: 0, alike: none, by_chance: none, index: none }
  expect measured([[5, 0]]).overall == Likeness { pairs: 5, alike: 1, by_chance: 1, index: none }
}

test "an index is always from -1 to 1" (a: u8, b: u8, c: u8, d: u8) {
  found = measured([[a, b], [c, d]])
  for each_likeness in [found.overall, found.groups[0].likeness, found.groups[1].likeness] {
    if each_likeness.index is some(index) { expect -1 <= index <= 1 }
  }
}
