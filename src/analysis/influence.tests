// Each row has a tree's count of each choice, and the seeds are numbered from 1.
fn compared(rows: [[Size; 2]]) -> Influence {
  var observations = List<Observation>()
  for at, row in reverse rows {
    for choice, count in row {
      answer = Observation { seed_id: at + 1, generation: 0, choice, recruiter_choice: none }
      observations.grow_by(count, answer)
    }
  }

  compare_trees(["tacos", "curry"], observations)
}

test "a tree dominates by being different, though it isn't the largest" {
  found = compared([[10, 30], [10, 30], [20, 0]])
  expect found.dominant_seed_id == 3
  expect found.trees[2] == Contribution {
    seed_id: 3,
    counts: [20, 0],
    share_of_answers: 0.2,
    shares_without: [0.25, 0.75],
    shift: 0.15,
  }
}

test "a tree dominates by giving most of the answers, even if the others agree" {
  expect compared([[1, 1], [30, 30], [2, 2]]).dominant_seed_id == 2
  expect compared([[0, 0], [3, 1]]).dominant_seed_id == 2
  expect compared([[3, 1]]).trees[0].shift is none
}

test "nobody dominates trees that agree to within the tolerance" {
  expect compared([]).dominant_seed_id is none
  expect compared([[11, 9], [9, 11]]).dominant_seed_id is none
  expect compared([[12, 8], [8, 12]]).dominant_seed_id == 1  // A tie goes to the earlier seed.
}

test "the result without a tree is what a study without it would show" (rows: List<[u8; 2]>) {
  counts = rows.map(row => [Size(row[0]), Size(row[1])])
  for tree in compared(counts).trees {
    var others = copy counts
    _ = others.remove(tree.seed_id - 1)
    expect tree.shares_without == compared(others).shares
  }
}
