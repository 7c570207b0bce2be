// Each row has a tree's weight for each choice, and the seeds are numbered from 1.
fn estimated(rows: [[Size; 2]]) -> Estimate {
  var interviews = List<Interview>(), weights = List<Size>()
  for at, row in reverse rows {
    for choice, weight in row {
      if weight == 0 { continue }
      weights.push(weight)
      interviews.push(Interview {
        id: weights.size,
        seed_id: at + 1,
        recruiter_id: none,
        generation: 0,
        answers: [choice],
        network_size: none,
      })
    }
  }

  make(["tacos", "curry"], 0, interviews, Weighting { median: 1, weights })
}

test "a share of the weight is judged as it's shown, and a half rounds to the even digit" {
  at_limit = estimated([[49_995, 0], [50_005, 0]])
  expect at_limit.trees[1].share_of_weight == 0.5 and at_limit.dominant_seed_id is none
  expect estimated([[49_994, 0], [50_006, 0]]).dominant_seed_id == 2
}

test "a majority of the weight comes before a larger shift" {
  found = estimated([[20, 0], [30, 30], [0, 20]])
  expect found.trees.map(tree => tree.shift else 1) == [0.125, 0, 0.125]
  expect found.dominant_seed_id == 2
}

test "a shift has to be over 0.05, and a tie goes to the earlier seed" {
  expect estimated([[5_500, 4_500], [4_500, 5_500]]).dominant_seed_id is none
  expect estimated([[5_501, 4_499], [4_499, 5_501]]).dominant_seed_id == 1
}

test "a margin is rounded up once, after it's doubled, and stops at 1" {
  expect margin(0) == 0 and margin(25) == 0.001
  expect margin(26) == 0.0011  // Twice 5.099 is 10.2. Rounding the root first would give 12.
  expect margin(24_995_000) == 0.9999 and margin(24_995_001) == 1 and margin(25_000_001) == 1
}

test "trees that agree give a margin of 0, however few their answers" {
  expect estimated([[1, 1], [1, 1]]).margins == some([0, 0])
  expect estimated([[1, 1], [0, 0]]).margins is none
}
