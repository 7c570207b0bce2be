// Each row has a generation's count of each choice.
fn tracked(rows: [[Size; 2]]) -> Trend {
  var observations = List<Observation>()
  for generation, row in reverse rows {
    for choice, count in row {
      observations.grow_by(count, Observation {
        seed_id: 1,
        generation,
        choice,
        recruiter_choice: none,
      })
    }
  }

  track(["tacos", "curry"], observations)
}

test "each generation shows its own shares, and those of the sample so far" {
  generations = tracked([[2, 0], [0, 0], [1, 2], [1, 4]]).generations
  expect generations.map(row => row.generation) == [0, 2, 3]
  expect generations[1] == Generation {
    generation: 2,
    counts: [1, 2],
    shares: [0.3333, 0.6667],
    cumulative_shares: [0.6, 0.4],
    gap: 0.2,
  }
}

test "a result settles once it stays within the tolerance" {
  expect tracked([[4, 0], [6, 10], [20, 20]]).settled_at == 1
  expect tracked([[11, 9], [9, 11]]).settled_at == 0  // The gap is exactly the tolerance.
  expect tracked([[12, 8], [8, 12]]).settled_at is none

  // The seeds happen to match, but the sample then drifts away and back.
  expect tracked([[1, 1], [8, 0], [0, 8], [10, 10]]).settled_at == 2
}

test "a result hasn't settled if too little came after" {
  expect tracked([]).settled_at is none
  expect tracked([[5, 5]]).settled_at is none
  expect tracked([[4, 0], [46, 50], [1, 0], [0, 1]]).settled_at is none
  expect tracked([[3, 3], [1, 1]]).settled_at == 0
  expect tracked([[4, 3], [1, 1]]).settled_at is none
}
