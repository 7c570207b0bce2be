fn standing(planned_size: PlannedSize, sample_size: Size, percent: Percent = 25) -> Standing {
  Standing {
    limits: Limits {
      planned_size,
      max_tree_percent: percent,
      codes_per_respondent: 3,
      code_budget: 50,
    },
    sample_size,
    codes_spent: 0,
  }
}

fn tree(size: Size, open_codes: Size = 0) -> Tree {
  Tree { seed_id: 1, size, excluded: 0, depth: 0, open_codes }
}

const fresh = Holder { id: 1, seed_id: 1, is_excluded: false, codes_spent: 0 }

test "the first seed can have codes, though they're the whole sample" {
  expect standing(100, 1).refusal(tree(1), fresh, 3) is none
}

test "a tree can reach its share exactly, counting its open codes" {
  expect standing(100, 40).refusal(tree(24), fresh, 1) is none
  expect standing(100, 40).refusal(tree(24), fresh, 2) == :tree_full
  expect standing(100, 40).refusal(tree(25), fresh, 1) == :tree_full
  expect standing(100, 40).refusal(tree(20, open_codes: 5), fresh, 1) == :tree_full
}

test "a share rounds down, and grows with the sample once that passes the plan" {
  expect standing(10, 0).permitted_tree_size() == 2
  expect standing(10, 11).permitted_tree_size() == 2
  expect standing(10, 12).permitted_tree_size() == 3
  expect standing(1, 0, percent: 1).permitted_tree_size() == 0
}

test "each other limit gives its own reason" {
  study = standing(100, 1)
  expect study.refusal(tree(1), Holder { ..fresh, is_excluded: true }, 1) == :excluded
  expect study.refusal(tree(1), Holder { ..fresh, codes_spent: 2 }, 2) == :allowance_spent
  expect Standing { ..study, codes_spent: 49 }.refusal(tree(1), fresh, 2) == :budget_spent
}
