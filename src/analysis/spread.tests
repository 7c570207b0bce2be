const food: List<Question> = [
  Question { key: "food", prompt: "Food?", choices: ["tacos", "curry"] },
]

// Each text is a chain from its seed, with a "t" for tacos and a "c" for curry.
fn concerns(chains: [Str], max_tree_percent: Percent = 50) -> List<Concern> {
  var interviews = List<Interview>()
  for chain in chains {
    seed_id = interviews.size + 1
    for generation, letter in chain.bytes {
      interviews.push(Interview {
        id: seed_id + generation,
        seed_id,
        recruiter_id: if generation == 0 { none } else { seed_id + generation - 1 },
        generation,
        answers: ["tc".find(letter)],
      })
    }
  }

  found = judge(food, interviews, max_tree_percent)
  expect found.has_spread == found.concerns.is_empty()
  found.concerns
}

test "long, mixed chains of equal size have spread" {
  expect concerns(["ttcctc", "ccttct"]).is_empty()
}

test "each concern can hold a survey back by itself" {
  expect concerns(["ttcc", "cctt"]) == [:near_seeds]
  expect concerns(["ttcctc", "ccttct"], max_tree_percent: 49) == [:oversized_tree]
  expect concerns(["tttccc", "tttccc"]) == [:unsettled]
  expect concerns(["ttcttt", "cctccc"]) == [:dominated]
  expect concerns(["ttttttcccccc", "cccccctttttt"]) == [:closed_groups]
}

test "an empty survey hasn't spread" { expect concerns([]) == [:near_seeds, :unsettled] }
