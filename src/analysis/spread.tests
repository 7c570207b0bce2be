// Each question has a text for each chain, which runs from its seed. As in the server's tests, "T"
// is tacos, "C" is curry and "X" is a skipped question.
fn judged(chains_by_question: [List<Str>], max_tree_percent: Percent = 50) -> Spread {
  var interviews = List<Interview>()
  for tree, chain in chains_by_question[0] {
    seed_id = interviews.size + 1
    for generation in 0..chain.size {
      interviews.push(Interview {
        id: seed_id + generation,
        seed_id,
        recruiter_id: if generation == 0 { none } else { seed_id + generation - 1 },
        generation,
        answers: chains_by_question.map(chains => "TC".find(chains[tree][generation])),
        network_size: none,
      })
    }
  }

  questions = List.filled_by(chains_by_question.size, at => {
    Question { key: "q{at}", prompt: "Food?", choices: ["tacos", "curry"] }
  })

  found = judge(questions, interviews, max_tree_percent)
  expect found.has_spread == found.concerns.is_empty()
  found
}

fn copies(count: Size, chains: List<Str>) -> List<Str> {
  List.filled_by(count * chains.size, at => chains[at % chains.size])
}

fn concerns(chains: List<Str>, max_tree_percent: Percent = 50) -> List<Concern> {
  judged([chains], max_tree_percent).concerns
}

test "long, mixed chains of equal size have spread" {
  expect concerns(copies(2, ["TTCCTC", "CCTTCT"])).is_empty()
}

test "each concern can hold a survey back by itself" {
  expect concerns(copies(4, ["TTCC", "CCTT"])) == [:near_seeds]
  expect concerns(copies(2, ["TTCCTC", "CCTTCT"]), max_tree_percent: 24) == [:oversized_tree]
  expect concerns(copies(4, ["TTTCCC"])) == [:unsettled]
  expect concerns(copies(2, ["TTCTTT", "CCTCCC"])) == [:dominated]
  expect concerns(["TTTTTTCCCCCC", "CCCCCCTTTTTT"]) == [:closed_groups]
  expect concerns(["TTCCTC", "CCTTCT"]) == [:few_pairs]
}

test "an empty survey hasn't spread" {
  expect concerns([]) == [:near_seeds, :unsettled, :few_pairs]
}

test "one question holds a survey back, wherever it comes among good ones" {
  mixed: List<Str> = ["TTCCTTCCTTCC", "CCTTCCTTCCTT"]
  troubles: List<(Concern, List<Str>)> = [
    (:unsettled, ["TTTTTCTTCCCC", "TTTTTCTTCCCC"]),
    (:dominated, ["TTCTTTCTTTCT", "CCTCCCTCCCTC"]),
    (:closed_groups, ["TTTTTTCCCCCC", "CCCCCCTTTTTT"]),
    (:few_pairs, ["TTCCTTXCTTCC", "CCTTCCXTCCTT"]),
  ]

  var questions = List.filled(3, mixed)
  expect judged(questions).has_spread

  (concern, chains) = troubles[each(0..troubles.size)]
  questions[each(0..3)] = chains
  expect judged(questions).concerns == [concern]
}

test "a question that everyone skipped hasn't settled, but raises no concern" {
  found = judged([copies(2, ["TTCCTC", "CCTTCT"]), copies(4, ["XXXXXX"])])
  expect found.concerns.is_empty()
  expect found.questions[1] == Finding {
    key: "q1",
    answered: 0,
    pairs: 0,
    settled_at: none,
    dominant_seed_id: none,
    weighted_dominant_seed_id: none,
    homophily: none,
    closed_choices: [],
  }
}

test "groups are closed once the homophily index is over 0.7" {
  at_limit = judged([["TTTTTCCCCCTTTTTCCCCCC", "CCCCCTTTTTCCCCCTTTTTT"]])
  expect at_limit.questions[0].homophily == some(0.7) and at_limit.has_spread

  over = judged([copies(5, ["TTTTCCCC", "CCCCTTTT"])])
  expect over.questions[0].homophily == some(0.7143) and over.concerns == [:closed_groups]
}

// The closed choices, when tacos' recruiters brought so many of each and curry's did too.
fn closed_with(from_tacos: [Size; 2], from_curry: [Size; 2]) -> List<Text> {
  chains = List<Str>.filled(from_tacos[0], "TT")
    + List<Str>.filled(from_tacos[1], "TC")
    + List<Str>.filled(from_curry[0], "CT")
    + List<Str>.filled(from_curry[1], "CC")
  judged([chains]).questions[0].closed_choices
}

test "a group's index is taken as it's shown, and what chance would bring isn't rounded" {
  expect closed_with([33, 8], [3, 59]) == ["curry"]  // The tacos index is 0.70004, shown as 0.7.
  expect closed_with([30, 0], [0, 15]) == ["tacos", "curry"]  // 30 * 15/45 is 10, not 9.999.
  expect closed_with([159, 0], [5, 11]).is_empty()  // 159 * 11/175 is 9.994, not 10.001.
}
