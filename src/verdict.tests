// Whether a survey has spread, through the server.
import keys
import server/scenarios
import ./questionnaire { Question }
import ./quota { Limits }
import ./scenes {
  Study, food_question, interview, is_conflict, new_study, roomy, study_of, with_server,
}

with scenarios, Keys, keys.KeyChecks = scenes.test_keys()

// Both lists are JSON, and the closed choices are the first question's.
fn expect_verdict(study: Study, concerns: Str, closed_choices: Str = "[]") {
  found = study.get("/spread")
  expect found.json_at("concerns") == concerns
  expect found.json_at("has_spread") == "{concerns == "[]"}"
  expect found.json_at("questions.0.closed_choices") == closed_choices
}

test "a survey has spread once its chains are long, and its trees agree" {
  with_server(() => {
    study = new_study()
    expect study.get("/spread").json_at("has_spread") == "false"

    study.add_chains(["2*" + "T".repeat(12)], also: [("permit", "yes")])
    expect study.get("/spread").json_at("has_spread") == "true"
    _ = study.exclude(24)
    expect study.get("/spread").json_at("concerns") == `["dominated"]`

    // This leaves six people in the first chain, and five in the second.
    for id in 7..=12 { _ = study.exclude(id) }
    for id in 18..=23 { _ = study.exclude(id) }
    found = study.get("/spread")
    expect found.json_at("concerns") == `["near_seeds","dominated","few_pairs"]`
    expect found.int_at("questions.1.dominant_seed_id") == 1
  })
}

test "a tree is oversized by the study's own limit, as it stands now" {
  with_server(() => {
    study = new_study(Limits { ..roomy, max_tree_percent: 50 })
    (_, large) = (study.seed(), study.seed())
    expect study.get("/spread").json_at("oversized_trees") == "[]"

    _ = study.recruit(large)
    found = study.get("/spread")
    expect found.json_at("oversized_trees") == "[{large}]" and found.contains(`"oversized_tree"`)

    _ = study.change_limits(`{"max_tree_percent":67}`)
    expect study.get("/spread").json_at("oversized_trees") == "[]"
  })
}

// ## Closed groups

const three_foods: List<Question> = [
  Question { key: "food", prompt: "Food?", choices: ["tacos", "curry", "pizza"] },
]

test "a group that keeps to itself holds a survey back, though everyone else mixes" {
  with_server(() => {
    study = study_of(["4*TTTTTTTTT", "8*CCPPCCPPC", "8*PPCCPPCCP"], three_foods)
    report = study.get("/questions/food/homophily")
    expect report.json_at("overall.index") == "0.3750"
    expect report.int_at("groups.0.likeness.pairs") == 32
    expect report.json_at("groups.0.likeness.index") == "1.0000"
    expect_verdict(study, `["closed_groups"]`, closed_choices: `["tacos"]`)
  })
}

test "a group is closed once chance would have brought it ten others, until an exclusion" {
  with_server(() => {
    study = study_of(["TTTTTTTTTTTTT", "5*CCPPCCPPCCPPC"], three_foods)
    expect_verdict(study, `["unsettled","dominated","closed_groups"]`, closed_choices: `["tacos"]`)

    expect study.exclude(13).status() == 204
    expect_verdict(study, `["unsettled","dominated"]`)
  })
}

test "a group whose index is exactly 0.7 isn't closed" {
  with_server(() => {
    study = study_of(["16*TT", "4*TC", "4*CT", "18*CP", "18*PC"], three_foods)
    expect study.get("/questions/food/homophily").json_at("groups.0.likeness.index") == "0.7000"
    expect_verdict(study, `["near_seeds"]`)
  })
}

test "a group whose index is over 0.7 is closed, though a few invitations cross" {
  with_server(() => {
    study = study_of(["17*TT", "3*TC", "3*CT", "19*CP", "18*PC"], three_foods)
    expect study.get("/questions/food/homophily").json_at("groups.0.likeness.index") == "0.7750"
    expect_verdict(study, `["near_seeds","closed_groups"]`, closed_choices: `["tacos"]`)
  })
}

test "a group isn't closed just for missing a rare answer" {
  with_server(() => {
    study = study_of(["40*CC", "TT", "2*TC"], three_foods)
    expect study.get("/questions/food/homophily").json_at("groups.1.likeness.index") == "1.0000"
    expect_verdict(study, `["near_seeds"]`)
  })
}

test "closed choices come in the question's order, and raise one concern" {
  with_server(() => {
    study = study_of(["P".repeat(21), "T".repeat(21)], three_foods)
    expect_verdict(
      study,
      `["oversized_tree","dominated","closed_groups"]`,
      closed_choices: `["tacos","pizza"]`,
    )
  })
}

test "the overall index raises the concern, even if each group is too small to be closed" {
  with_server(() => {
    study = study_of(["TTT", "CCC"], three_foods)
    concerns = `["near_seeds","oversized_tree","dominated","closed_groups","few_pairs"]`
    expect_verdict(study, concerns)
  })
}

test "a survey in which everyone gives the same answer can still have spread" {
  with_server(() => {
    study = study_of(["20*TTTTTTTTT"], three_foods)
    expect study.get("/questions/food/homophily").json_at("groups.0.likeness.index") == "null"
    expect_verdict(study, "[]")
  })
}

// ## Too few pairs

fn answered_and_pairs(study: Study, at: Int = 0) -> (Int, Int) {
  found = study.get("/spread")
  (found.int_at("questions.{at}.answered"), found.int_at("questions.{at}.pairs"))
}

test "closed chains haven't spread when every second person is excluded, or skips the question" {
  set_time_limit(2m)
  with_server(() => {
    excluded = study_of(["10*" + "T".repeat(12), "10*" + "C".repeat(12)])
    expect_verdict(excluded, `["closed_groups"]`, closed_choices: `["tacos","curry"]`)
    expect answered_and_pairs(excluded) == (240, 220)
    for id in 2..=240 by 2 { expect excluded.exclude(id).status() == 204 }

    skipped = study_of(["10*" + "TX".repeat(6), "10*" + "CX".repeat(6)])
    for study in [excluded, skipped] {
      expect_verdict(study, `["few_pairs"]`)
      expect answered_and_pairs(study) == (120, 0)
      expect study.get("/spread").json_at("questions.0.homophily") == "null"
    }
  })
}

test "20 pairs are enough, and 19 are too few" {
  with_server(() => {
    enough = study_of(["2*TCTCTC", "2*CTCTCT"])
    expect answered_and_pairs(enough) == (24, 20)
    expect_verdict(enough, "[]")

    too_few = study_of(["2*TCTCTC", "CTCTCT", "CTCTCX"])
    expect answered_and_pairs(too_few) == (23, 19)
    expect_verdict(too_few, `["few_pairs"]`)
  })
}

// ## Questions that nobody answered

const with_van: List<Question> = [
  food_question,
  Question { key: "van", prompt: "Do you have a van?", choices: ["yes", "no"] },
]

test "a question holds a survey back only while someone in the sample has answered it" {
  with_server(() => {
    study = study_of(["2*" + "TC".repeat(6), "2*" + "CT".repeat(6)], with_van)
    expect_verdict(study, "[]")
    found = study.get("/spread")
    expect found.text_at("questions.1.key") == "van" and answered_and_pairs(study, 1) == (0, 0)
    expect found.json_at("questions.1.settled_at") == "null"

    fifth = study.post("/seeds", interview([("van", "yes")])).int_at("id")
    expect_verdict(study, `["unsettled","dominated","few_pairs"]`)
    expect study.exclude(fifth).status() == 204
    expect_verdict(study, "[]")
  })
}

test "if nobody answered any question, they all count" {
  with_server(() => {
    skipped = study_of(["4*" + "X".repeat(12)], with_van)
    expect_verdict(skipped, `["unsettled","few_pairs"]`)
    expect_verdict(study_of([], with_van), `["near_seeds","unsettled","few_pairs"]`)
  })
}

// ## Weights

// One chain of taco sellers, who all give `first_size`, and 19 mixed ones, who give `other_size`.
fn twenty_chains(first_size: Str, other_size: Str) -> Study {
  study_of([
    "T{first_size}".repeat(8),
    "9*" + "T{other_size} T{other_size} C{other_size} C{other_size}".repeat(2),
    "10*" + "C{other_size} C{other_size} T{other_size} T{other_size}".repeat(2),
  ])
}

// The first question's dominant seed by count, and then by weight, as JSON.
fn dominant_seeds(study: Study) -> List<Text> {
  found = study.get("/spread")
  ["dominant_seed_id", "weighted_dominant_seed_id"].map(
    field => found.json_at("questions.0.{field}")
  )
}

test "equal sizes change neither the shares nor the verdict" {
  with_server(() => {
    study = twenty_chains("20", "20")
    expect study.estimate().json_at("shares") == "[0.5250,0.4750]"
    expect study.get("/questions/food/influence").json_at("shares") == "[0.5250,0.4750]"
    expect_verdict(study, "[]")
    expect dominant_seeds(study) == ["null", "null"]
  })
}

test "a tree that only dominates by weight holds a survey back" {
  with_server(() => {
    study = twenty_chains("4", "20")
    found = study.estimate()
    expect found.json_at("shares") == "[0.6042,0.3958]"
    expect found.json_at("trees.0.share_of_weight") == "0.2083"
    expect found.json_at("trees.0.shift") == "0.1042"
    expect_verdict(study, `["dominated"]`)
    expect dominant_seeds(study) == ["null", "1"]
  })
}

test "a tree with over half of the weight raises the concern, though the others agree with it" {
  with_server(() => {
    study = study_of(["T2", "T4", "T5"])
    expect study.get("/spread").json_at("concerns").contains(`"dominated"`)
    expect dominant_seeds(study) == ["null", "1"]
  })
}

test "a survey with no network sizes has no estimate, and can still have spread" {
  with_server(() => {
    study = twenty_chains("", "")
    expect is_conflict(study.estimate(), "no_network_sizes")
    expect_verdict(study, "[]")
    expect dominant_seeds(study) == ["null", "null"]
  })
}
