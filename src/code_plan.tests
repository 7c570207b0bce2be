import keys
import server/scenarios
import ./quota { Limits }
import ./scenes { Study, new_study, roomy, study_of, with_server }

with scenarios, Keys, keys.KeyChecks = scenes.test_keys()

// Returns each grant's respondent and number of codes.
fn planned(study: Study, query: Str = "") -> List<(Int, Int)> {
  plan = json.decode<Plan>(study.get("/code-plan{query}").body)
  plan.grants.map(grant => (grant.respondent_id, grant.codes))
}

test "the next codes go to the smaller tree, and to the end of its chain" {
  with_server(() => {
    study = new_study()
    expect planned(study).is_empty()

    (large, small) = (study.seed(), study.seed())
    large_tip = study.recruit(study.recruit(large))
    for _ in 0..2 { _ = study.recruit(large) }
    small_tip = study.recruit(small)
    expect planned(study, "?count=3") == [(small_tip, 3)]
    expect planned(study, "?count=5") == [(large_tip, 1), (small_tip, 3), (small, 1)]

    _ = study.withdraw(study.code_for(small_tip))
    expect planned(study, "?count=3") == [(small, 2), (small_tip, 1)]
  })
}

test "a plan's count runs from 0 to 20,000, and the budget caps it" {
  with_server(() => {
    study = study_of(["T", "T"])
    expect study.change_limits(`{"code_budget":5}`).status() == 200
    expect study.get("/code-plan?count=0").body == `{"codes_left":5,"codes_planned":0,"grants":[]}`
    expect planned(study, "?count=20000") == [(1, 3), (2, 2)]
    for bad in [20_001, -1] { expect study.get("/code-plan?count={bad}").status() == 400 }
  })
}

test "a plan can be followed to the end, and then nobody can have another code" {
  with_server(() => {
    study = new_study(Limits { ..roomy, max_tree_percent: 5, code_budget: each(7, 100) })
    first = study.seed()
    _ = study.exclude(study.recruit(study.recruit(first)))
    _ = study.issue(study.seed(), 2)
    _ = study.exclude(study.seed())

    expect not planned(study).is_empty()
    for (id, codes) in planned(study) { expect study.issue(id, codes).status() == 201 }
    expect planned(study).is_empty()
    for id in 1..=5 { expect study.issue(id, 1).status() == 409 }
  })
}

test "excluded people count in a tree's turn for codes, but not in its room" {
  with_server(() => {
    study = study_of(["4*" + "T".repeat(10)])
    for id in 1..=8 { expect study.exclude(id).status() == 204 }
    expect planned(study, "?count=4") == [(10, 1), (20, 1), (30, 1), (40, 1)]

    trees = study.get("/trees")
    expect ["size", "excluded", "room"].map(field => trees.int_at("trees.0.{field}")) == [2, 8, 88]

    _ = study.change_limits(`{"planned_size":40,"max_tree_percent":25}`)
    lowered = study.get("/trees")
    expect List.filled_by(4, at => lowered.int_at("trees.{at}.room")) == [8, 0, 0, 0]
    expect planned(study, "?count=4") == [(10, 3), (9, 1)]
  })
}
