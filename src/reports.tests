// The homophily, generations and influence reports, through the server.
import keys
import server/scenarios
import ./scenes { new_study, with_server }

with scenarios, Keys, keys.KeyChecks = scenes.test_keys()

test "an excluded respondent is in no pair, and their recruiter doesn't stand in for them" {
  with_server(() => {
    study = new_study()
    seed = study.seed("T")
    fake = study.recruit(seed, "C")
    _ = study.recruit(study.recruit(fake, "C"), "T")
    _ = study.recruit(seed, "T")

    before = study.get("/questions/food/homophily")
    expect before.json_at("groups.0.recruited") == "[1,1]"
    expect before.json_at("groups.1.recruited") == "[1,1]"

    _ = study.exclude(fake)
    after = study.get("/questions/food/homophily")
    expect after.json_at("groups.0.recruited") == "[1,0]"
    expect after.json_at("groups.1.recruited") == "[1,0]"
  })
}

test "a question that everyone skipped has no pairs, and an unknown one isn't found" {
  with_server(() => {
    study = new_study()
    _ = study.recruit(study.seed())
    expect study.get("/questions/permit/homophily").int_at("overall.pairs") == 0
    expect study.get("/questions/age/homophily").status() == 404
  })
}

test "an excluded response leaves its generation, and its recruits stay in theirs" {
  with_server(() => {
    study = new_study()
    fake = study.recruit(study.seed("T"), "T")
    _ = study.recruit(fake, "C")
    _ = study.exclude(fake)

    trend = study.get("/questions/food/generations")
    expect trend.int_at("generations.size") == 2 and trend.int_at("generations.1.generation") == 2
    expect trend.json_at("generations.1.cumulative_shares") == "[0.5000,0.5000]"
  })
}

test "an excluded seed still names the tree that dominates" {
  with_server(() => {
    study = new_study()
    _ = study.seed("T")
    fake = study.seed("T")
    _ = study.recruit(study.recruit(fake, "C"), "C")
    _ = study.exclude(fake)

    found = study.get("/questions/food/influence")
    expect found.json_at("counts") == "[1,2]" and found.int_at("dominant_seed_id") == fake
  })
}
