// The weighted estimate, through the server. Its part in the verdict is in verdict.tests.
import keys
import server/scenarios
import ./scenes { is_conflict, of_each_tree, study_of, with_server }

with scenarios, Keys, keys.KeyChecks = scenes.test_keys()

test "people who know twice as many count for half as much" {
  with_server(() => {
    study = study_of(["T20 T20 C10", "T20 C10", "C10 T20", "C10 C10", "T20 T20 C10"])
    found = study.estimate()
    expect found.json_at("choices") == `["tacos","curry"]` and found.json_at("counts") == "[6,6]"
    expect found.int_at("median_network_size") == 10 and found.int_at("missing_sizes") == 0
    expect found.json_at("shares") == "[0.3333,0.6667]"
    expect study.get("/questions/food/influence").json_at("shares") == "[0.5000,0.5000]"

    expect of_each_tree(found, "seed_id") == "1 4 6 8 10"
    expect of_each_tree(found, "shift") == "0.0476 0.0000 0.0000 0.0953 0.0476"
    expect found.json_at("trees.3")
      == `{"seed_id":8,"share_of_weight":0.2222,"shares_without":[0.4286,0.5714],"shift":0.0953}`
    expect found.int_at("dominant_seed_id") == 8
    expect found.json_at("margins") == "[0.2334,0.2334]"
  })
}

test "missing and small sizes follow the median, which moves with an exclusion" {
  with_server(() => {
    study = study_of(["T0", "C", "C11", "T30", "X40"])
    before = study.estimate()
    expect before.int_at("median_network_size") == 11 and before.int_at("missing_sizes") == 1
    expect before.json_at("shares") == "[0.6685,0.3315]"
    expect of_each_tree(before, "seed_id") == "1 2 3 4"
    expect before.json_at("margins") == "[1.0000,1.0000]"

    expect study.exclude(3).status() == 204
    expect study.get("/respondents/3").json_at("network_size") == "null"
    after = study.estimate()
    expect after.int_at("median_network_size") == 30
    expect after.json_at("shares") == "[0.8571,0.1429]"
  })
}

test "a recruiter knows at least those of their recruits who are still in the sample" {
  with_server(() => {
    study = study_of(["T1"])
    for _ in 0..3 { _ = study.recruit(1, "C2") }
    found = study.estimate()
    expect found.json_at("shares") == "[0.1818,0.8182]" and found.int_at("dominant_seed_id") == 1
    expect found.json_at("trees")
      == `[{"seed_id":1,"share_of_weight":1.0000,"shares_without":null,"shift":null}]`
    expect found.json_at("margins") == "null"

    expect study.exclude(4).status() == 204
    expect study.estimate().json_at("shares") == "[0.3333,0.6667]"
  })
}

test "a recruit who skips the question still counts toward the recruiter's size" {
  with_server(() => {
    found = study_of(["X T1 X", "C1"]).estimate()
    expect found.json_at("shares") == "[0.3333,0.6667]" and found.int_at("missing_sizes") == 0
  })
}

test "a tree with exactly half of the weight doesn't dominate" {
  with_server(() => {
    found = study_of(["T2", "T4", "T4"]).estimate()
    expect found.json_at("trees.0.share_of_weight") == "0.5000"
    expect of_each_tree(found, "shift") == "0.0000 0.0000 0.0000"
    expect found.json_at("dominant_seed_id") == "null"
  })
}

test "a tree with over half of the weight dominates, though the others agree with it" {
  with_server(() => {
    found = study_of(["T2", "T4", "T5"]).estimate()
    expect found.json_at("trees.0.share_of_weight") == "0.5263"
    expect found.int_at("dominant_seed_id") == 1
  })
}

test "an estimate needs no answers, but does need a size from someone in the sample" {
  with_server(() => {
    study = study_of(["X5"])
    found = study.estimate()
    expect found.int_at("median_network_size") == 5
    expect found.json_at("counts") == "[0,0]" and found.json_at("trees") == "[]"
    for field in ["shares", "margins", "dominant_seed_id"] { expect found.json_at(field) == "null" }

    _ = study.seed("T")
    expect study.exclude(1).status() == 204
    expect is_conflict(study.estimate(), "no_network_sizes")
  })
}

test "an estimate is for analysts and not interviewers, and its question has to exist" {
  with_server(() => {
    study = study_of([])
    (ivy, ana) = (study.hire("ivy", :interviewer).client, study.hire("ana", :analyst).client)
    expect is_conflict(study.estimate(), "no_network_sizes")
    expect ana.get("{study.path}/questions/age/estimate").status() == 404

    _ = study.seed("T5")
    expect ana.get("{study.path}/questions/age/estimate").status() == 404
    expect ana.get("{study.path}/questions/food/estimate").status() == 200
    expect ivy.get("{study.path}/questions/food/estimate").status() == 403
  })
}

test "an excluded respondent's size changes no result" {
  with_server(() => {
    results = ["C0", "C10000", "C"].map(fake => {
      study = study_of(["T3 {fake} C", "C8 T20", "T"])
      expect study.exclude(2).status() == 204
      study.estimate().body + study.get("/spread").body
    })

    expect results[0] == results[2] and results[1] == results[2]
  })
}
