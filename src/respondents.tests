import keys
import tasks
import server/scenarios
import server/test_db
import ./quota { Limits }
import ./scenes { interview, new_study, roomy, with_server }

with scenarios, Keys, keys.KeyChecks = scenes.test_keys()

test "an interviewer records a seed, and an analyst reads the answers" {
  with_server(() => {
    study = new_study()
    (ivy, ana) = (study.hire("ivy", :interviewer), study.hire("ana", :analyst))
    body = `{"answers":{"permit":"no","food":"curry"}}`
    expect ana.client.post("{study.path}/seeds", body).status() == 403
    expect ivy.client.post("{study.path}/seeds", body).body
      == `{"id":1,"seed_id":1,"recruiter_id":null,"generation":0}`

    expect ivy.client.get("{study.path}/respondents/1").status() == 403
    shown = ana.client.get("{study.path}/respondents/1")
    expect shown.json_at("answers") == `{"food":"curry","permit":"no"}`
    expect shown.int_at("recorded_by") == ivy.id
  })
}

test "a question may be skipped, but an answer has to be one of its choices" {
  with_server(() => {
    study = new_study()
    expect study.post("/seeds", `{"answers":{"food":"soup"}}`).text_at("field") == "answers.food"
    expect study.post("/seeds", `{"answers":{"food":""}}`).text_at("code") == "unknown_choice"
    expect study.post("/seeds", `{"answers":{"age":"40"}}`).text_at("code") == "unknown_question"
    expect study.post("/seeds", `{"answers":{"permit":"yes"}}`).status() == 201

    listed = study.get("/respondents")
    expect listed.int_at("items.size") == 1
    expect listed.json_at("items.0.answers") == `{"permit":"yes"}`
  })
}

test "a recruit joins their recruiter's tree, one generation later" {
  with_server(() => {
    study = new_study()
    _ = study.seed()
    code = study.code_for(study.recruit(study.seed()))
    expect study.admit(code.lower_ascii()).body
      == `{"id":4,"seed_id":2,"recruiter_id":3,"generation":2}`
    expect study.get("/respondents/4").text_at("code") == code
  })
}

test "when several interviewers enter one code at once, it admits one person" {
  with_server(() => {
    study = new_study()
    code = study.code_for(study.seed())
    replies = tasks.map_index(3, _ => study.admit(code))
    expect replies.map(reply => reply.status()).sorted() == [201, 409, 409]
    expect replies.count(reply => reply.contains("code_used")) == 2
    expect study.get("/respondents").int_at("items.size") == 2
  })
}

test "a code is good only in its own study, and a bad answer doesn't use it up" {
  with_server(() => {
    study = new_study()
    code = study.code_for(study.seed())
    expect new_study(name: "ray").admit(code).text_at("code") == "unknown_code"
    expect study.admit(code, "S").status() == 400
    expect study.admit(code).status() == 201
  })
}

test "whatever fails during an interview, a retry records it once" {
  set_time_limit(5m)
  with_server(() => {
    study = new_study()
    code = study.code_for(study.seed())
    client = study.researcher.client.with_header("idempotency-key", "k")
    body = interview(code: code)
    _ = simulate(() => client.post("{study.path}/respondents", body))
    expect client.post("{study.path}/respondents", body).int_at("id") == 2
    expect study.get("/respondents").int_at("items.size") == 2
  })
}

test "an exclusion erases the answers, and keeps the recruits' ancestry" {
  with_server(() => {
    study = new_study()
    fake = study.recruit(study.seed(), "C")
    (child, unused) = (study.recruit(fake), study.code_for(fake))
    before = study.get("/respondents/{child}").body
    expect study.exclude(fake).status() == 204

    shown = study.get("/respondents/{fake}")
    expect shown.json_at("answers") == "null" and shown.int_at("recruiter_id") == 1
    expect shown.text_at("excluded_because") == "has no truck"
    expect test_db.rows("select answers from respondent where id = 2")[0][0] is none
    expect study.get("/respondents/{child}").body == before

    expect study.issue(fake, 1).text_at("code") == "excluded"
    expect study.exclude(fake).text_at("code") == "excluded"
    expect study.admit(unused).text_at("code") == "code_withdrawn"
  })
}

test "a late retry of an interview doesn't bring excluded answers back" {
  with_server(() => {
    study = new_study()
    client = study.researcher.client.with_header("idempotency-key", "k")
    (path, body) = ("{study.path}/seeds", interview([("food", "curry")]))
    first = client.post(path, body)
    _ = study.exclude(first.int_at("id"))

    retried = client.post(path, body)
    expect retried.body == first.body and not retried.contains("curry")
    expect study.get("/questions/food/influence").json_at("counts") == "[0,0]"
  })
}

test "an exclusion frees a place in the tree, but not the code that was used" {
  with_server(() => {
    study = new_study(Limits { ..roomy, max_tree_percent: 2 })
    seed = study.seed()
    code = study.code_for(seed)
    fake = study.admit(code).int_at("id")
    expect study.issue(seed, 1).text_at("code") == "tree_full"

    expect study.exclude(fake).status() == 204
    expect study.admit(code).text_at("code") == "code_used"
    expect study.issue(seed, 1).status() == 201
  })
}

test "false responses elsewhere stop raising a tree's limit once they're excluded" {
  with_server(() => {
    study = new_study(Limits { ..roomy, planned_size: 1, max_tree_percent: 50 })
    seeds = List.filled_by(4, _ => study.seed())
    expect study.withdraw(study.code_for(seeds[0])).status() == 204
    expect study.exclude(seeds[3]).status() == 204
    expect study.issue(seeds[0], 1).text_at("code") == "tree_full"
  })
}

// ## Network sizes

test "an analyst sees a network size, and the interviewer who recorded it doesn't" {
  with_server(() => {
    study = new_study()
    (ivy, ana) = (study.hire("ivy", :interviewer).client, study.hire("ana", :analyst).client)
    expect ivy.post("{study.path}/seeds", interview(network_size: "0")).body
      == `{"id":1,"seed_id":1,"recruiter_id":null,"generation":0}`
    recruit = interview(network_size: "25", code: study.code_for(1))
    expect ivy.post("{study.path}/respondents", recruit).body
      == `{"id":2,"seed_id":1,"recruiter_id":1,"generation":1}`
    _ = study.post("/seeds", interview(network_size: "null"))
    _ = study.post("/respondents", interview(network_size: "null", code: study.code_for(1)))
    _ = study.recruit(study.seed())

    listed = ana.get("{study.path}/respondents")
    for at, size in ["0", "25", "null", "null", "null", "null"] {
      expect listed.json_at("items.{at}.network_size") == size
      expect ana.get("{study.path}/respondents/{at + 1}").json_at("network_size") == size
    }
  })
}

test "a network size is a whole number up to 10,000, and a bad one doesn't use up the code" {
  with_server(() => {
    study = new_study()
    code = study.code_for(study.seed())
    for bad in ["-1", "10001", "2.5", `"7"`, `""`, "true", "[7]", "18446744073709551623"] {
      expect study.post("/respondents", interview(network_size: bad, code: code)).status() == 400
      expect study.post("/seeds", interview(network_size: bad)).status() == 400
    }

    expect study.admit(code, "X10000").int_at("id") == 2
    expect study.get("/respondents/2").int_at("network_size") == 10_000
  })
}

test "an exclusion erases the network size, and a late retry doesn't bring it back" {
  with_server(() => {
    study = new_study()
    client = study.researcher.client.with_header("idempotency-key", "k")
    first = client.post("{study.path}/seeds", interview(network_size: "25"))
    expect study.exclude(1).status() == 204
    expect client.post("{study.path}/seeds", interview(network_size: "25")).body == first.body

    expect study.get("/respondents/1").json_at("network_size") == "null"
    expect test_db.rows("select network_size from respondent") == [[none]]
  })
}
