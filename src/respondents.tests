import keys
import tasks
import server/scenarios
import ./scenes { interview, is_last_page, new_study, study_of, with_server }

with scenarios, Keys, keys.KeyChecks = scenes.test_keys()

test "an interviewer records a seed, and an analyst reads the answers" {
  with_server(() => {
    study = new_study()
    (ivy, ana) = (study.hire("ivy", :interviewer), study.hire("ana", :analyst))
    body = `{"answers":{"permit":"no","food":"curry"}}`
    expect ana.client.post("{study.path}/seeds", body).status() == 403
    expect ivy.client.post("{study.path}/seeds", body).body
      == `{"id":1,"seed_id":1,"recruiter_id":null,"generation":0}`

    expect ivy.client.get("{study.path}/respondents/1").status() == 403
    shown = ana.client.get("{study.path}/respondents/1")
    expect shown.json_at("answers") == `{"food":"curry","permit":"no"}`
    expect shown.int_at("recorded_by") == ivy.id
  })
}

test "a question may be skipped, but an answer has to be one of its choices" {
  with_server(() => {
    study = new_study()
    expect study.post("/seeds", `{"answers":{"food":"soup"}}`).text_at("field") == "answers.food"
    expect study.post("/seeds", `{"answers":{"food":""}}`).text_at("code") == "unknown_choice"
    expect study.post("/seeds", `{"answers":{"age":"40"}}`).text_at("code") == "unknown_question"
    expect study.post("/seeds", `{"answers":{"permit":"yes"}}`).status() == 201

    listed = study.get("/respondents")
    expect listed.int_at("items.size") == 1
    expect listed.json_at("items.0.answers") == `{"permit":"yes"}`
  })
}

test "a recruit joins their recruiter's tree, one generation later" {
  with_server(() => {
    study = new_study()
    _ = study.seed()
    code = study.code_for(study.recruit(study.seed()))
    expect study.admit(code.lower_ascii()).body
      == `{"id":4,"seed_id":2,"recruiter_id":3,"generation":2}`
    expect study.get("/respondents/4").text_at("code") == code
  })
}

test "when several interviewers enter one code at once, it admits one person" {
  with_server(() => {
    study = new_study()
    code = study.code_for(study.seed())
    replies = tasks.map_index(3, _ => study.admit(code))
    expect replies.map(reply => reply.status()).sorted() == [201, 409, 409]
    expect replies.count(reply => reply.contains("code_used")) == 2
    expect study.get("/respondents").int_at("items.size") == 2
  })
}

test "a code is good only in its own study, and a bad answer doesn't use it up" {
  with_server(() => {
    study = new_study()
    code = study.code_for(study.seed())
    expect new_study(name: "ray").admit(code).text_at("code") == "unknown_code"
    expect study.admit(code, "S").status() == 400
    expect study.admit(code).status() == 201
  })
}

test "whatever fails during an interview, a retry records it once" {
  set_time_limit(5m)
  with_server(() => {
    study = new_study()
    code = study.code_for(study.seed())
    client = study.researcher.client.with_header("idempotency-key", "k")
    body = interview(code: code)
    _ = simulate(() => client.post("{study.path}/respondents", body))
    expect client.post("{study.path}/respondents", body).int_at("id") == 2
    expect study.get("/respondents").int_at("items.size") == 2
  })
}

test "respondents are listed 100 at a time" {
  with_server(() => {
    study = study_of(["101*T"])
    first = study.get("/respondents")
    expect first.int_at("items.size") == 100
    for at in 0..100 { expect first.int_at("items.{at}.id") == at + 1 }

    last = study.get("/respondents?after={first.text_at("next")}")
    expect last.int_at("items.size") == 1 and last.int_at("items.0.id") == 101
    expect is_last_page(last)
  })
}

// ## Network sizes

test "an analyst sees a network size, and the interviewer who recorded it doesn't" {
  with_server(() => {
    study = new_study()
    (ivy, ana) = (study.hire("ivy", :interviewer).client, study.hire("ana", :analyst).client)
    expect ivy.post("{study.path}/seeds", interview(network_size: "0")).body
      == `{"id":1,"seed_id":1,"recruiter_id":null,"generation":0}`
    recruit = interview(network_size: "25", code: study.code_for(1))
    expect ivy.post("{study.path}/respondents", recruit).body
      == `{"id":2,"seed_id":1,"recruiter_id":1,"generation":1}`
    _ = study.post("/seeds", interview(network_size: "null"))
    _ = study.post("/respondents", interview(network_size: "null", code: study.code_for(1)))
    _ = study.recruit(study.seed())

    listed = ana.get("{study.path}/respondents")
    for at, size in ["0", "25", "null", "null", "null", "null"] {
      expect listed.json_at("items.{at}.network_size") == size
      expect ana.get("{study.path}/respondents/{at + 1}").json_at("network_size") == size
    }
  })
}

test "a network size is a whole number up to 10,000, and a bad one doesn't use up the code" {
  with_server(() => {
    study = new_study()
    code = study.code_for(study.seed())
    for bad in ["-1", "10001", "2.5", `"7"`, `""`, "true", "[7]", "18446744073709551623"] {
      expect study.post("/respondents", interview(network_size: bad, code: code)).status() == 400
      expect study.post("/seeds", interview(network_size: bad)).status() == 400
    }

    expect study.admit(code, "X10000").int_at("id") == 2
    expect study.get("/respondents/2").int_at("network_size") == 10_000
  })
}
