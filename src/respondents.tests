import keys
import server/scenarios
import ./scenes { new_study, with_server }

with scenarios, Keys, keys.KeyChecks = scenes.test_keys()

test "an interviewer records a seed, and an analyst reads the answers" {
  with_server(() => {
    study = new_study()
    (ivy, ana) = (study.hire("ivy", :interviewer), study.hire("ana", :analyst))
    body = `{"answers":{"permit":"no","food":"curry"}}`
    expect ana.client.post("{study.path}/seeds", body).status() == 403
    expect ivy.client.post("{study.path}/seeds", body).body
      == `{"id":1,"seed_id":1,"recruiter_id":null,"generation":0}`

    expect ivy.client.get("{study.path}/respondents/1").status() == 403
    shown = ana.client.get("{study.path}/respondents/1")
    expect shown.json_at("answers") == `{"food":"curry","permit":"no"}`
    expect shown.int_at("recorded_by") == ivy.id
  })
}

test "a question may be skipped, but an answer has to be one of its choices" {
  with_server(() => {
    study = new_study()
    expect study.post("/seeds", `{"answers":{"food":"soup"}}`).text_at("field") == "answers.food"
    expect study.post("/seeds", `{"answers":{"food":""}}`).text_at("code") == "unknown_choice"
    expect study.post("/seeds", `{"answers":{"age":"40"}}`).text_at("code") == "unknown_question"
    expect study.post("/seeds", `{"answers":{"permit":"yes"}}`).status() == 201

    listed = study.get("/respondents")
    expect listed.int_at("items.size") == 1
    expect listed.json_at("items.0.answers") == `{"permit":"yes"}`
  })
}
