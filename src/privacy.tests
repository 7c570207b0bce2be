// These play a scene twice, with one thing changed, and then call every route in both. A count, an
// order or a refusal that depends on the change shows up as a difference.
import keys
import server/scenarios
import server/two_worlds
import ./scenes { interview, new_study, with_server }

with scenarios, Keys, keys.KeyChecks = scenes.test_keys()

// The recruit's answer and their network size both differ between the two scenes.
test "an interviewer can't tell what someone else's respondent answered" {
  set_time_limit(10m)
  two_worlds.run(with_server, worlds => {
    study = new_study()
    ivy = study.hire("ivy", :interviewer).client
    code = study.code_for(study.seed("T"))
    _ = worlds.secretly_either(
      owner: study.researcher.client,
      outsiders: [ivy],
      () => study.admit(code, "T40"),
      () => study.admit(code, "C"),
    )

    // The interviewer tries that code again, and recruits someone from its respondent.
    _ = ivy.post("{study.path}/respondents", interview(code: code))
    _ = ivy.post("{study.path}/respondents", interview(code: study.code_for(2)))
    worlds.also_get(["homophily", "generations", "influence", "estimate"].map(report => {
      "{study.path}/questions/food/{report}"
    }))
  })
}

test "another study's researcher can't tell that this one has recruited someone" {
  set_time_limit(10m)
  two_worlds.run(with_server, worlds => {
    (study, elsewhere) = (new_study(), new_study(name: "ray"))
    code = study.code_for(study.seed())
    _ = worlds.secretly(
      owner: study.researcher.client,
      outsiders: [elsewhere.researcher.client],
      () => study.admit(code),
    )

    // The other study tries the code, and then has ids and counts of its own.
    _ = elsewhere.admit(code)
    _ = elsewhere.recruit(elsewhere.seed())
    _ = elsewhere.researcher.client.delete("{study.path}/team/{study.researcher.id}")
  })
}
