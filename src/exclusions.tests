// What an exclusion does to codes.
import keys
import server/scenarios { Reply }
import ./scenes { Study, new_study, typical, with_server }

with scenarios, Keys, keys.KeyChecks = scenes.test_keys()

fn status_of(study: Study, code: Str) -> Text { study.get("/codes/{code}").text_at("status") }

fn is_conflict(reply: Reply, reason: Str) -> Bool {
  reply.status() == 409 and reply.text_at("code") == reason
}

// The first tree's open codes and room, and the study's codes left.
fn counts(study: Study) -> [Int; 3] {
  found = study.get("/trees")
  [found.int_at("trees.0.open_codes"), found.int_at("trees.0.room"), found.int_at("codes_left")]
}

test "an exclusion withdraws that person's unused codes, and no others" {
  with_server(() => {
    study = new_study(typical)
    seed = study.seed()
    (a, b, c) = (study.code_for(seed), study.code_for(seed), study.code_for(seed))
    d = study.code_for(study.admit(b).int_at("id"))
    expect counts(study) == [3, 85, 596]

    expect study.exclude(seed).status() == 204
    expect [a, b, c, d].map(code => status_of(study, code))
      == ["withdrawn", "used", "withdrawn", "open"]
    expect counts(study) == [1, 88, 598]

    expect is_conflict(study.admit(a), "code_withdrawn")
    expect is_conflict(study.replace(c), "code_withdrawn")
    expect is_conflict(study.issue(seed, 1), "excluded")
    expect study.admit(d).body == `{"id":3,"seed_id":1,"recruiter_id":2,"generation":2}`
  })
}
