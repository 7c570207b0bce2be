// Replacing a code that has gone astray.
import json
import keys
import tasks
import server/scenarios { Reply, TestClient }
import ./codes { Invitation, Status }
import ./scenes { Study, is_conflict, new_study, typical, with_server }

with scenarios, Keys, keys.KeyChecks = scenes.test_keys()

// Returns a new study, and the three codes that seed 1 holds.
fn study_with_codes() -> (Study, Text, Text, Text) {
  study = new_study(typical)
  issued = study.issue(study.seed(), 3)
  (study, issued.text_at("codes.0"), issued.text_at("codes.1"), issued.text_at("codes.2"))
}

fn replace_as(client: TestClient, study: Study, code: Str) -> Reply {
  client.post("{study.path}/codes/{code}/replacement", `{}`)
}

fn new_code(reply: Reply) -> Text {
  expect reply.status() == 201
  reply.text_at("code")
}

fn statuses(study: Study, query: Str = "") -> Map<Text, Status> {
  listed = json.decode<List<Invitation>>(study.get("/codes{query}").json_at("items"))
  Map.of(listed, invitation => (invitation.code, invitation.status))
}

fn with_statuses(open: [Text], withdrawn: [Text] = []) -> Map<Text, Status> {
  var all = Map.of(open, code => (code, Status.open))
  for code in withdrawn { all[code] = :withdrawn }
  all
}

test "an interviewer swaps one code for another, and no count changes" {
  with_server(() => {
    (study, a, b, c) = study_with_codes()
    before = study.get("/trees")
    expect before.int_at("trees.0.open_codes") == 3 and before.int_at("trees.0.room") == 86
    expect before.int_at("codes_left") == 597

    reply = replace_as(study.hire("ivy", :interviewer).client, study, a)
    d = new_code(reply)
    expect json.decode_strict<Invitation>(reply.body)
      == Invitation { code: d, holder_id: 1, seed_id: 1, status: :open }
    expect study.get("/codes/{d}").body == reply.body
    expect statuses(study) == with_statuses(open: [b, c, d], withdrawn: [a])
    expect study.get("/trees").body == before.body
    expect is_conflict(study.issue(1, 1), "allowance_spent")
  })
}

test "the new code admits a recruit, and the old one admits nobody" {
  with_server(() => {
    (study, a, _, _) = study_with_codes()
    d = new_code(study.replace(a))
    expect is_conflict(study.admit(a), "code_withdrawn")
    expect study.admit(d).body == `{"id":2,"seed_id":1,"recruiter_id":1,"generation":1}`
    expect is_conflict(study.replace(d), "code_used")
    expect is_conflict(study.replace(a), "code_withdrawn")
  })
}

test "a recruit's code can be typed loosely, and its replacement can be replaced" {
  with_server(() => {
    (study, _, b, _) = study_with_codes()
    e = study.code_for(study.admit(b).int_at("id"))
    f = new_code(study.replace(e.lower_ascii().replace("-", "")))
    reply = study.replace(f)
    g = new_code(reply)
    expect reply.int_at("holder_id") == 2 and reply.int_at("seed_id") == 1
    expect statuses(study, "?holder_id=2") == with_statuses(open: [g], withdrawn: [e, f])
    expect study.admit(g).body == `{"id":3,"seed_id":1,"recruiter_id":2,"generation":2}`
  })
}

test "only a study's fieldworkers replace its codes, and an interviewer can't just withdraw one" {
  with_server(() => {
    (study, a, b, c) = study_with_codes()
    expect replace_as(study.hire("ana", :analyst).client, study, a).status() == 403
    expect replace_as(scenes.add_account("sam").client, study, a).status() == 404

    rita = study.researcher.client
    other_id = rita.post("/studies", scenes.study_json("Another", typical)).int_at("id")
    other = Study { ..copy study, id: other_id, path: "/studies/{other_id}" }
    foreign = other.code_for(other.seed())
    for unknown in [other.replace(a), study.replace(foreign), study.replace("nonsense")] {
      expect unknown.status() == 404 and unknown.text_at("code") == "unknown_code"
    }

    ivy = study.hire("ivy", :interviewer).client
    expect ivy.delete("{study.path}/codes/{a}").status() == 403
    expect ivy.post("{study.path}/codes/{a}/replacement", `{"holder_id":2}`).status() == 400
    expect statuses(study) == with_statuses(open: [a, b, c])
    expect statuses(other) == with_statuses(open: [foreign])
  })
}

test "a retry gets the same new code" {
  with_server(() => {
    (study, a, b, c) = study_with_codes()
    ivy = study.hire("ivy", :interviewer).client.with_header("idempotency-key", "k")
    d = new_code(replace_as(ivy, study, a))
    expect new_code(replace_as(ivy, study, a)) == d
    expect statuses(study) == with_statuses(open: [b, c, d], withdrawn: [a])

    // A late retry doesn't bring the code back once it has been replaced in its turn.
    e = new_code(study.replace(d))
    expect new_code(replace_as(ivy, study, a)) == d
    expect statuses(study) == with_statuses(open: [b, c, e], withdrawn: [a, d])
  })
}

test "whatever fails, a replacement is whole or absent, and a retry makes it once" {
  set_time_limit(5m)
  with_server(() => {
    (study, a, b, c) = study_with_codes()
    rita = study.researcher.client.with_header("idempotency-key", "k")
    first = simulate(() => replace_as(rita, study, a))
    after_failure = statuses(study)

    d = new_code(replace_as(rita, study, a))
    replaced = with_statuses(open: [b, c, d], withdrawn: [a])
    expect statuses(study) == replaced
    if first.end is :status(201) {
      expect new_code(first) == d and after_failure == replaced
    } else {
      expect after_failure == replaced or after_failure == with_statuses(open: [a, b, c])
    }
  })
}

test "of two interviewers who replace a code at once, one gets a new code" {
  with_server(() => {
    (study, a, b, c) = study_with_codes()
    interviewers = ["ivy", "ian"].map(name => study.hire(name, :interviewer).client)
    replies = tasks
      .map(interviewers, client => replace_as(client, study, a))
      .sorted_by(reply => reply.status())
    expect is_conflict(replies[1], "code_withdrawn")
    expect statuses(study) == with_statuses(open: [b, c, new_code(replies[0])], withdrawn: [a])
  })
}

test "a code that's used and replaced at once is only one of those" {
  interview_at = each(0, 1)
  with_server(() => {
    (study, _, b, _) = study_with_codes()
    replies = tasks.map_index(2, i => {
      if i == interview_at { study.admit(b) } else { study.replace(b) }
    })

    (interview, replacement) = (replies[interview_at], replies[1 - interview_at])
    if interview.status() == 201 {
      expect is_conflict(replacement, "code_used") and statuses(study).size == 3
    } else {
      expect is_conflict(interview, "code_withdrawn") and replacement.status() == 201
      expect study.get("/respondents").int_at("items.size") == 1
    }
  })
}

test "in a plan, someone whose code was replaced comes last" {
  with_server(() => {
    (study, _, b, c) = study_with_codes()
    _ = study.admit(b)
    code = study.code_for(study.admit(c).int_at("id"))
    expect study.get("/code-plan?count=1").int_at("grants.0.respondent_id") == 3
    _ = new_code(study.replace(code))
    expect study.get("/code-plan?count=1").int_at("grants.0.respondent_id") == 2
  })
}

// ## At the limits

test "a code can be replaced when every limit is exactly met" {
  with_server(() => {
    (study, a, _, _) = study_with_codes()
    _ = study.change_limits(`{"planned_size":4,"max_tree_percent":100,"code_budget":3}`)
    before = study.get("/trees")
    expect before.int_at("trees.0.room") == 0 and before.int_at("codes_left") == 0
    expect study.replace(a).status() == 201
    expect study.get("/trees").body == before.body
  })
}

test "no replacement goes past a limit that was lowered, and the old code still works" {
  (lowered, reason) = each(
    (`{"planned_size":1,"max_tree_percent":100}`, "tree_full"),  // The seed fills the tree.
    (`{"max_tree_percent":1}`, "tree_full"),  // The seed and the other two codes do.
    (`{"codes_per_respondent":2}`, "allowance_spent"),
    (`{"code_budget":2}`, "budget_spent"),
  )

  with_server(() => {
    (study, a, b, c) = study_with_codes()
    _ = study.change_limits(lowered)
    expect is_conflict(study.replace(a), reason)
    expect statuses(study) == with_statuses(open: [a, b, c])
    expect study.admit(a).status() == 201
  })
}

test "once a researcher withdraws a stray code that was over the limit, another can be replaced" {
  with_server(() => {
    (study, a, b, c) = study_with_codes()
    _ = study.change_limits(`{"codes_per_respondent":2}`)
    expect is_conflict(study.replace(a), "allowance_spent")
    expect statuses(study) == with_statuses(open: [a, b, c])

    expect study.withdraw(a).status() == 204
    d = new_code(study.replace(b))
    expect statuses(study) == with_statuses(open: [c, d], withdrawn: [a, b])
  })
}
