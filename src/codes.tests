import keys
import tasks
import server/scenarios
import ./quota { Limits }
import ./scenes { is_conflict, is_last_page, new_study, roomy, study_of, with_server }

with scenarios, Keys, keys.KeyChecks = scenes.test_keys()

test "an interviewer hands out a code and checks it, but can't list the others" {
  with_server(() => {
    study = new_study()
    (ivy, seed) = (study.hire("ivy", :interviewer).client, study.seed())
    issued = ivy.post("{study.path}/respondents/{seed}/codes", `{"count":2}`)
    expect issued.int_at("codes.size") == 2

    shown = ivy.get("{study.path}/codes/{issued.text_at("codes.0").lower_ascii()}")
    expect shown.text_at("status") == "open" and shown.int_at("holder_id") == seed
    expect ivy.get("{study.path}/codes/AAAAA-AAAAA").text_at("code") == "unknown_code"
    expect ivy.get("{study.path}/codes").status() == 403

    other = study.seed()
    _ = study.issue(other, 1)
    expect study.get("/codes?status=open").int_at("items.size") == 3
    expect study.get("/codes?status=used").int_at("items.size") == 0
    expect study.get("/codes?holder_id={seed}").int_at("items.size") == 2
    expect study.get("/codes?seed_id={other}").int_at("items.size") == 1
  })
}

test "codes are listed 100 at a time, even if that divides one holder's" {
  with_server(() => {
    study = study_of(["101*T"])
    for seed in 1..=34 { expect study.issue(seed, 3).status() == 201 }
    first = study.get("/codes")
    expect first.int_at("items.size") == 100 and first.int_at("items.99.holder_id") == 34

    last = study.get("/codes?after={first.text_at("next")}")
    expect last.int_at("items.size") == 2 and is_last_page(last)
    expect last.int_at("items.0.holder_id") == 34 and last.int_at("items.1.holder_id") == 34
    expect first.text_at("items.99.code")
      < last.text_at("items.0.code")
      < last.text_at("items.1.code")
  })
}

test "a listed code meets every filter, and an unknown status is refused" {
  with_server(() => {
    study = study_of(["TC", "T"])
    (a, b, _) = (study.code_for(2), study.code_for(2), study.code_for(3))
    expect study.withdraw(a).status() == 204
    listed = study.get("/codes?seed_id=1&status=open")
    expect listed.int_at("items.size") == 1 and listed.text_at("items.0.code") == b

    for query in ["seed_id=1&holder_id=3", "holder_id=99"] {
      empty = study.get("/codes?{query}")
      expect empty.status() == 200 and empty.json_at("items") == "[]"
    }

    refused = study.get("/codes?status=lost")
    expect refused.status() == 400 and refused.text_at("field") == "status"
  })
}

test "codes stop at a respondent's allowance, and at the study's budget" {
  with_server(() => {
    study = new_study(Limits { ..roomy, code_budget: 4 })
    (first, second) = (study.seed(), study.seed())
    expect study.issue(first, 3).status() == 201
    expect study.issue(first, 1).text_at("code") == "allowance_spent"
    expect study.issue(second, 2).text_at("code") == "budget_spent"
    expect study.issue(second, 1).status() == 201
    expect study.issue(second, 0).status() == 400 and study.issue(99, 1).status() == 404
  })
}

test "of several requests at once for a tree's last place, one gets it" {
  with_server(() => {
    study = new_study(Limits { ..roomy, max_tree_percent: 2 })
    seed = study.seed()
    replies = tasks.map_index(3, _ => study.issue(seed, 1))
    expect replies.map(reply => reply.status()).sorted() == [201, 409, 409]
    expect replies.count(reply => reply.contains("tree_full")) == 2
  })
}

test "a retry issues no more codes, even if a reply is lost" {
  with_server(() => {
    study = new_study()
    path = "{study.path}/respondents/{study.seed()}/codes"
    client = study.researcher.client.with_header("idempotency-key", "k")
    _ = simulate(only: [:lost_reply], () => client.post(path, `{"count":1}`))
    retried = client.post(path, `{"count":1}`).text_at("codes.0")
    listed = study.get("/codes")
    expect listed.int_at("items.size") == 1 and listed.text_at("items.0.code") == retried
  })
}

test "a key is for one request, whose retry gets the first codes even after they're withdrawn" {
  with_server(() => {
    study = study_of(["T"])
    path = "{study.path}/respondents/1/codes"
    client = study.researcher.client.with_header("idempotency-key", "k")
    first = client.post(path, `{"count":2}`)
    expect is_conflict(client.post(path, `{"count":1}`), "key_reused")
    expect study.exclude(1).status() == 204

    retried = client.post(path, `{"count":2}`)
    expect retried.status() == 201 and retried.body == first.body
    expect study.get("/codes").int_at("items.size") == 2
    for at in 0..2 {
      expect study.status_of(first.text_at("codes.{at}")) == "withdrawn"
    }
  })
}

test "a withdrawn code admits nobody, and frees its place in every limit" {
  with_server(() => {
    study = new_study(Limits {
      planned_size: 2,
      max_tree_percent: 100,
      codes_per_respondent: 1,
      code_budget: 1,
    })

    seed = study.seed()
    lost = study.code_for(seed)
    expect study.issue(seed, 1).status() == 409
    expect study.withdraw(lost).status() == 204
    expect study.admit(lost).text_at("code") == "code_withdrawn"

    replacement = study.code_for(seed)
    expect study.admit(replacement).status() == 201
    expect study.withdraw(replacement).text_at("code") == "code_used"
  })
}

test "a code that's used and withdrawn at once is only one of those" {
  with_server(() => {
    study = new_study()
    code = study.code_for(study.seed())
    statuses = tasks.map_index(2, i => {
      if i == 0 { study.admit(code).status() } else { study.withdraw(code).status() }
    })

    expect statuses == [201, 409] or statuses == [409, 204]
  })
}

test "a full tree gets more codes only once the rest of the sample has grown" {
  with_server(() => {
    study = new_study(Limits { ..roomy, planned_size: 4, max_tree_percent: 50 })
    recruit = study.recruit(study.seed())
    for _ in 0..3 {
      expect study.issue(recruit, 1).text_at("code") == "tree_full"
      _ = study.seed()
    }

    expect study.issue(recruit, 1).status() == 409  // That would be 3 of 5.
    _ = study.seed()
    expect study.issue(recruit, 1).status() == 201
  })
}

test "a code that's already out still works after the limits are lowered" {
  with_server(() => {
    study = new_study()
    code = study.code_for(study.seed())
    expect study.change_limits(`{"max_tree_percent":1,"code_budget":0}`).status() == 200
    expect study.admit(code).status() == 201
  })
}
