// What an exclusion does to the response, to codes and to the limits. Each report's own tests show
// how it treats an excluded person.
import json
import keys
import sql
import tasks
import server/db { Schema }
import server/scenarios { Reply }
import server/test_db
import ./database { Migrations }
import ./main
import ./quota { Limits }
import ./scenes {
  Study, interview, is_conflict, new_study, of_each_tree, roomy, study_of, typical, with_server,
}

with scenarios, Keys, keys.KeyChecks = scenes.test_keys()

// ## The response

test "an exclusion erases the answers, and keeps the recruits' ancestry" {
  with_server(() => {
    study = new_study()
    fake = study.recruit(study.seed(), "C")
    (child, unused) = (study.recruit(fake), study.code_for(fake))
    before = study.get("/respondents/{child}").body
    expect study.exclude(fake).status() == 204

    shown = study.get("/respondents/{fake}")
    expect shown.json_at("answers") == "null" and shown.int_at("recruiter_id") == 1
    expect shown.text_at("excluded_because") == "has no truck"
    expect test_db.rows("select answers from respondent where id = 2")[0][0] is none
    expect study.get("/respondents/{child}").body == before

    expect study.issue(fake, 1).text_at("code") == "excluded"
    expect study.exclude(fake).text_at("code") == "excluded"
    expect study.admit(unused).text_at("code") == "code_withdrawn"
  })
}

fn exclude_because(study: Study, id: Int, reason: Str) -> Reply {
  study.post("/respondents/{id}/exclusion", json.object().put("reason", reason).finish())
}

test "an exclusion needs a respondent, and a reason of up to 1,000 characters" {
  with_server(() => {
    study = study_of(["T"])
    code = study.code_for(1)
    for bad in [" ", "a".repeat(1_001)] {
      refused = exclude_because(study, 1, bad)
      expect refused.status() == 400 and refused.text_at("field") == "reason"
    }

    expect study.get("/respondents/1").text_at("answers.food") == "tacos"
    expect study.status_of(code) == "open"
    expect study.exclude(99).status() == 404

    expect exclude_because(study, 1, "é".repeat(1_000)).status() == 204
    expect study.status_of(code) == "withdrawn"
  })
}

test "a late retry of an interview doesn't bring excluded answers back" {
  with_server(() => {
    study = new_study()
    client = study.researcher.client.with_header("idempotency-key", "k")
    (path, body) = ("{study.path}/seeds", interview([("food", "curry")]))
    first = client.post(path, body)
    _ = study.exclude(first.int_at("id"))

    retried = client.post(path, body)
    expect retried.body == first.body and not retried.contains("curry")
    expect study.get("/questions/food/influence").json_at("counts") == "[0,0]"
  })
}

test "an exclusion erases the network size, and a late retry doesn't bring it back" {
  with_server(() => {
    study = new_study()
    client = study.researcher.client.with_header("idempotency-key", "k")
    first = client.post("{study.path}/seeds", interview(network_size: "25"))
    expect study.exclude(1).status() == 204
    expect client.post("{study.path}/seeds", interview(network_size: "25")).body == first.body

    expect study.get("/respondents/1").json_at("network_size") == "null"
    expect test_db.rows("select network_size from respondent") == [[none]]
  })
}

// ## Their codes

// The first tree's open codes and room, and the study's codes left.
fn codes_and_room(study: Study) -> [Int; 3] {
  found = study.get("/trees")
  [found.int_at("trees.0.open_codes"), found.int_at("trees.0.room"), found.int_at("codes_left")]
}

test "an exclusion withdraws that person's unused codes, and no others" {
  with_server(() => {
    study = new_study(typical)
    seed = study.seed()
    (a, b, c) = (study.code_for(seed), study.code_for(seed), study.code_for(seed))
    d = study.code_for(study.admit(b).int_at("id"))
    expect codes_and_room(study) == [3, 85, 596]

    expect study.exclude(seed).status() == 204
    expect [a, b, c, d].map(code => study.status_of(code))
      == ["withdrawn", "used", "withdrawn", "open"]
    expect codes_and_room(study) == [1, 88, 598]

    expect is_conflict(study.admit(a), "code_withdrawn")
    expect is_conflict(study.replace(c), "code_withdrawn")
    expect is_conflict(study.issue(seed, 1), "excluded")
    expect study.admit(d).body == `{"id":3,"seed_id":1,"recruiter_id":2,"generation":2}`
  })
}

test "an excluded respondent gets no replacement, since their codes have been withdrawn" {
  with_server(() => {
    study = study_of(["T"])
    issued = study.issue(1, 3)
    codes = List.filled_by(3, at => issued.text_at("codes.{at}"))
    _ = study.exclude(1)
    expect is_conflict(study.replace(codes[0]), "code_withdrawn")
    expect is_conflict(study.withdraw(codes[0]), "code_withdrawn")
    expect study.get("/codes").int_at("items.size") == 3
    for code in codes { expect study.status_of(code) == "withdrawn" }
  })
}

test "whatever fails, an exclusion and its withdrawals both happen, or neither does" {
  set_time_limit(5m)
  with_server(() => {
    study = new_study(typical)
    _ = study.issue(study.seed(), 2)
    reply = simulate(() => study.exclude(1))

    is_excluded = study.get("/respondents/1").json_at("excluded_because") != "null"
    if reply.end is :status(204) { expect is_excluded }
    status = if is_excluded { "withdrawn" } else { "open" }
    expect study.get("/codes?status={status}").int_at("items.size") == 2
  })
}

test "an exclusion leaves no open code, though an interview and a replacement race it" {
  order = each("EIR", "ERI", "IER", "IRE", "REI", "RIE")
  with_server(() => {
    study = new_study(typical)
    (a, b) = (study.code_for(study.seed()), study.code_for(1))
    replies = tasks.map_index(3, at => match order[at] {
      'E' => study.exclude(1)
      'I' => study.admit(a)
      else => study.replace(b)
    })

    for at, reply in replies {
      if order[at] == 'E' {
        expect reply.status() == 204
      } else {
        expect reply.status() == 201 or is_conflict(reply, "code_withdrawn")
      }
    }

    expect study.get("/codes?holder_id=1&status=open").int_at("items.size") == 0
  })
}

// ## The limits

test "an exclusion frees a place in the tree, but not the code that was used" {
  with_server(() => {
    study = new_study(Limits { ..roomy, max_tree_percent: 2 })
    seed = study.seed()
    code = study.code_for(seed)
    fake = study.admit(code).int_at("id")
    expect study.issue(seed, 1).text_at("code") == "tree_full"

    expect study.exclude(fake).status() == 204
    expect study.admit(code).text_at("code") == "code_used"
    expect study.issue(seed, 1).status() == 201
  })
}

test "false responses elsewhere stop raising a tree's limit once they're excluded" {
  with_server(() => {
    study = new_study(Limits { ..roomy, planned_size: 1, max_tree_percent: 50 })
    seeds = List.filled_by(4, _ => study.seed())
    expect study.withdraw(study.code_for(seeds[0])).status() == 204
    expect study.exclude(seeds[3]).status() == 204
    expect study.issue(seeds[0], 1).text_at("code") == "tree_full"
  })
}

test "if everyone is excluded, the trees remain, but there's no sample and nobody to give codes to" {
  with_server(() => {
    study = study_of(["TCT", "CT"])
    for id in 1..=5 { expect study.exclude(id).status() == 204 }

    forest = study.get("/trees")
    expect forest.int_at("sample_size") == 0 and forest.int_at("codes_left") == 597
    expect of_each_tree(forest, "excluded") == "3 2"
    expect of_each_tree(forest, "depth") == "2 1"
    expect of_each_tree(forest, "share") == "null null"
    expect of_each_tree(forest, "room") == "90 90"
    expect study.get("/code-plan").json_at("grants") == "[]"

    verdict = study.get("/spread")
    expect verdict.json_at("concerns") == `["near_seeds","unsettled","few_pairs"]`
    expect verdict.json_at("share_beyond_circles") == "null"
    expect is_conflict(study.estimate(), "no_network_sizes")
  })
}

// ## Upgrading

// The migrations of the last build whose exclusions left codes open. Its newest one added network
// sizes. A step's name can't be read, so that's found by its statement.
fn steps_of_older_build() -> List<db.Step> {
  newest = Migrations.steps.find_where(step => {
    step.statement().with_placeholders().contains("add column network_size")
  })

  copy Migrations.steps[..(newest else panic("a migration that has run is never removed")) + 1]
}

// In study 1, seed 1 was excluded while they held A and C, and B had admitted respondent 2. Study 2
// has a seed with the same id, who wasn't excluded.
const old_rows: [Sql] = [
  "insert into account (name) values ('rita')",
  """
    with team as (insert into member values (1, 1, 'researcher'), (2, 1, 'researcher'))
    insert into study values (1, 'One', 300, 30, 3, 600), (2, 'Two', 300, 30, 3, 600)
    """,
  """
    with issued as (insert into code values (1, 'A', 1, 1, 'open'), (1, 'B', 1, 1, 'used'),
      (1, 'C', 1, 1, 'open'), (1, 'D', 2, 1, 'open'), (2, 'E', 1, 1, 'open'))
    insert into respondent
      (study_id, id, seed_id, generation, recruiter_id, code, answers, recorded_by)
    values (1, 1, 1, 0, null, null, array[0], 1), (1, 2, 1, 1, 1, 'B', array[0], 1),
      (2, 1, 1, 0, null, null, array[0], 1)
    """,
  "update respondent set excluded_because = 'x', answers = null where study_id = 1 and id = 1",
]

test "the unused codes of someone who was excluded by an older build are withdrawn at startup" {
  test_db.run(main.main, steps_of_older_build(), inserts: old_rows, () => {
    expect test_db.rows("select status from code order by code")
      == [["withdrawn"], ["used"], ["withdrawn"], ["open"], ["open"]]
  })
}
