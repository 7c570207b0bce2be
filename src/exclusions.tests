// What an exclusion does to codes.
import keys
import sql
import tasks
import server/db { Schema }
import server/scenarios
import server/test_db
import ./database { Migrations }
import ./main
import ./scenes { Study, is_conflict, new_study, typical, with_server }

with scenarios, Keys, keys.KeyChecks = scenes.test_keys()

fn status_of(study: Study, code: Str) -> Text { study.get("/codes/{code}").text_at("status") }

// The first tree's open codes and room, and the study's codes left.
fn counts(study: Study) -> [Int; 3] {
  found = study.get("/trees")
  [found.int_at("trees.0.open_codes"), found.int_at("trees.0.room"), found.int_at("codes_left")]
}

test "an exclusion withdraws that person's unused codes, and no others" {
  with_server(() => {
    study = new_study(typical)
    seed = study.seed()
    (a, b, c) = (study.code_for(seed), study.code_for(seed), study.code_for(seed))
    d = study.code_for(study.admit(b).int_at("id"))
    expect counts(study) == [3, 85, 596]

    expect study.exclude(seed).status() == 204
    expect [a, b, c, d].map(code => status_of(study, code))
      == ["withdrawn", "used", "withdrawn", "open"]
    expect counts(study) == [1, 88, 598]

    expect is_conflict(study.admit(a), "code_withdrawn")
    expect is_conflict(study.replace(c), "code_withdrawn")
    expect is_conflict(study.issue(seed, 1), "excluded")
    expect study.admit(d).body == `{"id":3,"seed_id":1,"recruiter_id":2,"generation":2}`
  })
}

test "whatever fails, an exclusion and its withdrawals both happen, or neither does" {
  set_time_limit(5m)
  with_server(() => {
    study = new_study(typical)
    _ = study.issue(study.seed(), 2)
    reply = simulate(() => study.exclude(1))

    is_excluded = study.get("/respondents/1").json_at("excluded_because") != "null"
    if reply.end is :status(204) { expect is_excluded }
    status = if is_excluded { "withdrawn" } else { "open" }
    expect study.get("/codes?status={status}").int_at("items.size") == 2
  })
}

test "an exclusion leaves no open code, though an interview and a replacement race it" {
  order = each("EIR", "ERI", "IER", "IRE", "REI", "RIE")
  with_server(() => {
    study = new_study(typical)
    (a, b) = (study.code_for(study.seed()), study.code_for(1))
    replies = tasks.map_index(3, at => match order[at] {
      'E' => study.exclude(1)
      'I' => study.admit(a)
      else => study.replace(b)
    })

    for at, reply in replies {
      if order[at] == 'E' {
        expect reply.status() == 204
      } else {
        expect reply.status() == 201 or is_conflict(reply, "code_withdrawn")
      }
    }

    expect study.get("/codes?holder_id=1&status=open").int_at("items.size") == 0
  })
}

// In study 1, seed 1 was excluded while they held A and C, and B had admitted respondent 2. Study 2
// has a seed with the same id, who wasn't excluded.
const old_rows: [Sql] = [
  "insert into account (name) values ('rita')",
  """
    with team as (insert into member values (1, 1, 'researcher'), (2, 1, 'researcher'))
    insert into study values (1, 'One', 300, 30, 3, 600), (2, 'Two', 300, 30, 3, 600)
    """,
  """
    with issued as (insert into code values (1, 'A', 1, 1, 'open'), (1, 'B', 1, 1, 'used'),
      (1, 'C', 1, 1, 'open'), (1, 'D', 2, 1, 'open'), (2, 'E', 1, 1, 'open'))
    insert into respondent
      (study_id, id, seed_id, generation, recruiter_id, code, answers, recorded_by)
    values (1, 1, 1, 0, null, null, array[0], 1), (1, 2, 1, 1, 1, 'B', array[0], 1),
      (2, 1, 1, 0, null, null, array[0], 1)
    """,
  "update respondent set excluded_because = 'x', answers = null where study_id = 1 and id = 1",
]

test "the unused codes of someone who was excluded by an older build are withdrawn at startup" {
  older = Migrations.steps[..24]  // Those before excluded_holds_no_open_code.
  test_db.run(main.main, older, inserts: old_rows, () => {
    expect test_db.rows("select status from code order by code")
      == [["withdrawn"], ["used"], ["withdrawn"], ["open"], ["open"]]
  })
}
