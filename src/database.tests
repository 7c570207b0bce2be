// These go around the routes, to show that the database keeps the rules by itself.
import keys
import sql
import server/db { Db }
import server/scenarios
import server/test_db
import ./quota { Limits }
import ./scenes { new_study, roomy, with_server }

with scenarios, Keys, keys.KeyChecks = scenes.test_keys()

// Returns why the database refused the statement, or "saved".
fn outcome(statement: Sql) -> Text {
  with db.Pool = db.new_pool(), Db = test_db.of_scene() {
    _ = db.execute(db.unchecked(statement)) catch e { return e.operator_message() }
  }

  "saved"
}

fn add_recruit(code: Str, recruiter: Int, seed: Int, generation: Int) -> Text {
  outcome("""
    with used as (update code set status = 'used' where code = {code} and status = 'open')
    insert into respondent
      (study_id, id, code, recruiter_id, seed_id, generation, answers, recorded_by)
    values (1, (select max(id) + 1 from respondent), {code}, {recruiter}, {seed}, {generation},
      array[0, 0], 1)
    """)
}

fn add_without_code(recruiter: Int?, seed: Int, generation: Int) -> Text {
  outcome("""
    insert into respondent (study_id, id, recruiter_id, seed_id, generation, answers, recorded_by)
    values (1, 2, {recruiter}, {seed}, {generation}, array[0, 0], 1)
    """)
}

fn add_code(holder: Int) -> Text {
  outcome("""
    insert into code (study_id, code, holder_id, seed_id, status)
    values (1, 'AAAAA-AAAAA', {holder}, {holder}, 'open')
    """)
}

fn withdraw_and(change: Sql) -> Text {
  outcome("update code set status = 'withdrawn', {change} where status = 'open'")
}

test "the database admits one recruit for a code, directly below its holder" {
  with_server(() => {
    study = new_study()
    (seed, other) = (study.seed(), study.seed())
    (code, withdrawn) = (study.code_for(seed), study.code_for(seed))
    _ = study.withdraw(withdrawn)

    expect add_recruit(code, seed, seed, generation: 0).contains("follows_recruiter")
    expect add_recruit(code, seed, seed, generation: 2).contains("follows_recruiter")
    expect add_recruit(code, seed, other, generation: 1).contains("follows_recruiter")
    expect add_recruit(code, other, other, generation: 1).contains("recruiter_held_code")
    expect add_recruit(withdrawn, seed, seed, generation: 1).contains("used_code_has_recruit")
    expect outcome("update code set status = 'used' where status = 'open'")
      .contains("used_code_has_recruit")
    expect add_recruit(code, seed, seed, generation: 1) == "saved"
    expect add_recruit(code, seed, seed, generation: 1).contains("code_admits_one")
    expect outcome("update code set status = 'open' where status = 'withdrawn'")
      .contains("code_closes_once")
  })
}

test "the database lets nobody in without a code, except as the start of a new tree" {
  with_server(() => {
    seed = new_study().seed()
    expect add_without_code(recruiter: seed, seed: seed, generation: 1).contains("recruit_has_code")
    expect add_without_code(recruiter: none, seed: seed, generation: 0).contains("seed_starts_tree")
    expect add_without_code(recruiter: none, seed: 2, generation: 1).contains("seed_starts_tree")
    expect add_without_code(recruiter: none, seed: 2, generation: 0) == "saved"
  })
}

test "the database keeps ancestry, and no excluded answers" {
  with_server(() => {
    study = new_study()
    _ = study.seed()
    expect outcome("update respondent set excluded_because = 'x'")
      .contains("excluded_has_no_answers")
    expect outcome(
      "update respondent set excluded_because = 'x', answers = null, id = 9, seed_id = 9"
    ).contains("only_exclusion_changes_respondent")
    expect outcome("delete from respondent").contains("respondent_is_kept")
  })
}

test "the database keeps a response in its study, and its answers and questions as they were" {
  with_server(() => {
    (study, _) = (new_study(), new_study(name: "ray"))
    _ = study.seed()
    expect outcome("update respondent set excluded_because = 'x', answers = null, study_id = 2")
      .contains("respondent_stays_in_study")
    expect outcome("update respondent set answers = array[1, 1]")
      .contains("only_exclusion_changes_respondent")
    expect outcome("update question set choices = array['curry', 'tacos'] where key = 'food'")
      .contains("question_is_fixed")
    expect outcome("delete from question where key = 'food'").contains("question_is_kept")

    _ = study.exclude(1)
    expect outcome("update respondent set excluded_because = null, answers = array[0, 0]")
      .contains("only_exclusion_changes_respondent")
  })
}

test "the database keeps a network size as it was given, and none for an excluded respondent" {
  with_server(() => {
    _ = new_study().seed("X25")
    expect outcome("update respondent set network_size = 26")
      .contains("only_exclusion_changes_respondent")
    expect outcome("update respondent set excluded_because = 'x', answers = null")
      .contains("excluded_has_no_network_size")
    expect outcome(
      "update respondent set excluded_because = 'x', answers = null, network_size = null"
    ) == "saved"
  })
}

test "the database refuses a code past any limit" {
  with_server(() => {
    study = new_study(Limits { ..roomy, max_tree_percent: 2 })
    seed = study.seed()
    _ = study.code_for(seed)
    expect add_code(seed).contains("code_within_tree_share")
    _ = study.change_limits(`{"max_tree_percent":3,"codes_per_respondent":1}`)
    expect add_code(seed).contains("code_within_allowance")
    _ = study.change_limits(`{"codes_per_respondent":2,"code_budget":1}`)
    expect add_code(seed).contains("code_within_budget")
    _ = study.change_limits(`{"code_budget":2}`)
    expect add_code(seed) == "saved"
  })
}

test "the database keeps every code, with the holder who was given it" {
  with_server(() => {
    (study, elsewhere) = (new_study(), new_study(name: "ray"))
    (seed, other, _) = (study.seed(), study.seed(), elsewhere.seed())
    recruit = study.recruit(seed)
    _ = study.withdraw(study.code_for(seed))
    _ = study.code_for(seed)

    for outcome_of_move in [
      withdraw_and("holder_id = {recruit}"),
      withdraw_and("holder_id = {other}, seed_id = {other}"),
      withdraw_and("study_id = {elsewhere.id}"),
      withdraw_and("code = 'AAAAA-AAAAA'"),
    ] {
      expect outcome_of_move.contains("code_stays_with_holder")
    }

    for status in ["open", "withdrawn"] {
      expect outcome("delete from code where status = {status}").contains("code_is_kept")
    }

    expect withdraw_and("holder_id = {seed}") == "saved"
  })
}

test "the database refuses an excluded respondent a new code, or a recruit by an old one" {
  with_server(() => {
    (study, elsewhere) = (new_study(), new_study(name: "ray"))
    (fake, real, _) = (study.seed(), study.seed(), elsewhere.seed())
    code = study.code_for(fake)
    expect study.exclude(fake).status() == 204
    expect add_code(fake).contains("code_holder_not_excluded")
    expect add_code(real) == "saved"
    expect add_recruit(code, fake, fake, generation: 1).contains("used_code_has_recruit")
  })
}

test "the database excludes nobody who still holds an open code" {
  with_server(() => {
    (study, elsewhere) = (new_study(), new_study(name: "ray"))
    fake = study.seed()
    _ = elsewhere.code_for(elsewhere.seed())
    _ = study.code_for(study.recruit(fake))
    code = study.code_for(fake)

    exclusion: Sql = """
      update respondent set excluded_because = 'x', answers = null
      where study_id = {study.id} and id = {fake}
      """
    expect outcome(exclusion).contains("excluded_holds_no_open_code")
    _ = study.withdraw(code)
    expect outcome(exclusion) == "saved"
  })
}
