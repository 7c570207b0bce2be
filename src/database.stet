// The tables, and the constraints and rules that the database holds every write to.
import server/db
import server/db_rules
import server/idempotency_sql

pub type Migrations {}

// At startup the server runs any of these that it hasn't run before. To change a table, add a step
// at the end, and never edit one that has run.
pub Migrations is db.Schema {
  steps = [
    db.app_id("055a2fae04b56446"),
    idempotency_sql.create_table,
    db.step(
      "create_account",
      "create table account (id bigserial primary key, name text not null, token_hash bytea unique)",
    ),
    db.step(
      "create_study",
      """
        create table study (
          id bigserial primary key,
          name text not null,
          planned_size int not null check (planned_size >= 1),
          max_tree_percent int not null check (max_tree_percent between 1 and 100),
          codes_per_respondent int not null check (codes_per_respondent >= 1),
          code_budget int not null check (code_budget >= 0));
        create table member (
          study_id bigint not null references study,
          account_id bigint not null references account,
          role text not null check (role in ('researcher', 'interviewer', 'analyst')),
          primary key (study_id, account_id));
        create index member_by_account on member (account_id, study_id)
        """,
    ),
    db_rules.always(
      "study_has_researcher",
      "study",
      "exists (select 1 from member where study_id = study.id and role = 'researcher')",
      message: "a study needs at least one researcher",
    ),
    db.step(
      "create_question",
      """
        create table question (
          study_id bigint not null references study,
          position int not null,
          key text not null,
          prompt text not null,
          choices text[] not null,
          primary key (study_id, position),
          unique (study_id, key))
        """,
    ),
    db.step(
      "create_respondent",
      """
        create table respondent (
          study_id bigint not null references study,
          id bigint not null,
          seed_id bigint not null,
          recruiter_id bigint,
          generation int not null,
          answers smallint[] not null,
          recorded_by bigint not null,
          recorded_at timestamptz not null default now(),
          primary key (study_id, id),
          unique (study_id, seed_id, id),
          constraint seed_starts_tree check (
            recruiter_id is not null or (generation = 0 and seed_id = id)))
        """,
    ),
    db.step(
      "create_code",
      """
        create table code (
          study_id bigint not null references study,
          code text not null,
          holder_id bigint not null,
          seed_id bigint not null,
          status text not null check (status in ('open', 'used', 'withdrawn')),
          primary key (study_id, code),
          unique (study_id, holder_id, code),
          foreign key (study_id, seed_id, holder_id) references respondent (study_id, seed_id, id));
        create index code_by_tree on code (study_id, seed_id, status)
        """,
    ),
    db.step(
      "admit_by_code",
      """
        alter table respondent
          add column code text,
          add column recruiter_generation int generated always as (generation - 1) stored,
          add unique (study_id, id, seed_id, generation),
          add constraint recruit_has_code check ((recruiter_id is null) = (code is null)),
          add constraint code_admits_one unique (study_id, code),
          add constraint recruiter_held_code
            foreign key (study_id, recruiter_id, code) references code (study_id, holder_id, code);
        alter table respondent add constraint follows_recruiter
          foreign key (study_id, recruiter_id, seed_id, recruiter_generation)
          references respondent (study_id, id, seed_id, generation)
        """,
    ),
    db_rules.always(
      "used_code_has_recruit",
      "code",
      """
        (status = 'used') = exists (select 1 from respondent
          where respondent.study_id = code.study_id and respondent.code = code.code)
        """,
    ),
    db_rules.on_update("code_closes_once", "code", "old.status = 'open' and new.status <> 'open'"),
    db.step(
      "exclude_responses",
      """
        alter table respondent
          add column excluded_because text,
          alter column answers drop not null,
          add constraint excluded_has_no_answers
            check ((excluded_because is null) = (answers is not null))
        """,
    ),
    db_rules.on_update(
      "only_exclusion_changes_respondent",
      "respondent",
      """
        old.excluded_because is null and new.excluded_because is not null
        and new.id = old.id and new.seed_id = old.seed_id and new.generation = old.generation
        and new.recruiter_id is not distinct from old.recruiter_id
        and new.code is not distinct from old.code
        """,
    ),
    db_rules.on_delete("respondent_is_kept", "respondent", "false"),
    // These repeat quota.stet's limits, for any write that doesn't ask it.
    db_rules.on_insert(
      "code_within_tree_share",
      "code",
      """
        100 * (
          (select count(*) from respondent
            where study_id = new.study_id and seed_id = new.seed_id and excluded_because is null)
          + (select count(*) from code
            where study_id = new.study_id and seed_id = new.seed_id and status = 'open'))
        <= (select max_tree_percent from study where id = new.study_id) * greatest(
          (select planned_size from study where id = new.study_id),
          (select count(*) from respondent
            where study_id = new.study_id and excluded_because is null))
        """,
    ),
    db_rules.on_insert(
      "code_within_allowance",
      "code",
      """
        (select count(*) from code
          where study_id = new.study_id and holder_id = new.holder_id and status <> 'withdrawn')
        <= (select codes_per_respondent from study where id = new.study_id)
        """,
    ),
    db_rules.on_insert(
      "code_within_budget",
      "code",
      """
        (select count(*) from code where study_id = new.study_id and status <> 'withdrawn')
        <= (select code_budget from study where id = new.study_id)
        """,
    ),
    db_rules.on_insert(
      "code_holder_not_excluded",
      "code",
      """
        exists (select 1 from respondent
          where study_id = new.study_id and id = new.holder_id and excluded_because is null)
        """,
    ),
    // The limits are only checked as a code is added, so it has to stay where it was counted.
    db_rules.on_update(
      "code_stays_with_holder",
      "code",
      """
        new.study_id = old.study_id and new.code = old.code
        and new.holder_id = old.holder_id and new.seed_id = old.seed_id
        """,
    ),
    db_rules.on_delete("code_is_kept", "code", "false"),
    db_rules.on_update("respondent_stays_in_study", "respondent", "new.study_id = old.study_id"),
    // An answer is stored by position, so changing a question would change what people said.
    db_rules.on_update("question_is_fixed", "question", "false"),
    db_rules.on_delete("question_is_kept", "question", "false"),
    db.step(
      "record_network_sizes",
      """
        alter table respondent
          add column network_size int check (network_size between 0 and 10000),
          add constraint excluded_has_no_network_size
            check (excluded_because is null or network_size is null)
        """,
    ),
    // The rules above keep this true afterward, since they let no open code reach that person.
    db_rules.on_update(
      "excluded_holds_no_open_code",
      "respondent",
      """
        new.excluded_because is null or not exists (select 1 from code
          where study_id = new.study_id and holder_id = new.id and status = 'open')
        """,
    ),
    // This comes after that rule, so that an older build that's still serving can't leave any more.
    db.step(
      "withdraw_codes_of_excluded",
      """
        update code set status = 'withdrawn'
        where status = 'open' and (study_id, holder_id) in
          (select study_id, id from respondent where excluded_because is not null)
        """,
    ),
  ]
}
