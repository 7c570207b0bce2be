#!/usr/bin/env python3
"""Checks that a study of the largest size gets quick answers, even if Postgres plans badly."""
import os
import subprocess

from service import must, new_study, running

SEEDS, CODES = 1_000, 20_000
QUESTIONS = [{"key": "food", "prompt": "What do you sell?", "choices": ["tacos", "curry"]}]
DATABASE_URL = os.environ["DATABASE_URL"]

# Going through a study once takes a fiftieth of this.
STATEMENT_TIMEOUT = "3s"


def run_sql(statements):
    subprocess.run(["psql", DATABASE_URL, "--quiet", "--command", statements], check=True)


def add_largest_study():
    """Returns a token and a path. Each seed starts a chain, and every code has been used."""
    token, study = new_study(
        QUESTIONS, planned_size=CODES, max_tree_percent=100, codes_per_respondent=3, code_budget=CODES
    )
    # The routes would take minutes to record these, and so would the rules' triggers to check them.
    run_sql(f"""
        alter table code disable trigger user;
        alter table respondent disable trigger user;
        with person as (
          select {study.split("/")[-1]} as study_id, id, (id - 1) % {SEEDS} + 1 as seed_id,
            (id - 1) / {SEEDS} as generation,
            case when id > {SEEDS} then id - {SEEDS} end as recruiter_id,
            case when id > {SEEDS} then 'AAAAA-' || lpad(id::text, 5, '0') end as code
          from generate_series(1, {SEEDS + CODES}) id),
        used as (
          insert into code (study_id, code, holder_id, seed_id, status)
          select study_id, code, recruiter_id, seed_id, 'used' from person where generation > 0)
        insert into respondent
          (study_id, id, seed_id, generation, recruiter_id, code, answers, recorded_by)
        select *, array[id % 2], 1 from person;
        alter table code enable trigger user;
        alter table respondent enable trigger user
        """)
    return token, study


def running_with(**options):
    """Runs the server with these settings of Postgres's, and a limit on each statement's time."""
    flags = "%20".join(f"-c%20{name}%3D{value}" for name, value in options.items())
    query = f"statement_timeout={STATEMENT_TIMEOUT}&options={flags}"
    return running(DATABASE_URL=DATABASE_URL + ("&" if "?" in DATABASE_URL else "?") + query)


# Postgres only refreshes a table's statistics once a tenth of it has changed. So beside enough
# earlier studies, it takes a new one to be empty, however large that has grown.
with running():
    run_sql("alter table code set (autovacuum_enabled = off)")
    run_sql("alter table respondent set (autovacuum_enabled = off)")
    add_largest_study()
    run_sql("analyze code, respondent")
    token, study = add_largest_study()

with running_with():
    assert must(token, "GET", study + "/code-plan")["codes_left"] == 0
