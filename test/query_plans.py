#!/usr/bin/env python3
"""Checks that a study of the largest size gets quick answers, however badly Postgres plans."""
import os
import subprocess

from service import must, new_study, running

SEEDS, CODES = 999, 19_998  # This leaves room for the writes below.
QUESTIONS = [{"key": "food", "prompt": "What do you sell?", "choices": ["tacos", "curry"]}]
DATABASE_URL = os.environ["DATABASE_URL"]

# Going through a table a few times takes a small part of this. Doing so for each respondent, or
# for each tree, takes far longer.
STATEMENT_TIMEOUT = "3s"


def run_sql(statements):
    subprocess.run(["psql", DATABASE_URL, "--quiet", "--command", statements], check=True)


def add_largest_study():
    """Returns a token and a path. Each seed starts a chain, and every code has been used."""
    token, study = new_study(
        QUESTIONS, planned_size=20_000, max_tree_percent=100, codes_per_respondent=3, code_budget=20_000
    )
    # The routes would take minutes to record these, and so would the rules' triggers to check them.
    run_sql(f"""
        alter table code disable trigger user;
        alter table respondent disable trigger user;
        with person as (
          select {study.split("/")[-1]} as study_id, id, (id - 1) % {SEEDS} + 1 as seed_id,
            (id - 1) / {SEEDS} as generation,
            case when id > {SEEDS} then id - {SEEDS} end as recruiter_id,
            case when id > {SEEDS} then 'AAAAA-' || lpad(id::text, 5, '0') end as code
          from generate_series(1, {SEEDS + CODES}) id),
        used as (
          insert into code (study_id, code, holder_id, seed_id, status)
          select study_id, code, recruiter_id, seed_id, 'used' from person where generation > 0)
        insert into respondent
          (study_id, id, seed_id, generation, recruiter_id, code, answers, network_size, recorded_by)
        select *, array[id % 2], id % 50, 1 from person;
        alter table code enable trigger user;
        alter table respondent enable trigger user
        """)
    return token, study


def call_each_route(token, study):
    """Calls every route that reaches a study's respondents or codes."""
    seed = must(token, "POST", study + "/seeds", {"answers": {"food": "tacos"}})["id"]
    used, lost = must(token, "POST", f"{study}/respondents/{seed}/codes", {"count": 2})["codes"]
    recruit = must(token, "POST", study + "/respondents", {"code": used, "answers": {}})["id"]
    replacement = must(token, "POST", f"{study}/codes/{lost}/replacement", {})["code"]
    must(token, "DELETE", f"{study}/codes/{replacement}")
    must(token, "POST", f"{study}/respondents/{recruit}/codes", {"count": 1})
    must(token, "POST", f"{study}/respondents/{recruit}/exclusion", {"reason": "has no truck"})

    for path in [
        "/respondents",
        f"/respondents/{recruit}",
        "/codes?status=used",
        f"/codes/{used}",
        "/trees/1",
        "/questions/food/homophily",
        "/questions/food/generations",
        "/questions/food/influence",
        "/questions/food/estimate",
        "/spread",
    ]:
        must(token, "GET", study + path)

    assert must(token, "GET", study + "/trees")["sample_size"] == SEEDS + CODES + 1
    assert must(token, "GET", study + "/code-plan")["codes_planned"] == 1


def running_with(**options):
    """Runs the server with these settings of Postgres's, and a limit on each statement's time."""
    flags = "%20".join(f"-c%20{name}%3D{value}" for name, value in options.items())
    query = f"statement_timeout={STATEMENT_TIMEOUT}&options={flags}"
    return running(DATABASE_URL=DATABASE_URL + ("&" if "?" in DATABASE_URL else "?") + query)


# Postgres only refreshes a table's statistics once a tenth of it has changed. So beside enough
# earlier studies, it takes a new one to be empty, however large that has grown.
with running():
    run_sql("alter table code set (autovacuum_enabled = off)")
    run_sql("alter table respondent set (autovacuum_enabled = off)")
    older = [add_largest_study() for _ in range(5)]
    run_sql("analyze code, respondent")
    new = add_largest_study()

with running_with():
    call_each_route(*new)

# No statement may count on a good plan, so here each gets the worst: no index, and only nested
# loops. Postgres would take these for statements that are worth compiling, hence `jit`.
shortcuts = ["indexscan", "indexonlyscan", "bitmapscan", "hashjoin", "mergejoin", "memoize"]
with running_with(jit="off", **{f"enable_{name}": "off" for name in shortcuts}):
    call_each_route(*older[0])
