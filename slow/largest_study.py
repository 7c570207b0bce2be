#!/usr/bin/env python3
"""Builds the largest study that the limits allow, as one long chain, and times each route on it.

Each code is replaced once before it's used.
Set PROGRAM to the built server, and DATABASE_URL to a database that it may fill.
"""
import os
import random
import sys
import time

sys.path.insert(0, os.path.join(os.path.dirname(os.path.abspath(__file__)), "..", "test"))
from service import call, must, new_study, running

SEEDS, CODES = 1_000, 20_000
CHOICES = [f"{n:02}" + "é" * 98 for n in range(20)]
QUESTIONS = [{"key": f"q{n}", "prompt": "é" * 500, "choices": CHOICES} for n in range(50)]
rng = random.Random(1)


def interview():
    answers = {question["key"]: rng.choice(CHOICES) for question in QUESTIONS}
    return {"answers": answers, "network_size": rng.randint(0, 10_000)}


def timed(method, path, body=None):
    start = time.monotonic()
    reply = must(token, method, study + path, body)
    print(f"{(time.monotonic() - start) * 1000:6.0f} ms  {method} {path}", flush=True)
    return reply


def untimed(method, path, body):
    return must(token, method, study + path, body)


with running() as server:
    token, study = new_study(
        QUESTIONS, planned_size=CODES, max_tree_percent=100, codes_per_respondent=10, code_budget=CODES
    )
    for _ in range(SEEDS):
        last = untimed("POST", "/seeds", interview())["id"]
    assert call(token, "POST", study + "/seeds", {"answers": {}})[1]["code"] == "too_many_seeds"
    assert timed("GET", "/code-plan")["codes_planned"] == SEEDS * 10

    for n in range(1, CODES + 1):
        send = timed if n % 2_500 == 0 else untimed
        code = send("POST", f"/respondents/{last}/codes", {"count": 1})["codes"][0]
        code = send("POST", f"/codes/{code}/replacement", {})["code"]
        last = send("POST", "/respondents", {"code": code, **interview()})["id"]

    assert timed("GET", "/code-plan")["codes_left"] == 0
    assert timed("GET", "/trees")["sample_size"] == SEEDS + CODES
    assert timed("GET", f"/trees/{SEEDS}")["respondents"][-1]["generation"] == CODES
    assert timed("GET", "/questions/q0/homophily")["overall"]["pairs"] == CODES
    assert len(timed("GET", "/questions/q0/generations")["generations"]) == CODES + 1
    assert timed("GET", "/questions/q0/influence")["dominant_seed_id"] == SEEDS
    estimate = timed("GET", "/questions/q0/estimate")
    assert len(estimate["trees"]) == SEEDS and estimate["dominant_seed_id"] == SEEDS
    verdict = timed("GET", "/spread")
    assert verdict["concerns"] == ["dominated"]
    assert all(question["weighted_dominant_seed_id"] == SEEDS for question in verdict["questions"])
    assert {(each["answered"], each["pairs"]) for each in verdict["questions"]} == {(SEEDS + CODES, CODES)}
    assert len(timed("GET", "/respondents")["items"]) == 100
    assert timed("GET", "/codes?status=open")["items"] == []
    timed("POST", f"/respondents/{last}/exclusion", {"reason": "é" * 1_000})
