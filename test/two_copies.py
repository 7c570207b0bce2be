#!/usr/bin/env python3
"""Races requests through two copies of the server that share a database.

There are three scenes, each with a study of its own: a whole survey, codes that are used and
replaced at once, and exclusions of people whose codes are in use.
"""
import random
from collections import Counter
from concurrent.futures import ThreadPoolExecutor

from service import PORT, call, must, new_study, running

PORTS = [PORT, PORT + 1]
FOODS = ["tacos", "curry"]
QUESTIONS = [{"key": "food", "prompt": "What do you sell?", "choices": FOODS}]
rng = random.Random(1)


class Study:
    """A new study, whose researcher makes each call. A request is a path and a body to POST."""

    def __init__(self, **limits):
        self.token, self.path = new_study(QUESTIONS, planned_size=300, max_tree_percent=20, **limits)

    def get(self, path):
        return must(self.token, "GET", self.path + path)

    def post(self, path, body):
        return must(self.token, "POST", self.path + path, body)

    def send(self, request, port):
        """Returns the status and the reply, even of a refusal."""
        path, body = request
        return call(self.token, "POST", self.path + path, body, port)

    def race(self, requests):
        """Sends each request to both copies at once, and returns the replies that succeeded."""
        sent = [(request, port) for request in requests for port in PORTS]
        with ThreadPoolExecutor(12) as pool:
            replies = list(pool.map(lambda each: self.send(*each), sent))
        assert all(status in (201, 409) for status, _ in replies), replies
        return [reply for status, reply in replies if status == 201]


def issue(holder, count):
    return f"/respondents/{holder}/codes", {"count": count}


def interview(code):
    return "/respondents", {"code": code, "answers": {"food": rng.choice(FOODS)}}


def replacement(code):
    return f"/codes/{code}/replacement", {}


def exclusion(respondent):
    return f"/respondents/{respondent}/exclusion", {"reason": "has no truck"}


def run_a_whole_survey():
    """Fills every tree to its share, then kills both copies and checks what a new one finds."""
    with running(PORTS[0]), running(PORTS[1]):
        study = Study(codes_per_respondent=2, code_budget=1000)
        wave = [study.post("/seeds", {"answers": {"food": "tacos"}}) for _ in range(5)]
        everyone = list(wave)
        while wave:
            issued = study.race(issue(person["id"], 2) for person in wave)
            issued += study.race(issue(person["id"], 1) for person in wave)
            codes = [code for reply in issued for code in reply["codes"]]
            assert len(codes) <= 2 * len(wave)
            wave = study.race(interview(code) for code in codes)
            assert len(wave) == len(codes), "each code admits one respondent"
            everyone += wave

    by_id = {person["id"]: person for person in everyone}
    assert Counter(person["seed_id"] for person in everyone) == {seed: 60 for seed in range(1, 6)}
    for person in everyone[5:]:
        assert person["generation"] == by_id[person["recruiter_id"]]["generation"] + 1

    with running():
        assert [tree["size"] for tree in study.get("/trees")["trees"]] == [60] * 5
        assert study.get("/code-plan")["grants"] == []
        assert study.get("/questions/food/homophily")["overall"]["pairs"] == 295
        assert study.get("/spread")["sample_size"] == 300


def use_and_replace_at_once():
    """Every code so far is used and replaced at once, until none is open."""
    with running(PORTS[0]), running(PORTS[1]):
        study = Study(codes_per_respondent=10, code_budget=50)
        holder_of = {}
        for _ in range(5):
            seed = study.post("/seeds", {"answers": {}})["id"]
            for code in study.post(*issue(seed, 10))["codes"]:
                holder_of[code] = seed

        recruits, open_codes = [], len(holder_of)
        while open_codes:
            won = study.race(
                request(code) for code in holder_of for request in rng.sample([interview, replacement], 2)
            )
            assert len(won) == open_codes, "each open code is either used or replaced, once"
            recruits += [reply for reply in won if "id" in reply]
            new_codes = {reply["code"]: reply["holder_id"] for reply in won if "code" in reply}
            holder_of.update(new_codes)
            open_codes = len(new_codes)

        assert len(holder_of) > 50, "some codes were replaced"
        assert Counter(person["recruiter_id"] for person in recruits) == {seed: 10 for seed in range(1, 6)}
        assert study.get("/codes?status=open")["items"] == []


def exclude_while_codes_are_in_use():
    """Each seed is excluded while their codes are being used, replaced and added to."""
    with running(PORTS[0]), running(PORTS[1]):
        study = Study(codes_per_respondent=3, code_budget=600)
        for _ in range(30):
            seed = study.post("/seeds", {"answers": {}})["id"]
            a, b = study.post(*issue(seed, 2))["codes"]
            rivals = [exclusion(seed), interview(a), replacement(b), issue(seed, 1)]
            with ThreadPoolExecutor(len(rivals)) as pool:
                sent = {
                    path: pool.submit(study.send, (path, body), rng.choice(PORTS))
                    for path, body in rng.sample(rivals, len(rivals))
                }
            excluded, *others = [sent[path].result() for path, _ in rivals]
            assert excluded[0] == 204, excluded
            for (status, reply), refusal in zip(others, ["code_withdrawn", "code_withdrawn", "excluded"]):
                assert status == 201 or (status, reply["code"]) == (409, refusal), (status, reply)
            assert study.get("/codes?status=open")["items"] == []


run_a_whole_survey()
use_and_replace_at_once()
exclude_while_codes_are_in_use()
