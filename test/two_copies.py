#!/usr/bin/env python3
"""Runs a survey through two copies of the server at once, then kills both and checks the result."""
import random
from collections import Counter
from concurrent.futures import ThreadPoolExecutor

from service import PORT, call, must, new_study, running

FOODS = ["tacos", "curry"]
QUESTIONS = [{"key": "food", "prompt": "What do you sell?", "choices": FOODS}]
rng = random.Random(1)


def race(requests):
    """Sends each (path, body) to both copies at once, and returns the replies that succeeded."""
    sent = [(path, body, port) for path, body in requests for port in (PORT, PORT + 1)]
    with ThreadPoolExecutor(12) as pool:
        replies = list(pool.map(lambda each: call(token, "POST", study + each[0], *each[1:]), sent))
    assert all(status in (201, 409) for status, _ in replies), replies
    return [reply for status, reply in replies if status == 201]


def interview(code):
    return "/respondents", {"code": code, "answers": {"food": rng.choice(FOODS)}}


def replacement(code):
    return f"/codes/{code}/replacement", {}


with running(PORT), running(PORT + 1):
    token, study = new_study(
        QUESTIONS, planned_size=300, max_tree_percent=20, codes_per_respondent=2, code_budget=1000
    )
    wave = [must(token, "POST", study + "/seeds", {"answers": {"food": "tacos"}}) for _ in range(5)]
    everyone = list(wave)
    while wave:
        issued = race((f"/respondents/{person['id']}/codes", {"count": 2}) for person in wave)
        issued += race((f"/respondents/{person['id']}/codes", {"count": 1}) for person in wave)
        codes = [code for reply in issued for code in reply["codes"]]
        assert len(codes) <= 2 * len(wave)
        wave = race(interview(code) for code in codes)
        assert len(wave) == len(codes), "each code admits one respondent"
        everyone += wave

by_id = {person["id"]: person for person in everyone}
assert Counter(person["seed_id"] for person in everyone) == {seed: 60 for seed in range(1, 6)}
for person in everyone[5:]:
    assert person["generation"] == by_id[person["recruiter_id"]]["generation"] + 1

with running():
    assert [tree["size"] for tree in must(token, "GET", study + "/trees")["trees"]] == [60] * 5
    assert must(token, "GET", study + "/code-plan")["grants"] == []
    assert must(token, "GET", study + "/questions/food/homophily")["overall"]["pairs"] == 295
    assert must(token, "GET", study + "/spread")["sample_size"] == 300

# In a second study, every code so far is used and replaced at once, until none is open.
with running(PORT), running(PORT + 1):
    token, study = new_study(
        QUESTIONS, planned_size=300, max_tree_percent=20, codes_per_respondent=10, code_budget=50
    )
    holder_of = {}
    for _ in range(5):
        seed = must(token, "POST", study + "/seeds", {"answers": {}})["id"]
        for code in must(token, "POST", f"{study}/respondents/{seed}/codes", {"count": 10})["codes"]:
            holder_of[code] = seed

    recruits, open_codes = [], len(holder_of)
    while open_codes:
        won = race(
            send(code) for code in holder_of for send in rng.sample([interview, replacement], 2)
        )
        assert len(won) == open_codes, "each open code is either used or replaced, once"
        recruits += [reply for reply in won if "id" in reply]
        new_codes = {reply["code"]: reply["holder_id"] for reply in won if "code" in reply}
        holder_of.update(new_codes)
        open_codes = len(new_codes)

    assert len(holder_of) > 50, "some codes were replaced"
    assert Counter(person["recruiter_id"] for person in recruits) == {seed: 10 for seed in range(1, 6)}
    assert must(token, "GET", study + "/codes?status=open")["items"] == []

# In a third, each seed is excluded while their codes are being used, replaced and added to.
with running(PORT), running(PORT + 1):
    token, study = new_study(
        QUESTIONS, planned_size=300, max_tree_percent=20, codes_per_respondent=3, code_budget=600
    )
    for _ in range(30):
        seed = must(token, "POST", study + "/seeds", {"answers": {}})["id"]
        a, b = must(token, "POST", f"{study}/respondents/{seed}/codes", {"count": 2})["codes"]
        exclusion = f"/respondents/{seed}/exclusion", {"reason": "has no truck"}
        rivals = [exclusion, interview(a), replacement(b), (f"/respondents/{seed}/codes", {"count": 1})]
        with ThreadPoolExecutor(len(rivals)) as pool:
            sent = {
                path: pool.submit(call, token, "POST", study + path, body, rng.choice([PORT, PORT + 1]))
                for path, body in rng.sample(rivals, len(rivals))
            }
        excluded, *others = [sent[path].result() for path, _ in rivals]
        assert excluded[0] == 204, excluded
        for (status, reply), refusal in zip(others, ["code_withdrawn", "code_withdrawn", "excluded"]):
            assert status == 201 or (status, reply["code"]) == (409, refusal), (status, reply)
        assert must(token, "GET", study + "/codes?status=open")["items"] == []
