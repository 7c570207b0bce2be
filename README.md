# Survey Recruitment Waves

This is an HTTP service for surveying a scarce audience, such as food truck owners, by having
respondents recruit one another. Each respondent gets a few invitation codes to pass on, and
interviewers record the answers and which code brought each person. The service tells you whether the
survey has spread beyond the circles of the people it started with, estimates what the whole audience
would answer, and suggests who should get the remaining codes.

## How a study works

A *study* is one survey, with its own questions, limits and team. Each question has fixed choices, of
which a respondent picks one or none.

- A *seed* is someone the study starts with, who needs no code.
- A *code* is issued to a respondent, its *holder*, and admits one new respondent. The holder is then
  that person's *recruiter*. A code is `open` until it's `used` or `withdrawn`.
- A *tree* is a seed and everyone who came through them. It goes by the seed's id.
- A *generation* is how far someone is from their seed. A seed is in generation 0, their recruits are
  in generation 1, and so on.
- The *sample* is everyone who has been recorded, except those who were *excluded* for giving a false
  response. Every result is worked out from the sample, and a tree's *size* is its part of it.
- A *network size* is how many of the audience a respondent says they know.

Four limits decide who may have new codes. A withdrawn code counts toward none of them.

| Limit | Meaning |
|-|-|
| `planned_size` | How large you intend the sample to be |
| `max_tree_percent` | A tree's *permitted share*, which its size and its open codes together may not pass. It's a percentage of the planned size, or of the sample once that's larger |
| `codes_per_respondent` | Each respondent's *allowance* of codes |
| `code_budget` | The *budget* of codes for the whole study |

With a planned size of 300 and a limit of 30%, a tree gets codes until it could reach 90 people. How
many more codes its share permits is its *room*.

## Running it

The service needs Postgres 14 or later, and creates its own tables. These commands build it and serve
127.0.0.1:8080, on a development database that comes with Stet.

```sh
stet build
export ADMIN_TOKEN=$(openssl rand -hex 16)
kit/bin/with-database tmp/main &
```

Set `DATABASE_URL` to use your own database, and `HOST` and `PORT` to listen elsewhere. Several copies
can share a database. Stop older builds when you upgrade, since the database may refuse their writes.

`GET /healthz` needs no token, and only shows that the process is up. **It says `ok` while the database
is down.**

## An example

Once the server prints `ready`, run this in the same shell. It needs `jq`, and `curl` 7.82 or later.
The *operator*, who has `ADMIN_TOKEN`, gives Rita an account and a token, and she starts a study.

```sh
call() {
  curl -s -w '\n' "127.0.0.1:8080$1" -H "Authorization: Bearer $TOKEN" ${2:+--json} ${2:+"$2"}
}

TOKEN=$ADMIN_TOKEN
ACCOUNT=$(call /accounts '{"name": "Rita"}' | jq .id)
TOKEN=$(call /accounts/$ACCOUNT/token '{}' | jq -r .token)

STUDY=/studies/$(call /studies '{"name": "Food trucks",
  "limits": {"planned_size": 300, "max_tree_percent": 30,
             "codes_per_respondent": 3, "code_budget": 600},
  "questions": [{"key": "food", "prompt": "What do you sell?",
                 "choices": ["tacos", "curry"]}]}' | jq .id)
```

She records two seeds and three recruits. Each recruit comes with a code that was issued to their
recruiter. Here the taco sellers each know 20 truck owners, and the curry sellers know 10.

```sh
call $STUDY/seeds '{"answers": {"food": "tacos"}, "network_size": 20}'
call $STUDY/seeds '{"answers": {"food": "curry"}, "network_size": 10}'

# This takes the recruiter's id, and the recruit's food and network size.
recruit() {
  CODE=$(call $STUDY/respondents/$1/codes '{"count": 1}' | jq -r '.codes[0]')
  call $STUDY/respondents '{"code": "'$CODE'", "answers": {"food": "'$2'"}, "network_size": '$3'}'
}

recruit 1 tacos 20
recruit 2 tacos 20
recruit 3 curry 10
```

```json
{"id":1,"seed_id":1,"recruiter_id":null,"generation":0}
{"id":2,"seed_id":2,"recruiter_id":null,"generation":0}
{"id":3,"seed_id":1,"recruiter_id":1,"generation":1}
{"id":4,"seed_id":2,"recruiter_id":2,"generation":1}
{"id":5,"seed_id":1,"recruiter_id":3,"generation":2}
```

The *verdict* says whether the survey has spread. With five people it hasn't, and the `concerns` say
why. The replies below have line breaks added, and "Reading the results" explains their fields.

```sh
call $STUDY/spread
```

```json
{"has_spread":false,"concerns":["near_seeds","oversized_tree","unsettled","dominated","few_pairs"],
 "sample_size":5,"share_beyond_circles":0.0000,"oversized_trees":[1,2],
 "questions":[{"key":"food","answered":5,"pairs":3,"settled_at":null,"dominant_seed_id":1,
   "weighted_dominant_seed_id":1,"homophily":-0.4000,"closed_choices":[]}]}
```

The *estimate* is for the whole audience. Three of the five sell tacos, but they know twice as many
people and so were likelier to be invited. It puts tacos at 43%, with a margin of 24 points.

```sh
call $STUDY/questions/food/estimate
```

```json
{"choices":["tacos","curry"],"counts":[3,2],"median_network_size":20,"missing_sizes":0,
 "shares":[0.4286,0.5714],"margins":[0.2382,0.2382],"dominant_seed_id":1,
 "trees":[{"seed_id":1,"share_of_weight":0.5714,"shares_without":[0.3333,0.6667],"shift":0.0953},
   {"seed_id":2,"share_of_weight":0.4286,"shares_without":[0.5000,0.5000],"shift":0.0714}]}
```

The *plan* suggests who should get the next three codes. It gives two to the smaller tree and one to
the larger, each time to the latest generation. It doesn't issue them.

```sh
call "$STUDY/code-plan?count=3"
```

```json
{"codes_left":597,"codes_planned":3,
 "grants":[{"seed_id":1,"respondent_id":5,"generation":2,"codes":1},
   {"seed_id":2,"respondent_id":4,"generation":1,"codes":2}]}
```

## Routes

The operator adds accounts with `POST /accounts`, and gives each a token with
`POST /accounts/:id/token`. Any account can `POST /studies`, which makes it that study's researcher,
and `GET /studies` lists its own. The rest are under `/studies/:study`, for that study's
**r**esearchers, **i**nterviewers and **a**nalysts.

| Route | Who | What it does |
|-|-|-|
| `GET` (the study itself), `/questions`, `/team` | r i a | Shows the study, its questions or its team |
| `PATCH /limits` | r | Changes any of the four limits |
| `PUT`, `DELETE /team/:account` | r | Gives an account a `{role}`, or removes it |
| `POST /seeds` | r i | Records a starting person's `{answers, network_size}`, as generation 0 |
| `POST /respondents` | r i | Records a recruit's `{code, answers, network_size}` |
| `GET /respondents`, `/respondents/:id` | r a | Shows answers, network sizes and ancestry |
| `POST /respondents/:id/exclusion` | r | Erases a false response's answers and network size, and withdraws their unused codes, for a `{reason}` |
| `POST /respondents/:id/codes` | r i | Issues `{count}` codes for them to pass on |
| `GET /codes/:code` | r i | Checks a code |
| `GET /codes?status=&holder_id=&seed_id=` | r | Lists codes |
| `DELETE /codes/:code` | r | Withdraws an unused code |
| `POST /codes/:code/replacement` | r i | Withdraws an unused code and gives its holder a new one, for the body `{}` |
| `GET /trees`, `/trees/:seed` | r a | Each tree's size, share and room, or one tree's people |
| `GET /questions/:key/homophily` | r a | How often people invite others like themselves |
| `GET /questions/:key/generations` | r a | How the result changes with each generation |
| `GET /questions/:key/influence` | r a | The result without each tree, and which seed dominates |
| `GET /questions/:key/estimate` | r a | The result for the whole audience, weighted by network size |
| `GET /spread` | r a | Whether the survey has spread, and if not, why |
| `GET /code-plan?count=` | r a | Who should get the next `count` codes, or all that are left |

### Lists and errors

A list with `items` comes 100 at a time, so pass its `next` as `?after=`. The last page has no `next`.
An error is `{"error": …}`, often with a `code` such as `code_used` or `tree_full`.

### The team

The reply to `PUT /team/:account`, and each item of `GET /team`, has the `account_id`, the account's
`name` and the `role`. **Check the name, since that account has access at once.** Any researcher can
learn any account's name this way. An unknown account gets 404 `unknown_account`.

### Interviews

`answers` gives a choice for each question's key, and leaves out any question that was skipped.
`network_size` is a whole number from 0 to 10,000, and may be null or left out. Neither can be edited
afterward, and interviewers can't read them back.

### Replacing a code

Replace a code that has been lost or has reached strangers. The reply is 201 with the new code, as
`GET /codes/:code` shows it. It's one code for another, so it takes no more of the holder's allowance,
the tree's share or the budget. But it's refused if one of those limits is already exceeded, as it can
be after it's lowered (409 `tree_full`, `allowance_spent` or `budget_spent`). **The old code then
still works, so ask a researcher to withdraw it.**

### Excluding a response

An exclusion can't be undone. It erases that person's answers and network size, and takes them out of
the sample. It also withdraws their unused codes, which frees those places in the tree's share and the
budget. Their used codes, their recruits and their recruits' codes stay as they are. If an older build
excluded someone and left their codes open, those are withdrawn at startup.

### Retrying a write

To retry a write safely, send an `Idempotency-Key` header. **A retry gets the first reply, even if a
code in it has since been replaced or withdrawn.** `GET /codes/:code` shows a code as it is now. Using
the same key for a different request gets 409 `key_reused`.

A hash of the request is kept for a day. It stays even if the response is excluded, because a retried
interview must still get its respondent's id. During that day, someone who knows or guesses the key can
test a guess at the erased answers and network size, if they also have the sending account's token or
can read the database. That includes the operator, who can give any account a new token. **A backup
keeps the hash past its day, and with it the means to test those guesses.** So use random keys, and
keep them private.

## Reading the results

**Publish the estimate's `shares`, with their `margins`, once the survey `has_spread`.** People who
know more people get invited more often, and only the estimate corrects for that. The other reports,
the trees' shares and the code plan count people, so they describe the sample and not the audience.

**A margin is a rough guide, which only reflects how much the trees disagree.** It can't show a bias
that they all share, and a few small trees that happen to agree give a margin of 0.

Shares run from 0 to 1, and are in the order of the question's choices. No report can notice a group
that nobody has reached.

### The reports on one question

The **generations** report gives the shares in each generation, and the *cumulative* shares of that
generation and all before it. The **influence** report gives the sample's `counts` and `shares`, and
how far leaving out each tree would move them.

The **homophily** report measures how often people invite others like themselves. A *pair* is a
recruiter and their recruit who are both in the sample, and both answered the question. An excluded
recruiter's own recruiter doesn't stand in for them. A *group* is the recruiters who gave one answer.
The report has an `index` for each group, and one `overall`. That's 1 if people only invite their own
kind, 0 at chance and -1 if they never do. It's null if there are no pairs, or if every recruit and
recruiter gave the same answer, and it's 0 if no recruit could have matched.

### The verdict

A survey `has_spread` when it has none of these `concerns`:

| Concern | Meaning |
|-|-|
| `near_seeds` | Under half of the sample is in generation 3 or later |
| `oversized_tree` | A tree has more than `max_tree_percent` of the sample so far |
| `unsettled` | A question has no generation from which its cumulative shares stay within 0.05 of the whole sample's, with a quarter of its answers coming later |
| `dominated` | One tree gave over half of a question's answers, or leaving it out moves a share by over 0.05. Or the question's estimate has a dominant seed, which is its `weighted_dominant_seed_id` |
| `closed_groups` | A question has a closed group, or its `overall` homophily index is over 0.7. A null index doesn't count |
| `few_pairs` | A question has fewer than 20 pairs. The other concerns are still raised, however few there are |

A seed's *circle* is generations 0 to 2 of their tree, and `share_beyond_circles` is the part of the
sample that came later. `oversized_tree` goes by the sample so far, while codes go by the planned size
until the sample passes it. So early on, a tree can be oversized and still get codes.

A group is *closed* if its own `index`, as the homophily report shows it, is over 0.7, and chance alone
would have brought it at least 10 recruits with another answer. That number is the group's pairs, times
the exact share of all the question's pairs whose recruit gave another answer. Several answers that
only mix with one another aren't taken together as a group.

Each of the verdict's `questions` gives how many people in the sample `answered` it, and its `pairs`,
as its homophily report counts them `overall`. It lists its closed groups in `closed_choices`, in the
question's order. **20 pairs are a minimum, and don't prove that groups mix.**

A question that nobody in the sample answered is listed, but raises no concern. **One answer is enough
for it to count.** If nobody answered any question, they all count.

### The estimate

The study's *median* is the middle network size given by anyone in the sample, or the lower of the
two middle ones. People skip the question or understate it, so a person's *used size* is the largest
of:

- their network size, or the median if they gave none;
- how many people in the sample they recruited, plus one if their recruiter is in the sample;
- a fifth of the median, rounded up;
- 1.

Their *weight* is 1 / used size, rounded down to nine places. It's the same on every question, and
follows the sample as it is now. An estimate covers those who answered its question. If nobody in the
sample gave a network size, the reply is 409 `no_network_sizes`.

| Field | Meaning |
|-|-|
| `choices`, `counts` | The choices, and how many people in the sample made each |
| `median_network_size` | The study's median |
| `missing_sizes` | How many of those who answered gave no size. The more there are, the less is corrected, so publish this too |
| `shares` | Each choice's share of the weight, or null if nobody answered |
| `trees` | For each tree with answers, its `share_of_weight`, the `shares_without` it, and its `shift`, which is the furthest that moves a share. Leaving a tree out changes nobody else's weight |
| `dominant_seed_id` | The tree whose `share_of_weight`, as shown, is over 0.5. Failing that, the one with the largest `shift` over 0.05, with ties to the earlier seed. Otherwise null |
| `margins` | For each choice, square each tree's `shares_without` minus `shares`, as shown, and add them up. The margin is twice the square root of that, rounded up to four places, and at most 1. It's null if fewer than two trees have answers |

### The plan

The plan gives each code to the smallest tree that has room, counting its excluded people and its
unused codes, and within that tree to the latest generation. Excluded people only count for that
order, and not toward a tree's size, share or room.

## What's proved, and what's tested

`stet prove` checks the proofs, and `stet test --scripts` runs the tests.

The proofs cover decisions and calculations. **The SQL that loads and saves their data is only
tested, and so are the routes that pass it to them and act on their answers.** That includes counting
people and codes, leaving out those who were excluded, and using the study's own limits. No proof says
that a request can't fail or panic.

**Proved about codes,** for any counts of respondents and codes:
- New codes are refused if they would take a tree's people and unused codes past its permitted share,
  which is of the planned size until the sample passes that.
- They're also refused for an excluded respondent, or beyond a respondent's allowance or the study's
  budget. The limits refuse nothing else. Which reason a refusal gives is only tested.
- A plan stays within all of those limits, and holds a code back only if no tree could take it.
- A plan shares codes evenly. Counting excluded people and unused codes, a tree that gets any ends up
  at most one larger than any tree that could have taken more. Ties, and who comes first within a
  tree, are only tested.

**Of a replacement, only the order of its steps is proved.** It looks up the code that was typed,
withdraws it, and then asks once for one new code for the same holder. If that's refused, it fails.
The rest is only tested:
- A used or withdrawn code can't be replaced, and the reply has the new code.
- A replacement happens whole or not at all.
- A code and its replacements admit one respondent at most, between them.

**Proved about results,** for any sample:
- A survey `has_spread` exactly when it has no concerns, and each concern is raised as the table above
  says. For `unsettled`, `dominated`, `closed_groups` and `few_pairs`, that's going by the numbers in
  each question's reports. One question is enough, and one that nobody answered only counts if nobody
  answered any.
- A survey never `has_spread` unless some question was answered, and every answered question has at
  least 20 pairs. That goes by the people themselves, and not just by a report.
- `closed_choices` has exactly the groups that the homophily report shows to be closed, in order.
- A survey never `has_spread` if, on any question:
  - one tree gave over half of the answers;
  - the estimate shows a tree whose `share_of_weight` is over 0.5;
  - one tree has over 50.005% of the weight, whatever the estimate shows;
  - the homophily report shows a closed group;
  - no invitation crosses into or out of a group, whatever the report shows. That takes at least 20
    pairs inside the group and 20 outside.
- The median, the used sizes and the weights are as described above, and there are weights whenever
  somebody gave a size. However few people someone says they know, they weigh at most 5 / median.
- When everyone has the same used size, an estimate's `shares` are exactly the influence report's.
- When an interview's answers are accepted, each is read as the choice that was given, under its own
  question. None is dropped or made up.

The rest of each report is only tested. That includes **which seed is named as dominant, an
estimate's margins, and its shares when weights differ.** It also includes finding every pair, with the
right recruiter's answer, and working out the gaps, shifts and indexes that the concerns go by.

**Checked by the database on every write,** which isn't a proof:
- A code admits one respondent, and a recruit is in their recruiter's tree, one generation later.
- Answers and network sizes can't be edited, and an excluded response has neither. Nobody's study or
  ancestry ever changes, and no respondent is deleted. A question is never edited or deleted.
- A new code is within the tree's share, the allowance and the budget, and its holder hasn't been
  excluded. A code stays with its holder and is never deleted. Once it's used or withdrawn, it stays so.
- Nobody is excluded and left holding an open code.
- A study has a researcher.

**Only tested:**
- Drawn histories of issuing, using, withdrawing, replacing, excluding and changing limits are played
  on the server and on a plain model. Each refusal, the trees, the plan and the reports have to agree.
- The reports are compared with a plain version, on drawn surveys of up to 150 people. In some, a few
  trees keep to an answer of their own.
- Who may see and change what is tried on every route. Two more tests look for any reply that tells
  an interviewer what someone answered or how many they know, or tells another study that someone was
  recruited. They don't look at timing.
- Writes are raced, interrupted by crashes and retried. That includes pairs of writes that compete for
  a tree's last place, and codes that are used and replaced at once, or while their holder is excluded,
  through two copies of the server.
- An exclusion withdraws only that person's unused codes, and an upgrade those of people who were
  excluded before it.
- The team's replies name the right accounts.
- The routes for respondents, codes and reports stay quick on a full study, even if Postgres's
  statistics are stale or it plans badly. test/query_plans.py checks that, and needs `psql`.
- slow/largest_study.py builds a study of the largest size, 21,000 people with 50 answers each. A
  write then takes up to about 80 ms, and a report up to a second and a half.
