# Reviews

The owner has since settled gaps 1, 2, 6, 10 and 11, the skipped answers in 3, and the mistyped id
in 7. README.md and NOTES.md have those rules. The other gaps stay as they are.

## 2027-01-09, at ec4d7da

**No bug found.** All of this was tried on the built server, with Postgres 15:

- 200 drawn studies of up to 385 people, with replacements, withdrawals, exclusions and changed limits.
  The refusals, paged lists, trees, plans, reports and verdicts agreed with a separate calculation.
- Odd choices (`NULL`, quotes, braces, emoji), NUL bytes, repeated JSON names, numbers and ids at
  their edges, the largest questionnaire, and a study with nobody in it.
- Every study route as each role, a stranger and the operator. Retries after losing a role, and a key
  reused for another code or study.
- Races through two copies: using, replacing and withdrawing one code, one key sent four times, a
  holder's last code, and two researchers removing each other.
- 24 kills of the server during 1,527 rounds of issuing, replacing and interviewing, and dropped
  database connections during 1,774 replacements. With keyed retries, nothing was lost or doubled.
- Studies of about 21,000 people with 50 answers each, loaded by SQL: one long chain, one with 105,000
  withdrawn codes, and one beside 27 others. Writes took up to 110 ms and reports up to 0.7 s, and 24
  reports at once all succeeded.

### For the owner to decide

These follow README.md and NOTES.md, so they aren't bugs, but each could hurt a user. I saw each one.
Only the first is listed as open in NOTES.md, so you may have settled the others already.

1. **A stray code can't always be replaced, and then still admits a stranger.** Seed 1 holds three
   codes, and the allowance is lowered to 2. Replacing one gets 409 `allowance_spent`, and an interview
   with it gets 201. Excluding someone in *another* tree can block it too: with a planned size of 4,
   a 50% limit, six seeds and two codes for seed 1, excluding seed 6 makes it 409 `tree_full`. Should
   a swap always be allowed, since it adds no open code?
2. **An excluded respondent's codes go on working.** `GET /codes/:code` shows `open`, with no sign of
   the exclusion, and the code admits a recruit. An interviewer can neither replace it (409
   `excluded`) nor withdraw it. Should an exclusion withdraw them?
3. **A survey can pass as having spread when its result is just its seeds' own.** Both of these have
   20 chains of 12 people, and `has_spread` is true. In one, taco and curry sellers only invite one
   another, as do pizza and soup sellers, and the index is 0.39. In the other, each chain repeats its
   seed's answer but every second person skips the question, so the index is null. Should either
   raise a concern?
4. **The result to publish can look surer than it is.** Four chains of 12 alternate between two
   answers, and one of the 48 people gives a network size. `has_spread` is true and the margins are 0.
   If nobody gives a size, it's still true, but the estimate gets 409. Should few trees or many missing
   sizes raise a concern?
5. **One tree can take nearly all of the early sample.** With 300 planned and a 30% limit, a tree with
   89 of the first 92 people still gets a code. Is the planned size the "sample" that the spec means?
6. **A question that nobody answers holds the whole survey back.** Add one to the survey in 4, and
   it's `unsettled`. A question can't be removed. Should such a question be left out of the verdict?
7. **Answers can reach people outside the team.** A mistyped id in `PUT /team/:account` lets that
   account read them at once, and the reply has no name to check. The operator can read them with a new
   token for any analyst. And after an exclusion, resending an interview's key with a guess at the
   erased answers gets 201 if it's right, and 409 if not. Are these acceptable?
8. **A late retry can hand out a dead code.** A is replaced by D with a key, and then D is replaced.
   The retry still shows D as `open`. Should it show the code as it is now?
9. **An interviewer can use up a study's seeds for good.** After 1,000, excluding one frees no place,
   and even a researcher gets 409 `too_many_seeds`. Should excluded seeds count?

## 2027-01-09, at a60e66f

**No bug found.** This looked where the review above didn't, on the built server with Postgres 15:

- An upgrade from the build at d750ffe, with 133 people recorded. Records, trees, the plan, the
  unweighted reports and a keyed retry were unchanged, and all 52 open codes could be replaced. A dump
  and restore then changed nothing, and the database still refused to reopen a code.
- 30 drawn studies of an audience with a known answer: half sell tacos, and know four times as many
  people. Tacos averaged 0.80 of the samples and 0.49 of the estimates, and 28 margins covered 0.5.
- slow/largest_study.py, which passed within README.md's times. On that study, 40 calls at once to
  each report all succeeded, the slowest in 17 s, and another study's write waited 1.5 s at most.
- 1,020 seeds from 16 callers, of which exactly 1,000 got in, and then a plan for 10,000 codes, which
  was carried out with no refusal.
- Two copies started together on an empty database whose default is serializable or repeatable read,
  racing for a tree's last places and changing different limits at once. Also 2,189 readings of
  `/trees` during writes, whose totals all agreed.
- An upload that stalls, is cut off, or ends after its sender has left the team. None saved anything,
  and the study wasn't held up meanwhile.
- Malformed patches, odd exclusion reasons, pasted codes, another list's `after`, pages of one item,
  a team of 200, and README.md's example as it's written.
- In a scene with a simulated clock, the hash kept for retries was there at 23 hours and gone at 25,
  with or without a restart.

### For the owner to decide

No rule forbids these, and I saw each one. They're numbered on from the list above.

10. **The plan favours the tree that gave false responses.** With four chains of 10, a plan for four
    codes gives one to each. Exclude the first eight people in one chain, and it gives all four to the
    two who came through them, since that tree is now the smallest. The plan shows no sign of the
    exclusions. Should such a tree come last?
11. **Exclusions alone can turn a closed survey into one that has spread.** Twenty chains of 12 each
    repeat their seed's answer, half tacos and half curry, so `closed_groups` is raised. Exclude every
    second person, and no pairs are left, so `has_spread` is true with the same result. This is another
    way into 3. Should too few pairs raise a concern?
12. **A copy of the database lets erased answers be guessed after the day is over.** I copied the
    retry hash of an excluded interview, whose key was `interview-1`, into another installation and
    reset its expiry. Of 153 guesses at its one answer and its network size, only the right one
    got 201. README.md only warns of this "during that day". Should it mention backups?
13. **`/healthz` says `ok` while the database is down** and `GET /studies` gets 503. README.md doesn't
    list that route. Should it fail then, so that a monitor notices?
