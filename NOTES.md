# Notes

## Open questions about the spec

- **A share of which sample?** The first seed is 100% of the sample so far, so by that measure no
  study could hand out its first code. A tree's share is therefore taken of the study's
  `planned_size`, or of the actual sample once that is larger. So with 300 planned and a limit of
  30%, a tree that has 89 of the first 92 people still gets a code. A small `planned_size` goes by
  the actual sample sooner, but one that's too small leaves no tree any room until it's raised.
- **Do unused codes count toward a tree's share?** The spec doesn't say. They do here, or a tree just
  under its share could be given enough codes to go far past it. So a tree can be refused a little
  before it has reached its share. Withdrawing its unused codes frees the room.
- **Do an excluded respondent's unused codes still work?** They do, since the spec treats that
  person's recruits as real. A researcher can withdraw them.
- **Must an exclusion also erase what's kept for retries?** It doesn't today. An interview that's
  sent with an `Idempotency-Key` leaves a hash of the request, which lasts a day. Until then, whoever
  has that account's token and that key can test a guess at the excluded answers, and so might
  someone who can read the database. Marking the two interview routes `sensitive` would store no
  hash, but a retry would then get 409 in place of the respondent's id. Keys of the program's own
  (`tx.once`) could leave the answers out and keep retries, but they don't see the keys that are
  already stored, so a seed whose retry crossed that upgrade would be recorded twice.
- **When has a survey "spread"?** The spec gives no test. The one in README.md is this program's
  own, and a methodologist should look at its thresholds.
- **Should a null index raise a concern?** It doesn't today, so a survey can pass as having spread if
  every recruiter and recruit gives the same answer, or if no recruiter and recruit both answered.

## Rules that must always hold

1. A code admits one respondent, and never a second. It stays with its holder, and is never deleted.
2. A recruit is in their recruiter's tree, exactly one generation later.
3. An excluded response's answers are gone, and count in no result. Nobody's ancestry ever changes.
4. No new code goes to a tree that has reached its permitted share of the sample.
5. No code is issued to an excluded respondent, or beyond a respondent's allowance or the study's
   budget. The plan for the remaining codes never suggests one that would be refused.
6. Only a study's team can see or change it, each as their role allows.
7. A survey with a closed group, on any question, is never said to have spread.
8. A choice is in `closed_choices` exactly when that question's homophily report shows its group to
   be closed.

## Other rules

- A tree's permitted size rounds down. Seeds need no code, so no share limits them.
- A code that's already out still works if the limits are lowered, or if exclusions put its tree
  over its share. Codes don't expire.
- A withdrawn code frees its place in the allowance, the tree's share and the budget. A used code
  stays spent, even if its respondent is excluded.
- A request for several codes gets all of them or none.
- A code may be typed in either case, with or without its hyphen. O is read as 0, and I and L as 1.
- A refused interview doesn't use up its code.
- An exclusion can't be undone. The excluded person leaves the sample, and gets no more codes.
- Homophily counts only pairs in which both people answered. An excluded recruiter's own recruiter
  doesn't stand in for them.
- In a plan, someone who has had a code withdrawn comes last in their tree. Ties go to the earlier
  seed, and to the newer respondent.
- Each question has one answer from fixed choices, and may be skipped. Neither questions nor
  recorded answers can be edited.
- A study has at most 50 questions of 20 choices, 1,000 seeds including excluded ones, a budget and
  a planned size of 20,000, and 10 codes for each respondent.
- A study always keeps a researcher, who may put any account on its team without asking. Anyone
  who isn't on the team gets 404, including the operator.
- A new token ends the account's last one.
