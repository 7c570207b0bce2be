# Notes

## Open questions about the spec

None.

## Rules that must always hold

1. A code admits one respondent, and never a second. It stays with its holder, and is never deleted.
2. A recruit is in their recruiter's tree, exactly one generation later.
3. An excluded response's answers are gone, and count in no result. Nobody's ancestry ever changes.
4. No new code goes to a tree that has reached its permitted share of the sample.
5. No code is issued to an excluded respondent, or beyond a respondent's allowance or the study's
   budget. The plan for the remaining codes never suggests one that would be refused.
6. Only a study's team can see or change it, each as their role allows.
7. A survey with a closed group, on any question, is never said to have spread.
8. A choice is in `closed_choices` exactly when that question's homophily report shows its group to
   be closed.
9. A survey is never said to have spread if one tree's `share_of_weight` is over 0.5 on any question.
10. When everyone has the same used size, an estimate's `shares` are exactly the influence report's.
11. An excluded respondent's network size is gone, and counts in no result.
12. A code and all of its replacements admit one respondent at most, between them.
13. A replacement happens whole or not at all. So an interviewer can't withdraw a code without
    replacing it.
14. A survey is never said to have spread unless some question was answered, and every answered
    question has at least 20 pairs.
15. An excluded respondent never holds a code that could still admit someone.
16. The plan never gives a tree a code that should have gone to a smaller one, counting excluded
    people and unused codes.
17. A replacement is refused where the tree, the holder or the study is over a limit. The stray code
    then works until a researcher withdraws it.

## Other rules

- A tree's share is of the study's `planned_size`, until the sample passes that. Unused codes count
  toward it, so a tree can be refused a little before its people have reached its share.
- A tree's permitted size rounds down. Seeds need no code, so no share limits them.
- A code that's already out still works if the limits are lowered, or if exclusions put its tree
  over its share. Codes don't expire.
- A withdrawn code frees its place in the allowance, the tree's share and the budget. A used code
  stays spent, even if its respondent is excluded.
- A replacement withdraws a code and issues one to the same holder. The limits are judged without the
  old code, so it can be replaced when they're exactly met.
- A request for several codes gets all of them or none.
- A code may be typed in either case, with or without its hyphen. O is read as 0, and I and L as 1.
- A refused interview doesn't use up its code.
- An exclusion can't be undone. The excluded person leaves the sample, and gets no more codes. Their
  unused codes are withdrawn with it, both or neither happening. That includes people who were
  excluded by an older build, whose codes are withdrawn at startup.
- The hash that's kept for a day for retries stays, even after an exclusion, because a retried
  interview must still get its respondent's id.
- Homophily counts only pairs in which both people answered. An excluded recruiter's own recruiter
  doesn't stand in for them.
- A group is one answer. Several answers that only mix with one another don't count as closed.
- A null homophily index raises no concern by itself, since everyone gives the same answer to a
  screening question. The verdict's thresholds are those in README.md.
- In a plan, someone who has had a code withdrawn or replaced comes last in their tree. Ties go to
  the earlier seed, and to the newer respondent.
- Each question has one answer from fixed choices, and may be skipped. Neither questions nor
  recorded answers can be edited.
- A network size is treated as an answer: it can't be edited, and interviewers never see it.
- A size of 0 counts as given. The median and each person's recruits are taken from the whole
  sample, including those who skipped the question, so a weight is the same on every question.
- A tree's `share_of_weight` is judged as it's shown, so 0.50004 isn't over half. Its share of the
  answers is judged exactly. Either kind of dominant seed raises `dominated`.
- An estimate of an unknown question gets 404, even if nobody gave a network size.
- A study has at most 50 questions of 20 choices, 1,000 seeds including excluded ones, a budget and
  a planned size of 20,000, and 10 codes for each respondent.
- A study always keeps a researcher, who may put any account on its team without asking. Anyone
  who isn't on the team gets 404, including the operator.
- A new token ends the account's last one.
