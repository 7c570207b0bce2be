# Notes

## Rules that must always hold

1. A code and all of its replacements admit one respondent at most, between them. A code stays with
   its holder, and is never deleted.
2. A recruit is in their recruiter's tree, exactly one generation later. Nobody's ancestry ever
   changes.
3. An excluded respondent's answers and network size are gone, and count in no result. That person
   never holds a code that could still admit someone.
4. No new code goes to a tree that has reached its permitted share of the sample, or to an excluded
   respondent, or beyond a respondent's allowance or the study's budget.
5. A replacement happens whole or not at all, so an interviewer can't withdraw a code without
   replacing it. It's refused where the tree, the holder or the study is over a limit, and the stray
   code then works until a researcher withdraws it.
6. The plan never suggests a code that would be refused. Nor does it give a tree a code that should
   have gone to a smaller one, counting excluded people and unused codes.
7. Only a study's team can see or change it, each as their role allows.
8. A choice is in `closed_choices` exactly when that question's homophily report shows its group to
   be closed, and a survey with such a group, on any question, is never said to have spread.
9. A survey is never said to have spread if one tree's `share_of_weight` is over 0.5 on any question.
10. A survey is never said to have spread unless some question was answered, and every answered
    question has at least 20 pairs.
11. When everyone has the same used size, an estimate's `shares` are exactly the influence report's.

## Other rules

- A tree's permitted size rounds down. Seeds need no code, so no share limits them.
- A code that's already out still works if the limits are lowered, or if exclusions put its tree
  over its share. Codes don't expire.
- A used code stays spent, even if its respondent is excluded.
- A request for several codes gets all of them or none.
- A code may be typed in either case, with or without its hyphen. O is read as 0, and I and L as 1.
- A refused interview doesn't use up its code.
- An exclusion needs a reason that isn't blank, of at most 1,000 characters. It and the withdrawal of
  that person's unused codes both happen, or neither does.
- In a plan, someone who has had a code withdrawn or replaced comes last in their tree. Ties go to
  the earlier seed, and to the newer respondent.
- A network size of 0 counts as given.
- A tree's share of the answers is judged exactly, unlike its `share_of_weight`.
- An estimate of an unknown question gets 404, even if nobody gave a network size.
- A study has at most 50 questions of 20 choices, 1,000 seeds including excluded ones, a budget and
  a planned size of 20,000, and 10 codes for each respondent. A plan's `count` is from 0 to 20,000.
- A researcher may put any account on the team without asking. Anyone who isn't on the team gets 404,
  including the operator.
- A new token ends the account's last one.
