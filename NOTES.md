# Notes

## Open questions about the spec

- **A share of which sample?** The first seed is 100% of the sample so far, so by that measure no
  study could hand out its first code. A tree's share is therefore taken of the study's
  `planned_size`, or of the actual sample once that is larger. To go by the actual sample from
  early on, set a small `planned_size`.
- **Do unused codes count toward a tree's share?** The spec doesn't say. They do here, or a tree just
  under its share could be given enough codes to go far past it. So a tree can be refused a little
  before it has reached its share. Withdrawing its unused codes frees the room.
- **Do an excluded respondent's unused codes still work?** They do, since the spec treats that
  person's recruits as real. A researcher can withdraw them.
- **When has a survey "spread"?** The spec gives no test. The one in README.md is this program's
  own, and a methodologist should look at its thresholds.

## Rules that must always hold

1. A code admits one respondent, and never a second.
2. A recruit is in their recruiter's tree, exactly one generation later.
3. An excluded response's answers are gone, and count in no result. Nobody's ancestry ever changes.
4. No new code goes to a tree that has reached its permitted share of the sample.
5. No code is issued beyond a respondent's allowance or the study's budget, and the plan for the
   remaining codes never suggests one that would be refused.
6. Only a study's team can see or change it, each as their role allows.

## Other rules
