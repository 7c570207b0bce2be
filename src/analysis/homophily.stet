// Measures how often people invite others who answer as they do.
import json { Json }
import ./sample { Observation }
import ./shares { Share, share }

// A pair is a recruiter and their recruit, who both answered.
pub data Likeness {
  pairs: Int,
  alike: Share?,
  by_chance: Share?,  // What `alike` would be if the same recruits were dealt out at random.

  // 1 if people only invite their own kind, 0 at chance, and -1 if they never do. It's none if
  // there are no pairs, or if chance alone would make them all alike.
  index: Share?,
}

pub Likeness is Json { writes_null = true }

// The recruiters who made one choice, and how many of their recruits made each.
pub data Group is Json { choice: Text, recruited: List<Int>, likeness: Likeness }
pub data Homophily is Json { overall: Likeness, groups: List<Group> }

pub fn measure(choices: [Text], observations: [Observation]) -> Homophily {
  // Each pair counts once, in its recruiter's group and under its recruit's answer.
  claim result.overall.pairs == pairs_in(observations) and result.groups.size == choices.size
  claim every choice, group in result.groups {
    group.choice == choices[choice]
      and group.recruited.size == choices.size
      and group.likeness.pairs == pairs_from(observations, choice)
  }

  claim every choice in 0..choices.size {
    result.groups.sum(group => group.recruited.get(choice) else 0)
      == pairs_into(observations, choice)
  }

  claim every choice, group in result.groups {
    if only_invites_own_kind(observations, choice) { group.likeness.index == some(1) }
  }

  claim every group in result.groups {
    if group.likeness.pairs == 0 { group.likeness.index is none }
  }

  var recruited = List.filled(choices.size, List.filled(choices.size, 0))
  for at, observation in observations {
    invariant recruited.size == choices.size and every row in recruited { row.size == choices.size }
    invariant recruited.sum(row => row.sum()) == pairs_in(observations[..at])
    invariant every choice in 0..choices.size {
      recruited[choice].sum() == pairs_from(observations[..at], choice)
    }

    invariant every choice in 0..choices.size {
      recruited[choice][choice] == pairs_within(observations[..at], choice)
    }

    invariant every choice in 0..choices.size {
      recruited.sum(row => row.get(choice) else 0) == pairs_into(observations[..at], choice)
    }

    if observation.recruiter_choice is some(from) { recruited[from][observation.choice] += 1 }
  }

  all_pairs = recruited.sum(row => row.sum())
  var groups = List<Group>(), all_alike = 0, all_matches = 0
  for choice, row in recruited {
    invariant groups.size == choice
    invariant every done, group in groups {
      group.choice == choices[done]
        and group.recruited == recruited[done]
        and group.likeness.pairs == pairs_from(observations, done)
    }

    invariant every done, group in groups {
      if only_invites_own_kind(observations, done) { group.likeness.index == some(1) }
    }

    matches = row.sum() * recruited.sum(other => other[choice])
    prove recruited.sum(other => other[choice]) == pairs_into(observations, choice)
    prove if only_invites_own_kind(observations, choice) {
      row[choice] == row.sum() and matches < row.sum() * all_pairs
    }

    groups.push(Group {
      choice: choices[choice],
      recruited: row,
      likeness: likeness(row.sum(), row[choice], matches, all_pairs),
    })

    prove if only_invites_own_kind(observations, choice) {
      groups[choice].likeness.index == some(1)
    }

    all_alike += row[choice]
    all_matches += matches
  }

  Homophily { overall: likeness(all_pairs, all_alike, all_matches, all_pairs), groups }
}

// `matches` counts the alike pairs that there would be if each of these pairs' recruiters had
// brought all of the study's `recruits`. Working in those units keeps the index exact.
fn likeness(pairs: Int, alike: Int, matches: Int, recruits: Int) -> Likeness {
  claim if alike == pairs and matches < pairs * recruits { result.index == some(1) }

  excess = alike * recruits - matches
  Likeness {
    pairs,
    alike: share(alike, pairs),
    by_chance: share(matches, pairs * recruits),
    index: share(excess, if excess >= 0 { pairs * recruits - matches } else { matches }),
  }
}

// For claims, these count all the pairs, and those whose recruiter, recruit or both made a choice.
pub spec fn pairs_in(observations: [Observation]) -> Int {
  observations.count(each => each.recruiter_choice is not none)
}

pub spec fn pairs_from(observations: [Observation], choice: Int) -> Int {
  observations.count(each => each.recruiter_choice is some(from) and from == choice)
}

pub spec fn pairs_into(observations: [Observation], choice: Int) -> Int {
  observations.count(each => each.recruiter_choice is not none and each.choice == choice)
}

pub spec fn pairs_within(observations: [Observation], choice: Int) -> Int {
  observations.count(each => each.recruiter_choice == some(each.choice) and each.choice == choice)
}

// Its recruits all made the same choice, though some other recruit didn't.
spec fn only_invites_own_kind(observations: [Observation], choice: Int) -> Bool {
  pairs_within(observations, choice) == pairs_from(observations, choice) > 0
    and pairs_into(observations, choice) < pairs_in(observations)
}
