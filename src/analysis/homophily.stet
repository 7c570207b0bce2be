// Measures how often people invite others who answer as they do.
import json { Json }
import ./sample { Observation }
import ./shares { Share, share }

// A pair is a recruiter and their recruit, who both answered.
pub data Likeness {
  pairs: Int,
  alike: Share?,
  by_chance: Share?,  // What `alike` would be if the same recruits were dealt out at random.

  // 1 if people only invite their own kind, 0 at chance, and -1 if they never do. It's none if
  // there are no pairs, or if chance alone would make them all alike.
  index: Share?,
}

pub Likeness is Json { writes_null = true }

// The recruiters who made one choice, and how many of their recruits made each.
pub data Group is Json { choice: Text, recruited: List<Int>, likeness: Likeness }
pub data Homophily is Json { overall: Likeness, groups: List<Group> }

pub fn measure(choices: [Text], observations: [Observation]) -> Homophily {
  var recruited = List.filled(choices.size, List.filled(choices.size, 0))
  for observation in observations {
    if observation.recruiter_choice is some(from) { recruited[from][observation.choice] += 1 }
  }

  all_pairs = recruited.sum(row => row.sum())
  var groups = List<Group>(), all_alike = 0, all_matches = 0
  for choice, row in recruited {
    matches = row.sum() * recruited.sum(other => other[choice])
    groups.push(Group {
      choice: choices[choice],
      recruited: row,
      likeness: likeness(row.sum(), row[choice], matches, all_pairs),
    })

    all_alike += row[choice]
    all_matches += matches
  }

  Homophily { overall: likeness(all_pairs, all_alike, all_matches, all_pairs), groups }
}

// `matches` counts the alike pairs that there would be if each of these pairs' recruiters had
// brought all of the study's `recruits`. Working in those units keeps the index exact.
fn likeness(pairs: Int, alike: Int, matches: Int, recruits: Int) -> Likeness {
  excess = alike * recruits - matches
  Likeness {
    pairs,
    alike: share(alike, pairs),
    by_chance: share(matches, pairs * recruits),
    index: share(excess, if excess >= 0 { pairs * recruits - matches } else { matches }),
  }
}
