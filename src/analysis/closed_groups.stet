// Finds the groups that keep to themselves. A group is the recruiters who gave one answer.
import ./homophily { Homophily, pairs_from, pairs_in, pairs_into, pairs_within }
import ./sample { Observation }
import ./shares { Share }

// Above this, recruitment hardly crosses from one group to another.
const max_homophily: Share = 0.7

// A group's own index only counts if chance would have brought it this many recruits with another
// answer. So a handful of pairs, or one rare answer, can't hold a survey back.
const min_crossings_by_chance = 10

pub fn is_high(index: Share?) -> Bool { index is some(found) and found > max_homophily }

// Returns the closed groups' choices, in the question's order.
pub fn find(report: Homophily) -> List<Text> {
  claim result == closed_among(report, report.groups.size)

  all_pairs = report.overall.pairs
  var closed = List<Text>()
  for choice, group in report.groups {
    invariant closed == closed_among(report, choice)

    // Chance would bring it `pairs * others / all_pairs` of these. Not dividing keeps that exact.
    others = all_pairs - report.groups.sum(each => each.recruited[choice])
    if is_high(group.likeness.index)
        and group.likeness.pairs * others >= min_crossings_by_chance * all_pairs {
      closed.push(group.choice)
    }
  }

  closed
}

// The choices of the closed groups, among the report's first `groups`.
pub spec fn closed_among(report: Homophily, groups: Int) -> [Text] {
  range_list(0, groups)
    .filter(choice => shows_closed(report, choice))
    .map(choice => report.groups[choice].choice)
}

pub spec fn shows_closed(report: Homophily, choice: Int) -> Bool {
  group = report.groups.get(choice) else return false
  others = report.overall.pairs - report.groups.sum(each => each.recruited.get(choice) else 0)
  (group.likeness.index else 0) > 0.7 and group.likeness.pairs * others >= 10 * report.overall.pairs
}

// No invitation crosses into this group or out of it, and there are 20 pairs or more on each side.
pub spec fn is_cut_off(observations: [Observation], choice: Int) -> Bool {
  inside = pairs_within(observations, choice)
  pairs_from(observations, choice) == inside
    and pairs_into(observations, choice) == inside
    and inside >= 20
    and pairs_in(observations) - inside >= 20
}
