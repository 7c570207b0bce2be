// Finds the trees that have more than their permitted share of the sample so far. Codes are
// rationed by the planned size, so a tree can be oversized until the others catch up.
import ../quota { Percent }
import ./sample { Interview }

// Returns their seeds' ids, in order.
pub fn find(interviews: [Interview], max_tree_percent: Percent) -> List<Int> {
  claim every seed_id: Int {
    result.has(seed_id)
      == (tree_size(interviews, seed_id) * 100 > max_tree_percent * interviews.size)
  }

  var sizes = Map<Int, Int>()
  for at, interview in interviews {
    invariant every seed_id: Int {
      (sizes.get(seed_id) else 0) == tree_size(interviews[..at], seed_id)
    }

    sizes.increment(interview.seed_id)
  }

  sizes.retain((_, size) => size * 100 > max_tree_percent * interviews.size)
  sizes.keys().sorted()
}

pub spec fn tree_size(interviews: [Interview], seed_id: Int) -> Int {
  interviews.count(interview => interview.seed_id == seed_id)
}
