// Shares out codes, so that the smallest trees catch up and their chains get longer.
import ../quota { Holder, Standing, Tree }

// A tree and its respondents. Those who should get codes first are at the front.
pub data Branches { tree: Tree, holders: List<Holder> }

// Returns how many of `codes` each holder should get, in a list for each tree.
pub fn allocate(standing: Standing, forest: [Branches], codes: Size) -> List<List<Size>> {
  claim result.size == forest.size
  claim result.sum(grants => grants.sum()) <= min(codes, standing.codes_left())
  claim every i in 0..forest.size { fits(standing, forest[i], result[i]) }

  // A code is only held back if no tree could take it.
  claim result.sum(grants => grants.sum()) == min(codes, standing.codes_left())
    or every i in 0..forest.size { not has_room_left(standing, forest[i], result[i]) }

  // No tree is given a code that should have gone to a smaller one, counting excluded people and
  // unused codes.
  claim every i in 0..forest.size {
    every j in 0..forest.size {
      if result[i].sum() > 0 and has_room_left(standing, forest[j], result[j]) {
        level_with(forest[i], result[i]) <= level_with(forest[j], result[j]) + 1
      }
    }
  }

  demands = forest.map(branches => Demand {
    level: level_of(branches.tree),
    room: min(standing.room_in(branches.tree), allowances(standing, branches).sum()),
  })

  portions = level_up(demands, min(codes, standing.codes_left()))

  var planned = List<List<Size>>()
  for i, branches in forest {
    invariant planned.sum(grants => grants.sum()) == portions[..i].sum()
    invariant planned.size == i and every done in 0..i { planned[done].sum() == portions[done] }

    planned.push(fill_in_order(allowances(standing, branches), portions[i]))
  }

  planned
}

// Neither the tree nor anyone in it is granted more than they may have.
spec fn fits(standing: Standing, branches: Branches, grants: [Size]) -> Bool {
  grants.size == branches.holders.size
    and grants.sum() <= standing.room_in(branches.tree)
    and every i in 0..grants.size { grants[i] <= standing.allowance_left(branches.holders[i]) }
}

spec fn has_room_left(standing: Standing, branches: Branches, grants: [Size]) -> Bool {
  grants.sum() < standing.room_in(branches.tree)
    and grants.sum() < branches.holders.sum(holder => standing.allowance_left(holder))
}

spec fn level_with(branches: Branches, grants: [Size]) -> Int {
  branches.tree.size + branches.tree.excluded + branches.tree.open_codes + grants.sum()
}

// The lower a tree's level, the sooner it gets codes. That counts its unused codes, and its
// excluded people too, or giving false responses would move a tree to the front.
fn level_of(tree: Tree) -> Int { tree.potential_size() + tree.excluded }

fn allowances(standing: Standing, branches: Branches) -> List<Size> {
  branches.holders.map(holder => standing.allowance_left(holder))
}

fn fill_in_order(capacities: [Size], codes: Size) -> List<Size> {
  claim result.size == capacities.size and result.sum() == min(codes, capacities.sum())
  claim every i in 0..capacities.size { result[i] <= capacities[i] }

  var given = List<Size>(), left = codes
  for at, capacity in capacities {
    invariant given.size == at and given.sum() + left == codes

    portion = min(capacity, left)
    given.push(portion)
    left -= portion
  }

  given
}

// The level that a tree is at, and how many more codes it can take.
data Demand { level: Size, room: Size }

fn Demand.codes_to_reach(self, target: Int) -> Size { min(max(target - @level, 0), @room) }

// Has the same result as giving each code in turn to the lowest tree that has room, or the first
// of those in a tie.
fn level_up(demands: [Demand], codes: Size) -> List<Size> {
  claim result.size == demands.size and result.sum() <= codes
  claim every i in 0..demands.size { result[i] <= demands[i].room }
  claim result.sum() == codes or every i in 0..demands.size { result[i] == demands[i].room }
  claim every i in 0..demands.size {
    every j in 0..demands.size {
      if result[i] > 0 and result[j] < demands[j].room {
        demands[i].level + result[i] <= demands[j].level + result[j] + 1
      }
    }
  }

  target = highest_level(demands, codes)
  var given = List<Size>(), spare = codes - demands.sum(demand => demand.codes_to_reach(target))
  for at, demand in demands {
    invariant given.sum() + spare + demands[at..].sum(each => each.codes_to_reach(target)) == codes
    invariant given.size == at and every i in 0..at {
      demands[i].codes_to_reach(target) <= given[i] <= demands[i].codes_to_reach(target + 1)
    }

    invariant spare == 0
      or given.sum() == demands[..at].sum(each => each.codes_to_reach(target + 1))

    due = demand.codes_to_reach(target)
    extra = min(demand.codes_to_reach(target + 1) - due, spare)
    given.push(due + extra)
    spare -= extra
  }

  given
}

// Returns the highest level that `codes` can bring every tree up to, as far as each has room.
fn highest_level(demands: [Demand], codes: Size) -> Int {
  claim demands.sum(demand => demand.codes_to_reach(result)) <= codes
  claim demands.sum(demand => demand.codes_to_reach(result + 1)) > codes
    or every demand in demands { demand.level + demand.room <= result }

  var low = 0, high = demands.map(demand => demand.level + demand.room).max() else 0
  while low < high {
    // The search only ever raises `low` to a level that the codes can pay for.
    invariant demands.sum(demand => demand.codes_to_reach(low)) <= codes
    invariant demands.sum(demand => demand.codes_to_reach(high + 1)) > codes
      or every demand in demands { demand.level + demand.room <= high }

    middle = high - (high - low) / 2
    if demands.sum(demand => demand.codes_to_reach(middle)) <= codes {
      low = middle
    } else {
      high = middle - 1
    }
  }

  low
}
