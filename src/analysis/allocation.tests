import ../quota { Allowance, Limits, Percent }

type Few = Int where 0 <= it <= 4
type Dozens = Int where 0 <= it <= 40

data Person { is_excluded: Bool, used_codes: Few, open_codes: Few }

fn branches_of(people: [Person]) -> Branches {
  Branches {
    tree: Tree {
      seed_id: 0,
      size: people.count(person => not person.is_excluded),
      excluded: people.count(person => person.is_excluded),
      depth: 0,
      open_codes: people.sum(person => person.open_codes),
    },
    holders: people.map(person => Holder {
      id: 0,
      seed_id: 0,
      is_excluded: person.is_excluded,
      codes_spent: person.used_codes + person.open_codes,
    }),
  }
}

// Issues single codes until they're all refused, each to the smallest tree that can have one.
fn one_at_a_time(
  take standing: Standing,
  take forest: List<Branches>,
  codes: Int,
) -> List<List<Size>> {
  var given = forest.map(branches => List.filled(branches.holders.size, Size(0)))
  for _ in 0..codes {
    var allowed = List<(Int, Int, Int)>()
    for t, branches in forest {
      for h, holder in branches.holders {
        if standing.refusal(branches.tree, holder, 1) is none {
          allowed.push((branches.holders.size + branches.tree.open_codes, t, h))
        }
      }
    }

    (_, tree, holder) = allowed.min() else break
    given[tree][holder] += 1
    forest[tree].holders[holder].codes_spent += 1
    forest[tree].tree.open_codes += 1
    standing.codes_spent += 1
  }

  given
}

test "a plan is what issuing one code at a time would give" (
  trees: List<List<Person>>,
  percent: Percent,
  allowance: Allowance,
  unspent: Dozens,
  codes: Dozens,
) {
  forest = trees.map(people => branches_of(people))
  codes_spent = forest.sum(branches => branches.holders.sum(holder => holder.codes_spent))
  standing = Standing {
    limits: Limits {
      planned_size: 60,
      max_tree_percent: percent,
      codes_per_respondent: allowance,
      code_budget: min(codes_spent + unspent, 20_000),
    },
    sample_size: forest.sum(branches => branches.tree.size),
    codes_spent,
  }

  expect allocate(standing, forest, codes) == one_at_a_time(standing, forest, codes)
}

test "small trees catch up first, as far as they have room" {
  demands = [
    Demand { level: 9, room: 5 },
    Demand { level: 2, room: 3 },
    Demand { level: 6, room: 9 },
  ]
  expect level_up(demands, 5) == [0, 3, 2]
  expect level_up(demands, 7) == [1, 3, 3]
  expect level_up(demands, 99) == [5, 3, 9]
  expect level_up([], 5).is_empty()
}
