// How many codes may go to a respondent, to a tree and to a whole study.
import json { Json }
import sql { Row }

// The reports hold a whole study in memory, and this is what bounds its size.
const max_codes = 20_000

pub type PlannedSize = Int where 1 <= it <= max_codes
pub type Percent = Int where 1 <= it <= 100
pub type Allowance = Int where 1 <= it <= 10
pub type Budget = Int where 0 <= it <= max_codes

// What a study's researchers have decided.
pub data Limits is Json, Row {
  planned_size: PlannedSize,
  max_tree_percent: Percent,
  codes_per_respondent: Allowance,
  code_budget: Budget,
}

// A study as it stands. Its sample is the respondents who haven't been excluded, and a code is
// spent unless it has been withdrawn.
pub data Standing is Row { limits: Limits, sample_size: Size, codes_spent: Size }

// A seed, and everyone who came through them.
pub data Tree is Row {
  seed_id: Int,
  size: Size,  // Its part of the sample, which leaves out the `excluded`.
  excluded: Size,
  depth: Size,       // Its last generation.
  open_codes: Size,  // Those that can still admit someone.
}

// A respondent, as someone who might be given codes.
pub data Holder is Row { id: Int, seed_id: Int, is_excluded: Bool, codes_spent: Size }

// The first seed is the whole sample, so shares are of the planned size until the sample passes it.
pub fn Standing.permitted_tree_size(self) -> Size {
  @limits.max_tree_percent * max(@limits.planned_size, @sample_size) / 100
}

// How large the tree gets if all of its codes are used.
pub fn Tree.potential_size(self) -> Int { @size + @open_codes }

pub fn Standing.room_in(self, tree: Tree) -> Size {
  spec whole = max(@limits.planned_size, @sample_size)
  claim result == 0
    or (tree.size + tree.open_codes + result) * 100 <= @limits.max_tree_percent * whole
  claim (tree.size + tree.open_codes + result + 1) * 100 > @limits.max_tree_percent * whole

  max(@permitted_tree_size() - tree.potential_size(), 0)
}

pub fn Standing.allowance_left(self, holder: Holder) -> Size {
  claim result == 0
    or (not holder.is_excluded and holder.codes_spent + result <= @limits.codes_per_respondent)
  claim holder.is_excluded or holder.codes_spent + result >= @limits.codes_per_respondent

  if holder.is_excluded { 0 } else { max(@limits.codes_per_respondent - holder.codes_spent, 0) }
}

pub fn Standing.codes_left(self) -> Size {
  claim result == 0 or @codes_spent + result <= @limits.code_budget
  claim @codes_spent + result >= @limits.code_budget

  max(@limits.code_budget - @codes_spent, 0)
}

pub type Refusal = excluded | tree_full | allowance_spent | budget_spent

// Says why `holder`, who is in `tree`, can't have `count` more codes, or returns none if they can.
pub fn Standing.refusal(self, tree: Tree, holder: Holder, count: Allowance) -> Refusal? {
  spec percent = @limits.max_tree_percent
  spec sample = max(@limits.planned_size, @sample_size)
  spec newcomers = tree.open_codes + count

  claim (result is none)
    == (not holder.is_excluded
      and (tree.size + newcomers) * 100 <= percent * sample
      and holder.codes_spent + count <= @limits.codes_per_respondent
      and @codes_spent + count <= @limits.code_budget)

  // A tree that has reached its share gets nothing.
  claim if tree.size * 100 >= percent * sample { result is not none }

  // Nor can a tree take over the finished survey, even if every code of its own is used and nobody
  // else's is.
  claim if result is none and @sample_size + newcomers >= @limits.planned_size {
    (tree.size + newcomers) * 100 <= percent * (@sample_size + newcomers)
  }

  if holder.is_excluded { return :excluded }
  if count > @room_in(tree) { return :tree_full }
  if count > @allowance_left(holder) { return :allowance_spent }
  if count > @codes_left() { return :budget_spent }
  none
}
