// How many codes may go to a respondent, to a tree and to a whole study.
import json { Json }
import sql { Row }

// The reports hold a whole study in memory, and this is what bounds its size.
const max_codes = 20_000

pub type PlannedSize = Int where 1 <= it <= max_codes
pub type Percent = Int where 1 <= it <= 100
pub type Allowance = Int where 1 <= it <= 10
pub type Budget = Int where 0 <= it <= max_codes

// What a study's researchers have decided.
pub data Limits is Json, Row {
  planned_size: PlannedSize,
  max_tree_percent: Percent,
  codes_per_respondent: Allowance,
  code_budget: Budget,
}
