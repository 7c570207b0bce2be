// Counts a study's respondents and codes, for the decisions in quota.stet.
import sql { Row }
import server/db { Tx }
import server/row
import ./access { Member }
import ./quota { Holder, Standing, Tree }

// The condition that a respondent is in the sample. The database sees to it that their answers are
// null exactly when they've been excluded. Testing that column also lets a query read it as not
// null.
pub const in_sample: Sql = "answers is not null"

pub fn standing(edit tx: Tx, member: Member) -> Standing {
  row.required(tx.one<Standing>("""
    select planned_size, max_tree_percent, codes_per_respondent, code_budget,
      (select count(*) from {member.respondents()} where {in_sample}) as sample_size,
      (select count(*) from {member.codes()} where status <> 'withdrawn') as codes_spent
    from {member.study()}
    """))
}

// A respondent, who has no `status`, or one of the codes that they hold.
data Entry is Row { id: Int, seed_id: Int, generation: Size, is_excluded: Bool, status: Text? }

// The counts below group these, and don't join the two tables. Postgres can take a new study to be
// empty, and then plans a join by going through all of its codes again for each respondent.
fn entries(member: Member) -> sql.Rows<Entry> {
  """
    select id, seed_id, generation, not ({in_sample}) as is_excluded, null as status
    from {member.respondents()}
    union all
    select holder_id, seed_id, 0, false, status from {member.codes()}
    """
}

fn tree_rows(member: Member) -> sql.Rows<Tree> {
  """
    select seed_id, count(*) filter (where status is null and not is_excluded) as size,
      count(*) filter (where is_excluded) as excluded, max(generation) as depth,
      count(*) filter (where status = 'open') as open_codes
    from {entries(member)} group by seed_id
    """
}

// Returns every tree, from the earliest seed's on.
pub fn trees(edit tx: Tx, member: Member) -> List<Tree> {
  tx.all<Tree>("select * from {tree_rows(member)} order by seed_id")
}

pub fn tree(edit tx: Tx, member: Member, seed_id: Int) -> Tree? {
  tx.one<Tree>("select * from {tree_rows(member).where("seed_id = {seed_id}")}")
}

pub data Candidate is Row { holder: Holder, generation: Size, has_withdrawn_code: Bool }

fn candidate_rows(member: Member) -> sql.Rows<Candidate> {
  """
    select id, seed_id, max(generation) as generation, bool_or(is_excluded) as is_excluded,
      count(*) filter (where status <> 'withdrawn') as codes_spent,
      count(*) filter (where status = 'withdrawn') > 0 as has_withdrawn_code
    from {entries(member)} group by id, seed_id
    """
}

pub fn candidates(edit tx: Tx, member: Member) -> List<Candidate> {
  tx.all<Candidate>("select * from {candidate_rows(member)}")
}

pub fn holder(edit tx: Tx, member: Member, id: Int) -> Holder? {
  tx.find<Holder>(candidate_rows(member), id)
}
