// Counts a study's respondents and codes, for the decisions in quota.stet.
import sql { Row }
import server/db { Tx }
import server/row
import ./access { Member }
import ./quota { Holder, Standing, Tree }

pub fn standing(edit tx: Tx, member: Member) -> Standing {
  row.required(tx.one<Standing>("""
    select planned_size, max_tree_percent, codes_per_respondent, code_budget,
      (select count(*) from {member.respondents()} where excluded_because is null) as sample_size,
      (select count(*) from {member.codes()} where status <> 'withdrawn') as codes_spent
    from {member.study()}
    """))
}

// A tree's depth is its last generation.
pub data CountedTree is Row { tree: Tree, excluded: Size, depth: Size }

pub fn trees(member: Member) -> sql.Rows<CountedTree> {
  """
    select seed_id, count(*) filter (where excluded_because is null) as size,
      count(excluded_because) as excluded, max(generation) as depth,
      (select count(*) from {member.codes()}
        where code.seed_id = respondent.seed_id and status = 'open') as open_codes
    from {member.respondents()} group by seed_id
    """
}

pub fn tree(edit tx: Tx, member: Member, seed_id: Int) -> Tree? {
  tx.one<Tree>("select * from {trees(member).where("seed_id = {seed_id}")}")
}

pub data Candidate is Row { holder: Holder, generation: Size, has_withdrawn_code: Bool }

pub fn candidates(member: Member) -> sql.Rows<Candidate> {
  """
    select id, seed_id, generation, excluded_because is not null as is_excluded,
      codes_spent, codes_withdrawn > 0 as has_withdrawn_code
    from {member.respondents()}, lateral (
      select count(*) filter (where status <> 'withdrawn') as codes_spent,
        count(*) filter (where status = 'withdrawn') as codes_withdrawn
      from {member.codes()} where holder_id = respondent.id) held
    """
}

pub fn holder(edit tx: Tx, member: Member, id: Int) -> Holder? {
  tx.find<Holder>(candidates(member), id)
}
