// Suggests which branches should receive the remaining codes. It issues none of them.
import json { Json }
import server/db { Tx }
import server/http
import server/verbs { Verbs }
import ./access { Analyst }
import ./analysis/allocation { Branches }
import ./census { Candidate }
import ./quota { Budget, Standing, Tree }

pub fn add_routes(edit router: http.Router<Text>) {
  router.query("GET /studies/:study/code-plan", show_plan)
}

// `count` plans just the next batch, which leaves some for people who haven't been recruited yet.
data Wanted is http.Query { count: Budget? = none }

data Plan is Json { codes_left: Int, codes_planned: Int, grants: List<Grant> }
data Grant is Json { seed_id: Int, respondent_id: Int, generation: Int, codes: Int }

fn show_plan(analyst: Analyst, edit tx: Tx, wanted: Wanted) -> Plan {
  standing = census.standing(edit tx, analyst.member)
  trees = census.trees(edit tx, analyst.member)
  candidates = census.candidates(edit tx, analyst.member)
  grants = plan(standing, trees, candidates, wanted.count else standing.codes_left())
  Plan {
    codes_left: standing.codes_left(),
    codes_planned: grants.sum(grant => grant.codes),
    grants,
  }
}

// Later generations come first, since their recruits are furthest from the seed, and then the
// newest respondents. Someone whose code had to be withdrawn comes last.
fn priority(candidate: Candidate) -> (Bool, Int, Int) {
  (candidate.has_withdrawn_code, -candidate.generation, -candidate.holder.id)
}

fn plan(standing: Standing, trees: [Tree], candidates: [Candidate], codes: Size) -> List<Grant> {
  by_seed = candidates.sorted_by(priority).group_by(candidate => candidate.holder.seed_id)
  ranked = trees.map(tree => copy by_seed.get(tree.seed_id) else panic("a tree has its seed"))
  forest = List.filled_by(trees.size, i => Branches {
    tree: trees[i],
    holders: ranked[i].map(candidate => candidate.holder),
  })

  var grants = List<Grant>()
  for i, counts in allocation.allocate(standing, forest, codes) {
    for j, count in counts {
      if count == 0 { continue }
      Candidate { holder, generation, .. } = ranked[i][j]
      grants.push(Grant {
        seed_id: holder.seed_id,
        respondent_id: holder.id,
        generation,
        codes: count,
      })
    }
  }

  grants
}
