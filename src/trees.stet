// Shows analysts the recruitment trees.
import error
import json { Json }
import server/db { Tx }
import server/http
import server/verbs { Verbs }
import ./access { Analyst }
import ./analysis/lineage { Node }
import ./analysis/shares { Share, share }
import ./census

pub fn add_routes(edit router: http.Router<Text>) {
  router.query("GET /studies/:study/trees", list_trees)
  router.query("GET /studies/:study/trees/:seed", show_tree)
}

data Forest { sample_size: Int, permitted_tree_size: Int, codes_left: Int, trees: List<Summary> }
Forest is Json

data Summary {
  seed_id: Int,
  size: Int,
  excluded: Int,
  depth: Int,
  share: Share?,  // Of the sample so far.
  open_codes: Int,
  room: Int,  // How many more codes its share permits.
}

Summary is Json { writes_null = true }

fn list_trees(analyst: Analyst, edit tx: Tx) -> Forest {
  standing = census.standing(edit tx, analyst.member)
  trees = census.trees(edit tx, analyst.member)
  Forest {
    sample_size: standing.sample_size,
    permitted_tree_size: standing.permitted_tree_size(),
    codes_left: standing.codes_left(),
    trees: trees.map(tree => Summary {
      seed_id: tree.seed_id,
      size: tree.size,
      excluded: tree.excluded,
      depth: tree.depth,
      share: share(tree.size, standing.sample_size),
      open_codes: tree.open_codes,
      room: standing.room_in(tree),
    }),
  }
}

data Outline is Json { respondents: List<Node> }

fn show_tree(analyst: Analyst, edit tx: Tx, seed: Int) -> Outline {
  nodes = tx.all<Node>("""
    select id, recruiter_id, generation, not ({census.in_sample}) as is_excluded
    from {analyst.member.respondents()} where seed_id = {seed} order by id
    """)
  if nodes.is_empty() { fail error.not_found("there's no such seed") }
  Outline { respondents: lineage.outline(nodes) }
}
