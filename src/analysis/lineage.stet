// Rebuilds a recruitment tree from who recruited whom.
import json { Json }
import sql { Row }

pub data Node is Row { id: Int, recruiter_id: Int?, generation: Size, is_excluded: Bool }
pub Node is Json { writes_null = true }

// Orders nodes like an outline: each is followed by its recruits and their own, in the order given.
// A chain may be thousands long, so neither this nor the reply nests.
pub fn outline(nodes: [Node]) -> List<Node> {
  recruits = nodes.group_by(node => node.recruiter_id)
  var ordered = List<Node>(), waiting = nodes.filter(node => node.recruiter_id is none).reversed()
  while waiting.pop() is some(node) {
    ordered.push(node)
    if recruits.get(node.id) is some(found) { waiting.append(found.reversed()) }
  }

  ordered
}
