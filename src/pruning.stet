// A roster's tree without the teams that change no order: those that are empty, and those that only
// wrap one part. Prices, exact shares and whole shares are all worked out on this pruned tree.

part lemmas/pruning

import ./orders { stays_together }
import ./roster { Node, Roster, contributors_of, last_part_comes_last }

// What `tree_of` returns.
pub spec fn pruned_root(roster: Roster) -> Node { pruned(roster.root) }

// The node without its empty teams, and with each team of one part replaced by that part.
pub spec fn pruned(node: Node) -> Node {
  :team(parts) = node else return node
  kept = pruned_parts(parts)
  if kept.size == 1 { kept[0] } else { :team(kept) }
}

pub spec fn pruned_parts(parts: [Node]) -> [Node] {
  claim result.size <= parts.size

  if parts.is_empty() { return [] }
  last = pruned(parts[parts.size - 1])
  pruned_parts(parts[..parts.size - 1]) + if last is :team([]) { [] } else { [last] }
}

// Says whether every part has somebody, at every level, which is all that the proofs need to know
// of a pruned tree.
pub spec fn is_pruned(node: Node) -> Bool {
  :team(parts) = node else return true
  every part in parts { part.contributors().size > 0 and is_pruned(part) }
}

pub spec fn are_pruned(parts: [Node]) -> Bool {
  every part in parts { part.contributors().size > 0 and is_pruned(part) }
}

// Returns the roster's pruned tree.
pub fn tree_of(roster: Roster) -> Node {
  claim result == pruned_root(roster) and is_pruned(result)

  proof pruning_keeps_everyone(roster.root)
  prune(roster.root)
}

fn prune(node: Node) -> Node {
  claim result == pruned(node)

  :team(parts) = node else return node
  var kept = List<Node>()
  for done, part in parts {
    invariant kept == pruned_parts(parts[..done])

    smaller = prune(part)
    if smaller is not :team([]) { kept.push(smaller) }
  }

  if kept.size == 1 { kept.remove(0) } else { :team(kept) }
}
