// What exact shares take, which depends only on how the teams nest.

import ./roster { Node }

// Returns the tree without its empty teams, and with each team of one part replaced by that part.
// It allows the same orders, and any team in it has at least two parts, unless it has nobody.
pub fn pruned(node: Node) -> Node {
  :team(parts) = node else return node
  var kept = List<Node>()
  for part in parts {
    smaller = pruned(part)
    if smaller is not :team([]) { kept.push(smaller) }
  }

  if kept.size == 1 { kept.remove(0) } else { :team(kept) }
}

// Returns how many subsets begin some order of a pruned tree, or none if an Int can't hold that.
pub fn price(node: Node) -> Int? {
  :team(parts) = node else return 2

  // The subsets of the parts so far, and those among them that split no part.
  var subsets = 1, unsplit = 1
  for part in parts {
    // The next part is wholly out, wholly in, or the only one that's split.
    splits = (try price(part)) - 2
    subsets = try Int.of(2 * i128(subsets) + i128(unsplit) * splits)
    unsplit *= 2
  }

  subsets
}
