// What exact shares take, which depends only on how the teams nest.

import ./roster { Node, Roster }

// Returns the roster's tree, pruned of its empty teams, and with each team of one part replaced by
// that part. It allows the same orders.
pub fn tree_of(roster: Roster) -> Node { pruned(roster.root) }

fn pruned(node: Node) -> Node {
  :team(parts) = node else return node
  var kept = List<Node>()
  for part in parts {
    smaller = pruned(part)
    if smaller is not :team([]) { kept.push(smaller) }
  }

  if kept.size == 1 { kept.remove(0) } else { :team(kept) }
}

// Returns how many subsets begin some order of a pruned tree, or none if an Int can't hold that.
pub fn price(node: Node) -> Int? {
  :team(parts) = node else return 2

  // The subsets of the parts so far, and those among them that split no part.
  var subsets = 1, unsplit = 1
  for part in parts {
    // The next part is wholly out, wholly in, or the only one that's split.
    splits = (try price(part)) - 2
    subsets = try Int.of(2 * i128(subsets) + i128(unsplit) * splits)
    unsplit *= 2
  }

  subsets
}

// Returns a common denominator for a pruned tree's exact shares, or none if an Int can't hold it.
// Any that it returns will do, since an Int times a gain always fits in a share's total.
pub fn denominator(node: Node) -> Int? {
  :team(parts) = node else return 1

  // Among k parts, the chance that just these come before that one is a fraction whose denominator
  // divides the least common multiple of 1 to k. That's far smaller than the k! orders.
  var among = 1, within = 1
  for at, part in parts {
    among = try least_common_multiple(among, at + 1)
    within = try least_common_multiple(within, try denominator(part))
  }

  among.checked_mul(within)
}

fn least_common_multiple(a: Int, b: Int) -> Int? { (a / a.gcd(b)).checked_mul(b) }
