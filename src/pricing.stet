// What exact shares take, which depends only on how the teams nest.

part lemmas/pricing

import ./pruning { are_pruned, is_pruned }
import ./roster { Node, Roster, contributors_of }

// The price, however large. `beginnings` shows that it counts the right subsets.
pub spec fn subset_count(node: Node) -> Int {
  match node {
    :one(_) => 2
    :team(parts) => subsets_among(parts)
  }
}

pub spec fn subsets_among(parts: [Node]) -> Int {
  if parts.is_empty() { return 1 }
  last = parts.size - 1
  2 * subsets_among(parts[..last]) + choices(last) * (subset_count(parts[last]) - 2)
}

// The subsets in an order and its reverse, which have only the empty and the full one in common.
// That's two for each contributor, or one for an empty roster.
pub spec fn subsets_in_a_pair(roster: Roster) -> Int { max(2 * roster.names.size, 1) }

// The number of ways to choose some of `count` parts.
pub spec fn choices(count: Int) -> Int {
  claim result >= 1

  if count <= 0 { 1 } else { 2 * choices(count - 1) }
}

// Says whether `weight` can be divided by any count of the node's parts, and then by any count of
// one of their parts, and so on down.
pub spec fn divides_evenly(node: Node, weight: Int) -> Bool {
  :team(parts) = node else return true
  every count in 1..=parts.size {
    weight % count == 0 and every part in parts { divides_evenly(part, weight / count) }
  }
}

// Returns how many subsets begin some order of a pruned tree, or none if an Int can't hold that.
pub fn price(node: Node) -> Int? {
  proved require is_pruned(node)
  claim if result is some(count) {
    count == subset_count(node)
  } else {
    subset_count(node) > Int.max_value()
  }

  :team(parts) = node else return 2

  // The subsets of the parts so far, and those among them that split no part.
  var subsets = 1, unsplit = 1
  for done, part in parts {
    invariant subsets == subsets_among(parts[..done]) and unsplit == choices(done)

    proof more_parts_cost_more(parts, done)

    // The next part is wholly out, wholly in, or the only one that's split.
    splits = (try price(part)) - 2
    subsets = try Int.of(2 * i128(subsets) + i128(unsplit) * splits)
    unsplit *= 2
  }

  subsets
}

// Returns a common denominator for a pruned tree's exact shares, or none if an Int can't hold it.
// Any that it returns will do, since an Int times a gain always fits in a share's total.
pub fn denominator(node: Node) -> Int? {
  claim if result is some(found) { found > 0 and divides_evenly(node, found) }

  :team(parts) = node else return 1

  // Among k parts, the chance that just these come before that one is a fraction whose denominator
  // divides the least common multiple of 1 to k. That's far smaller than the k! orders.
  var among = 1, within = 1
  for done, part in parts {
    // Each part so far divides `within` evenly, and each count so far divides `among`.
    invariant suits(parts, done, among, within)

    inner = try denominator(part)
    spec earlier = (among, within)
    among = try least_common_multiple(among, done + 1)
    within = try least_common_multiple(within, inner)
    proof suits_one_more(parts, done, earlier.0, earlier.1, inner, among, within)
  }

  proof product_divides_evenly(parts, among, within)
  among.checked_mul(within)
}

fn least_common_multiple(a: Int, b: Int) -> Int? {
  require a > 0, b > 0
  claim if result is some(multiple) { multiple > 0 and multiple % a == 0 and multiple % b == 0 }

  (a / a.gcd(b)).checked_mul(b)
}
