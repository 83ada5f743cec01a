// What an exact share is, for claims: the mean gain over a list of every allowed order.

part lemmas/listing, lemmas/means

import ./cache { Cache }
import ./mask { Mask, adding_in_any_order, adding_in_two_steps }
import ./orders as allowed { are_adjacent_at, stays_together, widening }
import ./pruning { are_pruned, is_pruned }
import ./roster { Node, Roster, contributors_of }

// The list has each allowed order once, and nothing else.
pub proof fn lists_each_allowed_order_once(roster: Roster, order: [Int]) {
  claim orders_of(pruning.pruned_root(roster)).count_of(order)
    == Int(allowed.is_allowed(roster, order))

  pruning.pruning_keeps_orders(roster.root, order)
  listing_a_node(pruning.pruned_root(roster), order)
}

// The orders of the node's contributors that keep its teams together.
pub spec fn orders_of(node: Node) -> [List<Int>] {
  decreases (node_count(node), 0)

  match node {
    :one(index) => [[index]]
    :team(parts) => arrangements(parts)
  }
}

pub spec fn arrangements(parts: [Node]) -> [List<Int>] {
  decreases (parts.sum(part => node_count(part)), parts.size + 1)

  if parts.is_empty() { [[]] } else { led_by(parts, parts.size) }
}

// The arrangements that begin with one of the first `count` parts.
pub spec fn led_by(parts: [Node], count: Int) -> [List<Int>] {
  decreases (parts.sum(part => node_count(part)), count)

  if not (0 < count <= parts.size) { return [] }
  at = count - 1
  led_by(parts, at) + joined(orders_of(parts[at]), arrangements(parts.without(at)))
}

// Each of the starts, followed by each of the ends.
pub spec fn joined(starts: [List<Int>], ends: [List<Int>]) -> [List<Int>] {
  start = starts.last() else return []
  joined(starts[..starts.size - 1], ends) + ends.map(end => start + end)
}

pub spec fn node_count(node: Node) -> Int {
  claim result >= 1

  :team(parts) = node else return 1
  1 + parts.sum(part => node_count(part))
}

// A subset's score. The claims that rely on this also say that the subset is cached.
pub spec fn worth(cache: Cache, subset: Mask) -> Int { cache.scores.get(subset) else 0 }

// What the contributor adds on joining, if the order follows `before`.
pub spec fn gain(cache: Cache, contributor: Int, before: Mask, order: [Int]) -> Int {
  last = order.last() else return 0
  earlier = order[..order.size - 1]
  added = worth(cache, before.plus(order)) - worth(cache, before.plus(earlier))
  gain(cache, contributor, before, earlier) + if last == contributor { added } else { 0 }
}

pub spec fn gain_over(cache: Cache, contributor: Int, before: Mask, orders: [List<Int>]) -> Int {
  orders.sum(order => gain(cache, contributor, before, order))
}
