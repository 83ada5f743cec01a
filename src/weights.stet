// Finds exact totals without listing the orders. It weighs each gain by the chance that just that
// subset comes before the contributor.

part lemmas/weights

import ./cache { Cache }
import ./mask { Mask, adding_in_two_steps, same_members_are_equal }
import ./means { arrangements, gain_over, led_by, node_count, orders_of, worth }
import ./pricing { divides_evenly }
import ./pruning
import ./roster { Node, Roster, contributors_of, last_part_comes_last }

// Says whether `total / denominator` is the contributor's mean gain over every allowed order.
pub spec fn is_mean_gain(
  roster: Roster,
  cache: Cache,
  contributor: Int,
  total: Int,
  denominator: Int,
) -> Bool {
  opaque
  orders = orders_of(pruning.pruned_root(roster))
  total * orders.size == denominator * gain_over(cache, contributor, roster.nobody, orders)
}

// Returns each contributor's mean gain, times `denominator`. The cache needs every subset that
// begins an allowed order.
pub fn totals(roster: Roster, denominator: Int, cache: Cache) -> List<i128> {
  proved require divides_evenly(pruning.pruned_root(roster), denominator)
  claim result.size == roster.size()
  claim every index, total in result { is_mean_gain(roster, cache, index, total, denominator) }
  claim result.sum() == denominator * (worth(cache, roster.everyone) - worth(cache, roster.nobody))
  claim every index, total in result {
    if cache.shows_idle(index) { total == 0 }
  }

  var found = List.filled(roster.size(), i128(0))
  add_gains(pruning.tree_of(roster), roster.nobody, denominator, cache, edit found)
  prove every index, total in found { is_mean_gain(roster, cache, index, total, denominator) } by {
    weighing_the_roster(roster, Account { cache, index }, denominator)
  }

  proof mean_gains_add_up(roster, cache, found, denominator)
  found
}

// Adds `weight` times the mean gains of the node's contributors, if they join just after `before`.
fn add_gains(node: Node, before: Mask, weight: Int, cache: Cache, edit found: List<i128>) {
  claim found.size == old found.size and every index, total in found {
    total == (old found)[index] + Account { cache, index }.weighed(node, before, weight)
  }

  claim every index, total in found {
    if cache.shows_idle(index) { total == (old found)[index] }
  }

  match node {
    :one(contributor) => {
      proof adding_one(before, contributor)
      gain = i128(cache.scores[node.added_to(before)]) - cache.scores[before]
      found[contributor] += weight * gain
    }
    :team(parts) => {
      for at, part in parts {
        invariant found.size == old found.size and every index, total in found {
          total
            == (old found)[index]
              + Account { cache, index }.weighed_parts(parts, at, before, weight)
        }

        others = parts[..at] + parts[at + 1..]

        // allow(may-not-terminate): each call places another part, or moves down the tree.
        place_others(part, others, 0, 0, before, weight, cache, edit found)
      }
    }
  }
}

// Divides `weight` among the ways to put each of `others` ahead of the part or behind it. `ahead`
// and `behind` count the parts of its team that have been placed already.
fn place_others(
  part: Node,
  others: [Node],
  ahead: Size,
  behind: Size,
  before: Mask,
  weight: Int,
  cache: Cache,
  edit found: List<i128>,
) {
  claim found.size == old found.size and every index, total in found {
    total
      == (old found)[index]
        + Account { cache, index }.placed(part, others, ahead, behind, before, weight)
  }

  claim every index, total in found {
    if cache.shows_idle(index) { total == (old found)[index] }
  }

  next = others.first() else return add_gains(part, before, weight, cache, edit found)

  // The next part is equally likely to go in each gap among those that are placed.
  gaps = ahead + behind + 2
  if_ahead = Int(i128(weight) * (ahead + 1) / gaps)
  rest = others[1..]
  place_others(part, rest, ahead, behind + 1, before, weight - if_ahead, cache, edit found)
  place_others(
    part,
    rest,
    ahead + 1,
    behind,
    next.added_to(copy before),
    if_ahead,
    cache,
    edit found,
  )
}
