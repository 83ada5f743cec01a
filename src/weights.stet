// Finds exact totals without listing the orders. It weighs each gain by the chance that just that
// subset comes before the contributor.

import big { Integer }
import ./cache { Cache }
import ./mask { Mask }
import ./pricing
import ./roster { Node, Roster }

// Returns each contributor's mean gain, times `denominator`. The cache needs every subset that
// begins an allowed order.
pub fn totals(roster: Roster, denominator: Int, cache: Cache) -> List<i128> {
  var found = List.filled(roster.size(), i128(0))
  add_gains(pricing.tree_of(roster), roster.nobody, denominator, cache, edit found)
  found
}

// Adds `weight` times the mean gains of the node's contributors, if they join just after `before`.
fn add_gains(node: Node, before: Mask, weight: Int, cache: Cache, edit found: List<i128>) {
  match node {
    :one(contributor) => {
      gain = i128(cache.scores[node.added_to(before)]) - cache.scores[before]
      found[contributor] += weight * gain
    }
    :team(parts) => {
      for at, part in parts {
        others = parts[..at] + parts[at + 1..]
        place_others(part, others, 0, 0, before, weight, cache, edit found)
      }
    }
  }
}

// Divides `weight` among the ways to put each of `others` ahead of the part or behind it. `ahead`
// and `behind` count the parts of its team that have been placed already.
fn place_others(
  part: Node,
  others: [Node],
  ahead: Size,
  behind: Size,
  before: Mask,
  weight: Int,
  cache: Cache,
  edit found: List<i128>,
) {
  next = others.first() else return add_gains(part, before, weight, cache, edit found)

  // The next part is equally likely to go in each gap among those that are placed.
  gaps = ahead + behind + 2
  if_ahead = Int(i128(weight) * (ahead + 1) / gaps)
  rest = others[1..]
  place_others(part, rest, ahead, behind + 1, before, weight - if_ahead, cache, edit found)
  place_others(part, rest, ahead + 1, behind, next.added_to(before), if_ahead, cache, edit found)
}

// Returns the total of each of the roster's teams, given its contributors'.
pub fn team_totals(roster: Roster, contributors: [i128]) -> List<i128> {
  // A team's total fits in an i128, but a sum over just some of its members may not.
  var sums: List<Integer> = [Integer.from_i128(0)]
  for at, total in contributors { sums.push(sums[at].add(Integer.from_i128(total))) }

  roster.teams.map(team => {
    sums[team.to].sub(sums[team.from]).to_i128() else panic("a total is an Int times a mean gain")
  })
}
