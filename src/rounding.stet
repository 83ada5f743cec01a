// Rounds each contributor's fraction up or down, so that the whole roster and every team get less
// than one more or less than their own fractions.
//
// It's the largest remainder method, down the tree of teams: each part of a team starts from its
// floor, and the units that are left go to the parts that it's best to round up.

part lemmas/rounding

import ./pruning
import ./roster { Node, Roster, contributors_of }

// Contributor i's share is `totals[i] / orders`.
pub data Fractions { totals: List<i128>, orders: Int } where orders > 0

// A node's share, which is `floor + remainder / orders`, and those of its parts. A sum of totals
// could overflow, where these can't.
data Portion { floor: i128, remainder: Int, cost: Cost, parts: List<Portion> }

// What it changes to round a share up instead of down, which gives one contributor a unit more. A
// share has moved if it isn't at its nearest whole number. The earlier fields matter more.
data Cost {
  moved_contributors: Int = 0,
  moved_teams: Int = 0,
  // How much further that contributor is from its fraction, times `orders`.
  distance: Int = 0,
  // Its index if it moves, or minus that if it moves back, so that those listed first end up moved.
  position: Int = 0,
}

Cost is Ordered

// Says whether `amount` is less than one away from `total / orders`.
pub spec fn is_within_one(amount: Int, total: Int, orders: Int) -> Bool {
  -orders < amount * orders - total < orders
}

// Says whether the amounts of the contributors `from..to` add up to less than one away from their
// fractions' sum.
pub spec fn Fractions.is_close(self, amounts: [i128], from: Int, to: Int) -> Bool {
  0 <= from <= to <= min(amounts.size, @totals.size)
    and is_within_one(amounts[from..to].sum(), @totals[from..to].sum(), @orders)
}

// The whole number that's nearest to `total / orders`. A tie goes away from zero.
pub spec fn nearest_to(total: Int, orders: Int) -> Int {
  if orders <= 0 { return 0 }
  if total >= 0 {
    (2 * total + orders) / (2 * orders)
  } else {
    -((-2 * total + orders) / (2 * orders))
  }
}

pub fn nearest(total: i128, orders: Int) -> i128 {
  require orders > 0
  claim result == nearest_to(total, orders)

  total.div_round(orders, :half_up) else never
}

// Returns each contributor's whole number.
pub fn Fractions.apportion(self, roster: Roster) -> List<i128> {
  require @totals.size == roster.size()
  claim result.size == roster.size() and is_within_one(result.sum(), @totals.sum(), @orders)
  claim every index, amount in result { is_within_one(amount, @totals[index], @orders) }
  claim every team in roster.teams { @is_close(result, team.from, team.to) } by {
    pruning.pruning_keeps_branches(roster.root, team.from, team.to)
  }

  // Teams that only wrap one part could otherwise sway the choice, or nest deeper than this can go.
  tree = pruning.tree_of(roster)
  proof pruning.pruned_root_has_everyone(roster)
  proof range_has_its_total(self, 0, @totals.size)
  whole = @measure(tree)
  var amounts = List<i128>()
  @hand_out(tree, whole, whole.floor, edit amounts)
  amounts
}

fn Fractions.measure(self, node: Node) -> Portion {
  claim @measures(node, result)

  match node {
    :one(index) => @portion_of(index)
    :team(parts) => {
      portions = parts.map(part => @measure(part))
      proof parts_add_up(self, parts, portions)
      @combine(portions)
    }
  }
}

fn Fractions.portion_of(self, contributor: Size) -> Portion {
  claim contributor < @totals.size and @stands_for(result, @totals[contributor])

  floor = @totals[contributor].floor_div(@orders)
  remainder = Int(@totals[contributor].floor_mod(@orders))
  moves = @moves_if_raised(floor, remainder)
  cost = Cost {
    moved_contributors: moves,
    distance: (@orders - remainder) - remainder,
    position: moves * contributor,
  }

  Portion { floor, remainder, cost, parts: [] }
}

fn Fractions.combine(self, take parts: List<Portion>) -> Portion {
  proved require every part in parts { part.remainder >= 0 }
  claim result.parts == old parts
  claim @stands_for(result, floors(old parts) * @orders + remainders_of(old parts))

  remainders = parts.sum(part => i128(part.remainder))
  spare = Int(remainders / @orders)
  floor = parts.sum(part => part.floor) + spare
  remainder = Int(remainders % @orders)
  if remainder == 0 { return Portion { floor, remainder, cost: Cost {}, parts } }

  // At its floor, the team rounds up `spare` of its parts. A unit more goes to the next in line.
  next = parts[in_line(parts)[spare]].cost
  cost = Cost { ..next, moved_teams: next.moved_teams + @moves_if_raised(floor, remainder) }
  Portion { floor, remainder, cost, parts }
}

// Returns 1 if rounding up takes a share off its nearest whole number, or -1 if it takes it there.
fn Fractions.moves_if_raised(self, floor: i128, remainder: Int) -> Int {
  to_ceiling = @orders - remainder
  if remainder < to_ceiling or (remainder == to_ceiling and floor < 0) { 1 } else { -1 }
}

// Returns the positions of the parts that can be rounded up, best first.
fn in_line(parts: [Portion]) -> List<Int> {
  claim result.all_distinct(at => at) and result.size == parts.count(part => part.remainder > 0)
  claim every at in result { 0 <= at < parts.size and parts[at].remainder > 0 }

  List
    .filled_by(parts.size, at => at)
    .filter(at => parts[at].remainder > 0)
    .sorted_by(at => parts[at].cost)
}

// Divides `amount` among the node's contributors, and adds theirs to `amounts`.
fn Fractions.hand_out(self, node: Node, portion: Portion, amount: i128, edit amounts: List<i128>) {
  proved require @measures(node, portion), portion.allows(amount)
  proved require starts_at(node.contributors(), amounts.size)
  claim (old amounts).is_prefix_of(amounts)
  claim amounts.size == old amounts.size + node.contributors().size
  claim amounts.sum() == (old amounts).sum() + amount
  claim @is_each_close(amounts, old amounts.size)
  claim @are_branches_close(node, amounts)

  :team(parts) = node else return amounts.push(amount)
  proof enough_parts_can_round_up(self, parts, portion, amount)
  given = split(amount, portion.parts)
  for at, part in parts {
    invariant amounts.size == old amounts.size + contributors_of(parts[..at]).size
    invariant every done in 0..at { @are_branches_close(parts[done], amounts) }

    // Each part passes on all that it was given.
    invariant amounts.sum() == (old amounts).sum() + given[..at].sum()

    proof part_starts_next(parts, at, old amounts.size)
    @hand_out(part, portion.parts[at], given[at], edit amounts)
  }

  proof team_is_close(self, node, portion, old amounts, amounts)
}

fn split(amount: i128, parts: [Portion]) -> List<i128> {
  proved require 0 <= amount - floors(parts) <= parts.count(part => part.remainder > 0)
  claim result.size == parts.size and result.sum() == amount
  claim every at, part in parts { part.allows(result[at]) }

  var amounts = parts.map(part => part.floor)
  spare = Int(amount - amounts.sum())
  line = in_line(parts)
  for turn in 0..spare {
    // Each turn hands out one unit, to a part that hasn't had one.
    invariant amounts.size == parts.size and amounts.sum() == floors(parts) + turn
    invariant every later in turn..line.size { amounts[line[later]] == parts[line[later]].floor }

    amounts[line[turn]] += 1
  }

  amounts
}
