// Rounds each contributor's fraction up or down, so that the whole roster and every team get less
// than one more or less than their own fractions.
//
// It's the largest remainder method, down the tree of teams: each part of a team starts from its
// floor, and the units that are left go to the parts that it's best to round up.

import ./pricing
import ./roster { Node, Roster }

// Contributor i's share is `totals[i] / orders`.
pub data Fractions { totals: List<i128>, orders: Int } where orders > 0

// A node's share, which is `floor + remainder / orders`, and those of its parts. A sum of totals
// could overflow, where these can't.
data Portion { floor: i128, remainder: Int, cost: Cost, parts: List<Portion> }

// What it changes to round a share up instead of down, which gives one contributor a unit more. A
// share has moved if it isn't at its nearest whole number. The earlier fields matter more.
data Cost {
  moved_contributors: Int = 0,
  moved_teams: Int = 0,
  // How much further that contributor is from its fraction, times `orders`.
  distance: Int = 0,
  // Its index if it moves, or minus that if it moves back, so that those listed first end up moved.
  position: Int = 0,
}

Cost is Ordered

// A tie goes away from zero.
pub fn nearest(total: i128, orders: Int) -> i128 {
  require orders > 0

  total.div_round(orders, :half_up) else never
}

// Returns each contributor's whole number.
pub fn Fractions.apportion(self, roster: Roster) -> List<i128> {
  require @totals.size == roster.size()

  // Teams that only wrap one part could otherwise sway the choice, or nest deeper than this can go.
  tree = pricing.tree_of(roster)
  whole = @measure(tree)
  var amounts = List<i128>()
  hand_out(tree, whole, whole.floor, edit amounts)
  amounts
}

fn Fractions.measure(self, node: Node) -> Portion {
  match node {
    :one(index) => @portion_of(index)
    :team(parts) => @combine(parts.map(part => @measure(part)))
  }
}

fn Fractions.portion_of(self, contributor: Size) -> Portion {
  floor = @totals[contributor].floor_div(@orders)
  remainder = Int(@totals[contributor].floor_mod(@orders))
  moves = @moves_if_raised(floor, remainder)
  cost = Cost {
    moved_contributors: moves,
    distance: (@orders - remainder) - remainder,
    position: moves * contributor,
  }

  Portion { floor, remainder, cost, parts: [] }
}

fn Fractions.combine(self, take parts: List<Portion>) -> Portion {
  remainders = parts.sum(part => i128(part.remainder))
  spare = Int(remainders / @orders)
  floor = parts.sum(part => part.floor) + spare
  remainder = Int(remainders % @orders)
  if remainder == 0 { return Portion { floor, remainder, cost: Cost {}, parts } }

  // At its floor, the team rounds up `spare` of its parts. A unit more goes to the next in line.
  next = parts[in_line(parts)[spare]].cost
  cost = Cost { ..next, moved_teams: next.moved_teams + @moves_if_raised(floor, remainder) }
  Portion { floor, remainder, cost, parts }
}

// Returns 1 if rounding up takes a share off its nearest whole number, or -1 if it takes it there.
fn Fractions.moves_if_raised(self, floor: i128, remainder: Int) -> Int {
  to_ceiling = @orders - remainder
  if remainder < to_ceiling or (remainder == to_ceiling and floor < 0) { 1 } else { -1 }
}

// Returns the positions of the parts that can be rounded up, best first.
fn in_line(parts: [Portion]) -> List<Int> {
  List
    .filled_by(parts.size, at => at)
    .filter(at => parts[at].remainder > 0)
    .sorted_by(at => parts[at].cost)
}

// Divides `amount` among the node's contributors, and adds theirs to `amounts`.
fn hand_out(node: Node, portion: Portion, amount: i128, edit amounts: List<i128>) {
  :team(parts) = node else return amounts.push(amount)
  for at, given in split(amount, portion.parts) {
    hand_out(parts[at], portion.parts[at], given, edit amounts)
  }
}

fn split(amount: i128, parts: [Portion]) -> List<i128> {
  var amounts = parts.map(part => part.floor)
  spare = Int(amount - amounts.sum())
  for at in in_line(parts)[..spare] { amounts[at] += 1 }
  amounts
}
