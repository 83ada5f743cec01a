// Why a team's units can always be handed out, and leave everyone under it less than one away.

part of rounding

spec fn Fractions.total_of(self, contributors: [Int]) -> Int {
  contributors.sum(index => @totals.get(index) else 0)
}

spec fn floors(parts: [Portion]) -> Int { parts.sum(part => part.floor) }

spec fn remainders_of(parts: [Portion]) -> Int { parts.sum(part => part.remainder) }

spec fn Fractions.stands_for(self, portion: Portion, total: Int) -> Bool {
  0 <= portion.remainder < @orders and portion.floor * @orders + portion.remainder == total
}

// Says whether the portion has the node's share, and those of its parts at every level.
spec fn Fractions.measures(self, node: Node, portion: Portion) -> Bool {
  if not @stands_for(portion, @total_of(node.contributors())) { return false }
  :team(parts) = node else return node is :one(index) and index < @totals.size
  portion.parts.size == parts.size
    and every at, part in parts { @measures(part, portion.parts[at]) }
}

spec fn Portion.allows(self, amount: Int) -> Bool {
  amount == @floor or (amount == @floor + 1 and @remainder > 0)
}

spec fn starts_at(contributors: [Int], first: Int) -> Bool {
  contributors == range_list(first, first + contributors.size)
}

// Says whether each amount from `first` on is less than one away from its fraction.
spec fn Fractions.is_each_close(self, amounts: [i128], first: Int) -> Bool {
  every index in max(first, 0)..amounts.size {
    index < @totals.size and is_within_one(amounts[index], @totals[index], @orders)
  }
}

// Says whether the amounts are close for the node, and for each one under it.
spec fn Fractions.are_branches_close(self, node: Node, amounts: [i128]) -> Bool {
  every from: Int {
    every to: Int {
      if from < to and node.has_branch(from, to) { @is_close(amounts, from, to) }
    }
  }
}

proof fn parts_add_up(fractions: Fractions, parts: [Node], portions: [Portion]) {
  require portions.size == parts.size
  require every at, part in parts { fractions.measures(part, portions[at]) }
  claim every portion in portions { 0 <= portion.remainder < fractions.orders }
  claim fractions.total_of(contributors_of(parts))
    == floors(portions) * fractions.orders + remainders_of(portions)

  if parts.size > 0 {
    last = parts.size - 1
    parts_add_up(fractions, parts[..last], portions[..last])
    prove fractions.measures(parts[last], portions[last])
  }
}

proof fn remainders_are_small(parts: [Portion], orders: Int) {
  require orders > 0, every part in parts { 0 <= part.remainder < orders }
  claim 0 <= remainders_of(parts) <= orders * parts.count(part => part.remainder > 0)

  if parts.size > 0 { remainders_are_small(parts[..parts.size - 1], orders) }
}

proof fn enough_parts_can_round_up(
  fractions: Fractions,
  parts: [Node],
  portion: Portion,
  amount: Int,
) {
  require portion.parts.size == parts.size, portion.allows(amount)
  require every at, part in parts { fractions.measures(part, portion.parts[at]) }
  require fractions.stands_for(portion, fractions.total_of(contributors_of(parts)))
  claim 0 <= amount - floors(portion.parts) <= portion.parts.count(part => part.remainder > 0)

  parts_add_up(fractions, parts, portion.parts)
  remainders_are_small(portion.parts, fractions.orders)
}

proof fn part_starts_next(parts: [Node], at: Int, first: Int) {
  require 0 <= at < parts.size, starts_at(contributors_of(parts), first)
  claim starts_at(parts[at].contributors(), first + contributors_of(parts[..at]).size)
}

proof fn range_has_its_total(fractions: Fractions, from: Int, to: Int) {
  require 0 <= from <= to <= fractions.totals.size
  claim fractions.total_of(range_list(from, to)) == fractions.totals[from..to].sum()

  if from < to { range_has_its_total(fractions, from, to - 1) }
}

proof fn team_is_close(
  fractions: Fractions,
  node: Node,
  portion: Portion,
  before: [i128],
  after: [i128],
) {
  require before.is_prefix_of(after), node.contributors() == range_list(before.size, after.size)
  require fractions.measures(node, portion), portion.allows(after.sum() - before.sum())
  require fractions.is_each_close(after, before.size)
  require if node is :team(parts) {
    every part in parts { fractions.are_branches_close(part, after) }
  }

  claim fractions.are_branches_close(node, after)

  if before.size < after.size { range_has_its_total(fractions, before.size, after.size) }
}
