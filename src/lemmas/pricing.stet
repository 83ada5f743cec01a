// Why the price covers a pair, one that overflows is too large, and the denominator divides evenly.

part of pricing

// A budget that covers the price also covers an order and its reverse.
pub proof fn price_covers_a_pair(roster: Roster) {
  claim roster.beginning_count() >= subsets_in_a_pair(roster)

  pruning.pruned_root_has_everyone(roster)
  if pruning.pruned_root(roster) is :team(parts) { everyone_costs_two(parts) }
}

proof fn everyone_costs_two(parts: [Node]) {
  require are_pruned(parts)
  claim subsets_among(parts) >= max(2 * contributors_of(parts).size, 1)

  if parts.size > 0 {
    last = parts.size - 1
    everyone_costs_two(parts[..last])
    if parts[last] is :team(inner) { everyone_costs_two(inner) }
  }
}

proof fn more_parts_cost_more(parts: [Node], at: Int) {
  require are_pruned(parts), 0 <= at < parts.size
  claim 2 <= subset_count(parts[at]) <= subsets_among(parts[..at + 1]) <= subsets_among(parts)

  last = parts.size - 1
  if parts[last] is :team(inner) { everyone_costs_two(inner) }
  if last > 0 { more_parts_cost_more(parts[..last], min(at, last - 1)) }
}

// Says whether `among` and `within` have the factors that the first `done` parts need.
spec fn suits(parts: [Node], done: Int, among: Int, within: Int) -> Bool {
  0 <= done <= parts.size
    and among > 0
    and within > 0
    and (every count in 1..=done { among % count == 0 })
    and every at in 0..done { divides_evenly(parts[at], within) }
}

proof fn suits_one_more(
  parts: [Node],
  done: Int,
  among: Int,
  within: Int,
  inner: Int,
  next_among: Int,
  next_within: Int,
) {
  require suits(parts, done, among, within), done < parts.size
  require inner > 0, divides_evenly(parts[done], inner)
  require next_among > 0, next_among % among == 0, next_among % (done + 1) == 0
  require next_within > 0, next_within % within == 0, next_within % inner == 0
  claim suits(parts, done + 1, next_among, next_within)

  multiple_divides_evenly(parts[done], inner, next_within / inner)
  prove every at in 0..done { divides_evenly(parts[at], next_within) } by {
    multiple_divides_evenly(parts[at], within, next_within / within)
  }
}

proof fn product_divides_evenly(parts: [Node], among: Int, within: Int) {
  require suits(parts, parts.size, among, within)
  claim every count in 1..=parts.size {
    among * within % count == 0
      and every part in parts { divides_evenly(part, among * within / count) }
  } by {
    prove every part in parts { divides_evenly(part, among * within / count) } by {
      multiple_divides_evenly(part, within, among / count)
    }
  }
}

proof fn multiple_divides_evenly(node: Node, weight: Int, times: Int) {
  require divides_evenly(node, weight)
  claim divides_evenly(node, weight * times)

  if node is :team(parts) {
    prove every count in 1..=parts.size {
      weight * times % count == 0
        and every part in parts { divides_evenly(part, weight * times / count) }
    } by {
      prove every part in parts { divides_evenly(part, weight * times / count) } by {
        multiple_divides_evenly(part, weight / count, times)
      }
    }
  }
}
