// How the listed orders and their gains break down by part.

part of means

pub spec fn all_reorder(orders: [List<Int>], members: [Int]) -> Bool {
  every order in orders { is_permutation(order, members) }
}

pub proof fn orders_have_everyone(node: Node) {
  decreases (node_count(node), 0)
  claim orders_of(node).size > 0 and all_reorder(orders_of(node), node.contributors())

  if node is :team(parts) { arrangements_have_everyone(parts) }
}

pub proof fn arrangements_have_everyone(parts: [Node]) {
  decreases (parts.sum(part => node_count(part)), parts.size + 1)
  claim arrangements(parts).size > 0 and all_reorder(arrangements(parts), contributors_of(parts))

  led_orders_have_everyone(parts, parts.size)
}

proof fn led_orders_have_everyone(parts: [Node], count: Int) {
  require 0 <= count <= parts.size
  decreases (parts.sum(part => node_count(part)), count)
  claim led_by(parts, count).size >= count
  claim all_reorder(led_by(parts, count), contributors_of(parts))

  if count > 0 {
    at = count - 1
    rest = parts.without(at)
    led_orders_have_everyone(parts, at)
    orders_have_everyone(parts[at])
    arrangements_have_everyone(rest)
    any_part_can_lead(parts, at)
    joined_orders_have_everyone(
      orders_of(parts[at]),
      arrangements(rest),
      parts[at].contributors(),
      contributors_of(rest),
      contributors_of(parts),
    )
  }
}

proof fn joined_orders_have_everyone(
  starts: [List<Int>],
  ends: [List<Int>],
  first: [Int],
  rest: [Int],
  all: [Int],
) {
  require all_reorder(starts, first), all_reorder(ends, rest), is_permutation(first + rest, all)
  claim all_reorder(joined(starts, ends), all)

  if starts.last() is some(start) {
    joined_orders_have_everyone(starts[..starts.size - 1], ends, first, rest, all)
  }
}

pub proof fn any_part_can_lead(parts: [Node], at: Int) {
  require 0 <= at < parts.size
  claim is_permutation(
    parts[at].contributors() + contributors_of(parts.without(at)),
    contributors_of(parts),
  )

  prove parts == parts[..at] + [parts[at]] + parts[at + 1..]
}

pub proof fn counting_one_part(parts: [Node], at: Int, index: Int) {
  require 0 <= at < parts.size
  claim contributors_of(parts).count_of(index)
    == parts[at].contributors().count_of(index) + contributors_of(parts.without(at)).count_of(index)
}

proof fn gain_in_two_steps(cache: Cache, contributor: Int, before: Mask, start: [Int], end: [Int]) {
  claim gain(cache, contributor, before, start + end)
    == gain(cache, contributor, before, start) + gain(cache, contributor, before.plus(start), end)

  if end.size > 0 {
    earlier = end[..end.size - 1]
    gain_in_two_steps(cache, contributor, before, start, earlier)
    adding_in_two_steps(before, start, earlier, start + earlier)
  }
}

pub proof fn gain_on_joining(cache: Cache, before: Mask, order: [Int], at: Int) {
  require 0 <= at < order.size, every other, index in order { other == at or index != order[at] }
  claim gain(cache, order[at], before, order)
    == worth(cache, before.plus(order[..at + 1])) - worth(cache, before.plus(order[..at]))
}

pub proof fn joined_count(starts: [List<Int>], ends: [List<Int>]) {
  claim joined(starts, ends).size == starts.size * ends.size

  if starts.size > 0 { joined_count(starts[..starts.size - 1], ends) }
}

// Each of the starts is an order of `first`.
pub proof fn joined_gain(
  cache: Cache,
  contributor: Int,
  before: Mask,
  starts: [List<Int>],
  ends: [List<Int>],
  first: [Int],
) {
  require all_reorder(starts, first)
  claim gain_over(cache, contributor, before, joined(starts, ends))
    == ends.size * gain_over(cache, contributor, before, starts)
      + starts.size * gain_over(cache, contributor, before.plus(first), ends)

  if starts.last() is some(start) {
    joined_gain(cache, contributor, before, starts[..starts.size - 1], ends, first)
    adding_in_any_order(before, start, first)
    gain_after_one_start(cache, contributor, before, start, ends)
  }
}

proof fn gain_after_one_start(
  cache: Cache,
  contributor: Int,
  before: Mask,
  start: [Int],
  ends: [List<Int>],
) {
  claim gain_over(cache, contributor, before, ends.map(end => start + end))
    == ends.size * gain(cache, contributor, before, start)
      + gain_over(cache, contributor, before.plus(start), ends)

  if ends.last() is some(last) {
    gain_after_one_start(cache, contributor, before, start, ends[..ends.size - 1])
    gain_in_two_steps(cache, contributor, before, start, last)
  }
}

pub proof fn outsider_gains_nothing(
  cache: Cache,
  contributor: Int,
  before: Mask,
  orders: [List<Int>],
  members: [Int],
) {
  require all_reorder(orders, members), members.count_of(contributor) == 0
  claim gain_over(cache, contributor, before, orders) == 0

  prove every order in orders { gain(cache, contributor, before, order) == 0 } by {
    absentee_gains_nothing(cache, contributor, before, order)
  }
}

proof fn absentee_gains_nothing(cache: Cache, contributor: Int, before: Mask, order: [Int]) {
  require order.count_of(contributor) == 0
  claim gain(cache, contributor, before, order) == 0

  if order.size > 0 {
    absentee_gains_nothing(cache, contributor, before, order[..order.size - 1])
  }
}

// In each order, the gains telescope.
pub proof fn gains_add_up(cache: Cache, before: Mask, orders: [List<Int>], count: Int) {
  require count >= 0, all_reorder(orders, range_list(0, count))
  claim range_list(0, count).sum(contributor => gain_over(cache, contributor, before, orders))
    == orders.size * (worth(cache, before.plus(range_list(0, count))) - worth(cache, before))

  everyone = range_list(0, count)
  whole = worth(cache, before.plus(everyone)) - worth(cache, before)
  prove every order in orders {
    everyone.sum(contributor => gain(cache, contributor, before, order)) == whole
  } by {
    gains_telescope(cache, before, order, count)
    adding_in_any_order(before, order, everyone)
  }

  sum_by_rows_or_columns(
    orders,
    everyone,
    (order, contributor) => gain(cache, contributor, before, order),
    _ => whole,
    contributor => gain_over(cache, contributor, before, orders),
  )
}

proof fn gains_telescope(cache: Cache, before: Mask, order: [Int], count: Int) {
  require every index in order { 0 <= index < count }
  claim range_list(0, count).sum(contributor => gain(cache, contributor, before, order))
    == worth(cache, before.plus(order)) - worth(cache, before)

  if order.last() is some(last) {
    earlier = order[..order.size - 1]
    gains_telescope(cache, before, earlier, count)
    sum_differs_at(
      range_list(0, count),
      last,
      contributor => gain(cache, contributor, before, order),
      contributor => gain(cache, contributor, before, earlier),
    )
  }
}
