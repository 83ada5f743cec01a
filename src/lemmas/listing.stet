// Why `orders_of` has each order that keeps the teams together, and has it once.

part of means

spec fn are_distinct(members: [Int]) -> Bool {
  every index in members { members.count_of(index) == 1 }
}

spec fn is_order_of(node: Node, order: [Int]) -> Bool {
  is_permutation(order, node.contributors()) and stays_together(node, order)
}

spec fn arranges(parts: [Node], order: [Int]) -> Bool {
  is_permutation(order, contributors_of(parts))
    and every part in parts { stays_together(part, order) }
}

proof fn listing_a_node(node: Node, order: [Int]) {
  require is_pruned(node), are_distinct(node.contributors())
  decreases (node_count(node), 0)
  claim orders_of(node).count_of(order) == Int(is_order_of(node, order))

  if is_permutation(order, node.contributors()) {
    prove are_adjacent_at(node.contributors(), order, 0)
  }

  if node is :team(parts) { listing_parts(parts, order) }
}

proof fn listing_parts(parts: [Node], order: [Int]) {
  require are_pruned(parts), are_distinct(contributors_of(parts))
  decreases (parts.sum(part => node_count(part)), parts.size + 1)
  claim arrangements(parts).count_of(order) == Int(arranges(parts, order))

  if parts.size > 0 { listing_led_orders(parts, parts.size, order) }
}

proof fn listing_led_orders(parts: [Node], count: Int, order: [Int]) {
  require 0 <= count <= parts.size, are_pruned(parts), are_distinct(contributors_of(parts))
  decreases (parts.sum(part => node_count(part)), count)
  claim led_by(parts, count).count_of(order) == Int(
    arranges(parts, order)
      and order.size > 0
      and contributors_of(parts[..count]).count_of(order[0]) > 0
  )

  if count > 0 {
    at = count - 1
    rest = parts.without(at)
    size = parts[at].contributors().size
    listing_led_orders(parts, at, order)
    parts_stay_distinct(parts, at)
    orders_have_everyone(parts[at])
    listing_joined(orders_of(parts[at]), arrangements(rest), size, order)

    if size <= order.size {
      listing_a_node(parts[at], order[..size])
      listing_parts(rest, order[size..])
      if is_order_of(parts[at], order[..size]) and arranges(rest, order[size..]) {
        joining_arranges(parts, at, order, size)
      }
    }

    if arranges(parts, order)
        and order.size > 0
        and parts[at].contributors().count_of(order[0]) > 0 {
      leader_fills_the_start(parts, at, order)
      cutting_after_the_leader(parts, at, order, size)
    }
  }
}

proof fn listing_joined(starts: [List<Int>], ends: [List<Int>], size: Int, order: [Int]) {
  require size >= 0, every start in starts { start.size == size }
  claim joined(starts, ends).count_of(order)
    == if size <= order.size {
      starts.count_of(order[..size]) * ends.count_of(order[size..])
    } else {
      0
    }

  if starts.last() is some(start) {
    listing_joined(starts[..starts.size - 1], ends, size, order)
    listing_one_start(start, ends, order)
  }
}

proof fn listing_one_start(start: [Int], ends: [List<Int>], order: [Int]) {
  claim ends.map(end => start + end).count_of(order)
    == if start.size <= order.size and order[..start.size] == start {
      ends.count_of(order[start.size..])
    } else {
      0
    }

  if ends.last() is some(last) { listing_one_start(start, ends[..ends.size - 1], order) }
}

proof fn parts_stay_distinct(parts: [Node], at: Int) {
  require 0 <= at < parts.size, are_distinct(contributors_of(parts))
  claim are_distinct(parts[at].contributors()) and are_distinct(contributors_of(parts.without(at)))

  first = parts[at].contributors()
  rest = contributors_of(parts.without(at))
  prove every index in first { first.count_of(index) == 1 } by {
    counting_one_part(parts, at, index)
  }

  prove every index in rest { rest.count_of(index) == 1 } by { counting_one_part(parts, at, index) }
}

proof fn joining_arranges(parts: [Node], at: Int, order: [Int], size: Int) {
  require 0 <= at < parts.size, 0 < size <= order.size
  require is_order_of(parts[at], order[..size]), arranges(parts.without(at), order[size..])
  claim arranges(parts, order) and parts[at].contributors().count_of(order[0]) > 0

  any_part_can_lead(parts, at)
  prove every other, part in parts { stays_together(part, order) } by {
    if other == at {
      widening(part, order, 0, size)
    } else {
      widening(part, order, size, order.size)
    }
  }
}

// The part that has the first contributor is in one stretch, which can only be the start.
proof fn leader_fills_the_start(parts: [Node], at: Int, order: [Int]) {
  require 0 <= at < parts.size, are_distinct(contributors_of(parts)), arranges(parts, order)

  spec members = parts[at].contributors()

  require order.size > 0, members.count_of(order[0]) > 0

  claim are_adjacent_at(members, order, 0)

  prove every start in 1..=order.size { not are_adjacent_at(members, order, start) } by {
    on_one_side(contributors_of(parts), order, start, 0)
  }
}

proof fn on_one_side(members: [Int], order: [Int], cut: Int, at: Int) {
  require are_distinct(members),
    is_permutation(order, members),
    0 <= cut <= order.size,
    0 <= at < order.size
  claim if at < cut {
    order[cut..].count_of(order[at]) == 0
  } else {
    order[..cut].count_of(order[at]) == 0
  }
}

proof fn cutting_after_the_leader(parts: [Node], at: Int, order: [Int], size: Int) {
  require 0 <= at < parts.size,
    are_pruned(parts),
    are_distinct(contributors_of(parts)),
    arranges(parts, order)
  require 0 <= size <= order.size, is_permutation(order[..size], parts[at].contributors())
  claim is_order_of(parts[at], order[..size]) and arranges(parts.without(at), order[size..])

  rest = parts.without(at)
  prove every index in order[size..] + contributors_of(rest) {
    order[size..].count_of(index) == contributors_of(rest).count_of(index)
  } by {
    counting_one_part(parts, at, index)
  }

  prove is_permutation(order[size..], contributors_of(rest))

  narrowing(parts[at], order, 0, size)
  prove every other, part in rest { stays_together(part, order[size..]) } by {
    part_lies_within(rest, other, order, size, order.size)
  }
}

spec fn lie_within(members: [Int], order: [Int], from: Int, to: Int) -> Bool {
  every place, index in order { members.count_of(index) == 0 or from <= place < to }
}

proof fn part_lies_within(parts: [Node], at: Int, order: [Int], from: Int, to: Int) {
  require 0 <= at < parts.size, lie_within(contributors_of(parts), order, from, to)
  claim lie_within(parts[at].contributors(), order, from, to)
}

proof fn narrowing(node: Node, order: [Int], from: Int, to: Int) {
  require 0 <= from <= to <= order.size, is_pruned(node), node.contributors().size > 0
  require stays_together(node, order), lie_within(node.contributors(), order, from, to)
  claim stays_together(node, order[from..to])

  members = node.contributors()
  prove every start in 0..=order.size {
    if are_adjacent_at(members, order, start) {
      are_adjacent_at(members, order[from..to], start - from)
    }
  } by {
    stretch = order[start..start + members.size]
    permutation_count_of(stretch, members, stretch[members.size - 1])
    prove from <= start and start + members.size <= to
  }

  if node is :team(parts) {
    prove every at, part in parts { stays_together(part, order[from..to]) } by {
      narrowing(part, order, from, to)
    }
  }
}
