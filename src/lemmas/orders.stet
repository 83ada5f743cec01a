// Why shuffling each team's parts gives an order that has everyone, with the teams together.

part of orders

proof fn picking_reorders(parts: [Node], picks: [Int]) {
  require is_permutation(picks, range_list(0, parts.size))
  require every pick in picks { 0 <= pick < parts.size }
  claim is_permutation(picks.map(pick => parts[pick]), parts)

  permutation_map(picks, range_list(0, parts.size), pick => parts.get(pick) else Node.one(0))
  prove range_list(0, parts.size).map(pick => parts.get(pick) else Node.one(0)) == parts
  prove picks.map(pick => parts.get(pick) else Node.one(0)) == picks.map(pick => parts[pick])
}

proof fn counting_by_part(parts: [Node], contributor: Int) {
  claim contributors_of(parts).count_of(contributor)
    == parts.sum(part => part.contributors().count_of(contributor))

  if parts.size > 0 { counting_by_part(parts[..parts.size - 1], contributor) }
}

proof fn reordering_keeps_contributors(shuffled: [Node], parts: [Node]) {
  require is_permutation(shuffled, parts)
  claim is_permutation(contributors_of(shuffled), contributors_of(parts))

  prove every contributor in contributors_of(shuffled) + contributors_of(parts) {
    contributors_of(shuffled).count_of(contributor) == contributors_of(parts).count_of(contributor)
  } by {
    // Both counts are sums over the parts.
    counting_by_part(shuffled, contributor)
    counting_by_part(parts, contributor)

    // A sum ignores their order.
    permutation_sum(shuffled, parts, part => part.contributors().count_of(contributor))
  }
}

// The step of the loop over a team's parts, which begin at `start` in the order.
proof fn one_more_part(parts: [Node], done: Int, start: Int, order: [Int], longer: [Int]) {
  require 0 <= done < parts.size, 0 <= start <= order.size, order.is_prefix_of(longer)
  require is_permutation(order[start..], contributors_of(parts[..done]))
  require is_permutation(longer[order.size..], parts[done].contributors())
  require every part in parts[..done] { stays_together(part, order) }
  claim is_permutation(longer[start..], contributors_of(parts[..done + 1]))
  claim every part in parts[..done] { stays_together(part, longer) }

  prove longer[start..] == order[start..] + longer[order.size..]
  prove every part in parts[..done] { stays_together(part, longer) } by {
    widening(part, longer, 0, order.size)
  }
}

// Adding contributors before or after a stretch splits no team in it.
pub proof fn widening(node: Node, order: [Int], from: Int, to: Int) {
  require 0 <= from <= to <= order.size, stays_together(node, order[from..to])
  claim stays_together(node, order)

  if node is :team(parts) {
    prove every part in parts { stays_together(part, order) } by { widening(part, order, from, to) }
  }
}

proof fn reversing_keeps_adjacent(members: [Int], order: [Int], start: Int) {
  require are_adjacent_at(members, order, start)
  claim any mirrored in 0..=order.size { are_adjacent_at(members, order.reversed(), mirrored) }

  stretch = order[start..start + members.size]
  from = order.size - start - members.size
  prove order.reversed()[from..from + members.size] == stretch.reversed()
}

proof fn reversing_splits_no_team(node: Node, order: [Int]) {
  require stays_together(node, order)
  claim stays_together(node, order.reversed())

  members = node.contributors()
  prove every start in 0..=order.size {
    if are_adjacent_at(members, order, start) {
      any mirrored in 0..=order.size { are_adjacent_at(members, order.reversed(), mirrored) }
    }
  } by {
    reversing_keeps_adjacent(members, order, start)
  }

  if node is :team(parts) {
    prove every part in parts { stays_together(part, order.reversed()) } by {
      reversing_splits_no_team(part, order)
    }
  }
}

pub proof fn reverse_is_allowed(roster: Roster, order: [Int]) {
  require is_allowed(roster, order)
  claim is_allowed(roster, order.reversed())

  reversing_splits_no_team(roster.root, order)
}

proof fn branch_is_adjacent(node: Node, order: [Int], from: Int, to: Int) {
  require stays_together(node, order), node.has_branch(from, to)
  claim any start in 0..=order.size { are_adjacent_at(range_list(from, to), order, start) }

  if node is :team(parts) and parts.find_where(part => part.has_branch(from, to)) is some(at) {
    branch_is_adjacent(parts[at], order, from, to)
  }
}

proof fn naming_reorders(names: [Text], indexes: [Int], from: Int, to: Int) {
  require 0 <= from <= to <= names.size, is_permutation(indexes, range_list(from, to))
  claim is_permutation(indexes.map(index => names.get(index) else ""), names[from..to])

  permutation_map(indexes, range_list(from, to), index => names.get(index) else "")
}

proof fn naming_keeps_adjacent(names: [Text], order: [Int], from: Int, to: Int) {
  require 0 <= from <= to <= names.size
  require any start in 0..=order.size { are_adjacent_at(range_list(from, to), order, start) }

  spec named = order.map(index => names.get(index) else "")
  claim fill_a_stretch(names[from..to], named)

  prove every start in 0..=order.size {
    if are_adjacent_at(range_list(from, to), order, start) {
      fill_a_stretch(names[from..to], named)
    }
  } by {
    end = start + to - from
    naming_reorders(names, order[start..end], from, to)
    prove named[start..end] == order[start..end].map(index => names.get(index) else "")
  }
}

pub proof fn has_everyone_once(order: [Int], count: Int) {
  require count >= 0, is_permutation(order, range_list(0, count))
  claim order.size == count
  claim every index in order { 0 <= index < count }
  claim every index in 0..count {
    any at in 0..count { order[at] == index }
  }

  claim every at in 0..count {
    every earlier in 0..at { order[earlier] != order[at] }
  }
}
