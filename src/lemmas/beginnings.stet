// Why the code reaches just the beginnings, there are as many as the price, and a sampled order
// only asks for those.

part of beginnings

// Says whether `score_from` scores the subset.
spec fn reaches(subset: Mask, chosen: Mask, parts: [Node], inner: [Node]) -> Bool {
  decreases (nodes_in(parts) + nodes_in(inner), inner.size)

  part = parts.last() else {
    return if inner.is_empty() { subset == chosen } else { reaches(subset, chosen, inner, []) }
  }

  rest = parts[..parts.size - 1]
  reaches(subset, chosen, rest, inner)
    or reaches(subset, chosen.plus(part.contributors()), rest, inner)
    or (inner.is_empty() and part is :team(split) and reaches(subset, chosen, rest, split))
}

// Each way to add a beginning of the parts to `chosen`, once. It has the terms of `subsets_among`.
spec fn listed(chosen: Mask, parts: [Node]) -> [Mask] {
  decreases (nodes_in(parts), 1)

  part = parts.last() else return [chosen]
  rest = parts[..parts.size - 1]
  listed(chosen, rest)
    + listed(chosen.plus(part.contributors()), rest)
    + splitting(chosen, rest, part)
}

// Each way to add some whole parts to `chosen`, and a beginning that splits `node`.
spec fn splitting(chosen: Mask, parts: [Node], node: Node) -> [Mask] {
  decreases (nodes_in(parts) + node_count(node), 0)

  :team(inner) = node else return []
  part = parts.last() else return listed(chosen, inner).filter(subset => splits(subset, node))
  rest = parts[..parts.size - 1]
  splitting(chosen, rest, node) + splitting(chosen.plus(part.contributors()), rest, node)
}

spec fn nodes_in(parts: [Node]) -> Int { parts.sum(part => node_count(part)) }

// Says whether the two sets are the same, apart from the undecided contributors.
spec fn agree(subset: Mask, chosen: Mask, undecided: [Int]) -> Bool {
  subset.words.size == chosen.words.size and every index: Int {
    undecided.has(index) or subset.holds(index) == chosen.holds(index)
  }
}

// Says whether the contributors are all different, and each could be added to `chosen`.
spec fn are_free(chosen: Mask, undecided: [Int]) -> Bool {
  every index in undecided {
    undecided.count_of(index) == 1
      and 0 <= index < 64 * chosen.words.size
      and not chosen.holds(index)
  }
}

proof fn parts_stay_free(chosen: Mask, left: [Int], members: [Int]) {
  require are_free(chosen, left + members)
  claim are_free(chosen, left) and are_free(chosen.plus(members), left)
  claim are_free(chosen, members + left)

  prove every at, index in left { (left + members)[at] == index }
  prove every at, index in members { (left + members)[left.size + at] == index }
}

// A subset that doesn't split a part has it either out or in.
proof fn deciding_a_part(subset: Mask, chosen: Mask, left: [Int], part: Node) {
  spec members = part.contributors()

  require are_free(chosen, left + members), members.size > 0

  spec is_out = agree(subset, chosen, left)
  spec is_in = agree(subset, chosen.plus(members), left)
  claim (is_out or is_in) == (agree(subset, chosen, left + members) and not splits(subset, part))
  claim not (is_out and is_in)
  claim agree(subset, chosen, left + members) == agree(subset, chosen, members + left)

  prove every index in members { 0 <= index < 64 * chosen.words.size and not left.has(index) }
}

proof fn nobody_is_undecided(subset: Mask, chosen: Mask) {
  claim agree(subset, chosen, []) == (subset == chosen)

  if agree(subset, chosen, []) { same_members_are_equal(subset, chosen) }
}

proof fn what_is_reached(subset: Mask, chosen: Mask, parts: [Node], inner: [Node]) {
  spec undecided = contributors_of(inner) + contributors_of(parts)

  require are_pruned(parts), are_pruned(inner), are_free(chosen, undecided)
  decreases (nodes_in(parts) + nodes_in(inner), inner.size)

  claim reaches(subset, chosen, parts, inner)
    == (agree(subset, chosen, undecided)
      and if inner.is_empty() {
        begins(subset, parts)
      } else {
        splits_none(subset, parts) and begins(subset, inner)
      })

  if parts.last() is some(part) {
    rest = parts[..parts.size - 1]
    left = contributors_of(inner) + contributors_of(rest)
    parts_stay_free(chosen, left, part.contributors())
    deciding_a_part(subset, chosen, left, part)
    what_is_reached(subset, chosen, rest, inner)
    what_is_reached(subset, chosen.plus(part.contributors()), rest, inner)
    if inner.is_empty() and part is :team(split) {
      prove contributors_of(split) + contributors_of(rest) == part.contributors() + left
      what_is_reached(subset, chosen, rest, split)
    }
  } else if not inner.is_empty() {
    what_is_reached(subset, chosen, inner, [])
  } else {
    nobody_is_undecided(subset, chosen)
  }
}

proof fn what_is_listed(subset: Mask, chosen: Mask, parts: [Node]) {
  require are_pruned(parts), are_free(chosen, contributors_of(parts))
  decreases (nodes_in(parts), 1)
  claim listed(chosen, parts).count_of(subset)
    == Int(agree(subset, chosen, contributors_of(parts)) and begins(subset, parts))

  if parts.last() is some(part) {
    rest = parts[..parts.size - 1]
    parts_stay_free(chosen, contributors_of(rest), part.contributors())
    deciding_a_part(subset, chosen, contributors_of(rest), part)
    what_is_listed(subset, chosen, rest)
    what_is_listed(subset, chosen.plus(part.contributors()), rest)
    what_splits(subset, chosen, rest, part)
  } else {
    nobody_is_undecided(subset, chosen)
  }
}

proof fn what_splits(subset: Mask, chosen: Mask, parts: [Node], node: Node) {
  spec undecided = node.contributors() + contributors_of(parts)

  require are_pruned(parts), is_pruned(node), are_free(chosen, undecided)
  decreases (nodes_in(parts) + node_count(node), 0)

  claim splitting(chosen, parts, node).count_of(subset) == Int(
    agree(subset, chosen, undecided)
      and splits_none(subset, parts)
      and splits(subset, node)
      and node is :team(inner)
      and begins(subset, inner)
  )

  if node is :team(inner) {
    if parts.last() is some(part) {
      rest = parts[..parts.size - 1]
      left = node.contributors() + contributors_of(rest)
      parts_stay_free(chosen, left, part.contributors())
      deciding_a_part(subset, chosen, left, part)
      what_splits(subset, chosen, rest, node)
      what_splits(subset, chosen.plus(part.contributors()), rest, node)
    } else {
      what_is_listed(subset, chosen, inner)
    }
  }
}

proof fn counting_the_listed(chosen: Mask, parts: [Node]) {
  require are_pruned(parts), are_free(chosen, contributors_of(parts))
  decreases (nodes_in(parts), 1)
  claim listed(chosen, parts).size == subsets_among(parts)

  if parts.last() is some(part) {
    rest = parts[..parts.size - 1]
    parts_stay_free(chosen, contributors_of(rest), part.contributors())
    counting_the_listed(chosen, rest)
    counting_the_listed(chosen.plus(part.contributors()), rest)
    counting_splits(chosen, rest, part)
  }
}

proof fn counting_splits(chosen: Mask, parts: [Node], node: Node) {
  spec undecided = node.contributors() + contributors_of(parts)

  require are_pruned(parts),
    is_pruned(node),
    node.contributors().size > 0,
    are_free(chosen, undecided)
  decreases (nodes_in(parts) + node_count(node), 0)

  claim splitting(chosen, parts, node).size == choices(parts.size) * (subset_count(node) - 2)

  if node is :team(inner) {
    if parts.last() is some(part) {
      rest = parts[..parts.size - 1]
      left = node.contributors() + contributors_of(rest)
      parts_stay_free(chosen, left, part.contributors())
      counting_splits(chosen, rest, node)
      counting_splits(chosen.plus(part.contributors()), rest, node)
    } else {
      counting_the_listed(chosen, inner)
      all_but_the_ends_split(chosen, inner, node)
    }
  }
}

proof fn all_but_the_ends_split(chosen: Mask, parts: [Node], node: Node) {
  require node is :team(inner) and inner == parts
  require are_pruned(parts), node.contributors().size > 0, are_free(chosen, contributors_of(parts))

  spec subsets = listed(chosen, parts)
  claim subsets.filter(subset => splits(subset, node)).size == subsets.size - 2

  full = chosen.plus(node.contributors())
  only_an_end_is_whole(chosen, chosen, parts, node)
  only_an_end_is_whole(full, chosen, parts, node)
  prove every subset in subsets {
    splits(subset, node) == (subset != chosen and subset != full)
  } by {
    only_an_end_is_whole(subset, chosen, parts, node)
  }

  dropping_the_ends(subsets, node, chosen, full)
}

proof fn only_an_end_is_whole(subset: Mask, chosen: Mask, parts: [Node], node: Node) {
  require node is :team(inner) and inner == parts
  require are_pruned(parts), node.contributors().size > 0, are_free(chosen, contributors_of(parts))

  spec full = chosen.plus(node.contributors())
  claim chosen != full
  claim if subset == chosen or subset == full {
    not splits(subset, node) and listed(chosen, parts).count_of(subset) == 1
  } else {
    splits(subset, node) or listed(chosen, parts).count_of(subset) == 0
  }

  what_is_listed(subset, chosen, parts)
  deciding_a_part(subset, chosen, [], node)
  nobody_is_undecided(subset, chosen)
  nobody_is_undecided(subset, full)
  if not splits(subset, node) {
    whole_team_has_whole_parts(subset, parts, subset.holds(node.contributors()[0]))
  }
}

proof fn whole_team_has_whole_parts(subset: Mask, parts: [Node], is_in: Bool) {
  require every index in contributors_of(parts) { subset.holds(index) == is_in }
  claim splits_none(subset, parts)

  if parts.last() is some(part) {
    whole_team_has_whole_parts(subset, parts[..parts.size - 1], is_in)
  }
}

proof fn dropping_the_ends(subsets: [Mask], node: Node, empty: Mask, full: Mask) {
  require empty != full
  require every subset in subsets { splits(subset, node) == (subset != empty and subset != full) }
  claim subsets.filter(subset => splits(subset, node)).size
    == subsets.size - subsets.count_of(empty) - subsets.count_of(full)

  if subsets.size > 0 {
    dropping_the_ends(subsets[..subsets.size - 1], node, empty, full)
  }
}

proof fn everyone_is_undecided(roster: Roster) {
  claim are_pruned(top_parts(roster))
    and are_free(roster.nobody, contributors_of(top_parts(roster)))
  claim every subset: Mask {
    agree(subset, roster.nobody, contributors_of(top_parts(roster))) == roster.fits(subset)
  }

  pruning.pruned_root_has_everyone(roster)
  prove contributors_of(top_parts(roster)) == range_list(0, roster.names.size)
}

proof fn reaches_just_the_beginnings(roster: Roster) {
  claim every subset: Mask {
    reaches(subset, roster.nobody, [pruning.pruned_root(roster)], [])
      == is_beginning(roster, subset)
  } by {
    everyone_is_undecided(roster)
    what_is_reached(subset, roster.nobody, top_parts(roster), [])
  }
}

// So a cache of beginnings is never larger than the price, and is that large once it has them all.
pub proof fn price_counts_the_beginnings(cache: Cache, roster: Roster) {
  require has_only_beginnings(cache, roster)

  spec price = roster.beginning_count()
  claim cache.scores.size <= price
  claim if has_every_beginning(cache, roster) { cache.scores.size == price }

  subsets = listed(roster.nobody, top_parts(roster))
  everyone_is_undecided(roster)
  counting_the_listed(roster.nobody, top_parts(roster))
  prove subsets.size == price
  prove every subset: Mask {
    subsets.count_of(subset) == Int(is_beginning(roster, subset))
  } by {
    what_is_listed(subset, roster.nobody, top_parts(roster))
  }

  comparing_sizes(cache, roster, subsets)
}

proof fn comparing_sizes(cache: Cache, roster: Roster, subsets: [Mask]) {
  require has_only_beginnings(cache, roster)
  require every subset: Mask {
    subsets.count_of(subset) == Int(is_beginning(roster, subset))
  }

  claim cache.scores.size <= subsets.size
  claim if has_every_beginning(cache, roster) { cache.scores.size == subsets.size }

  pigeonhole(cache.scores.keys(), subset => subset, subsets)
  if has_every_beginning(cache, roster) {
    pigeonhole(subsets, subset => subset, cache.scores.keys())
  }
}

pub proof fn allowed_order_has_only_beginnings(
  roster: Roster,
  order: [Int],
  subset: Mask,
  count: Int,
) {
  require orders.is_allowed(roster, order), has_first(subset, order, count)
  require subset.words.size == roster.nobody.words.size
  claim is_beginning(roster, subset)

  orders.has_everyone_once(order, roster.names.size)
  everyone_is_undecided(roster)
  pruning.pruning_keeps_orders(roster.root, order)
  only_the_latest_part_is_split(roster.nobody, top_parts(roster), order, subset, count)
}

proof fn only_the_latest_part_is_split(
  nobody: Mask,
  parts: [Node],
  order: [Int],
  subset: Mask,
  count: Int,
) {
  require has_first(subset, order, count), orders.has_no_repeats(order)
  require are_free(nobody, contributors_of(parts)),
    every part in parts { stays_together(part, order) }
  decreases nodes_in(parts)
  claim begins(subset, parts)
  claim splits_none(subset, parts) or (count > 0 and contributors_of(parts).has(order[count - 1]))

  if parts.last() is some(part) {
    rest = parts[..parts.size - 1]
    parts_stay_free(nobody, contributors_of(rest), part.contributors())
    only_the_latest_part_is_split(nobody, rest, order, subset, count)
    if splits(subset, part) and part is :team(inner) {
      split_part_has_the_latest(part, order, subset, count)
      only_the_latest_part_is_split(nobody, inner, order, subset, count)
    }
  }
}

proof fn split_part_has_the_latest(part: Node, order: [Int], subset: Mask, count: Int) {
  require has_first(subset, order, count), orders.has_no_repeats(order)
  require stays_together(part, order), splits(subset, part)
  claim count > 0 and part.contributors().has(order[count - 1])
}

// An order that the subset begins. Whole parts go before `middle` or after it, and the split part
// becomes the middle.
spec fn lined_up(subset: Mask, parts: [Node], middle: [Int]) -> [Int] {
  decreases (nodes_in(parts), 1)

  part = parts.last() else return middle
  rest = parts[..parts.size - 1]
  own = part_lined_up(subset, part)
  if splits(subset, part) { return lined_up(subset, rest, own) }

  others = lined_up(subset, rest, middle)
  if (every index in own { subset.holds(index) }) { own + others } else { others + own }
}

spec fn part_lined_up(subset: Mask, part: Node) -> [Int] {
  decreases (node_count(part), 0)

  match part {
    :one(index) => [index]
    :team(inner) => lined_up(subset, inner, [])
  }
}

spec fn has_members_first(subset: Mask, order: [Int]) -> Bool {
  every at in 0..order.size {
    every earlier in 0..at { subset.holds(order[earlier]) or not subset.holds(order[at]) }
  }
}

proof fn lining_up_the_roster(roster: Roster, subset: Mask) {
  require is_beginning(roster, subset)

  spec order = lined_up(subset, top_parts(roster), [])
  claim orders.is_allowed(roster, order)
  claim has_first(subset, order, order.find_where(index => not subset.holds(index)) else order.size)

  pruning.pruned_root_has_everyone(roster)
  lining_up(subset, top_parts(roster), [], [])
  pruning.pruning_keeps_orders(roster.root, order)
  prove orders.are_adjacent_at([], order, 0)
  orders.has_everyone_once(order, roster.names.size)
}

// `placed` is the part in the middle, if there is one.
proof fn lining_up(subset: Mask, parts: [Node], middle: [Int], placed: [Node]) {
  require splits_none(subset, parts)
    or (begins(subset, parts) and middle.is_empty() and placed.is_empty())
  require has_members_first(subset, middle), every part in placed { stays_together(part, middle) }
  decreases (nodes_in(parts), 1)

  spec order = lined_up(subset, parts, middle)
  claim is_permutation(order, contributors_of(parts) + middle)
  claim has_members_first(subset, order)
  claim every part in parts { stays_together(part, order) }
  claim every part in placed { stays_together(part, order) }

  if parts.last() is some(last) {
    rest = parts[..parts.size - 1]
    own = part_lined_up(subset, last)
    last_part_comes_last(parts)
    lining_up_a_part(subset, last)
    if splits(subset, last) {
      lining_up(subset, rest, own, [last])
    } else {
      others = lined_up(subset, rest, middle)
      lining_up(subset, rest, middle, placed)
      joining_splits_no_team(last, own, others)
    }
  }
}

proof fn lining_up_a_part(subset: Mask, part: Node) {
  require not splits(subset, part) or (part is :team(inner) and begins(subset, inner))
  decreases (node_count(part), 0)

  spec order = part_lined_up(subset, part)
  claim is_permutation(order, part.contributors()) and has_members_first(subset, order)
  claim stays_together(part, order)

  if part is :team(inner) {
    if not splits(subset, part) {
      whole_team_has_whole_parts(subset, inner, any index in part.contributors() {
        subset.holds(index)
      })
    }

    lining_up(subset, inner, [], [])
  }

  prove orders.are_adjacent_at(part.contributors(), order, 0)
}

proof fn joining_splits_no_team(node: Node, order: [Int], more: [Int]) {
  require stays_together(node, order)
  claim stays_together(node, order + more) and stays_together(node, more + order)

  orders.widening(node, order + more, 0, order.size)
  orders.widening(node, more + order, more.size, more.size + order.size)
}
