// Scores the subsets that begin some allowed order. In each team, such a subset splits at most one
// part, and has all or none of every other.

part lemmas/beginnings

import ./cache as caches { Cache }
import ./mask { Mask, same_members_are_equal }
import ./means { node_count }
import ./orders { has_first, stays_together }
import ./pricing { choices, subset_count, subsets_among }
import ./pruning { are_pruned, is_pruned }
import ./roster { Node, Roster, contributors_of, last_part_comes_last }
import ./subset { Subset }

// Says whether the subset has some of the node's contributors, but not all.
pub spec fn splits(subset: Mask, node: Node) -> Bool {
  (any index in node.contributors() { subset.holds(index) })
    and any index in node.contributors() { not subset.holds(index) }
}

pub spec fn splits_none(subset: Mask, parts: [Node]) -> Bool {
  last = parts.last() else return true
  not splits(subset, last) and splits_none(subset, parts[..parts.size - 1])
}

// Says whether the subset splits at most one part, at every level.
pub spec fn begins(subset: Mask, parts: [Node]) -> Bool {
  claim if splits_none(subset, parts) { result }

  if parts.is_empty() { return true }
  last = parts[parts.size - 1]
  rest = parts[..parts.size - 1]
  if not splits(subset, last) { return begins(subset, rest) }
  last is :team(inner) and splits_none(subset, rest) and begins(subset, inner)
}

pub spec fn top_parts(roster: Roster) -> [Node] {
  if pruning.pruned_root(roster) is :team([]) { [] } else { [pruning.pruned_root(roster)] }
}

pub spec fn is_beginning(roster: Roster, subset: Mask) -> Bool {
  opaque
  roster.fits(subset) and begins(subset, top_parts(roster))
}

// Every beginning begins some allowed order. `allowed_order_has_only_beginnings` is the converse.
pub proof fn beginning_has_an_order(roster: Roster, subset: Mask) {
  require is_beginning(roster, subset)
  claim any order in means.orders_of(pruning.pruned_root(roster)) {
    any count in 0..=order.size { has_first(subset, order, count) }
  }

  witness = lined_up(subset, top_parts(roster), [])
  lining_up_the_roster(roster, subset)
  means.lists_each_allowed_order_once(roster, witness)
}

pub spec fn has_only_beginnings(cache: Cache, roster: Roster) -> Bool {
  opaque
  every subset, _ in cache.scores { is_beginning(roster, subset) }
}

pub spec fn has_every_beginning(cache: Cache, roster: Roster) -> Bool {
  opaque
  every subset: Mask {
    if is_beginning(roster, subset) { cache.scores.has(subset) }
  }
}

// Scores those that the cache lacks.
pub fn score_all<E>(roster: Roster, edit cache: Cache, score: fn(Subset) -> Int fails E) fails E {
  claim cache.extends(old cache)
  claim if has_only_beginnings(old cache, roster) { has_only_beginnings(cache, roster) }
  claim if succeeds { has_every_beginning(cache, roster) }
  claim if (old cache).agrees_with(roster, score) { cache.agrees_with(roster, score) }

  // No subset is scored twice.
  claim before caches.ask(_, asked, _) { (old cache).has_yet_to_score(asked) } except [score]
  claim cache.has_recorded_each_score(old cache, succeeds) except [score]

  proof reaches_just_the_beginnings(roster)
  score_from(roster.nobody, [pruning.tree_of(roster)], [], roster, edit cache, score)
}

// Scores each subset that adds some of `parts` to `chosen`. If a team beside those has been picked
// as the one to split, `inner` is its parts. The subsets are never listed, since a score may fail
// long before a high price is paid.
fn score_from<E>(
  chosen: Mask,
  parts: [Node],
  inner: [Node],
  roster: Roster,
  edit cache: Cache,
  score: fn(Subset) -> Int fails E,
) fails E {
  proved require every subset: Mask {
    if reaches(subset, chosen, parts, inner) { is_beginning(roster, subset) }
  }

  claim cache.extends(old cache)
  claim if has_only_beginnings(old cache, roster) { has_only_beginnings(cache, roster) }
  claim if succeeds {
    every subset: Mask {
      if reaches(subset, chosen, parts, inner) { cache.scores.has(subset) }
    }
  }

  claim if (old cache).agrees_with(roster, score) { cache.agrees_with(roster, score) }

  // No subset is scored twice.
  claim before caches.ask(_, asked, _) { (old cache).has_yet_to_score(asked) } except [score]
  claim cache.has_recorded_each_score(old cache, succeeds) except [score]

  if parts.last() is some(part) {
    rest = parts[..parts.size - 1]

    // allow(may-not-terminate): each call decides a part, or moves inside the one that's split.
    score_from(chosen, rest, inner, roster, edit cache, score)
    score_from(part.added_to(copy chosen), rest, inner, roster, edit cache, score)
    if inner.is_empty() and part is :team(split) {
      score_from(chosen, rest, split, roster, edit cache, score)
    }
  } else if not inner.is_empty() {
    score_from(chosen, inner, [], roster, edit cache, score)
  } else {
    // This needs no limit, since the run was refused unless its budget covers the price.
    _ = cache.score(roster, chosen, none, score)
  }
}
