// Draws random orders in which teammates are adjacent.

part lemmas/orders

import ./roster { Member, Node, Roster, contributors_of, names_in, teams_in }
import ./mask { Mask }

// The source of random numbers was asked for one from 0 to `limit - 1`, and gave `number`.
pub data BadRandomNumber { number: Int, limit: Int }

BadRandomNumber is Shown {
  fn text(self) -> Text {
    "asked for a random number below {@limit}, and got {@number}"
  }
}

// Says whether `members` fill one unbroken stretch of `order`, starting at `start`.
pub spec fn are_adjacent_at(members: [Int], order: [Int], start: Int) -> Bool {
  0 <= start <= order.size - members.size
    and is_permutation(order[start..start + members.size], members)
}

// Says whether the node's contributors are adjacent, and so are those of every team inside it.
pub spec fn stays_together(node: Node, order: [Int]) -> Bool {
  (any start in 0..=order.size { are_adjacent_at(node.contributors(), order, start) })
    and match node {
      :one(_) => true
      :team(parts) => every part in parts { stays_together(part, order) }
    }
}

// Says whether the order has each contributor once, and each team's members adjacent.
pub spec fn is_allowed(roster: Roster, order: [Int]) -> Bool {
  is_permutation(order, range_list(0, roster.names.size)) and stays_together(roster.root, order)
}

// This is what `is_allowed` means to the user who listed `members`. The order has each of their
// contributors once, and each of their teams fills one unbroken stretch of it.
pub proof fn allowed_order_keeps_listed_teams(members: [Member], roster: Roster, order: [Int]) {
  require roster.matches(members), is_allowed(roster, order)

  spec names = order.map(index => roster.names.get(index) else "")
  claim is_permutation(names, names_in(members))
  claim every team in teams_in(members) { fill_a_stretch(team.names(), names) }

  naming_reorders(roster.names, order, 0, roster.names.size)
  prove every at in 0..roster.teams.size {
    fill_a_stretch(teams_in(members)[at].names(), names)
  } by {
    branch_is_adjacent(roster.root, order, roster.teams[at].from, roster.teams[at].to)
    naming_keeps_adjacent(roster.names, order, roster.teams[at].from, roster.teams[at].to)
  }
}

spec fn fill_a_stretch(team: [Text], names: [Text]) -> Bool {
  any start in 0..=names.size - team.size { is_permutation(names[start..start + team.size], team) }
}

// Says whether the subset has just the first `count` contributors of the order.
pub spec fn has_first(subset: Mask, order: [Int], count: Int) -> Bool {
  0 <= count <= order.size and every index: Int {
    subset.holds(index) == any at in 0..count { order[at] == index }
  }
}

// Says whether the order is made of indexes that are all different.
pub spec fn has_no_repeats(order: [Int]) -> Bool {
  every at in 0..order.size {
    0 <= order[at] <= Int.max_value() and every earlier in 0..at { order[earlier] != order[at] }
  }
}

// Says whether `below` only ever gives numbers that are in range.
pub spec fn are_in_range(below: fn(Int) -> Int) -> Bool {
  every limit: Int {
    if limit > 0 { 0 <= below(limit) < limit }
  }
}

// Returns the contributors' indexes in a random order. If `below` is fair, every order that keeps
// the teams together is equally likely.
pub fn draw(roster: Roster, below: fn(Int) -> Int) -> List<Size> fails BadRandomNumber {
  claim if are_in_range(below) { succeeds }
  claim if succeeds { is_allowed(roster, result) }

  var order = List<Size>()
  append_shuffled(roster.root, edit order, below)
  order
}

fn append_shuffled(node: Node, edit order: List<Size>, below: fn(Int) -> Int)
    fails BadRandomNumber {
  claim if are_in_range(below) { succeeds }
  claim (old order).is_prefix_of(order)
  claim if succeeds { is_permutation(order[old order.size..], node.contributors()) }
  claim if succeeds { stays_together(node, order) }

  match node {
    :one(contributor) => order.push(contributor)
    :team(parts) => {
      picks = shuffled_indexes(parts.size, below)
      spec shuffled = picks.map(pick => parts[pick])
      proof picking_reorders(parts, picks)

      for done, pick in picks {
        // The parts so far fill the end of the order.
        invariant is_permutation(order[old order.size..], contributors_of(shuffled[..done]))

        // None of them has been split.
        invariant every part in shuffled[..done] { stays_together(part, order) }

        spec earlier = order
        append_shuffled(parts[pick], edit order, below)
        proof one_more_part(shuffled, done, old order.size, earlier, order)
      }

      proof reordering_keeps_contributors(shuffled, parts)
    }
  }
}

// The Fisher-Yates shuffle. `Rng.shuffle` would tie callers to one generator.
fn shuffled_indexes(count: Size, below: fn(Int) -> Int) -> List<Int> fails BadRandomNumber {
  claim if are_in_range(below) { succeeds }
  claim if succeeds { is_permutation(result, range_list(0, count)) }

  var indexes = List.filled_by(count, index => index)
  for last in 1..count {
    limit = last + 1
    number = below(limit)
    if not (0 <= number < limit) { fail BadRandomNumber { number, limit } }
    indexes.swap(number, last)
  }

  indexes
}
