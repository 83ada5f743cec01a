// Why dividing a weight among the subsets gives the mean over every order.
//
// `weighed` follows the code. `counted` does the same with counts of orders in place of weights, so
// it never divides. The lemmas tie the first to the second, and that to the list of orders.

part of weights

// The gains of one contributor.
spec data Account { cache: Cache, index: Int }

spec fn Account.weighed(self, node: Node, before: Mask, weight: Int) -> Int {
  decreases (node_count(node), 0, 0)

  match node {
    :one(index) if index != @index => 0
    :one(index) => weight * (worth(@cache, before.plus([index])) - worth(@cache, before))
    :team(parts) => @weighed_parts(parts, parts.size, before, weight)
  }
}

spec fn Account.weighed_parts(self, parts: [Node], count: Int, before: Mask, weight: Int) -> Int {
  decreases (parts.sum(part => node_count(part)), 2, count)

  if not (0 < count <= parts.size) { return 0 }
  at = count - 1
  @weighed_parts(parts, at, before, weight)
    + @placed(parts[at], parts.without(at), 0, 0, before, weight)
}

spec fn Account.placed(
  self,
  part: Node,
  others: [Node],
  ahead: Int,
  behind: Int,
  before: Mask,
  weight: Int,
) -> Int {
  decreases (node_count(part), 1, others.size)

  if ahead < 0 or behind < 0 { return 0 }
  next = others.first() else return @weighed(part, before, weight)
  if_ahead = weight * (ahead + 1) / (ahead + behind + 2)
  @placed(part, others[1..], ahead, behind + 1, before, weight - if_ahead)
    + @placed(part, others[1..], ahead + 1, behind, before.plus(next.contributors()), if_ahead)
}

spec fn Account.over(self, orders: [List<Int>], before: Mask) -> Int {
  gain_over(@cache, @index, before, orders)
}

spec fn Account.counted(
  self,
  part: Node,
  others: [Node],
  ahead: Int,
  behind: Int,
  before: Mask,
) -> Int {
  next =
    others.first() else return factorial(ahead) * factorial(behind) * @over(orders_of(part), before)
  @counted(part, others[1..], ahead, behind + 1, before)
    + @counted(part, others[1..], ahead + 1, behind, before.plus(next.contributors()))
}

// What `counted` has from the orders that begin with one of the first `count` others.
spec fn Account.led(
  self,
  part: Node,
  others: [Node],
  ahead: Int,
  behind: Int,
  before: Mask,
  count: Int,
) -> Int {
  if not (0 < count <= others.size) { return 0 }
  at = count - 1
  @led(part, others, ahead, behind, before, at)
    + @counted(part, others.without(at), ahead, behind, before.plus(others[at].contributors()))
}

spec fn factorial(n: Int) -> Int {
  claim result >= 1

  if n <= 0 { 1 } else { n * factorial(n - 1) }
}

// The number of orders, once the parts' own sequence is fixed.
spec fn inner_orders(parts: [Node]) -> Int {
  first = parts.first() else return 1
  orders_of(first).size * inner_orders(parts[1..])
}

// What's left of a team's weight, once that many parts are ahead and behind. These are the entries
// of Leibniz's harmonic triangle, which are differences of unit fractions.
spec fn portion(weight: Int, ahead: Int, behind: Int) -> Int {
  decreases behind

  if behind <= 0 { return weight / max(ahead + 1, 1) }
  portion(weight, ahead, behind - 1) - portion(weight, ahead + 1, behind - 1)
}

proof fn weighing_the_roster(roster: Roster, account: Account, denominator: Int) {
  require divides_evenly(pruning.pruned_root(roster), denominator)
  claim is_mean_gain(
    roster,
    account.cache,
    account.index,
    account.weighed(pruning.pruned_root(roster), roster.nobody, denominator),
    denominator,
  )

  pruning.pruned_root_has_everyone(roster)
  weighing_gives_the_mean(account, pruning.pruned_root(roster), roster.nobody, denominator)
}

proof fn mean_gains_add_up(roster: Roster, cache: Cache, found: [i128], denominator: Int) {
  require found.size == roster.names.size
  require every index, total in found { is_mean_gain(roster, cache, index, total, denominator) }
  claim found.sum() == denominator * (worth(cache, roster.everyone) - worth(cache, roster.nobody))

  everyone = range_list(0, found.size)
  orders = orders_of(pruning.pruned_root(roster))
  pruning.pruned_root_has_everyone(roster)
  means.orders_have_everyone(pruning.pruned_root(roster))
  means.gains_add_up(cache, roster.nobody, orders, found.size)
  same_members_are_equal(roster.nobody.plus(everyone), roster.everyone)
  sums_keep_ratio(found, orders.size, denominator, cache, roster.nobody, orders)
}

proof fn sums_keep_ratio(
  found: [i128],
  count: Int,
  denominator: Int,
  cache: Cache,
  before: Mask,
  orders: [List<Int>],
) {
  require every index, total in found {
    total * count == denominator * gain_over(cache, index, before, orders)
  }

  claim found.sum() * count
    == denominator
      * range_list(0, found.size).sum(contributor => gain_over(cache, contributor, before, orders))

  if found.size > 0 {
    sums_keep_ratio(found[..found.size - 1], count, denominator, cache, before, orders)
  }
}

proof fn weighing_gives_the_mean(account: Account, node: Node, before: Mask, weight: Int) {
  require divides_evenly(node, weight), node.contributors().count_of(account.index) <= 1
  decreases (node_count(node), 0, 0)
  claim account.weighed(node, before, weight) * orders_of(node).size
    == weight * account.over(orders_of(node), before)

  if node is :team(parts) {
    weighing_parts(account, parts, parts.size, before, weight)
    if node.contributors().count_of(account.index) == 0 { outsider(account, node, before) }
  } else if node is :one(index) {
    prove account.over(orders_of(node), before)
      == means.gain(account.cache, account.index, before, [index])
  }
}

// Only the part that has the contributor adds anything.
proof fn weighing_parts(account: Account, parts: [Node], count: Int, before: Mask, weight: Int) {
  require 0 <= count <= parts.size, contributors_of(parts).count_of(account.index) <= 1
  require every part in parts { suits_team(part, parts.size, weight) }
  decreases (parts.sum(part => node_count(part)), 2, count)
  claim account.weighed_parts(parts, count, before, weight) * arrangements(parts).size
    == contributors_of(parts[..count]).count_of(account.index) * weight
      * account.over(arrangements(parts), before)

  if count > 0 {
    at = count - 1
    others = parts.without(at)
    weighing_parts(account, parts, at, before, weight)
    last_part_comes_last(parts[..count])
    means.counting_one_part(parts, at, account.index)
    placing_follows_counts(account, parts[at], others, 0, 0, before, weight)
    counting_orders(parts)
    inner_orders_without(parts, at)

    placed = account.placed(parts[at], others, 0, 0, before, weight)
    counted = account.counted(parts[at], others, 0, 0, before)
    prove placed * arrangements(parts).size == weight * (inner_orders(others) * counted)
    if parts[at].contributors().count_of(account.index) == 0 {
      outsider_counts_nothing(account, parts[at], others, 0, 0, before)
    } else {
      counting_gives_the_sum(account, parts, at, before)
    }
  }
}

spec fn suits_team(part: Node, team_size: Int, weight: Int) -> Bool {
  every count in 1..=team_size { weight % count == 0 and divides_evenly(part, weight / count) }
}

proof fn placing_follows_counts(
  account: Account,
  part: Node,
  others: [Node],
  ahead: Int,
  behind: Int,
  before: Mask,
  weight: Int,
) {
  require ahead >= 0, behind >= 0, suits_team(part, ahead + behind + others.size + 1, weight)
  require part.contributors().count_of(account.index) <= 1
  decreases (node_count(part), 1, others.size)
  claim account.placed(part, others, ahead, behind, before, portion(weight, ahead, behind))
      * orders_of(part).size * factorial(ahead + behind + others.size + 1)
    == weight * account.counted(part, others, ahead, behind, before)

  team_size = ahead + behind + others.size + 1
  if others.first() is some(next) {
    portion_ahead(part, team_size, weight, ahead, behind)
    after = before.plus(next.contributors())
    placing_follows_counts(account, part, others[1..], ahead, behind + 1, before, weight)
    placing_follows_counts(account, part, others[1..], ahead + 1, behind, after, weight)
  } else {
    portion_is_exact(part, team_size, weight, ahead, behind)
    weighing_gives_the_mean(account, part, before, portion(weight, ahead, behind))
  }
}

// The code's division leaves no remainder.
proof fn portion_ahead(part: Node, team_size: Int, weight: Int, ahead: Int, behind: Int) {
  require ahead >= 0,
    behind >= 0,
    ahead + behind + 1 < team_size,
    suits_team(part, team_size, weight)
  claim portion(weight, ahead, behind) * (ahead + 1) / (ahead + behind + 2)
    == portion(weight, ahead + 1, behind)

  gaps = ahead + behind + 2
  scaled = portion(weight, ahead, behind) * (ahead + 1)
  portion_is_exact(part, team_size, weight, ahead, behind)
  portion_is_exact(part, team_size, weight, ahead + 1, behind)
  cancel(scaled, portion(weight, ahead + 1, behind) * gaps, factorial(gaps - 1))
}

proof fn portion_is_exact(part: Node, team_size: Int, weight: Int, ahead: Int, behind: Int) {
  require ahead >= 0, behind >= 0, ahead + behind < team_size, suits_team(part, team_size, weight)
  decreases behind
  claim divides_evenly(part, portion(weight, ahead, behind))
  claim portion(weight, ahead, behind) * factorial(ahead + behind + 1)
    == weight * factorial(ahead) * factorial(behind)

  if behind > 0 {
    portion_is_exact(part, team_size, weight, ahead, behind - 1)
    portion_is_exact(part, team_size, weight, ahead + 1, behind - 1)
    difference_divides_evenly(
      part,
      portion(weight, ahead, behind - 1),
      portion(weight, ahead + 1, behind - 1),
    )
  } else {
    prove weight % (ahead + 1) == 0
  }
}

proof fn difference_divides_evenly(node: Node, a: Int, b: Int) {
  require divides_evenly(node, a), divides_evenly(node, b)
  claim divides_evenly(node, a - b)

  if node is :team(parts) {
    prove every count in 1..=parts.size {
      (a - b) % count == 0 and every part in parts { divides_evenly(part, (a - b) / count) }
    } by {
      prove every part in parts { divides_evenly(part, (a - b) / count) } by {
        difference_divides_evenly(part, a / count, b / count)
      }
    }
  }
}

proof fn counting_gives_the_sum(account: Account, parts: [Node], home: Int, before: Mask) {
  require 0 <= home < parts.size, contributors_of(parts.without(home)).count_of(account.index) == 0
  decreases (parts.size, parts.size + 1)
  claim account.over(arrangements(parts), before)
    == inner_orders(parts.without(home))
      * account.counted(parts[home], parts.without(home), 0, 0, before)

  counting_led_orders(account, parts, home, before, parts.size)
  counting_by_leader(account, parts[home], parts.without(home), 0, 0, before)
}

// `home` is the part that has the contributor.
proof fn counting_led_orders(account: Account, parts: [Node], home: Int, before: Mask, count: Int) {
  require 0 <= home < parts.size, contributors_of(parts.without(home)).count_of(account.index) == 0
  require 0 <= count <= parts.size
  decreases (parts.size, count)

  spec others = parts.without(home)
  claim account.over(led_by(parts, count), before)
    == inner_orders(others)
      * if count <= home {
        account.led(parts[home], others, 0, 0, before, count)
      } else {
        account.led(parts[home], others, 0, 0, before, count - 1)
          + factorial(others.size) * account.over(orders_of(parts[home]), before)
      }

  if count > 0 {
    at = count - 1
    rest = parts.without(at)
    after = before.plus(parts[at].contributors())
    counting_led_orders(account, parts, home, before, at)
    gain_with_one_more_leader(account, parts, at, before)
    if at == home {
      counting_orders(rest)
      means.arrangements_have_everyone(rest)
      means.outsider_gains_nothing(
        account.cache,
        account.index,
        after,
        arrangements(rest),
        contributors_of(rest),
      )
    } else {
      at_in_others = if at < home { at } else { at - 1 }
      home_in_rest = if at < home { home - 1 } else { home }
      prove others[at_in_others] == parts[at] and rest[home_in_rest] == parts[home]
      prove rest.without(home_in_rest) == others.without(at_in_others)
      means.counting_one_part(others, at_in_others, account.index)
      inner_orders_without(others, at_in_others)
      outsider(account, parts[at], before)
      counting_gives_the_sum(account, rest, home_in_rest, after)

      more = account.counted(parts[home], others.without(at_in_others), 0, 0, after)
      prove account.over(led_by(parts, count), before)
        == account.over(led_by(parts, at), before) + inner_orders(others) * more
    }
  }
}

proof fn gain_with_one_more_leader(account: Account, parts: [Node], at: Int, before: Mask) {
  require 0 <= at < parts.size

  spec starts = orders_of(parts[at])
  spec ends = arrangements(parts.without(at))
  claim account.over(led_by(parts, at + 1), before)
    == account.over(led_by(parts, at), before)
      + ends.size * account.over(starts, before)
      + starts.size * account.over(ends, before.plus(parts[at].contributors()))

  means.orders_have_everyone(parts[at])
  means.joined_gain(account.cache, account.index, before, starts, ends, parts[at].contributors())
}

// An order begins with one of the others, with a part that's already ahead, or with the part
// itself.
proof fn counting_by_leader(
  account: Account,
  part: Node,
  others: [Node],
  ahead: Int,
  behind: Int,
  before: Mask,
) {
  require ahead >= 0, behind >= 0
  claim account.counted(part, others, ahead, behind, before)
    == account.led(part, others, ahead, behind, before, others.size)
      + if ahead > 0 {
        ahead * account.counted(part, others, ahead - 1, behind, before)
      } else {
        factorial(behind + others.size) * account.over(orders_of(part), before)
      }

  if others.first() is some(next) {
    counting_by_leader(account, part, others[1..], ahead, behind + 1, before)
    counting_by_leader(
      account,
      part,
      others[1..],
      ahead + 1,
      behind,
      before.plus(next.contributors()),
    )
    led_splits(account, part, others, ahead, behind, before, others.size - 1)
  }
}

proof fn led_splits(
  account: Account,
  part: Node,
  others: [Node],
  ahead: Int,
  behind: Int,
  before: Mask,
  count: Int,
) {
  require 0 <= count < others.size

  spec rest = others[1..]
  spec after = before.plus(others[0].contributors())
  claim account.led(part, others, ahead, behind, before, count + 1)
    == account.counted(part, rest, ahead, behind, after)
      + account.led(part, rest, ahead, behind + 1, before, count)
      + account.led(part, rest, ahead + 1, behind, after, count)

  if count > 0 {
    led_splits(account, part, others, ahead, behind, before, count - 1)
    first = others[0].contributors()
    leader = others[count].contributors()
    adding_in_two_steps(before, first, leader, first + leader)
    adding_in_two_steps(before, leader, first, first + leader)
  }
}

proof fn counting_orders(parts: [Node]) {
  decreases (parts.size, parts.size + 1)
  claim arrangements(parts).size == factorial(parts.size) * inner_orders(parts)

  counting_leaders(parts, parts.size)
}

proof fn counting_leaders(parts: [Node], count: Int) {
  require 0 <= count <= parts.size
  decreases (parts.size, count)
  claim led_by(parts, count).size == count * factorial(parts.size - 1) * inner_orders(parts)

  if count > 0 {
    at = count - 1
    counting_leaders(parts, at)
    counting_orders(parts.without(at))
    inner_orders_without(parts, at)
    means.joined_count(orders_of(parts[at]), arrangements(parts.without(at)))
  }
}

proof fn inner_orders_without(parts: [Node], at: Int) {
  require 0 <= at < parts.size
  claim inner_orders(parts) == orders_of(parts[at]).size * inner_orders(parts.without(at))

  if at > 0 { inner_orders_without(parts[1..], at - 1) }
}

proof fn outsider(account: Account, node: Node, before: Mask) {
  require node.contributors().count_of(account.index) == 0
  claim account.over(orders_of(node), before) == 0

  means.orders_have_everyone(node)
  means.outsider_gains_nothing(
    account.cache,
    account.index,
    before,
    orders_of(node),
    node.contributors(),
  )
}

proof fn outsider_counts_nothing(
  account: Account,
  part: Node,
  others: [Node],
  ahead: Int,
  behind: Int,
  before: Mask,
) {
  require part.contributors().count_of(account.index) == 0
  claim account.counted(part, others, ahead, behind, before) == 0

  outsider(account, part, before)
  if others.first() is some(next) {
    outsider_counts_nothing(account, part, others[1..], ahead, behind + 1, before)
    outsider_counts_nothing(
      account,
      part,
      others[1..],
      ahead + 1,
      behind,
      before.plus(next.contributors()),
    )
  }
}

proof fn adding_one(set: Mask, index: Int) {
  claim set.plus([index]) == set or set.plus([index]).is_joined(set, index)
}

proof fn cancel(a: Int, b: Int, factor: Int) {
  require factor > 0, a * factor == b * factor
  claim a == b
}
