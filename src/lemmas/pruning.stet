// Why pruning loses no contributor and no team's range, and changes no order.

part of pruning

pub proof fn pruned_root_has_everyone(roster: Roster) {
  claim is_pruned(pruned_root(roster))
    and pruned_root(roster).contributors() == range_list(0, roster.names.size)

  pruning_keeps_everyone(roster.root)
}

pub proof fn pruning_keeps_everyone(node: Node) {
  claim pruned(node).contributors() == node.contributors() and is_pruned(pruned(node))

  if node is :team(parts) { pruning_keeps_parts(parts) }
}

pub proof fn pruning_keeps_parts(parts: [Node]) {
  claim contributors_of(pruned_parts(parts)) == contributors_of(parts)
  claim are_pruned(pruned_parts(parts))

  if parts.size > 0 {
    pruning_keeps_parts(parts[..parts.size - 1])
    pruning_keeps_everyone(parts[parts.size - 1])
    last_part_comes_last(parts)
  }
}

pub proof fn pruning_keeps_orders(node: Node, order: [Int]) {
  claim stays_together(pruned(node), order) == stays_together(node, order)

  if node is :team(parts) {
    pruning_keeps_everyone(node)
    pruning_keeps_orders_of_parts(parts, order)
  }
}

proof fn pruning_keeps_orders_of_parts(parts: [Node], order: [Int]) {
  claim (every part in pruned_parts(parts) { stays_together(part, order) })
    == every part in parts { stays_together(part, order) }

  if parts.size > 0 {
    pruning_keeps_orders_of_parts(parts[..parts.size - 1], order)
    pruning_keeps_orders(parts[parts.size - 1], order)
    prove stays_together(:team([]), order)
  }
}

pub proof fn pruning_keeps_branches(node: Node, from: Int, to: Int) {
  claim if from < to and node.has_branch(from, to) { pruned(node).has_branch(from, to) }

  pruning_keeps_everyone(node)
  if node is :team(parts) { pruning_keeps_branches_of_parts(parts, from, to) }
}

proof fn pruning_keeps_branches_of_parts(parts: [Node], from: Int, to: Int) {
  claim if from < to and any part in parts { part.has_branch(from, to) } {
    any part in pruned_parts(parts) { part.has_branch(from, to) }
  }

  if parts.size > 0 {
    pruning_keeps_branches_of_parts(parts[..parts.size - 1], from, to)
    pruning_keeps_branches(parts[parts.size - 1], from, to)
  }
}
