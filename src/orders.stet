// Draws random orders in which teammates are adjacent.

import ./roster { Node, Roster }

// The source of random numbers was asked for one from 0 to `limit - 1`, and gave `number`.
pub data BadRandomNumber { number: Int, limit: Int }

BadRandomNumber is Shown {
  fn text(self) -> Text {
    "asked for a random number below {@limit}, and got {@number}"
  }
}

// Returns the contributors' indexes in a random order. If `below` is fair, every order that keeps
// the teams together is equally likely.
pub fn draw(roster: Roster, below: fn(Int) -> Int) -> List<Size> fails BadRandomNumber {
  var order = List<Size>()
  append_shuffled(roster.root, edit order, below)
  order
}

fn append_shuffled(node: Node, edit order: List<Size>, below: fn(Int) -> Int)
    fails BadRandomNumber {
  match node {
    :one(contributor) => order.push(contributor)
    :team(parts) => for pick in shuffled_indexes(parts.size, below) {
      append_shuffled(parts[pick], edit order, below)
    }
  }
}

// The Fisher-Yates shuffle. `Rng.shuffle` would tie callers to one generator.
fn shuffled_indexes(count: Size, below: fn(Int) -> Int) -> List<Int> fails BadRandomNumber {
  var indexes = List.filled_by(count, index => index)
  for last in 1..count {
    limit = last + 1
    number = below(limit)
    if not (0 <= number < limit) { fail BadRandomNumber { number, limit } }
    indexes.swap(number, last)
  }

  indexes
}
