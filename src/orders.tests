import random
import ./helpers { Shape, roster_of }

test "an order has everyone once, with teammates adjacent" (shapes: List<Shape>, seed: Int) {
  roster = roster_of(shapes)
  var rng = random.new(seed)
  order = draw(roster, n => rng.below(n))
  names = order.map(contributor => roster.names[contributor])
  expect names.sorted() == roster.names.sorted()

  for team in roster.teams {
    size = names.count(name => name.starts_with(team.name))
    first = names.find_where(name => name.starts_with(team.name)) else continue
    expect names[first..first + size].all(name => name.starts_with(team.name))
  }
}

test "each sequence of random numbers gives a different order, so none is favored" {
  roster = roster_of([:one, :team([:one, :team([:one, :one]), :one]), :one])

  // Two levels have three parts and one has two. Each ticket's digits are one sequence.
  possible_orders = 6 * 6 * 2
  var seen = Set<List<Size>>()
  for ticket in 0..possible_orders {
    var place = 1
    seen.add(draw(roster, n => {
      digit = ticket / place % n
      place *= n
      digit
    }))

    expect place == possible_orders
  }

  expect seen.size == possible_orders
}

test "a random number that's out of range is refused" {
  roster = Roster.flat(["a", "b"])
  expect draw(roster, n => n) fails BadRandomNumber { number: 2, limit: 2 }
  expect draw(roster, _ => -1) fails BadRandomNumber { number: -1, limit: 2 }
}
