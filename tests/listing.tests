// The definitions of the price and of exact shares, by listing every order. This shares no code
// with the package, and relies on the names that `roster_of` gives.

import credit { Roster }
import ../src/helpers { Shape, roster_of }

// A roster with few enough contributors to list their orders. Any after the sixth are replaced by
// empty teams.
pub fn small_roster(shapes: [Shape]) -> Roster {
  var room = 6
  roster_of(trimmed(shapes, edit room))
}

fn trimmed(shapes: [Shape], edit room: Int) -> List<Shape> {
  shapes.map(shape => {
    if shape is :team(inner) { return Shape.team(trimmed(inner, edit room)) }
    room -= 1
    if room >= 0 { Shape.one } else { Shape.team([]) }
  })
}

// Every order of the contributors' indexes that has each team's members adjacent.
pub fn allowed_orders(roster: Roster) -> List<List<Size>> {
  var orders: List<List<Size>> = [[]]
  for next in 0..roster.size() {
    orders = orders.flat_map(order => {
      List.filled_by(order.size + 1, at => order[..at] + [Size(next)] + order[at..])
    })
  }

  orders.filter(order => roster.teams.all(team => {
    places = positions(roster, order, team.name)
    places.is_empty() or places.last() == places[0] + places.size - 1
  }))
}

// The mean of what a contributor or a team adds on joining, over the `allowed` orders, as a
// numerator and a denominator. `score` is given a subset's indexes, in ascending order.
pub fn mean_gain(
  roster: Roster,
  allowed: [List<Size>],
  name: Str,
  score: fn([Size]) -> Int,
) -> (i128, Int) {
  total = allowed.sum(order => {
    places = positions(roster, order, name)
    first = places.first() else return i128(0)
    i128(score(order[..first + places.size].sorted())) - score(order[..first].sorted())
  })

  (total, allowed.size)
}

// The positions in an order of a contributor, or of a team's members.
fn positions(roster: Roster, order: [Size], name: Str) -> List<Int> {
  List.filled_by(order.size, at => at).filter(at => roster.names[order[at]].starts_with(name))
}

// The subsets that begin some allowed order.
pub fn beginnings(roster: Roster) -> Set<List<Size>> {
  Set.of(allowed_orders(roster).flat_map(order => {
    List.filled_by(order.size + 1, count => order[..count].sorted())
  }))
}
