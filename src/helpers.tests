// What the tests in src/ and tests/ share: generated rosters, and a failure.

import ./roster { Member, Roster }

// What a score function fails with.
pub data Offline {}

pub type Shape = one | team(List<Shape>)

// Gives each contributor and team its path as a name, such as "/0/2/". So a contributor is in a
// team exactly if its name starts with the team's.
pub fn roster_of(shapes: [Shape]) -> Roster { Roster.new(members_of(shapes, "/")) }

pub fn members_of(shapes: [Shape], path: Str) -> List<Member> {
  List.filled_by(shapes.size, at => {
    name = "{path}{at}/"
    match shapes[at] {
      :one => Member.one(name)
      :team(inner) => Member.team(name, members_of(inner, name))
    }
  })
}

// Teams inside each other, `depth` deep, which each have `parts` parts.
pub fn chain(parts: Size, depth: Size) -> Shape {
  var shape = Shape.one
  for _ in 0..depth { shape = :team(List.filled(parts - 1, Shape.one) + [shape]) }
  shape
}

// A roster whose exact shares have a denominator of 58 bits, at a price under 2,000,000.
pub fn finest_fractions() -> List<Shape> {
  [
    :team([:team([chain(2, 15), chain(5, 3)]), :team([chain(3, 6), chain(7, 2), :one])]),
    chain(19, 1),
  ]
}
