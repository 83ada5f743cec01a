// Generated rosters, for the other tests.

import ./roster { Member, Roster }

pub type Shape = one | team(List<Shape>)

// Gives each contributor and team its path as a name, such as "/0/2/". So a contributor is in a
// team exactly if its name starts with the team's.
pub fn roster_of(shapes: [Shape]) -> Roster { Roster.new(members_of(shapes, "/")) }

pub fn members_of(shapes: [Shape], path: Str) -> List<Member> {
  List.filled_by(shapes.size, at => {
    name = "{path}{at}/"
    match shapes[at] {
      :one => Member.one(name)
      :team(inner) => Member.team(name, members_of(inner, name))
    }
  })
}
