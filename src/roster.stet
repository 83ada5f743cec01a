// Who the contributors are, and how they're grouped into teams.
//
// Contributors are numbered from 0 in the order they were listed, so each team is a range of
// indexes.

import ./mask { Mask }

// A contributor, or a named team of contributors and smaller teams.
pub type Member = one(Text) | team(Text, List<Member>)

// A Member, with indexes in place of names.
pub type Node = one(Size) | team(List<Node>)

// The contributors under a node, as they were listed.
pub spec fn Node.contributors(self) -> [Int] {
  match self {
    :one(index) => [index]
    :team(parts) => parts.flat_map(part => part.contributors())
  }
}

// The team has the contributors `from..to`, counting those in its own teams.
pub data Team { name: Text, from: Size, to: Size }

pub data DuplicateName { name: Text }

DuplicateName is Shown {
  fn text(self) -> Text { "more than one contributor or team is named \"{@name}\"" }
}

pub type Roster {
  pub readonly names: List<Text>,
  pub readonly teams: List<Team>,
  internal readonly root: Node,
  internal readonly nobody: Mask,
  internal readonly everyone: Mask,
  indexes: Map<Text, Size>,
}
  claim @nobody.words.size == @everyone.words.size
  claim every index: Int { not @nobody.holds(index) }
  claim every index: Int { @everyone.holds(index) == (0 <= index < @names.size) }
  claim @root.contributors() == range_list(0, @names.size)
  claim every index, name in @names { @indexes.get(name) == index }
  claim every name, index in @indexes { index < @names.size and @names[index] == name }

// Says whether the mask has this roster's width, and only its contributors.
internal spec fn Roster.fits(self, mask: Mask) -> Bool {
  mask.words.size == @nobody.words.size and every index: Int {
    if mask.holds(index) { index < @names.size }
  }
}

// Makes a roster of contributors and nested teams, which all need different names.
pub fn Roster.new(members: [Member]) -> Roster fails DuplicateName {
  var names = List<Text>(), teams = List<Team>()
  root = number_members(members, edit names, edit teams)
  all_names = names + teams.map(team => team.name)
  refuse_repeats(all_names)
  prove every later in 0..names.size {
    every earlier in 0..later {
      all_names[earlier] != all_names[later] and names[earlier] != names[later]
    }
  }

  var indexes = Map<Text, Size>()
  for index, name in names {
    invariant every earlier in 0..index { indexes.get(names[earlier]) == earlier }

    indexes[name] = index
  }

  Roster {
    names,
    teams,
    root,
    nobody: Mask.empty(names.size),
    everyone: Mask.full(names.size),
    indexes,
  }
}

fn refuse_repeats(names: [Text]) fails DuplicateName {
  claim succeeds == every later in 0..names.size {
    every earlier in 0..later { names[earlier] != names[later] }
  }

  var seen = Set<Text>()
  for name in names {
    if not seen.add(name) { fail DuplicateName { name } }
  }
}

// Makes a roster with no teams.
pub fn Roster.flat(names: [Text]) -> Roster fails DuplicateName {
  Roster.new(names.map(name => Member.one(name)))
}

// The number of contributors.
pub fn Roster.size(self) -> Size { @names.size }

// Returns a contributor's position in `names`.
pub fn Roster.index_of(self, name: Str) -> Size? {
  claim (result is none) == not @names.has(name)
  claim every index, listed in @names { (result == index) == (listed == name) }

  @indexes.get(name)
}

// Adds the members' contributors to `names` and their teams to `teams`, and returns their tree.
fn number_members(members: [Member], edit names: List<Text>, edit teams: List<Team>) -> Node {
  claim names.size >= old names.size
  claim result.contributors() == range_list(old names.size, names.size)

  var parts = List<Node>()
  for member in members {
    match member {
      :one(name) => {
        parts.push(:one(names.size))
        names.push(name)
      }
      :team(name, inner) => {
        at = teams.size
        teams.push(Team { name, from: names.size, to: names.size })
        parts.push(number_members(inner, edit names, edit teams))
        teams[at].to = names.size
      }
    }
  }

  :team(parts)
}
