// Who the contributors are, and how they're grouped into teams.
//
// Contributors are numbered from 0 in the order they were listed, so each team is a range of
// indexes.

import ./mask { Mask, adding_in_two_steps }
import ./pricing
import ./pruning

// A contributor, or a named team of contributors and smaller teams.
pub type Member = one(Text) | team(Text, List<Member>)

// The names of the contributors among these members and in their teams, as they were listed.
pub spec fn names_in(members: [Member]) -> [Text] { members.flat_map(member => member.names()) }

// The teams among these members, at any depth. Each comes before the ones inside it.
pub spec fn teams_in(members: [Member]) -> [Member] { members.flat_map(member => member.teams()) }

spec fn Member.name(self) -> Text {
  match self {
    :one(name) | :team(name, _) => name
  }
}

pub spec fn Member.names(self) -> [Text] {
  match self {
    :one(name) => [name]
    :team(_, inner) => inner.flat_map(member => member.names())
  }
}

pub spec fn Member.teams(self) -> [Member] {
  match self {
    :one(_) => []
    :team(_, inner) => [self] + inner.flat_map(member => member.teams())
  }
}

// A Member, with indexes in place of names.
pub type Node = one(Size) | team(List<Node>)

// The contributors under a node, as they were listed.
pub spec fn Node.contributors(self) -> [Int] {
  match self {
    :one(index) => [index]
    :team(parts) => parts.flat_map(part => part.contributors())
  }
}

pub spec fn contributors_of(parts: [Node]) -> [Int] { parts.flat_map(part => part.contributors()) }

pub proof fn last_part_comes_last(parts: [Node]) {
  require parts.size > 0
  claim contributors_of(parts)
    == contributors_of(parts[..parts.size - 1]) + parts[parts.size - 1].contributors()
}

// Says whether this node, or one under it, has just the contributors `from..to`.
pub spec fn Node.has_branch(self, from: Int, to: Int) -> Bool {
  @contributors() == range_list(from, to)
    or (self is :team(parts) and any part in parts { part.has_branch(from, to) })
}

// Returns the set with this node's contributors in it too.
internal fn Node.added_to(self, take set: Mask) -> Mask {
  claim result == (old set).plus(@contributors())

  match self {
    :one(index) => set.add(index)
    :team(parts) => {
      for done, part in parts {
        invariant set == (old set).plus(contributors_of(parts[..done]))

        set = part.added_to(set)
        proof adding_in_two_steps(
          old set,
          contributors_of(parts[..done]),
          part.contributors(),
          contributors_of(parts[..done + 1]),
        )
      }
    }
  }

  set
}

// The team has the contributors `from..to`, counting those in its own teams. If it has none, its
// range is still at the place where it was listed, which is why a report keeps a Span instead.
pub data Team { name: Text, from: Size, to: Size }

// Says whether this has the listed team's name, and just its contributors.
pub spec fn Team.matches(self, listed: Member, names: [Text]) -> Bool {
  listed is :team(name, _)
    and @name == name
    and @from <= @to <= names.size
    and names[@from..@to] == listed.names()
}

// Who is in a team, as a report records it: the contributors `from..to`, or `0..0` for nobody. A
// Team won't do for that, since an empty one's range also says where it was listed. That changes no
// share, so it mustn't make two reports differ, or keep a roster from fitting one.
pub data Span { from: Size, to: Size }

fn Team.span(self) -> Span {
  if @from == @to { Span { from: 0, to: 0 } } else { Span { from: @from, to: @to } }
}

pub data DuplicateName { name: Text }

DuplicateName is Shown {
  fn text(self) -> Text { "more than one contributor or team is named \"{@name}\"" }
}

pub type Roster {
  pub readonly names: List<Text>,
  pub readonly teams: List<Team>,
  internal readonly root: Node,
  internal readonly nobody: Mask,
  internal readonly everyone: Mask,
  indexes: Map<Text, Size>,
}
  claim @nobody.words.size == @everyone.words.size
  claim every index: Int { not @nobody.holds(index) }
  claim every index: Int { @everyone.holds(index) == (0 <= index < @names.size) }
  claim @root.contributors() == range_list(0, @names.size)
  claim every team in @teams {
    team.from <= team.to <= @names.size and @root.has_branch(team.from, team.to)
  }
  claim every index, name in @names { @indexes.get(name) == index }
  claim every name, index in @indexes { index < @names.size and @names[index] == name }

// Says whether this has just the contributors and teams that were listed, in the same order.
pub spec fn Roster.matches(self, members: [Member]) -> Bool {
  @names == names_in(members)
    and @teams.size == teams_in(members).size
    and every at, team in @teams { team.matches(teams_in(members)[at], @names) }
}

// Says whether the mask has this roster's width, and only its contributors.
internal spec fn Roster.fits(self, mask: Mask) -> Bool {
  mask.words.size == @nobody.words.size and every index: Int {
    if mask.holds(index) { index < @names.size }
  }
}

// Makes a roster of contributors and nested teams, which all need different names.
pub fn Roster.new(members: [Member]) -> Roster fails DuplicateName {
  claim succeeds
    == (names_in(members) + teams_in(members).map(team => team.name())).all_distinct(name => name)
  claim if succeeds { result.matches(members) }

  var names = List<Text>(), teams = List<Team>()
  root = number_members(members, edit names, edit teams)
  all_names = names + teams.map(team => team.name)
  refuse_repeats(all_names)

  // The contributors come first in that list, so none of them overwrites another's index below.
  prove every later in 0..names.size {
    every earlier in 0..later {
      all_names[earlier] != all_names[later] and names[earlier] != names[later]
    }
  }

  var indexes = Map<Text, Size>()
  for index, name in names { indexes[name] = index }

  Roster {
    names,
    teams,
    root,
    nobody: Mask.empty(names.size),
    everyone: Mask.full(names.size),
    indexes,
  }
}

fn refuse_repeats(names: [Text]) fails DuplicateName {
  claim succeeds == names.all_distinct(name => name)

  var seen = Set<Text>()
  for name in names {
    if not seen.add(name) { fail DuplicateName { name } }
  }
}

// Makes a roster with no teams.
pub fn Roster.flat(names: [Text]) -> Roster fails DuplicateName {
  claim succeeds == names.all_distinct(name => name)
  claim if succeeds { result.names == names and result.teams.is_empty() }

  Roster.new(names.map(name => Member.one(name)))
}

// The number of contributors.
pub fn Roster.size(self) -> Size { @names.size }

// Returns who is in each team.
pub fn Roster.team_spans(self) -> List<Span> { @teams.map(team => team.span()) }

// The price, even if an Int can't hold it.
pub spec fn Roster.beginning_count(self) -> Int {
  opaque
  pricing.subset_count(pruning.pruned_root(self))
}

// Returns how many subsets an exact run scores, or none if an Int can't hold that. They're the
// subsets that begin some order with teammates adjacent, including nobody and everyone.
pub fn Roster.price(self) -> Int? {
  claim if result is some(price) {
    price == @beginning_count()
  } else {
    @beginning_count() > Int.max_value()
  }

  pricing.price(pruning.tree_of(self))
}

// Returns a contributor's position in `names`.
pub fn Roster.index_of(self, name: Str) -> Size? {
  claim (result is none) == not @names.has(name)
  claim every index, listed in @names { (result == index) == (listed == name) }

  @indexes.get(name)
}

// Adds the members' contributors to `names` and their teams to `teams`, and returns their tree.
fn number_members(members: [Member], edit names: List<Text>, edit teams: List<Team>) -> Node {
  claim names == old names + names_in(members)
  claim (old teams).is_prefix_of(teams) and teams.size == old teams.size + teams_in(members).size
  claim every at in old teams.size..teams.size {
    teams[at].matches(teams_in(members)[at - old teams.size], names)
  }

  claim every at in old teams.size..teams.size { result.has_branch(teams[at].from, teams[at].to) }
  claim result.contributors() == range_list(old names.size, names.size)

  var parts = List<Node>()
  for done, member in members {
    invariant (old teams).is_prefix_of(teams)
      and teams.size == old teams.size + teams_in(members[..done]).size

    // Each team so far has just the contributors that were listed in it.
    invariant every at in old teams.size..teams.size {
      teams[at].matches(teams_in(members[..done])[at - old teams.size], names)
    }

    invariant every at in old teams.size..teams.size {
      any part in parts { part.has_branch(teams[at].from, teams[at].to) }
    }

    match member {
      :one(name) => {
        parts.push(:one(names.size))
        names.push(name)
      }
      :team(name, inner) => {
        at = teams.size
        teams.push(Team { name, from: names.size, to: names.size })
        parts.push(number_members(inner, edit names, edit teams))
        teams[at].to = names.size
      }
    }
  }

  :team(parts)
}
