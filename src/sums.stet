// Adds up contributors' totals or amounts. A team's sum fits in an i128, but a sum over just some
// of its members may not, so these add in integers of any size.

import big { Integer }
import ./roster { Roster }

// For each count from 0 up, the sum of that many of a list's first values.
pub type RunningSums { sums: List<Integer> }

pub spec fn RunningSums.are_of(self, values: [i128]) -> Bool {
  @sums.size == values.size + 1
    and every end in 0..=values.size { @sums[end].value() == values[..end].sum() }
}

pub fn RunningSums.new(values: [i128]) -> RunningSums {
  claim result.are_of(values)

  var sums: List<Integer> = [Integer.from_i128(0)]
  for at, value in values {
    invariant sums.size == at + 1
      and every end in 0..=at { sums[end].value() == values[..end].sum() }

    sums.push(sums[at].add(Integer.from_i128(value)))
  }

  RunningSums { sums }
}

// Returns the sum of the values `from..to`, or none if an i128 can't hold it.
pub fn RunningSums.between(self, from: Size, to: Size) -> i128? {
  @sums[to].sub(@sums[from]).to_i128()
}

// Returns the sum of each of the roster's teams, given a value for each contributor.
pub fn by_team(roster: Roster, values: [i128]) -> List<i128> {
  require values.size == roster.size()
  claim result.size == roster.teams.size
  claim every at, team in roster.teams { result[at] == values[team.from..team.to].sum() }

  running = RunningSums.new(values)
  roster.teams.map(team => {
    running.between(team.from, team.to) else panic("a team's sum fits in an i128")
  })
}
