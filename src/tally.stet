// What every contributor and team has added, over the completed pairs of orders.

import ./roster { Roster }
import ./series { Series }

// The lists follow the roster's `names` and `teams`.
pub type Tally {
  pub readonly pairs: Size,
  pub readonly contributors: List<Series>,
  pub readonly teams: List<Series>,
}
  claim every series in @contributors { series.pairs == @pairs }

pub spec fn Tally.total(self) -> Int { @contributors.sum(series => series.total) }

pub fn Tally.new(roster: Roster) -> Tally {
  Tally {
    pairs: 0,
    contributors: List.filled(roster.size(), Series.new()),
    teams: List.filled(roster.teams.size, Series.new()),
  }
}

// Counts each contributor's gains in an order and in its reverse.
pub fn Tally.add_pair(edit self, roster: Roster, forward: [i128], backward: [i128]) {
  require forward.size == @contributors.size, backward.size == @contributors.size
  claim @pairs == old @pairs + 1 and @contributors.size == old @contributors.size
  claim every index, series in @contributors {
    series.total == (old @contributors)[index].total + forward[index] + backward[index]
  }

  claim @total() == (old self).total() + forward.sum() + backward.sum()

  for index, edit series in @contributors { series.add(forward[index] + backward[index]) }

  // A team has its own series, since its members' errors aren't independent and can't be added.
  for index, team in roster.teams {
    @teams[index].add(forward[team.from..team.to].sum() + backward[team.from..team.to].sum())
  }

  @pairs += 1
}
