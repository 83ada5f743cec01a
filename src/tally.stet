// What every contributor and team has added, over the completed pairs of orders.

import ./roster { Roster }
import ./series { Series }

// The lists follow the roster's `names` and `teams`.
pub type Tally {
  pub readonly pairs: Size,
  pub readonly contributors: List<Series>,
  pub readonly teams: List<Series>,
}
  claim every series in @contributors { series.pairs == @pairs }
  claim every series in @teams { series.pairs == @pairs }

pub spec fn Tally.total(self) -> Int { @contributors.sum(series => series.total) }

// Says whether each of the roster's teams has the sum of its members' totals.
pub spec fn Tally.sums_teams(self, roster: Roster) -> Bool {
  @contributors.size == roster.names.size
    and @teams.size == roster.teams.size
    and every at, team in roster.teams {
      @teams[at].total == @contributors[team.from..team.to].sum(series => series.total)
    }
}

pub fn Tally.new(roster: Roster) -> Tally {
  claim result.sums_teams(roster)

  Tally {
    pairs: 0,
    contributors: List.filled(roster.size(), Series.new()),
    teams: List.filled(roster.teams.size, Series.new()),
  }
}

// Counts each contributor's gains in an order and in its reverse.
pub fn Tally.add_pair(edit self, roster: Roster, forward: [i128], backward: [i128]) {
  require forward.size == @contributors.size, backward.size == @contributors.size
  require roster.size() == @contributors.size, roster.teams.size == @teams.size
  claim @pairs == old @pairs + 1 and @contributors.size == old @contributors.size
  claim every index, series in @contributors {
    series.total == (old @contributors)[index].total + forward[index] + backward[index]
  }

  claim @total() == (old self).total() + forward.sum() + backward.sum()
  claim if (old self).sums_teams(roster) { @sums_teams(roster) }

  for index, edit series in @contributors { series.add(forward[index] + backward[index]) }

  // A team has its own series, since its members' errors aren't independent and can't be added.
  for index, team in roster.teams {
    invariant every at, done in roster.teams[..index] {
      @teams[at].total
        == (old @teams)[at].total
          + forward[done.from..done.to].sum()
          + backward[done.from..done.to].sum()
    }

    @teams[index].add(forward[team.from..team.to].sum() + backward[team.from..team.to].sum())
  }

  prove every team in roster.teams {
    @contributors[team.from..team.to].sum(series => series.total)
      == (old @contributors)[team.from..team.to].sum(series => series.total)
        + forward[team.from..team.to].sum()
        + backward[team.from..team.to].sum()
  } by {
    totals_add(old @contributors, @contributors, forward, backward, team.from, team.to)
  }

  @pairs += 1
}

proof fn totals_add(
  before: [Series],
  after: [Series],
  forward: [i128],
  backward: [i128],
  from: Int,
  to: Int,
) {
  require 0 <= from <= to <= after.size,
    before.size == after.size,
    forward.size == after.size,
    backward.size == after.size
  require every at, series in after {
    series.total == before[at].total + forward[at] + backward[at]
  }

  claim after[from..to].sum(series => series.total)
    == before[from..to].sum(series => series.total)
      + forward[from..to].sum()
      + backward[from..to].sum()

  if from < to { totals_add(before, after, forward, backward, from, to - 1) }
}
