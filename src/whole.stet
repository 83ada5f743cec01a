// A report's shares as whole numbers.

import ./roster { Roster }
import ./sums

// An amount has 128 bits, since a gain can be as large as the whole span of Int.
pub data WholeShare { name: Text, amount: i128 }

pub WholeShare is Shown {
  fn text(self) -> Text { "{@name}: {@amount}" }
}

// One whole share for each contributor and each team, in the report's order.
pub data WholeShares { shares: List<WholeShare>, teams: List<WholeShare> }

// Says whether there's a whole share for each of the roster's contributors and teams, in its order,
// and each team's is exactly the sum of its members'.
pub spec fn WholeShares.sums_teams(self, roster: Roster) -> Bool {
  @shares.size == roster.names.size
    and (every at, share in @shares { share.name == roster.names[at] })
    and @teams.size == roster.teams.size
    and every at, team in roster.teams {
      @teams[at].name == team.name
        and @teams[at].amount == @shares[team.from..team.to].sum(share => share.amount)
    }
}

// Returns the whole share of the contributor or team with this name.
pub fn WholeShares.share(self, name: Str) -> WholeShare? {
  spec all = @shares + @teams
  claim (result is none) == every share in all { share.name != name }
  claim if result is some(found) { found.name == name and all.has(found) }

  @shares.first_where(share => share.name == name)
    else @teams.first_where(team => team.name == name)
}

// Names the contributors' amounts, and gives each team the sum of its members'.
pub fn from_amounts(roster: Roster, amounts: [i128]) -> WholeShares {
  require amounts.size == roster.size()
  claim result.sums_teams(roster) and result.shares.sum(share => share.amount) == amounts.sum()
  claim every at, amount in amounts { result.shares[at].amount == amount }
  claim every at, team in roster.teams {
    result.teams[at].amount == amounts[team.from..team.to].sum()
  }

  team_amounts = sums.by_team(roster, amounts)
  WholeShares {
    shares: List.filled_by(roster.size(), at => {
      WholeShare { name: roster.names[at], amount: amounts[at] }
    }),
    teams: List.filled_by(roster.teams.size, at => {
      WholeShare { name: roster.teams[at].name, amount: team_amounts[at] }
    }),
  }
}
