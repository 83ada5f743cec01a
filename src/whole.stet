// A report's shares as whole numbers.

import ./roster { Roster }
import ./weights

// An amount has 128 bits, since a gain can be as large as the whole span of Int.
pub data WholeShare { name: Text, amount: i128 }

pub WholeShare is Shown {
  fn text(self) -> Text { "{@name}: {@amount}" }
}

// One whole share for each contributor and each team, in the report's order.
pub data WholeShares { shares: List<WholeShare>, teams: List<WholeShare> }

// Returns the whole share of the contributor or team with this name.
pub fn WholeShares.share(self, name: Str) -> WholeShare? {
  @shares.first_where(share => share.name == name)
    else @teams.first_where(team => team.name == name)
}

// Names the contributors' amounts, and gives each team the sum of its members'.
pub fn from_amounts(roster: Roster, amounts: [i128]) -> WholeShares {
  sums = weights.team_totals(roster, amounts)
  WholeShares {
    shares: List.filled_by(roster.size(), at => {
      WholeShare { name: roster.names[at], amount: amounts[at] }
    }),
    teams: List.filled_by(roster.teams.size, at => {
      WholeShare { name: roster.teams[at].name, amount: sums[at] }
    }),
  }
}
