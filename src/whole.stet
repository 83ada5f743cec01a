// A report's shares as whole numbers. If the nearest ones don't add up, rounding.stet chooses who
// is rounded the other way.

part of report

// An amount has 128 bits, since a gain can be as large as the whole span of Int.
pub data WholeShare { name: Text, amount: i128 }

pub WholeShare is Shown {
  fn text(self) -> Text { "{@name}: {@amount}" }
}

// One whole share for each contributor and each team, in the report's order.
pub data WholeShares { shares: List<WholeShare>, teams: List<WholeShare> }

// Says whether there's a whole share for each of the roster's contributors and teams, in its order,
// and each team's is exactly the sum of its members'.
pub spec fn WholeShares.sums_teams(self, roster: Roster) -> Bool {
  @shares.size == roster.names.size
    and (every at, share in @shares { share.name == roster.names[at] })
    and @teams.size == roster.teams.size
    and every at, team in roster.teams {
      @teams[at].name == team.name
        and @teams[at].amount == @shares[team.from..team.to].sum(share => share.amount)
    }
}

// Returns the whole share of the contributor or team with this name.
pub fn WholeShares.share(self, name: Str) -> WholeShare? {
  spec all = @shares + @teams
  claim (result is none) == every share in all { share.name != name }
  claim if result is some(found) { found.name == name and all.has(found) }

  @shares.first_where(share => share.name == name)
    else @teams.first_where(team => team.name == name)
}

// Says whether the shares' nearest whole numbers add up, in all and in each of the roster's teams.
pub spec fn Report.adds_up_when_rounded(self, roster: Roster) -> Bool {
  @sums_teams(roster)
    and @sum_of_nearest(@shares) == @full_score - @empty_score
    and every at, team in roster.teams {
      @sum_of_nearest(@shares[team.from..team.to]) == rounding.nearest_to(@teams[at].total, @orders)
    }
}

spec fn Report.sum_of_nearest(self, members: [Share]) -> Int {
  members.sum(share => rounding.nearest_to(share.total, @orders))
}

// Returns the shares as whole numbers, which still add up, in all and in each team. Each is the one
// nearest its fraction, with a tie going away from zero, unless those wouldn't add up. Then as few
// contributors as possible are rounded the other way.
//
// Panics unless `roster` has the same contributors and teams as the one that gave this report, in
// the same order, and the same contributors in each team.
pub fn Report.whole_shares(self, roster: Roster) -> WholeShares uses nothing {
  claim result.shares.size == @shares.size and result.teams.size == @teams.size
  claim result.shares.sum(share => share.amount) == @full_score - @empty_score
  claim result.sums_teams(roster)
  claim every at, share in @shares {
    rounding.is_within_one(result.shares[at].amount, share.total, share.orders)
  }

  claim every at, team in @teams {
    rounding.is_within_one(result.teams[at].amount, team.total, team.orders)
  }

  claim if @adds_up_when_rounded(roster) {
    every at, share in @shares {
      result.shares[at].amount == rounding.nearest_to(share.total, @orders)
    }
  }

  claim if @adds_up_when_rounded(roster) {
    every at, team in @teams {
      result.teams[at].amount == rounding.nearest_to(team.total, @orders)
    }
  }

  // Nobody is billed who owes nothing, or paid who isn't owed.
  claim every at, share in result.shares {
    (if share.amount > 0 { @shares[at].total > 0 })
      and if share.amount < 0 { @shares[at].total < 0 }
  }

  if not @could_come_from(roster) { panic("the report isn't one that this roster gave") }

  if @nearest_amounts(roster) is some(amounts) { return named_amounts(roster, amounts) }

  fractions = Fractions { totals: @shares.map(share => share.total), orders: @orders }
  named_amounts(roster, fractions.apportion(roster))
}

// Says whether the report has the roster's names and teams, and adds up, in all and in each team.
fn Report.could_come_from(self, roster: Roster) -> Bool {
  claim result == @describes(roster)

  running = RunningSums.new(@shares.map(share => share.total))
  @shares.map(share => share.name) == roster.names
    and @teams.map(team => team.name) == roster.teams.map(team => team.name)
    and @team_spans == roster.team_spans()
    and @orders > 0
    and @shares.all(share => share.orders == @orders)
    and @teams.all(team => team.orders == @orders)
    and running.between(0, @shares.size) == @orders * (i128(@full_score) - @empty_score)
    and every at, team in roster.teams { running.between(team.from, team.to) == @teams[at].total }
}

// Returns the contributors' nearest whole numbers, or none if they and the teams' don't add up.
fn Report.nearest_amounts(self, roster: Roster) -> List<i128>? {
  proved require @orders > 0, @sums_teams(roster)
  claim (result is not none) == @adds_up_when_rounded(roster)

  amounts = @shares.map(share => rounding.nearest(share.total, @orders))
  prove amounts.sum() == @sum_of_nearest(@shares)
  if amounts.sum() != i128(@full_score) - @empty_score { return none }

  team_amounts = sums.by_team(roster, amounts)
  prove every at, team in roster.teams {
    team_amounts[at] == @sum_of_nearest(@shares[team.from..team.to])
  }

  if team_amounts != @teams.map(team => rounding.nearest(team.total, @orders)) { return none }
  amounts
}

// Names the contributors' amounts, and gives each team the sum of its members'.
fn named_amounts(roster: Roster, amounts: [i128]) -> WholeShares {
  require amounts.size == roster.size()
  claim result.sums_teams(roster) and result.shares.sum(share => share.amount) == amounts.sum()
  claim every at, amount in amounts { result.shares[at].amount == amount }
  claim every at, team in roster.teams {
    result.teams[at].amount == amounts[team.from..team.to].sum()
  }

  team_amounts = sums.by_team(roster, amounts)
  WholeShares {
    shares: List.filled_by(roster.size(), at => {
      WholeShare { name: roster.names[at], amount: amounts[at] }
    }),
    teams: List.filled_by(roster.teams.size, at => {
      WholeShare { name: roster.teams[at].name, amount: team_amounts[at] }
    }),
  }
}
