// What a run returns.

part whole

import ./options { Options }
import ./roster { Roster, Span }
import ./rounding { Fractions }
import ./share as shares { Share }
import ./sums { RunningSums }

// Why a run stopped.
pub type Stop = separated | scores_spent | pairs_spent | exact

pub data Report {
  // One share for each contributor, in the roster's order.
  shares: List<Share>,
  // One share for each team, which is the sum of its members' shares.
  teams: List<Share>,
  stop: Stop,
  empty_score: Int,
  full_score: Int,
  // How many orders were counted, including the reverses. In an exact report, it's the shares'
  // common denominator, which depends only on the roster.
  orders: Int,
  subsets_scored: Int,
  // Who was in each team, from the roster's `team_spans()`.
  team_spans: List<Span>,
}

// Returns the share of the contributor or team with this name.
pub fn Report.share(self, name: Str) -> Share? {
  spec all = @shares + @teams
  claim (result is none) == every share in all { share.name != name }
  claim if result is some(found) {
    found.name == name and any share in all { identical(share, found) }
  }

  @shares.first_where(share => share.name == name)
    else @teams.first_where(team => team.name == name)
}

// Returns the contributors' shares, largest first. Ties keep the roster's order.
pub fn Report.ranked(self) -> List<Share> {
  claim is_permutation(result, @shares)
  claim every at in 1..result.size { result[at - 1].total >= result[at].total }

  @shares.sorted_by(share => -share.total)
}

// The rest are words for claims about a report.

// Says whether the shares, as exact fractions, add up to the full score minus the empty score.
pub spec fn Report.adds_up(self) -> Bool {
  @orders > 0
    and (every share in @shares { share.orders == @orders })
    and @shares.sum(share => share.total) == @orders * (@full_score - @empty_score)
}

// Says whether the report has just the roster's teams, with the same members, and each one's share
// is exactly the sum of its members'.
pub spec fn Report.sums_teams(self, roster: Roster) -> Bool {
  @shares.size == roster.names.size
    and @teams.size == roster.teams.size
    and @team_spans == roster.team_spans()
    and every at, team in roster.teams {
      @teams[at].name == team.name
        and @teams[at].orders == @orders
        and @teams[at].total == @shares[team.from..team.to].sum(share => share.total)
    }
}

// Says whether the report has the roster's names and teams, and adds up, in all and in each team.
internal spec fn Report.describes(self, roster: Roster) -> Bool {
  @adds_up()
    and @sums_teams(roster)
    and every at, share in @shares { share.name == roster.names[at] }
}

// Says whether each contributor's and each team's margin is `range_width` of its standard errors.
pub spec fn Report.has_width(self, range_width: F64) -> Bool {
  every share in @shares + @teams { identical(share.margin, range_width * share.standard_error) }
}

// Says whether the top `count` contributors have error ranges that nobody else's reaches.
pub spec fn Report.separates(self, count: Int) -> Bool {
  0 < count < @shares.size
    and any last in @shares { shares.are_split_at(@shares, count, last.total) }
}

// Says whether the report has the pairs that `min_pairs` asks for, whether it's given or left out.
pub spec fn Report.has_minimum(self, min_pairs: Size?) -> Bool {
  match min_pairs {
    some(given) => @orders >= 2 * given
    none => @orders >= 2 * 30 and @orders >= 2 * 5 * @shares.size
  }
}

// Says whether every standard error and margin is zero.
pub spec fn Report.has_no_errors(self) -> Bool {
  every share in @shares + @teams {
    identical(share.standard_error, 0.0) and identical(share.margin, 0.0)
  }
}

// Says whether the reason that the report gives for stopping is true.
pub spec fn Report.stopped_rightly(self, options: Options) -> Bool {
  match @stop {
    :separated => @separates(options.leaders) and @has_minimum(options.min_pairs)
    :scores_spent => options.max_scores is some(limit) and @subsets_scored >= limit
    :pairs_spent => @orders >= 2 * options.max_pairs
    :exact => options.method is not :sampled and @has_no_errors()
  }
}
