// Decides whether the leaders are clear of the rest.

part lemmas/leaders

import ./series { Series }
import ./share { Share }

spec fn is_above(leader: Series, other: Series, width: F64) -> Bool {
  share.from_series("", leader, width).is_above(share.from_series("", other, width))
}

// This is `share.are_split_at`, for the shares that these series would be reported as.
pub spec fn are_split_at(contributors: [Series], count: Int, least: Int, width: F64) -> Bool {
  contributors.count(series => series.total >= least) == count and every leader in contributors {
    every other in contributors {
      if other.total < least <= leader.total { is_above(leader, other, width) }
    }
  }
}

// Says whether the `count` contributors with the highest totals all have error ranges wholly above
// everyone else's. It's false if either side is empty, since then nothing has been told apart.
pub fn are_separated(contributors: [Series], count: Size, range_width: F64) -> Bool {
  proved require every series in contributors { series.pairs == contributors[0].pairs }
  claim if result { 0 < count < contributors.size }
  claim if result {
    any last in contributors { are_split_at(contributors, count, last.total, range_width) }
  }

  if count == 0 or count >= contributors.size { return false }

  ranked = contributors.sorted_by(series => series.total)
  cut = ranked.size - count
  if not seem_separated(ranked, cut, range_width) { return false }

  // The last word goes to the same numbers that the report will have.
  shares = ranked.map(series => share.from_series("", series, range_width))
  if not shares[cut..].all(leader => shares[..cut].all(other => is_clear_of(leader, other))) {
    return false
  }

  proof ranking_splits(contributors, ranked, cut, range_width)
  true
}

// A quick test that rounding can fool. It saves comparing each leader with each of the others after
// every pair.
fn seem_separated(ranked: [Series], cut: Int, range_width: F64) -> Bool {
  origin = ranked[cut].total
  lowest_leader = ranked[cut..].map(series => reach(series, origin, -range_width)).min() else never
  ranked[..cut].all(series => reach(series, origin, range_width) < lowest_leader)
}

// Returns the point that's `errors` standard errors above a share. It's measured from the total
// `origin`, since floats couldn't tell huge shares apart when they're close together.
fn reach(series: Series, origin: i128, errors: F64) -> F64 {
  F64(series.total - origin) / F64(2 * series.pairs) + errors * series.standard_error()
}

// Margins are rounded, so ranges that really touch can seem a hair apart. A gap has to beat the
// margins by this fraction, which is more than rounding adds up to in ten million pairs.
const rounding_allowance = 1e-9

fn is_clear_of(leader: Share, other: Share) -> Bool {
  claim if result and leader.orders == other.orders { leader.is_above(other) }

  gap = F64(leader.total - other.total) / F64(leader.orders)
  margins = leader.margin + other.margin

  // Huge shares can round to the same float, and then only their totals can show the gap.
  leader.total > other.total
    and gap > margins
    and gap - margins > rounding_allowance * margins
    and (other.high() < leader.low() or other.value() == leader.value())
}
