// Decides whether the leaders are clear of the rest.

import ./series { Series }
import ./share { Share }

// Says whether the `count` contributors with the highest totals all have error ranges wholly above
// everyone else's. It's false if either side is empty, since then nothing has been told apart.
pub fn are_separated(contributors: [Series], count: Size, range_width: F64) -> Bool {
  if count == 0 or count >= contributors.size { return false }

  ranked = contributors.sorted_by(series => series.total)
  cut = ranked.size - count
  if not seem_separated(ranked, cut, range_width) { return false }

  // The last word goes to the same numbers that the report will have.
  shares = ranked.map(series => share.from_series("", series, range_width))
  shares[cut..].all(leader => shares[..cut].all(other => is_clear_of(leader, other)))
}

// A quick test that rounding can fool. It saves comparing each leader with each of the others after
// every pair.
fn seem_separated(ranked: [Series], cut: Int, range_width: F64) -> Bool {
  origin = ranked[cut].total
  lowest_leader = ranked[cut..].map(series => reach(series, origin, -range_width)).min() else never
  ranked[..cut].all(series => reach(series, origin, range_width) < lowest_leader)
}

// Returns the point that's `errors` standard errors above a share. It's measured from the total
// `origin`, since floats couldn't tell huge shares apart when they're close together.
fn reach(series: Series, origin: i128, errors: F64) -> F64 {
  F64(series.total - origin) / F64(2 * series.pairs) + errors * series.standard_error()
}

// Margins are rounded, so ranges that really touch can seem a hair apart. A gap has to beat the
// margins by this fraction, which is more than rounding adds up to in ten million pairs.
const rounding_allowance = 1e-9

fn is_clear_of(leader: Share, other: Share) -> Bool {
  gap = F64(leader.total - other.total) / F64(leader.orders)
  margins = leader.margin + other.margin

  // Huge shares can round to the same float, and then only their totals can show the gap.
  gap > margins
    and gap - margins > rounding_allowance * margins
    and (other.high() < leader.low() or other.value() == leader.value())
}
