// Decides whether the leaders are clear of the rest.

import ./series { Series }

// Says whether the `count` contributors with the highest totals all have error ranges wholly above
// everyone else's. It's false if either side is empty, since then nothing has been told apart.
pub fn are_separated(contributors: [Series], count: Size, range_width: F64) -> Bool {
  if count == 0 or count >= contributors.size { return false }

  ranked = contributors.sorted_by(series => series.total)
  cut = ranked.size - count
  origin = ranked[cut].total
  lowest_leader = ranked[cut..].map(series => reach(series, origin, -range_width)).min() else never
  ranked[..cut].all(series => reach(series, origin, range_width) < lowest_leader)
}

// Returns the point that's `errors` standard errors above a share. It's measured from the total
// `origin`, since floats couldn't tell huge shares apart when they're close together.
fn reach(series: Series, origin: i128, errors: F64) -> F64 {
  F64(series.total - origin) / F64(2 * series.pairs) + errors * series.standard_error()
}
