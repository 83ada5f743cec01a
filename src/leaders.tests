// Returns a series with this share and this standard error.
fn around(share: i128, error: i128) -> Series {
  var series = Series.new()
  series.add(2 * (share - error))
  series.add(2 * (share + error))
  series
}

test "ranges that touch aren't separated" {
  expect are_separated([around(0, 1), around(7, 1)], 1, 3.0)
  expect not are_separated([around(0, 1), around(6, 1)], 1, 3.0)
  expect not are_separated([around(5, 0), around(5, 0)], 1, 3.0)
}

test "a wide range counts even if it isn't next to the cut" {
  expect not are_separated([around(10, 0), around(5, 0), around(0, 4)], 1, 3.0)
  expect not are_separated([around(20, 6), around(10, 0), around(5, 0)], 2, 3.0)
}

test "leaders may tie with each other" {
  expect are_separated([around(9, 0), around(1, 0), around(9, 0)], 2, 3.0)
}

test "huge shares that differ by one are separated" {
  expect are_separated([around(Int.max_value(), 0), around(Int.max_value() - 1, 0)], 1, 3.0)
}

type Small = Int where 0 <= it <= 4

test "it agrees with a search for a line between the ranges" (
  all: List<(i8, Small)>,
  count: Small,
) {
  ranges = all.map(((share, error)) => (Int(share) - 2 * error, Int(share) + 2 * error))
  has_line = ranges.any(((line, _)) => {
    above = ranges.count(((low, _)) => low >= line)
    below = ranges.count(((_, high)) => high < line)
    above == count and below > 0 and above + below == ranges.size
  })

  expect are_separated(all.map(((share, error)) => around(share, error)), count, 2.0) == has_line
}
