// Returns a series with this share and this standard error.
fn around(share: i128, error: i128) -> Series {
  var series = Series.new()
  series.add(2 * (share - error))
  series.add(2 * (share + error))
  series
}

test "ranges that touch aren't separated" {
  expect are_separated([around(0, 1), around(7, 1)], 1, 3.0)
  expect not are_separated([around(0, 1), around(6, 1)], 1, 3.0)
  expect not are_separated([around(5, 0), around(5, 0)], 1, 3.0)
}

test "ranges only count as touching within a billionth of their margins" {
  (error, is_apart) = each((100_000_000, true), (200_000_000, false))
  expect are_separated([around(0, error), around(6 * error + 1, error)], 1, 3.0) == is_apart
}

test "a wide range counts even if it isn't next to the cut" {
  expect not are_separated([around(10, 0), around(5, 0), around(0, 4)], 1, 3.0)
  expect not are_separated([around(20, 6), around(10, 0), around(5, 0)], 2, 3.0)
}

test "leaders may tie with each other" {
  expect are_separated([around(9, 0), around(1, 0), around(9, 0)], 2, 3.0)
}

test "huge shares that differ by one are separated" {
  expect are_separated([around(Int.max_value(), 0), around(Int.max_value() - 1, 0)], 1, 3.0)
}

type Small = Int where 0 <= it <= 4

test "separation agrees with a search for a line between the ranges" (
  all: List<(i8, Small)>,
  count: Small,
) {
  ranges = all.map(((share, error)) => (Int(share) - 2 * error, Int(share) + 2 * error))
  has_line = ranges.any(((line, _)) => {
    above = ranges.count(((low, _)) => low >= line)
    below = ranges.count(((_, high)) => high < line)
    above == count and below > 0 and above + below == ranges.size
  })

  expect are_separated(all.map(((share, error)) => around(share, error)), count, 2.0) == has_line
}

// Returns a series in which the first `raised` samples are `base + 1`, and the rest are `base`.
fn two_valued(pairs: Int, base: Int, raised: Int) -> Series {
  var series = Series.new()
  for at in 0..pairs {
    series.add(if at < raised { base + 1 } else { base })
  }

  series
}

test "separation agrees with exact arithmetic, however the errors were rounded" {
  var touching = 0
  for pairs in 2..=30 {
    for high in 0..=pairs {
      for low in 0..=pairs {
        contributors = [two_valued(pairs, 0, low), two_valued(pairs, 1, high)]
        for width in 1..=8 {
          // In totals, the margins are √(x / (pairs - 1)) and √(y / (pairs - 1)). The gap has to
          // exceed their sum, and squaring that twice gets rid of the roots.
          x = width * width * high * (pairs - high)
          y = width * width * low * (pairs - low)
          gap = pairs + high - low
          spare = gap * gap * (pairs - 1) - x - y
          is_apart = spare > 0 and spare * spare > 4 * x * y
          expect are_separated(contributors, 1, F64(width)) == is_apart
          if spare >= 0 and spare * spare == 4 * x * y { touching += 1 }
        }
      }
    }
  }

  expect touching > 100
}
