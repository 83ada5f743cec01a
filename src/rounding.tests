import ./helpers { Shape, roster_of }

fn rounded(shapes: [Shape], take totals: List<i128>, orders: Int) -> List<i128> {
  Fractions { totals, orders }.apportion(roster_of(shapes))
}

test "the nearest whole number takes a tie away from zero" {
  (tenths, whole) = each((24, 2), (25, 3), (5, 1), (4, 0), (0, 0))
  expect nearest(tenths, 10) == whole and nearest(-tenths, 10) == -whole
}

test "the share that's closest to halfway moves" {
  expect rounded([:one, :one, :one], [13, 24, 33], 10) == [1, 3, 3]
  expect rounded([:one, :one, :one], [17, 26, 37], 10) == [2, 2, 4]
}

test "of equal shares the first moves, whichever way" {
  expect rounded([:one, :one, :one], [100, 100, 100], 3) == [34, 33, 33]
  expect rounded([:one, :one, :one], [-100, -100, -100], 3) == [-34, -33, -33]
  expect rounded([:one, :one], [101, 101], 2) == [50, 51]
}

test "a share that's whole never moves" {
  expect rounded([:one, :one, :one, :one, :one], [0, 6, 1, 1, 1], 3) == [0, 2, 1, 0, 0]
}

test "a team that's whole keeps its units, though another has larger remainders" {
  shapes: List<Shape> = [:team([:one, :one]), :team([:one, :one, :one])]
  expect rounded(shapes, [55, 45, 33, 34, 33], 100) == [1, 0, 0, 1, 0]
}

test "a contributor moves where that leaves its team nearest" {
  expect rounded([:one, :team([:one, :one])], [4, 3, 3], 10) == [0, 1, 0]
}

test "no contributor moves if a team can instead" {
  expect rounded([:team([:one, :one]), :one, :one], [30, 30, 55, 85], 100) == [0, 0, 1, 1]
}

test "a team that only wraps one part changes nothing" {
  expect rounded([:team([:one, :team([])]), :one, :one], [100, 100, 100], 3) == [34, 33, 33]
}

test "totals may add up to more than an i128 holds along the way" {
  large = i128.max_value()
  amounts = rounded(List.filled(4, Shape.one), [large, large, -large, -large], 1 << 62)
  expect amounts == [1, 1, -1, -1].map(sign => sign * (i128(1) << 65))
}
