import big { Integer }
import random

test "a share is the mean gain per order, with a range around it" {
  var series = Series.new()
  series.add(2)
  series.add(10)
  share = from_series("tv", series, 2.5)

  expect (share.total, share.orders) == (12, 4)
  expect (share.low(), share.value(), share.high()) == (-2.0, 3.0, 8.0)
  expect "{share}" == "tv: 3.00 ± 5.00"
}

test "a printed share rounds ties away from zero, and zero has no sign" {
  (total, number) = each((2_010, "1.01"), (-10, "-0.01"), (-9, "0.00"), (-1_999, "-1.00"))
  share = Share { name: "tv", total, orders: 2_000, standard_error: 0.0, margin: 0.0 }
  expect "{share}" == "tv: {number} ± 0.00"
}

// Shares of every size that scores allow and of both signs, which are seldom whole numbers.
fn of_every_size(seed: Int) -> List<Share> {
  var rng = random.new(seed)
  List.filled_by(65, bits => {
    orders = 2 + 2 * rng.below(1 << rng.below(56))
    whole = i128(rng.next()) >> (64 - bits)
    total = (whole * orders + rng.below(orders)) * if rng.below(2) == 0 { 1 } else { -1 }
    Share { name: "tv", total, orders, standard_error: 0.0, margin: 0.0 }
  })
}

// How far `guess` is from the exact share, scaled up to a whole number.
fn miss(share: Share, guess: F64) -> Integer {
  scaled = Integer.from_float(guess.ldexp(200)) else panic("the guess is finite")
  scaled.mul_int(share.orders).sub(Integer.from_i128(share.total).shl(200)).abs()
}

test "no float is nearer to a share than its value" (seed: Int) {
  for share in of_every_size(seed) {
    for toward in [-F64.infinity(), F64.infinity()] {
      neighbor = share.value().nextafter(toward)
      expect miss(share, share.value()).compare(miss(share, neighbor)) <= 0
    }
  }
}

test "a printed share is within half a hundredth of the exact one" (seed: Int) {
  for share in of_every_size(seed) {
    number = "{share}".trim_prefix("tv: ").trim_suffix(" ± 0.00")
    expect number[number.size - 3] == '.'
    hundredths = i128.parse(number.replace(".", ""))
    expect 2 * (hundredths * share.orders - 100 * share.total).abs() <= share.orders
  }
}
