// Shares that are large enough for floats to blur, or for an Int to overflow.

import credit { Options, Share }
import ./games { numbered, seeded }

// The share of a contributor that always adds `gain`, over 2,000 orders.
fn steady(gain: Int) -> Share {
  options = Options { leaders: 0 }
  seeded(numbered(2), 1, options, s => if s.has("c0") { gain } else { 0 }).shares[0]
}

test "a steady gain that fits in a float is the share's value, and is in its range" {
  gain = each(80_000_000_000_001, -80_000_000_000_003, 1_000_000_000_000_008)
  share = steady(gain)
  expect share.value() == F64(gain)
  expect share.low() <= F64(gain) <= share.high()
}

test "a steady gain is printed exactly, even if it doesn't fit in a float" {
  gain = each((1 << 53) + 1, (1 << 60) + 1, Int.max_value(), Int.min_value() + 1)
  expect "{steady(gain)}" == "c0: {gain}.00 ± 0.00"
}

test "the widest scores don't overflow" {
  report = seeded(numbered(3), 1, Options {}, subset => {
    if subset.size() % 2 == 0 { Int.min_value() } else { Int.max_value() }
  })

  expect report.shares.sum(share => share.total) == i128(u64.max_value()) * report.orders
}
