// One contributor's or team's result.

import big { Integer }
import ./series { Series }

pub data Share {
  name: Text,
  // The share is exactly `total / orders`: all that it added, over the orders that were counted. In
  // an exact report, `orders` is just a common denominator.
  total: i128,
  orders: Int,
  standard_error: F64,
  // How far the error range reaches on each side of the share.
  margin: F64,
}

// `range_width` is the margin, in standard errors.
pub fn from_series(take name: Text, series: Series, range_width: F64) -> Share {
  standard_error = series.standard_error()
  Share {
    name,
    total: series.total,
    orders: 2 * series.pairs,
    standard_error,
    margin: range_width * standard_error,
  }
}

pub fn exact(take name: Text, total: i128, denominator: Int) -> Share {
  Share { name, total, orders: denominator, standard_error: 0.0, margin: 0.0 }
}

// A float holds every whole number up to this one.
const max_exact = 1 << 53

// The float that's nearest to the share. For exact sums, use `total` and `orders`.
pub fn Share.value(self) -> F64 {
  if -max_exact <= @total <= max_exact and @orders <= max_exact {
    return F64(@total) / F64(@orders)
  }

  // Converting these first would round twice.
  Integer.from_i128(@total).divide_to_float(Integer.from_int(@orders))
    else panic("a share has at least one order")
}

// The bottom of the error range.
pub fn Share.low(self) -> F64 { @value() - @margin }

// The top of the error range.
pub fn Share.high(self) -> F64 { @value() + @margin }

// Says whether the share has the series' numbers, with a margin of `range_width` standard errors.
pub spec fn reports(share: Share, series: Series, range_width: F64) -> Bool {
  share.total == series.total
    and share.orders == 2 * series.pairs
    and identical(share.margin, range_width * series.standard_error())
}

// Says whether this share's error range is wholly above the other's, without touching it. `low()`
// and `high()` have to show that too, unless the shares are so large that they round to one float.
pub spec fn Share.is_above(self, other: Share) -> Bool {
  opaque  // This keeps the proof of `Sampler.run` out of big's code.
  @orders == other.orders
    and 0 < @total - other.total <= i128.max_value()
    and F64(@total - other.total) / F64(@orders) > @margin + other.margin
    and (@low() > other.high() or @value() == other.value())
}

// Says whether just `count` of the shares have a total of at least `least`, and each of those is
// above every one that doesn't.
pub spec fn are_split_at(shares: [Share], count: Int, least: Int) -> Bool {
  shares.count(share => share.total >= least) == count and every leader in shares {
    every other in shares {
      if other.total < least <= leader.total { leader.is_above(other) }
    }
  }
}

pub Share is Shown {
  fn text(self) -> Text {
    // This doesn't use `value()`, since a float has too few digits for a large share.
    hundredths = @total.mul_div(100, @orders, :half_up) else panic("a share has at least one order")
    sign = if hundredths < 0 { "-" } else { "" }
    whole = hundredths.abs() / 100
    fraction = Int(hundredths.abs() % 100)
    "{@name}: {sign}{whole}.{fraction.zero_pad(2)} ± {@margin.to_fixed(2)}"
  }
}
