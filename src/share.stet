// One contributor's or team's result.

import ./series { Series }

pub data Share {
  name: Text,
  // The share is exactly `total / orders`: all that it added, over the orders that were counted.
  total: i128,
  orders: Int,
  standard_error: F64,
  // How far the error range reaches on each side of the share.
  margin: F64,
}

// `range_width` is the margin, in standard errors.
pub fn from_series(take name: Text, series: Series, range_width: F64) -> Share {
  standard_error = series.standard_error()
  Share {
    name,
    total: series.total,
    orders: 2 * series.pairs,
    standard_error,
    margin: range_width * standard_error,
  }
}

// The share as a float, which is rounded. For exact sums, use `total` and `orders`.
pub fn Share.value(self) -> F64 { F64(@total) / F64(@orders) }

// The bottom of the error range.
pub fn Share.low(self) -> F64 { @value() - @margin }

// The top of the error range.
pub fn Share.high(self) -> F64 { @value() + @margin }

pub Share is Shown {
  fn text(self) -> Text { "{@name}: {@value().to_fixed(2)} ± {@margin.to_fixed(2)}" }
}
