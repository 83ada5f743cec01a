// The running total and spread of what one contributor or team has added. Each sample is its gain
// in an order plus its gain in the reverse. Those two are correlated, but the pairs are
// independent.

pub type Series { pub readonly pairs: Size, pub readonly total: i128, squared_deviations: F64 }

pub fn Series.new() -> Series { Series { pairs: 0, total: 0, squared_deviations: 0.0 } }

pub fn Series.add(edit self, sample: i128) {
  // This is Welford's update. The distance from the mean is found in whole numbers, scaled by
  // `pairs`, since a float would lose a small spread among huge samples.
  if @pairs > 0 {
    distance = F64(sample * @pairs - @total)
    @squared_deviations += distance * distance / (F64(@pairs) * F64(@pairs + 1))
  }

  @total += sample
  @pairs += 1
}

// The standard error of the mean gain per order. It's infinite until there are two pairs to
// compare.
pub fn Series.standard_error(self) -> F64 {
  if @pairs < 2 { return F64.infinity() }

  variance = @squared_deviations / F64(@pairs - 1)
  (variance / F64(@pairs)).sqrt() / 2.0
}
