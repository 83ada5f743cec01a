fn series_of(samples: [i128]) -> Series {
  var series = Series.new()
  for sample in samples { series.add(sample) }
  series
}

// The pairs' means are 1 and 5, which have a standard deviation of √8.
expect series_of([2, 10]).standard_error() == 2.0
expect series_of([7, 7, 7]).standard_error() == 0.0
expect series_of([7]).standard_error() == F64.infinity()

test "the standard error matches the textbook formula" (first: i32, second: i32, rest: List<i32>) {
  samples = [first, second] + rest
  means = samples.map(sample => F64(sample) / 2.0)
  count = F64(means.size)
  mean = means.sum() / count
  expected = (means.sum(x => (x - mean) * (x - mean)) / (count - 1.0) / count).sqrt()

  found = series_of(samples.map(sample => i128(sample))).standard_error()
  expect found.is_near(expected, expected * 1e-9)
}

test "a huge offset doesn't change the standard error" (samples: List<i8>) {
  offset = i128(Int.max_value()) * 3
  expect series_of(samples.map(sample => offset + sample)).standard_error()
    == series_of(samples.map(sample => i128(sample))).standard_error()
}
