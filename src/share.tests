test "a share is the mean gain per order, with a range around it" {
  var series = Series.new()
  series.add(2)
  series.add(10)
  share = from_series("tv", series, 2.5)

  expect (share.total, share.orders) == (12, 4)
  expect (share.low(), share.value(), share.high()) == (-2.0, 3.0, 8.0)
  expect "{share}" == "tv: 3.00 ± 5.00"
}
