test "each share is smaller than the last, until it's an even split of a quarter of the budget" {
  var fund = Fund.for_stories(800, 4), shares = List<Int>()
  for _ in 0..4 {
    shares.push(fund.share())
    fund.spend(fund.share())
  }

  expect shares == [100, 75, 56, 50]
}
