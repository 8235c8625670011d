import ./helpers { amounts, bought, day }

test "a cost is sunk as its stake loses value, and the odd yen stay refundable" {
  part = Part.new(bought(36_500, "2021-01-01", 1), ["a"], amounts([("a", 36_499), ("b", 1)]))
  (date, household, sunk, to_refund) = each(
    ("2021-01-01", "a", 0, 36_499),
    ("2021-03-07", "a", 6499, 30_000),
    ("2021-03-07", "b", 0, 1),
    ("2021-03-07", "c", 0, 0),
    ("2022-01-01", "a", 36_499, 0),
  )
  expect sunk_cost(part, household, day(date)) == sunk
  expect refundable(part, household, day(date)) == to_refund
}
