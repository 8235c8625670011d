import ./helpers { bought, day }

test "equipment loses the same value each day, until it has none" {
  cable = bought(36_500, "2021-04-01", 1)
  expect cable.value_on(day("2021-04-01")) == 36_500
  expect cable.value_on(day("2021-04-02")) == 36_400
  expect cable.value_on(day("2022-03-31")) == 100
  expect cable.value_on(day("2022-04-01")) == 0
  expect cable.value_on(day("9999-12-31")) == 0
}

test "a value is rounded down" {
  expect bought(100, "2021-04-01", 1).value_on(day("2021-04-02")) == 99
}

test "a life ends on the same day of the month" {
  date = each("01-31", "02-28", "04-15", "12-31")
  expect bought(100, "2021-{date}", 3).expires == day("2024-{date}")
}

test "a life that begins on a leap day ends in February" {
  expect bought(100, "2020-02-29", 1).expires == day("2021-02-28")
  expect bought(100, "2020-02-29", 4).expires == day("2024-02-29")
  expect bought(100, "2096-02-29", 4).expires == day("2100-02-28")
}

test "the largest cost doesn't overflow" {
  expect bought(Int.max_value(), "2020-01-01", 1).value_on(day("2020-07-02")) == Int.max_value() / 2
}

test "a life can't outlast the calendar" {
  expect Equipment.of(100, day("2020-12-31"), 7979) is not none
  expect Equipment.of(100, day("2020-12-31"), each(7980, Int.max_value())) is none
}
