import ./helpers { amounts }

fn costing(cost: Yen, paid_by: Amounts? = none) -> Purchase {
  Purchase { cost, life_years: 10, paid_by }
}

test "the users pay equally, unless the committee says otherwise" {
  expect costing(100).payments("hub", ["a", "b", "c"]) == amounts([("a", 34), ("b", 33), ("c", 33)])
  paid = amounts([("a", 70), ("landlord", 30)])
  expect costing(100, paid).payments("hub", ["a", "b"]) == paid
}

test "somebody has to pay, unless it's free" {
  expect costing(100).payments("hub", []) fails :nobody_to_pay("hub")
  expect costing(0).payments("hub", []) == amounts([])
}

test "the payments have to add up to the cost" {
  paid = amounts([("a", 70), ("b", each(29, 31, Int.max_value()))])
  expect costing(100, paid).payments("hub", ["a", "b"]) fails :payments_dont_add_up("hub")
}
