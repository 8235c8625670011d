import ./helpers { amounts, bought, day }

// It loses ¥100 a day.
fn shared_switch() -> Part {
  Part.new(bought(36_500, "2021-01-01", 1), ["a", "b"], amounts([("a", 18_250), ("b", 18_250)]))
}

test "a newcomer pays a share of the present value" {
  var part = shared_switch()
  expect part.admit("c", day("2021-03-07"))
    == Charge { value: 30_000, users: 3, fee: 10_000, refunds: amounts([("a", 5000), ("b", 5000)]) }
  expect part.users() == ["a", "b", "c"]
  expect part.paid_by("c") == 10_000 and part.refunded_to("a") == 5000
}

test "a newcomer is refunded by the next one" {
  var part = shared_switch()
  _ = part.admit("c", day("2021-03-07"))
  expect part.admit("d", day("2021-09-03")).refunds
    == amounts([("a", 1000), ("b", 1000), ("c", 1000)])
}

test "a household that left is bought out at the present value" {
  var part = shared_switch()
  part.release("a")
  expect part.admit("c", day("2021-03-07")).refunds == amounts([("a", 15_000)])
}

test "a household that comes back doesn't pay twice" {
  var part = shared_switch()
  part.release("a")
  expect part.admit("a", day("2021-03-07")).fee == 0
}

test "a worn-out part is free" {
  var part = shared_switch()
  expect part.admit("c", day("2022-01-01"))
    == Charge { value: 0, users: 3, fee: 0, refunds: amounts([]) }
}

test "only those who paid for a replacement are refunded for it" {
  var part = shared_switch()
  part.release("a")
  part.replace(bought(9000, "2021-06-01", 5), amounts([("b", 9000)]), amounts([]))
  expect part.admit("c", day("2021-06-01")).refunds == amounts([("b", 4500)])
  expect part.paid_by("b") == 27_250
}

test "a household pays in full once its stake has been bought out" {
  var part = shared_switch()
  date = day("2021-03-07")
  part.release("a")
  _ = part.admit("c", date)
  expect part.admit("a", date).fee == 10_000
}

test "a household pays in full once its stake has been written off" {
  var part = shared_switch()
  part.release("a")
  part.replace(bought(9000, "2021-06-01", 5), amounts([("b", 9000)]), amounts([]))
  expect part.admit("a", day("2021-06-01")).fee == 4500
}

test "a stake counts for only what it's still worth" {
  var part = Part.new(bought(36_500, "2021-01-01", 1), ["a"], amounts([("a", 29_200), ("b", 7300)]))
  expect part.admit("b", day("2021-03-07")).fee == 15_000 - 6000
}
