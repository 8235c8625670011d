import ./helpers { amounts, bought, day }
import ./part { Part }

// a, b and c use the hub, which a and b paid for. c paid for its own cable, which loses ¥100 a day.
fn hub_and_cable() -> Parts {
  var parts = Parts()
  payments = amounts([("a", 3000), ("b", 3000)])
  parts["hub"] = Part.new(bought(6000, "2021-01-01", 5), ["a", "b", "c"], payments)
  parts["cable"] = Part.new(bought(36_500, "2021-01-01", 1), ["c"], amounts([("c", 36_500)]))
  parts
}

fn sell_hub(price: Yen, date: Str) -> Amounts {
  share_price(hub_and_cable(), "hub", price, day(date))
}

test "the users share the price evenly, whoever paid for the part" {
  expect sell_hub(902, "2021-02-01").into_list() == [("a", 301), ("b", 301), ("c", 300)]
  expect sell_hub(1, "2021-02-01") == amounts([("a", 1)])
}

test "a share stops at what its household has sunk in all the parts, and the others get the rest" {
  expect sell_hub(901, "2021-01-04") == amounts([("a", 301), ("b", 300), ("c", 300)])
  expect sell_hub(901, "2021-01-03") == amounts([("a", 351), ("b", 350), ("c", 200)])
  expect sell_hub(901, "2021-01-01") == amounts([("a", 451), ("b", 450)])
}

test "a price is from ¥1 to all that the users have sunk" {
  expect sell_hub(0, "2021-01-02") fails :price_below_one_yen("hub")
  expect sell_hub(6100, "2021-01-02") == amounts([("a", 3000), ("b", 3000), ("c", 100)])
  expect sell_hub(6101, "2021-01-02") fails :price_too_high("hub", 6100)
}
