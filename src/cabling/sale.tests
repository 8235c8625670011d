// Sales of old equipment: how the price is shared, and then what that does to the books.
import ./helpers { after_d_joins, amounts, bought, day, opening_day, small_building }
import ./network { Network, Replacement }
import ./part { Part }
import ./purchase { Purchase }

// a, b and c use the hub, which a and b paid for. c paid for its own cable, which loses ¥100 a day.
fn hub_and_cable() -> Parts {
  var parts = Parts()
  payments = amounts([("a", 3000), ("b", 3000)])
  parts["hub"] = Part.new(bought(6000, "2021-01-01", 5), ["a", "b", "c"], payments)
  parts["cable"] = Part.new(bought(36_500, "2021-01-01", 1), ["c"], amounts([("c", 36_500)]))
  parts
}

fn sell_hub(price: Yen, date: Str) -> Amounts {
  share_price(hub_and_cable(), "hub", price, day(date))
}

const new_router = Purchase { cost: 20_000, life_years: 5 }

fn sell_router(edit network: Network, price: Yen, date: Str = "2021-05-01") -> Replacement {
  network.replace(day(date), "router", new_router, sold_for: price)
}

test "the users share the price evenly, whoever paid for the part" {
  expect sell_hub(902, "2021-02-01").into_list() == [("a", 301), ("b", 301), ("c", 300)]
  expect sell_hub(1, "2021-02-01") == amounts([("a", 1)])
}

test "a share stops at what its household has sunk in all the parts, and the others get the rest" {
  expect sell_hub(901, "2021-01-04") == amounts([("a", 301), ("b", 300), ("c", 300)])
  expect sell_hub(901, "2021-01-03") == amounts([("a", 351), ("b", 350), ("c", 200)])
  expect sell_hub(901, "2021-01-01") == amounts([("a", 451), ("b", 450)])
}

test "a price is from ¥1 to all that the users have sunk" {
  expect sell_hub(0, "2021-01-02") fails :price_below_one_yen("hub")
  expect sell_hub(6100, "2021-01-02") == amounts([("a", 3000), ("b", 3000), ("c", 100)])
  expect sell_hub(6101, "2021-01-02") fails :price_too_high("hub", 6100)
}

test "the price is refunded to the users, and is in hand that day" {
  var network = after_d_joins()
  expect sell_router(edit network, 8000) == Replacement {
    payments: amounts([("a", 5000), ("b", 5000), ("c", 5000), ("d", 5000)]),
    refunds: amounts([("a", 2000), ("b", 2000), ("c", 2000), ("d", 2000)]),
  }

  expect network.accounts().map(account => account.refunded) == [6500, 6500, 5000, 2000]
  expect network.balances().by_household.into_list() == [("a", 1500), ("b", 1500), ("d", -15_000)]
  expect network.pay_supplier(network.today, 8001) fails :not_enough_cash(8000)
  network.pay_supplier(network.today, 8000)
  expect network.owed_to_suppliers() == 12_000
}

test "the odd yen go to the earlier users" {
  var network = after_d_joins()
  expect sell_router(edit network, 8002).refunds.values() == [2001, 2001, 2000, 2000]
}

test "a newcomer pays for the new equipment as if the old hadn't been sold" {
  var network = after_d_joins()
  _ = sell_router(edit network, 8000)
  settlement = network.join(network.today, "e", "router")
  expect settlement.charges["router"].value == 20_000 and settlement.fee == 4000
  expect settlement.refunds == amounts([("a", 1000), ("b", 1000), ("c", 1000), ("d", 1000)])
}

test "a sale that's refused changes nothing" {
  var network = after_d_joins()
  network.leave(opening_day, "c")
  earlier = copy network
  expect sell_router(edit network, 0) fails :price_below_one_yen("router")
  expect sell_router(edit network, Int.max_value()) fails :too_much_money
  expect sell_router(edit network, 1_000_000) fails :price_too_high("router", _)

  switch = Purchase { cost: 5000, life_years: 10, paid_by: amounts([("a", 5000)]) }
  expect network.replace(opening_day, "west", switch, sold_for: 500) fails :nobody_to_refund("west")
  expect network == earlier
  expect network.replace(opening_day, "west", switch).refunds.is_empty()
}

test "the price counts toward the limit on all money ever paid" {
  var network = after_d_joins()
  network.receive(opening_day, amounts([("a", Int.max_value() - 54_000 - 12_000 - 20_000 - 8000)]))
  expect sell_router(edit network, 8001) fails :too_much_money
  _ = sell_router(edit network, 8000)
  expect network.receive(network.today, amounts([("d", 1)])) fails :too_much_money
}

test "a household that joined for free gains nothing by a sale, even once it's bought out" {
  var network = after_d_joins()
  date = day("2026-04-01")
  expect network.join(date, "e", "router").fee == 0
  expect sell_router(edit network, 8000, "2026-04-01").refunds
    == amounts([("a", 2000), ("b", 2000), ("c", 2000), ("d", 2000)])
  network.leave(date, "e")
  _ = network.join(date, "f", "router")
  expect network.account("e").paid == 4000 and network.account("e").refunded == 4000
}

test "a user that got the part free has an even share if it lost that much on another" {
  var network = after_d_joins()
  expect network.join(day("2026-04-01"), "e", "west").charges["router"].fee == 0
  expect sell_router(edit network, 8000, "2030-04-01").refunds.values() == [1600; 5]
}

test "after the highest price, buying everyone out returns just what they put in" {
  var network = after_d_joins()
  expect sell_router(edit network, 36_001, "2021-04-01") fails :price_too_high("router", 36_000)
  _ = sell_router(edit network, 36_000, "2021-04-01")
  for household in ["a", "b", "c", "d"] { network.leave(opening_day, household) }
  _ = network.join(opening_day, "e", "east")
  _ = network.join(opening_day, "f", "west")
  for account in network.accounts()[..4] { expect account.refunded == account.paid }
}

test "being listed for ¥0 opens an account, but gives no place for the odd yen" {
  (from_z, last) = each((Yen(0), Name("d")), (Yen(1), Name("z")))
  var network = small_building()
  date = day("2021-05-01")
  paid_by = amounts([("z", from_z), ("a", 20_000 - from_z)])
  _ = network.replace(date, "router", Purchase { ..new_router, paid_by })
  for newcomer in ["d", "z"] { _ = network.join(date, newcomer, "router") }
  expect sell_router(edit network, 4).refunds == amounts([("a", 1), ("b", 1), ("c", 1), (last, 1)])
  expect network.accounts().map(account => account.household) == ["a", "b", "c", "z", "d"]
}
