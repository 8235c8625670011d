import ./helpers { after_d_joins, after_first_payments, amounts, day, opening_day, small_building }
import ./network { Network, NewPart }
import ./purchase { Purchase }

// The balances of a, b, c and d.
fn balances(network: Network) -> List<Int> {
  ["a", "b", "c", "d"].map(household => network.balance_of(household))
}

test "the founding was paid directly" {
  expect balances(small_building()) == [0, 0, 0, 0] and small_building().owed_to_suppliers() == 0
}

test "a newcomer owes its fee, and its neighbors are owed their refunds" {
  expect balances(after_d_joins()) == [4500, 4500, 3000, -12_000]
}

test "a household that owes can move, leave and join again, and its debt stays" {
  var network = after_d_joins()
  expect network.move(opening_day, "d", "west").fee == 4500
  expect balances(network) == [4500, 4500, 7500, -16_500]
  network.leave(opening_day, "d")
  expect network.join(opening_day, "d", "west").fee == 0
  expect balances(network) == [4500, 4500, 7500, -16_500]
}

test "a replacement without paid_by bills its users, and suppliers are owed its cost" {
  var network = after_d_joins()
  _ = network.replace(opening_day, "east", Purchase { cost: 3001, life_years: 5 })
  expect balances(network) == [3499, 3500, 3000, -13_000] and network.owed_to_suppliers() == 3001
}

test "a purchase with paid_by changes no balance" {
  var network = after_d_joins()
  purchase = Purchase { cost: 20_000, life_years: 5, paid_by: amounts([("a", 20_000)]) }
  _ = network.replace(opening_day, "router", purchase)
  _ = network.install(opening_day, NewPart { name: "drop", upstream: "east", purchase })
  expect balances(network) == balances(after_d_joins()) and network.owed_to_suppliers() == 0
}

test "money that changes hands changes the balances and the cash, and no account or later fee" {
  var network = after_first_payments(), unpaid = after_d_joins()
  expect balances(network) == [4500, 4500, 0, -2000] and network.cash_in_hand() == 7000
  expect network.accounts() == unpaid.accounts()
  expect network.join(day("2022-01-01"), "e", "west") == unpaid.join(day("2022-01-01"), "e", "west")
}

test "a payment that makes no sense is refused, and changes nothing" {
  var network = after_first_payments()
  date = day("2021-06-01")
  expect network.pay_out(date, amounts([("a", 4501)])) fails :more_than_balance("a")
  expect network.pay_out(date, amounts([("a", 4500), ("b", 4500)])) fails :not_enough_cash(7000)
  expect network.pay_out(date, amounts([("a", 1), ("d", 1)])) fails :more_than_balance("d")
  expect network.pay_out(date, amounts([("a", 1), ("z", 1)])) fails :unknown_household("z")
  expect network.pay_out(date, amounts([("a", 0)])) fails :below_one_yen(some("a"))
  expect network.pay_out(date, amounts([])) fails :nobody_listed
  expect network.receive(date, amounts([("a", 100), ("z", 100)])) fails :unknown_household("z")
  expect network.receive(date, amounts([("D", 100)])) fails :unknown_household("D")
  expect network.receive(date, amounts([("d", 0)])) fails :below_one_yen(some("d"))
  expect network.receive(date, amounts([])) fails :nobody_listed
  expect network.pay_supplier(date, 1) fails :more_than_suppliers_are_owed(0)
  expect network.pay_supplier(date, 0) fails :below_one_yen(none)

  early = day("2021-03-31")
  expect network.receive(early, amounts([("d", 1)])) fails :out_of_order(_)
  expect network.pay_out(early, amounts([("a", 1)])) fails :out_of_order(_)
  expect network.pay_supplier(early, 1) fails :out_of_order(_)

  expect balances(network) == [4500, 4500, 0, -2000] and network.cash_in_hand() == 7000
  network.pay_out(opening_day, amounts([("a", 4500), ("b", 2500)]))
  expect balances(network) == [0, 2000, 0, -2000] and network.cash_in_hand() == 0
}

test "suppliers are paid from the cash in hand" {
  var network = after_first_payments()
  date = day("2021-05-01")
  _ = network.replace(date, "router", Purchase { cost: 20_000, life_years: 5 })
  expect network.pay_supplier(date, 7001) fails :not_enough_cash(7000)
  network.pay_supplier(date, 7000)
  expect network.cash_in_hand() == 0 and network.owed_to_suppliers() == 13_000
  expect balances(network) == [-500, -500, -5000, -7000]
}

test "no entry can be dated before a payment" {
  var network = after_first_payments()
  _ = network.replace(opening_day, "router", Purchase { cost: 4, life_years: 5 })
  date = day("2021-05-01")
  match each(0..3) {
    0 => network.receive(date, amounts([("a", 1)]))
    1 => network.pay_out(date, amounts([("a", 1)]))
    else => network.pay_supplier(date, 1)
  }

  expect network.join(day("2021-04-30"), "e", "east") fails :out_of_order(_)
}

test "a leaver and a payer who never connected can pay, and be paid" {
  var network = after_d_joins()
  network.leave(opening_day, "c")
  purchase = Purchase { cost: 0, life_years: 5, paid_by: amounts([("landlord", 0)]) }
  _ = network.install(opening_day, NewPart { name: "drop", upstream: "east", purchase })
  network.receive(opening_day, amounts([("landlord", 70), ("c", 30)]))
  network.pay_out(opening_day, amounts([("landlord", 20), ("c", 80)]))
  expect network.balance_of("landlord") == 50 and network.balance_of("c") == 2950
}

test "a household that never paid its fee gets no cash when it's bought out" {
  var network = after_d_joins()
  network.leave(opening_day, "d")
  expect network.join(opening_day, "e", "east").refunds == amounts([("d", 12_000)])
  network.receive(opening_day, amounts([("e", 12_000)]))
  expect network.balance_of("d") == 0
  expect network.pay_out(opening_day, amounts([("d", 1)])) fails :more_than_balance("d")
}

test "money received counts toward the limit, and the cash stays exact up to the last yen" {
  var network = after_d_joins()
  most = Int.max_value()
  room = most - 54_000 - 12_000
  expect network.receive(opening_day, amounts([("a", most), ("b", most)])) fails :too_much_money
  expect network.receive(opening_day, amounts([("a", room), ("b", 1)])) fails :too_much_money
  network.receive(opening_day, amounts([("a", room - 1), ("b", 1)]))
  expect network.cash_in_hand() == room and network.balance_of("a") == room + 4499
  expect network.join(opening_day, "e", "east") fails :too_much_money
  expect network.pay_out(opening_day, amounts([("a", most), ("b", most)])) fails :more_than_balance(
    "a"
  )

  network.pay_out(opening_day, amounts([("a", room)]))
  expect network.receive(opening_day, amounts([("d", 1)])) fails :too_much_money
}

test "the balances leave out ¥0, and are in the accounts' order" {
  balances = after_first_payments().balances()
  expect balances.by_household.into_list() == [("a", 4500), ("b", 4500), ("d", -2000)]
  expect balances.cash_in_hand == 7000 and balances.owed_to_suppliers == 0
  expect balances.owed_by_households == 2000 and balances.owed_to_households == 9000
}
