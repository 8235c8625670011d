import ./helpers { after_d_joins, after_first_payments, amounts, opening_day, small_building }
import ./network { Network }
import ./purchase { Purchase }

fn after_receipt_from_d(amount: Yen) -> Network {
  var network = after_d_joins()
  network.receive(opening_day, amounts([("d", amount)]))
  network
}

test "nothing is proposed without cash" { expect after_d_joins().proposed_payout().is_empty() }

test "a household that the cash doesn't cover is passed over, and a smaller one is paid" {
  expect after_receipt_from_d(8000).proposed_payout() == amounts([("a", 4500), ("c", 3000)])
  expect after_receipt_from_d(7500).proposed_payout() == amounts([("a", 4500), ("c", 3000)])
  expect after_receipt_from_d(7499).proposed_payout() == amounts([("a", 4500)])
}

test "a household that paid too much is paid back" {
  expect after_receipt_from_d(13_000).proposed_payout()
    == amounts([("a", 4500), ("b", 4500), ("c", 3000), ("d", 1000)])
}

test "the minimum is only for households that are connected" {
  var network = after_receipt_from_d(8000)
  expect network.proposed_payout(3000) == amounts([("a", 4500), ("c", 3000)])
  expect network.proposed_payout(3001) == amounts([("a", 4500)])
  network.leave(opening_day, "c")
  expect network.proposed_payout(3001) == amounts([("a", 4500), ("c", 3000)])
}

test "the largest balance comes first, even in a later account" {
  var network = after_d_joins()
  network.receive(opening_day, amounts([("c", 2000), ("d", 3000)]))
  expect network.proposed_payout() == amounts([("c", 5000)])
}

test "a tie goes to the earlier account, and not to whoever was owed first" {
  var network = small_building()
  network.receive(opening_day, amounts([("c", 5000)]))
  network.receive(opening_day, amounts([("b", 500)]))
  _ = network.join(opening_day, "d", "east")
  network.pay_out(opening_day, amounts([("c", 3000)]))
  network.receive(opening_day, amounts([("d", 2500)]))
  expect network.balance_of("b") == 5000 and network.balance_of("c") == 5000
  expect network.proposed_payout() == amounts([("b", 5000)])
}

test "the cash that suppliers are owed is set aside" {
  var network = after_first_payments()
  _ = network.replace(opening_day, "router", Purchase { cost: 4000, life_years: 5 })
  expect network.balance_of("a") == 3500 and network.balance_of("b") == 3500
  expect network.proposed_payout().is_empty()
  network.receive(opening_day, amounts([("d", 500)]))
  expect network.proposed_payout() == amounts([("a", 3500)])
}

test "the fee of a household that never paid is made up by the one that buys it out" {
  var network = after_d_joins()
  network.leave(opening_day, "d")
  _ = network.join(opening_day, "e", "east")
  network.receive(opening_day, amounts([("e", 12_000)]))
  expect network.proposed_payout() == amounts([("a", 4500), ("b", 4500), ("c", 3000)])
}
