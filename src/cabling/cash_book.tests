import ./helpers { after_d_joins, amounts, opening_day, small_building }
import ./network { Network, NewPart }
import ./purchase { Purchase }

// The balances of a, b, c and d.
fn balances(network: Network) -> List<Int> {
  ["a", "b", "c", "d"].map(household => network.balance_of(household))
}

test "the founding was paid directly" {
  expect balances(small_building()) == [0, 0, 0, 0] and small_building().owed_to_suppliers() == 0
}

test "a newcomer owes its fee, and its neighbors are owed their refunds" {
  expect balances(after_d_joins()) == [4500, 4500, 3000, -12_000]
}

test "a household that owes can move, leave and join again, and its debt stays" {
  var network = after_d_joins()
  expect network.move(opening_day, "d", "west").fee == 4500
  expect balances(network) == [4500, 4500, 7500, -16_500]
  network.leave(opening_day, "d")
  expect network.join(opening_day, "d", "west").fee == 0
  expect balances(network) == [4500, 4500, 7500, -16_500]
}

test "a replacement without paid_by bills its users, and suppliers are owed its cost" {
  var network = after_d_joins()
  _ = network.replace(opening_day, "east", Purchase { cost: 3001, life_years: 5 })
  expect balances(network) == [3499, 3500, 3000, -13_000] and network.owed_to_suppliers() == 3001
}

test "a purchase with paid_by changes no balance" {
  var network = after_d_joins()
  purchase = Purchase { cost: 20_000, life_years: 5, paid_by: amounts([("a", 20_000)]) }
  _ = network.replace(opening_day, "router", purchase)
  _ = network.install(opening_day, NewPart { name: "drop", upstream: "east", purchase })
  expect balances(network) == balances(after_d_joins()) and network.owed_to_suppliers() == 0
}
