import ./helpers { amounts, day }
import ./part { Charge }

fn new_part(name: Name, upstream: Name?, cost: Yen, life_years: Int = 10) -> NewPart {
  NewPart { name, upstream, purchase: Purchase { cost, life_years } }
}

fn plug(household: Name, at: Name) -> Connection { Connection { household, at } }

// a and b are on the east switch, and c is on the west one. Both hang off the router.
fn building() -> Network {
  Network.found(
    day("2021-01-01"),
    [
      new_part("router", none, 36_000, 2),
      new_part("east", "router", 12_000),
      new_part("west", "router", 9000),
    ],
    [plug("a", "east"), plug("b", "east"), plug("c", "west")],
  )
}

fn Network.totals(self) -> List<(Text, Int, Int)> {
  @accounts().map(account => ("{account.household}", account.paid, account.refunded))
}

test "the founders pay for the parts that they use" {
  expect building().totals() == [("a", 18_000, 0), ("b", 18_000, 0), ("c", 21_000, 0)]
}

test "a payer who isn't connected has an account too" {
  purchase = Purchase { cost: 100, life_years: 1, paid_by: amounts([("landlord", 100)]) }
  network =
    Network.found(day("2021-01-01"), [NewPart { name: "hub", purchase }], [plug("a", "hub")])
  expect network.accounts() == [
    Account { household: "a", is_connected: true, paid: 0, refunded: 0 },
    Account { household: "landlord", is_connected: false, paid: 100, refunded: 0 },
  ]
}

test "founders who split the whole bill are refunded for parts that they don't use" {
  date = day("2021-01-01")
  halves = Purchase { cost: 6000, life_years: 5, paid_by: amounts([("a", 3000), ("b", 3000)]) }
  var network = Network.found(
    date,
    [
      NewPart { name: "router", purchase: halves },
      NewPart { name: "east", upstream: "router", purchase: halves },
    ],
    [plug("a", "east"), plug("b", "router")],
  )

  charges = network.join(date, "c", "east").charges
  expect charges["east"].refunds == amounts([("b", 3000)])
  expect charges["router"].refunds == amounts([("a", 1000), ("b", 1000)])
}

test "a network that makes no sense isn't founded" {
  date = day("2021-01-01")
  hub = new_part("hub", none, 100)
  a = plug("a", "hub")
  expect Network.found(date, [hub], [a, a]) fails :already_connected("a")
  expect Network.found(date, [hub], [plug("a", "roof")]) fails :unknown_part("roof")
  expect Network.found(date, [hub, hub], [a]) fails :repeated_part("hub")
  expect Network.found(date, [hub], []) fails :nobody_to_pay("hub")
  expect Network.found(date, [new_part("hub", none, 100, 8000)], [a]) fails :life_too_long("hub")
  expect Network.found(
    date,
    [hub, new_part("gold", "hub", Int.max_value())],
    [plug("a", "gold")],
  ) fails :too_much_money
}

test "a newcomer pays for their own path, and refunds those who paid for it" {
  var network = building()
  settlement = network.join(day("2021-01-01"), "d", "east")
  expect settlement.charges.keys() == ["east", "router"]
  expect settlement.fee == 12_000 / 3 + 36_000 / 4
  expect settlement.refunds == amounts([("a", 5000), ("b", 5000), ("c", 3000)])
  expect network.totals()
    == [("a", 18_000, 5000), ("b", 18_000, 5000), ("c", 21_000, 3000), ("d", 13_000, 0)]
}

test "each part is valued by its own age" {
  var network = building()
  charges = network.join(day("2023-01-01"), "d", "west").charges
  expect charges["router"] == Charge { value: 0, users: 4, fee: 0, refunds: amounts([]) }
  expect charges["west"]
    == Charge { value: 7200, users: 2, fee: 3600, refunds: amounts([("c", 3600)]) }
}

test "joining is free once everything has worn out" {
  var network = building()
  settlement = network.join(day(each("2031-01-01", "9999-12-31")), "d", "east")
  expect settlement.fee == 0 and settlement.refunds.is_empty()
}

test "a join that makes no sense is refused" {
  var network = building()
  expect network.join(day("2021-01-01"), "a", "west") fails :already_connected("a")
  expect network.join(day("2021-01-01"), "d", "roof") fails :unknown_part("roof")
  expect network.join(day("2020-12-31"), "d", "west") fails :out_of_order(_)
  expect network.accounts() == building().accounts()
}

test "a join whose totals might not fit is refused" {
  date = day("2021-01-01")
  var network = Network.found(date, [new_part("hub", none, Int.max_value())], [plug("a", "hub")])
  expect network.join(date, "b", "hub") fails :too_much_money
}

test "the books stay exact up to the last yen that can be counted" {
  date = day("2021-01-01")
  half = Int.max_value() / 2
  var network = Network.found(date, [new_part("hub", none, half)], [plug("a", "hub")])
  network.leave(date, "a")
  expect network.join(date, "b", "hub").refunds == amounts([("a", half)])
  expect network.replace(date, "hub", Purchase { cost: 2, life_years: 1 }) fails :too_much_money
  _ = network.replace(date, "hub", Purchase { cost: 1, life_years: 1 })
  expect network.totals() == [("a", half, half), ("b", half + 1, 0)]
  expect network.join(date, "c", "hub") fails :too_much_money
}

test "a household that leaves is bought out by the next to use its parts" {
  var network = building()
  date = day("2021-01-01")
  network.leave(date, "c")
  expect network.account("c")
    == Account { household: "c", is_connected: false, paid: 21_000, refunded: 0 }
  expect network.join(date, "d", "east").refunds
    == amounts([("a", 2000), ("b", 2000), ("c", 12_000)])
  expect network.join(date, "e", "west").charges["west"].refunds == amounts([("c", 9000)])
}

test "a household that leaves and rejoins pays nothing for a part in which it holds a full share" {
  var network = building()
  date = day("2021-01-01")
  network.leave(date, "a")
  expect network.join(date, "a", "west").refunds == amounts([("c", 4500)])
}

test "after a departure, a household that rejoins tops up its share, and one that stays doesn't" {
  var network = building()
  date = day("2021-01-01")
  network.leave(date, "b")
  network.leave(date, "a")
  expect network.join(date, "a", "west").charges["router"]
    == Charge { value: 36_000, users: 2, fee: 6000, refunds: amounts([("b", 6000)]) }
  expect network.account("c").paid == building().account("c").paid
}

test "only a household that's connected can leave" {
  var network = building()
  network.leave(day("2021-02-01"), "a")
  expect network.leave(day("2021-02-01"), each("a", "z")) fails :not_connected(_)
  expect network.leave(day("2021-01-31"), "b") fails :out_of_order(_)
}

test "a replacement is paid for by the part's users, and starts a new life" {
  var network = building()
  date = day("2023-06-01")
  network.leave(date, "b")
  expect network.replace(date, "router", Purchase { cost: 60_001, life_years: 5 }).payments
    == amounts([("a", 30_001), ("c", 30_000)])
  expect network.join(date, "d", "router").refunds == amounts([("a", 10_000), ("c", 10_000)])
}

test "a newcomer who paid for their own cable isn't charged for it again" {
  var network = building()
  date = day("2021-01-01")
  purchase = Purchase { cost: 5000, life_years: 18, paid_by: amounts([("d", 5000)]) }
  _ = network.install(date, NewPart { name: "drop", upstream: "east", purchase })
  settlement = network.join(date, "d", "drop")
  expect settlement.charges.map((_, charge) => charge.fee) == [0, 4000, 9000]
  expect network.account("d").paid == 18_000
}

test "a purchase that makes no sense is refused" {
  var network = building()
  date = day("2021-01-01")
  purchase = Purchase { cost: 100, life_years: 1 }
  network.leave(date, "c")
  expect network.replace(date, "west", purchase) fails :nobody_to_pay("west")
  expect network.replace(date, "roof", purchase) fails :unknown_part("roof")
  expect network.replace(day("2020-12-31"), "east", purchase) fails :out_of_order(_)
  expect network.replace(date, "east", Purchase {
    ..purchase,
    cost: Int.max_value(),
  }) fails :too_much_money

  expect network.install(date, new_part("drop", "east", 100)) fails :nobody_to_pay("drop")
  expect network.install(date, new_part("west", "east", 0)) fails :repeated_part("west")
  expect network.install(date, new_part("drop", "roof", 0)) fails :unknown_part("roof")
  expect network.install(date, new_part("drop", none, 0)) fails :missing_upstream("drop")
  expect network.install(day("2020-12-31"), new_part("drop", "east", 0)) fails :out_of_order(_)
}
