import ./helpers { amounts, day, opening_day, small_building }
import ./part { Charge }

fn new_part(name: Name, upstream: Name?, cost: Yen, life_years: Int = 10) -> NewPart {
  NewPart { name, upstream, purchase: Purchase { cost, life_years } }
}

fn plug(household: Name, at: Name) -> Connection { Connection { household, at } }

fn Network.totals(self) -> List<(Text, Int, Int)> {
  @accounts().map(account => ("{account.household}", account.paid, account.refunded))
}

test "the founders pay for the parts that they use" {
  expect small_building().totals() == [("a", 16_500, 0), ("b", 16_500, 0), ("c", 21_000, 0)]
}

test "a payer who isn't connected has an account too" {
  purchase = Purchase { cost: 100, life_years: 1, paid_by: amounts([("landlord", 100)]) }
  network = Network.found(opening_day, [NewPart { name: "hub", purchase }], [plug("a", "hub")])
  expect network.accounts() == [
    Account { household: "a", is_connected: true, paid: 0, refunded: 0 },
    Account { household: "landlord", is_connected: false, paid: 100, refunded: 0 },
  ]
}

test "founders who split the whole bill are refunded for parts that they don't use" {
  halves = Purchase { cost: 6000, life_years: 5, paid_by: amounts([("a", 3000), ("b", 3000)]) }
  var network = Network.found(
    opening_day,
    [
      NewPart { name: "router", purchase: halves },
      NewPart { name: "east", upstream: "router", purchase: halves },
    ],
    [plug("a", "east"), plug("b", "router")],
  )

  charges = network.join(opening_day, "c", "east").charges
  expect charges["east"].refunds == amounts([("b", 3000)])
  expect charges["router"].refunds == amounts([("a", 1000), ("b", 1000)])
}

test "a network that makes no sense isn't founded" {
  hub = new_part("hub", none, 100)
  a = plug("a", "hub")
  expect Network.found(opening_day, [hub], [a, a]) fails :already_connected("a")
  expect Network.found(opening_day, [hub], [plug("a", "roof")]) fails :unknown_part("roof")
  expect Network.found(opening_day, [hub, hub], [a]) fails :repeated_part("hub")
  expect Network.found(opening_day, [hub], []) fails :nobody_to_pay("hub")
  expect Network.found(opening_day, [new_part("hub", none, 100, 8000)], [a]) fails :life_too_long(
    "hub"
  )
  expect Network.found(
    opening_day,
    [hub, new_part("gold", "hub", Int.max_value())],
    [plug("a", "gold")],
  ) fails :too_much_money
}

test "a newcomer pays for their own path, and refunds those who paid for it" {
  var network = small_building()
  settlement = network.join(opening_day, "d", "east")
  expect settlement.charges.keys() == ["east", "router"]
  expect settlement.fee == 9000 / 3 + 36_000 / 4
  expect settlement.refunds == amounts([("a", 4500), ("b", 4500), ("c", 3000)])
  expect network.totals()
    == [("a", 16_500, 4500), ("b", 16_500, 4500), ("c", 21_000, 3000), ("d", 12_000, 0)]
}

test "a join on a copy quotes the fee, and leaves the original alone" {
  var network = small_building()
  var draft = copy network
  quote = draft.join(day("2021-05-01"), "d", "east")
  expect quote.fee == 11_827 and network.accounts().size == 3
  expect network.join(day("2021-05-01"), "d", "east") == quote
}

test "each part is valued by its own age" {
  var network = small_building()
  charges = network.join(day("2026-04-01"), "d", "west").charges
  expect charges["router"] == Charge { value: 0, users: 4, fee: 0, refunds: amounts([]) }
  expect charges["west"]
    == Charge { value: 4500, users: 2, fee: 2250, refunds: amounts([("c", 2250)]) }
}

test "joining is free once everything has worn out" {
  var network = small_building()
  settlement = network.join(day(each("2031-04-01", "9999-12-31")), "d", "east")
  expect settlement.fee == 0 and settlement.refunds.is_empty()
}

test "a join that makes no sense is refused" {
  var network = small_building()
  expect network.join(opening_day, "a", "west") fails :already_connected("a")
  expect network.join(opening_day, "d", "roof") fails :unknown_part("roof")
  expect network.join(day("2021-03-31"), "d", "west") fails :out_of_order(_)
  expect network.accounts() == small_building().accounts()
}

test "a join whose totals might not fit is refused" {
  var network =
    Network.found(opening_day, [new_part("hub", none, Int.max_value())], [plug("a", "hub")])
  expect network.join(opening_day, "b", "hub") fails :too_much_money
}

test "the books stay exact up to the last yen that can be counted" {
  half = Int.max_value() / 2
  var network = Network.found(opening_day, [new_part("hub", none, half)], [plug("a", "hub")])
  network.leave(opening_day, "a")
  expect network.join(opening_day, "b", "hub").refunds == amounts([("a", half)])
  expect network.replace(opening_day, "hub", Purchase {
    cost: 2,
    life_years: 1,
  }) fails :too_much_money

  _ = network.replace(opening_day, "hub", Purchase { cost: 1, life_years: 1 })
  expect network.totals() == [("a", half, half), ("b", half + 1, 0)]
  expect network.join(opening_day, "c", "hub") fails :too_much_money
}

test "a household that leaves is bought out by the next to use its parts" {
  var network = small_building()
  network.leave(opening_day, "c")
  expect network.account("c")
    == Account { household: "c", is_connected: false, paid: 21_000, refunded: 0 }
  expect network.join(opening_day, "d", "east").refunds
    == amounts([("a", 1500), ("b", 1500), ("c", 12_000)])
  expect network.join(opening_day, "e", "west").charges["west"].refunds == amounts([("c", 9000)])
}

test "a household that leaves and rejoins pays nothing for a part in which it holds a full share" {
  var network = small_building()
  network.leave(opening_day, "a")
  expect network.join(opening_day, "a", "west").refunds == amounts([("c", 4500)])
}

test "after a departure, a household that rejoins tops up its share, and one that stays doesn't" {
  var network = small_building()
  network.leave(opening_day, "b")
  network.leave(opening_day, "a")
  expect network.join(opening_day, "a", "west").charges["router"]
    == Charge { value: 36_000, users: 2, fee: 6000, refunds: amounts([("b", 6000)]) }
  expect network.account("c").paid == small_building().account("c").paid
}

test "only a household that's connected can leave" {
  var network = small_building()
  network.leave(day("2021-05-01"), "a")
  expect network.leave(day("2021-05-01"), each("a", "z")) fails :not_connected(_)
  expect network.leave(day("2021-04-30"), "b") fails :out_of_order(_)
}

test "a replacement is paid for by the part's users, and starts a new life" {
  var network = small_building()
  date = day("2026-06-01")
  network.leave(date, "b")
  expect network.replace(date, "router", Purchase { cost: 60_001, life_years: 5 }).payments
    == amounts([("a", 30_001), ("c", 30_000)])
  expect network.join(date, "d", "router").refunds == amounts([("a", 10_000), ("c", 10_000)])
}

test "a part that was replaced for ¥0 is free to join" {
  var network = small_building()
  date = day("2021-05-01")
  _ = network.replace(date, "router", Purchase { cost: 0, life_years: 5 })
  settlement = network.join(date, "d", "east")
  expect settlement.charges["router"] == Charge { value: 0, users: 4, fee: 0, refunds: amounts([]) }
  expect settlement.fee == 2975 and settlement.refunds == amounts([("a", 1487), ("b", 1488)])
}

test "a newcomer who paid for their own cable isn't charged for it again" {
  var network = small_building()
  purchase = Purchase { cost: 5000, life_years: 18, paid_by: amounts([("d", 5000)]) }
  _ = network.install(opening_day, NewPart { name: "drop", upstream: "east", purchase })
  settlement = network.join(opening_day, "d", "drop")
  expect settlement.charges.map((_, charge) => charge.fee) == [0, 3000, 9000]
  expect network.account("d").paid == 17_000
}

test "a purchase that makes no sense is refused" {
  var network = small_building()
  purchase = Purchase { cost: 100, life_years: 1 }
  network.leave(opening_day, "c")
  expect network.replace(opening_day, "west", purchase) fails :nobody_to_pay("west")
  expect network.replace(opening_day, "roof", purchase) fails :unknown_part("roof")
  expect network.replace(day("2021-03-31"), "east", purchase) fails :out_of_order(_)
  expect network.replace(opening_day, "east", Purchase {
    ..purchase,
    cost: Int.max_value(),
  }) fails :too_much_money

  expect network.install(opening_day, new_part("drop", "east", 100)) fails :nobody_to_pay("drop")
  expect network.install(opening_day, new_part("west", "east", 0)) fails :repeated_part("west")
  expect network.install(opening_day, new_part("drop", "roof", 0)) fails :unknown_part("roof")
  expect network.install(opening_day, new_part("drop", none, 0)) fails :missing_upstream("drop")
  expect network.install(day("2021-03-31"), new_part("drop", "east", 0)) fails :out_of_order(_)
}
