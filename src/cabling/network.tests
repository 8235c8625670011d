import ./helpers { amounts, day }

fn new_part(name: Name, upstream: Name?, cost: Yen, life_years: Int = 10) -> NewPart {
  NewPart { name, upstream, purchase: Purchase { cost, life_years } }
}

fn plug(household: Name, at: Name) -> Connection { Connection { household, at } }

// a and b are on the east switch, and c is on the west one. Both hang off the router.
fn building() -> Network {
  Network.found(
    day("2021-01-01"),
    [
      new_part("router", none, 36_000, 2),
      new_part("east", "router", 12_000),
      new_part("west", "router", 9000),
    ],
    [plug("a", "east"), plug("b", "east"), plug("c", "west")],
  )
}

fn Network.totals(self) -> List<(Text, Int, Int)> {
  @accounts().map(account => ("{account.household}", account.paid, account.refunded))
}

test "the founders pay for the parts that they use" {
  expect building().totals() == [("a", 18_000, 0), ("b", 18_000, 0), ("c", 21_000, 0)]
}

test "a payer who isn't connected has an account too" {
  purchase = Purchase { cost: 100, life_years: 1, paid_by: amounts([("landlord", 100)]) }
  network =
    Network.found(day("2021-01-01"), [NewPart { name: "hub", purchase }], [plug("a", "hub")])
  expect network.accounts() == [
    Account { household: "a", is_connected: true, paid: 0, refunded: 0 },
    Account { household: "landlord", is_connected: false, paid: 100, refunded: 0 },
  ]
}

test "a network that makes no sense isn't founded" {
  date = day("2021-01-01")
  hub = new_part("hub", none, 100)
  a = plug("a", "hub")
  expect Network.found(date, [hub], [a, a]) fails :already_connected("a")
  expect Network.found(date, [hub], [plug("a", "roof")]) fails :unknown_part("roof")
  expect Network.found(date, [hub, hub], [a]) fails :repeated_part("hub")
  expect Network.found(date, [hub], []) fails :nobody_to_pay("hub")
  expect Network.found(date, [new_part("hub", none, 100, 8000)], [a]) fails :life_too_long("hub")
  expect Network.found(
    date,
    [hub, new_part("gold", "hub", Int.max_value())],
    [plug("a", "gold")],
  ) fails :too_much_money
}
