// A household that changes switches pays only for what's new to it.
import ./helpers { amounts, day, opening_day, small_building }
import ./households { Connection }
import ./network { Network, NewPart }
import ./part { Charge }
import ./purchase { Purchase }

fn without_b() -> Network {
  var network = small_building()
  network.leave(opening_day, "b")
  network
}

test "a mover pays for its new switch alone, and is bought out of its old one later" {
  var network = without_b()
  moved = network.move(opening_day, "a", "west")
  expect moved.fee == 4500 and moved.refunds == amounts([("c", 4500)])
  expect moved.charges.keys() == ["west"]

  joined = network.join(opening_day, "d", "east")
  expect joined.fee == 21_000 and joined.refunds == amounts([("a", 4500), ("b", 16_500)])
  expect joined.charges.map((_, charge) => (charge.users, charge.fee)) == [(1, 9000), (3, 12_000)]
}

test "a household that leaves and joins again is a newcomer to its whole path" {
  var network = without_b()
  network.leave(opening_day, "a")
  joined = network.join(opening_day, "a", "west")
  expect joined.fee == 10_500
  expect joined.charges["west"].refunds == amounts([("c", 4500)])
  expect joined.charges["router"].refunds == amounts([("b", 6000)])
}

test "a move along the household's own path is free, and so is the move back" {
  var network = small_building()
  up = network.move(opening_day, "a", "router")
  expect up.fee == 0 and up.charges.is_empty() and up.refunds.is_empty()

  back = network.move(opening_day, "a", "east")
  expect back.fee == 0 and back.refunds.is_empty() and back.charges.keys() == ["east"]
  expect back.charges["east"] == Charge { value: 9000, users: 2, fee: 0, refunds: amounts([]) }
  expect network.accounts() == small_building().accounts()
}

test "a mover that comes back to a switch that was replaced and sold pays a share of the new one" {
  var network = small_building()
  date = day("2021-05-01")
  expect network.move(date, "a", "west").fee == 4463
  replaced = network.replace(date, "east", Purchase { cost: 6000, life_years: 10 }, sold_for: 1000)
  expect replaced.payments == amounts([("b", 6000)]) and replaced.refunds == amounts([("b", 1000)])

  back = network.move(date, "a", "east")
  expect back.fee == 3000 and back.refunds == amounts([("b", 3000)])
}

test "a move that makes no sense is refused, and changes nothing" {
  var network = without_b()
  expect network.move(opening_day, each("b", "z", "A"), "west") fails :not_connected(_)
  expect network.move(opening_day, "a", "north") fails :unknown_part("north")
  expect network.move(opening_day, "a", "east") fails :already_there("a", "east")
  expect network.move(day("2021-03-31"), "a", "west") fails :out_of_order(_)
  expect network == without_b()
}

test "no entry can be dated before a move, even a free one" {
  var network = small_building()
  _ = network.move(day("2021-04-02"), "a", "router")
  expect network.leave(opening_day, "b") fails :out_of_order(_)
}

test "only the new parts' value has to fit in what can be counted" {
  spare = each(0, 1)
  hub = Purchase { cost: Int.max_value() - 199 - spare, life_years: 5 }
  var network = Network.found(
    opening_day,
    [
      NewPart { name: "hub", purchase: hub },
      NewPart { name: "drop", upstream: "hub", purchase: Purchase { cost: 100, life_years: 5 } },
    ],
    [Connection { household: "a", at: "hub" }, Connection { household: "b", at: "drop" }],
  )

  if spare == 0 {
    before = network
    expect network.move(opening_day, "a", "drop") fails :too_much_money
    expect network == before
  } else {
    expect network.move(opening_day, "a", "drop").fee == 50
  }
}
