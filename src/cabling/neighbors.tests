// How far the odd yen can set apart two neighbors who do everything together.
import time { Date }
import ./helpers { amounts, day }
import ./households { Connection }
import ./money { Yen }
import ./network { Network, NewPart }
import ./purchase { Purchase }

fn net_cost(network: Network, household: Text) -> Int {
  account = network.account(household)
  account.paid - account.refunded
}

fn gap(network: Network) -> Int { (net_cost(network, "101") - net_cost(network, "102")).abs() }

fn found_hub(cost: Int) -> Network {
  Network.found(
    day("2021-04-01"),
    [NewPart { name: "hub", purchase: Purchase { cost, life_years: 5 } }],
    [Connection { household: "101", at: "hub" }, Connection { household: "102", at: "hub" }],
  )
}

test "the odd yen add up from join to join" {
  var network = found_hub(36_000)
  _ = network.join(day("2022-08-01"), "103", "hub")
  _ = network.join(day("2023-06-01"), "104", "hub")
  expect gap(network) == 2
}

test "the limit can be reached, with a yen for the purchase and a yen for each join" {
  var network = found_hub(36_049)
  expect gap(network) == 1
  for earlier, date in ["2022-08-01", "2023-06-01", "2024-02-01"] {
    _ = network.join(day(date), "20{earlier}", "hub")
    expect gap(network) == earlier + 2
  }
}

// 101 and 102 are on the east switch throughout, and the others come, move and go.
type Other = a | b | c | d | e
type Place = router | east | west
type Life = Int where 1 <= it <= 10
type Days = Int where 0 <= it <= 400

// The part's users share `cost`. If `others` lists payers, 101 and 102 each pay `cost` beside them.
data Order { cost: u32, life: Life, others: Map<Other, u32>? }

type Step =
  | join(Other, Place)
  | move(Other, Place)
  | leave(Other)
  | replace(Place, Order, sold_for: u32?)

fn Order.purchase(self) -> Purchase {
  others = @others else return Purchase { cost: @cost, life_years: @life }
  var paid_by = amounts([("101", @cost), ("102", @cost)])
  for other, yen in others { paid_by[other.name] = yen }
  Purchase { cost: paid_by.values().sum(), life_years: @life, paid_by }
}

// A price that's too high is lowered to the most that's accepted, where every share is at its
// limit.
fn replace_and_sell(edit network: Network, date: Date, place: Place, order: Order, price: Yen?) {
  sold_for = if price == some(0) { none } else { price }
  _ = network.replace(date, place.name, order.purchase(), sold_for) catch :price_too_high(_, most) {
    replace_and_sell(edit network, date, place, order, most)
  }
}

test "neighbors differ by at most a yen for each purchase of a part, and each new user of it" (
  router: Order,
  east: Order,
  steps: List<(Days, Step)>,
) {
  var date = day("2021-04-01")
  var network = Network.found(
    date,
    [
      NewPart { name: "router", purchase: router.purchase() },
      NewPart { name: "east", upstream: "router", purchase: east.purchase() },
      NewPart {
        name: "west",
        upstream: "router",
        purchase: Purchase { cost: 9000, life_years: 10 },
      },
    ],
    [
      Connection { household: "101", at: "east" },
      Connection { household: "301", at: "west" },
      Connection { household: "102", at: "east" },
    ],
  )

  var limit = 2
  expect gap(network) <= limit
  for (days, step) in steps {
    date = date.plus_days(days) else panic("a history is short")
    match step {
      :join(other, place) => {
        if network.plugged_into(other.name) is not none { network.leave(date, other.name) }
        _ = network.join(date, other.name, place.name)
        limit += if place == :east { 2 } else { 1 }
      }
      // A mover already uses the router.
      :move(other, place) => if network.plugged_into(other.name) is some(at) and at != place.name {
        _ = network.move(date, other.name, place.name)
        if place == :east { limit += 1 }
      }
      :leave(other) => if network.plugged_into(other.name) is not none {
        network.leave(date, other.name)
      }
      :replace(place, order, sold_for) => if place != :west {
        replace_and_sell(edit network, date, place, order, sold_for.map(price => Yen(price)))
        limit += 1
      }
    }

    expect gap(network) <= limit
  }
}
