import cabling { Connection, Network, NewPart, Purchase }
import time { Date }

fn main() {
  router = NewPart { name: "router", purchase: Purchase { cost: 60_000, life_years: 5 } }
  var network = Network.found(
    Date { year: 2021, month: 4, day: 1 },
    [router],
    [Connection { household: "101", at: "router" }, Connection { household: "102", at: "router" }],
  )

  settlement = network.join(Date { year: 2023, month: 4, day: 1 }, "103", "router")
  Console.print("103 pays ¥{settlement.fee}")  // ¥12004
  for household, refund in settlement.refunds { Console.print("{household} gets ¥{refund}") }
}
