import time { Date }
import ./equipment { Equipment, Years }
import ./households { Connection }
import ./money { Amounts, Yen }
import ./names { Name }
import ./network { Network, NewPart }
import ./purchase { Purchase }

pub fn day(text: Str) -> Date { Date.read(text) else panic("that isn't a date") }

pub fn bought(cost: Yen, date: Str, life: Years) -> Equipment {
  Equipment.of(cost, day(date), life) else panic("its life is too long")
}

pub fn amounts(pairs: [(Name, Yen)]) -> Amounts { Map.of_pairs(pairs) }

pub fn all_chars() -> List<Char> {
  List.filled_by(0x11_0000, code => u32(code)).filter_map(code => Char.of(code))
}

pub const opening_day = Date { year: 2021, month: 4, day: 1 }

// a and b are on the east switch, and c is on the west one. Both hang off the router.
pub fn small_building() -> Network {
  switch = Purchase { cost: 9000, life_years: 10 }
  Network.found(
    opening_day,
    [
      NewPart { name: "router", purchase: Purchase { cost: 36_000, life_years: 5 } },
      NewPart { name: "east", upstream: "router", purchase: switch },
      NewPart { name: "west", upstream: "router", purchase: switch },
    ],
    [
      Connection { household: "a", at: "east" },
      Connection { household: "b", at: "east" },
      Connection { household: "c", at: "west" },
    ],
  )
}

// d has joined at east for ¥12,000, which refunds ¥4,500 to a, ¥4,500 to b and ¥3,000 to c.
pub fn after_d_joins() -> Network {
  var network = small_building()
  _ = network.join(opening_day, "d", "east")
  network
}

// Then ¥10,000 is received from d, and ¥3,000 is paid out to c.
pub fn after_first_payments() -> Network {
  var network = after_d_joins()
  network.receive(opening_day, amounts([("d", 10_000)]))
  network.pay_out(opening_day, amounts([("c", 3000)]))
  network
}
