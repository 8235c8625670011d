import time { Date }
import ./equipment { Equipment, Years }
import ./money { Amounts, Name, Yen }

pub fn day(text: Str) -> Date { Date.read(text) else panic("that isn't a date") }

pub fn bought(cost: Yen, date: Str, life: Years) -> Equipment {
  Equipment.of(cost, day(date), life) else panic("its life is too long")
}

pub fn amounts(pairs: [(Name, Yen)]) -> Amounts { Map.of_pairs(pairs) }
