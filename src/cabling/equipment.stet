// What a cable or a switch is worth as it ages.
import time { Date }
import ./money { Yen }

pub type Years = Int where it >= 1

pub data Equipment { cost: Yen, installed: Date, expires: Date } where installed < expires

// A life ends on an anniversary. That of February 29 is February 28 in a common year.
pub spec fn Equipment.is_bought(self, cost: Int, date: Date, life: Int) -> Bool {
  year = date.year + life
  is_leap_year = year % 4 == 0 and (year % 100 != 0 or year % 400 == 0)
  @cost == cost
    and @installed == date
    and @expires.year == year
    and @expires.month == date.month
    and @expires.day
      == if date.month == 2 and date.day == 29 and not is_leap_year { 28 } else { date.day }
}

// Returns none if the useful life would outlast the calendar, which ends with the year 9999.
pub fn Equipment.of(cost: Yen, installed: Date, life: Years) -> Equipment? {
  claim (result is none) == (installed.year + life > 9999)
  claim if result is some(made) { made.is_bought(cost, installed, life) }

  if life > 9999 - installed.year { return none }
  Equipment { cost, installed, expires: try installed.plus_months(life * 12) }
}

// The value falls in a straight line, by the day, and is rounded down.
pub fn Equipment.value_on(self, date: Date) -> Yen {
  require @installed <= date
  claim result <= @cost
  claim if date == @installed { result == @cost }
  claim if date >= @expires { result == 0 }
  claim if date < @expires {
    result == @cost * time.days_between(date, @expires) / time.days_between(@installed, @expires)
  }

  if date >= @expires { return 0 }
  days_left = time.days_between(date, @expires)
  days_of_life = time.days_between(@installed, @expires)
  @cost.mul_div(days_left, days_of_life, :floor) else panic("the value is at most the cost")
}

pub proof fn value_never_rises(equipment: Equipment, earlier: Date, later: Date) {
  require equipment.installed <= earlier <= later
  claim equipment.value_on(later) <= equipment.value_on(earlier)
}
