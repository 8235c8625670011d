// Buying a cable or a switch, and who pays for it.
import time { Date }
import ./equipment { Equipment, Years }
import ./money { Amounts, Name, Yen, apportion }
import ./problem { Problem }

// Without `paid_by`, the part's users pay equally, and the earlier ones pay the odd yen.
pub data Purchase { cost: Yen, life_years: Years, paid_by: Amounts? = none }

pub fn Purchase.equipment(self, part: Name, date: Date) -> Equipment {
  claim fails == (date.year + @life_years > 9999)
  claim if succeeds { result.is_bought(@cost, date, @life_years) }

  Equipment.of(@cost, date, @life_years) else fail Problem.life_too_long(part)
}

pub fn Purchase.payments(self, part: Name, users: [Name]) -> Amounts {
  claim if succeeds { result.values().sum() == @cost }

  if @paid_by is some(payments) {
    var unpaid = @cost
    for amount in payments.values() {
      unpaid = Yen.of(unpaid - amount) else fail Problem.payments_dont_add_up(part)
    }

    if unpaid > 0 { fail Problem.payments_dont_add_up(part) }
    return payments
  }

  if users.is_empty() and @cost > 0 { fail Problem.nobody_to_pay(part) }
  var payments = Amounts()
  for at, amount in apportion(@cost, List.filled(users.size, Yen(1))) {
    payments.get_or_insert(users[at], 0) += amount
  }

  payments
}
