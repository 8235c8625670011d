// Buying a cable or a switch, and who pays for it.
import time { Date }
import ./equipment { Equipment, Years }
import ./money { Amounts, Yen, amount_for, apportion, is_in_proportion }
import ./names { Name }
import ./problem { Problem }

// Without `paid_by`, the part's users pay equally, and the earlier ones pay the odd yen.
pub data Purchase { cost: Yen, life_years: Years, paid_by: Amounts? = none }

internal fn Purchase.equipment(self, part: Name, date: Date) -> Equipment {
  claim fails == (date.year + @life_years > 9999)
  claim if succeeds { result.is_bought(@cost, date, @life_years) }

  Equipment.of(@cost, date, @life_years) else fail Problem.life_too_long(part)
}

// The households that `paid_by` names, even for ¥0.
internal fn Purchase.listed_payers(self) -> List<Name> {
  if @paid_by is some(listed) { listed.keys() } else { [] }
}

// Which of a replacement's payments the treasurer collects. Those in `paid_by` were made directly.
internal fn Purchase.bills(self, payments: Amounts) -> read Amounts {
  if @paid_by is none { payments } else { no_bills }
}

const no_bills = Amounts()

// The listed payments add up to the cost, or there are users to share it, or it's free.
internal spec fn Purchase.is_covered(self, user_count: Int) -> Bool {
  if @paid_by is some(listed) {
    listed.values().sum() == @cost
  } else {
    user_count > 0 or @cost == 0
  }
}

// A user pays the cost divided by the users, rounded down or up, and nobody else pays.
internal spec fn Purchase.is_equal_share(
  self,
  amount: Int,
  is_user: Bool,
  user_count: Int,
) -> Bool {
  if is_user { is_in_proportion(amount, 1, @cost, user_count) } else { amount == 0 }
}

internal fn Purchase.payments(self, part: Name, users: [Name]) -> Amounts {
  claim succeeds == @is_covered(users.size)
  claim if succeeds { result.values().sum() == @cost }
  claim if succeeds and @paid_by is some(listed) { identical(result, listed) }
  claim if succeeds and @paid_by is none {
    every name, _ in result { users.has(name) }
  }

  claim if succeeds and @paid_by is none and users.all_distinct(user => user) {
    every name: Name {
      @is_equal_share(amount_for(result, name), users.has(name), users.size)
    }
  }

  if @paid_by is some(payments) {
    var unpaid = @cost
    for amount in payments.values() {
      unpaid = Yen.of(unpaid - amount) else fail Problem.payments_dont_add_up(part)
    }

    if unpaid > 0 { fail Problem.payments_dont_add_up(part) }
    return payments
  }

  if users.is_empty() and @cost > 0 { fail Problem.nobody_to_pay(part) }
  var payments = Amounts()
  shares = apportion(@cost, List.filled(users.size, Yen(1)))
  prove every share in shares { is_in_proportion(share, 1, @cost, users.size) }
  for at, amount in shares {
    invariant payments.values().sum() == shares[..at].sum()
    invariant every name, _ in payments { users[..at].has(name) }
    invariant if users.all_distinct(user => user) {
      every i in 0..at { amount_for(payments, users[i]) == shares[i] }
    }

    payments.get_or_insert(users[at], 0) += amount
  }

  payments
}
