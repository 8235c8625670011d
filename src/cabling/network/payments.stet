// Money that changes hands: receipts, payouts and payments to suppliers.
part of network

// Records money from households. What's too little or too much stays in their balances.
pub fn Network.receive(edit self, date: Date, from: Amounts) fails Problem {
  claim if fails { identical(self, old self) }
  claim succeeds
    == (old @today <= date
      and (old self).can_list(from)
      and (old self).has_room_for(from.values().sum()))
  claim if succeeds {
    @cash_book.has_received(old @cash_book, from) and @today == date
  }

  claim if succeeds { @turnover == old @turnover + from.values().sum() }
  claim @has_same_accounts(old self)

  @check_date(date)
  @check_listed(from)
  turnover = turnover_after(@turnover, from)
  proof sunk_cost.waiting_brings_no_profit(@parts, @today, date)
  @cash_book.receive(from)
  @turnover = turnover
  @today = date
}

// Records money to households, each of which has to be owed at least that much.
pub fn Network.pay_out(edit self, date: Date, to: Amounts) fails Problem {
  claim if fails { identical(self, old self) }
  claim succeeds == (old @today <= date and (old self).can_pay_out(to))
  claim if succeeds {
    @cash_book.has_paid_out(old @cash_book, to) and @today == date
  }

  claim @has_same_accounts(old self) and @turnover == old @turnover

  @check_date(date)
  @check_listed(to)

  // A balance is at most what was put in, since no account shows more refunded than paid.
  prove every name: Name { @refunded_to(name) <= @paid_by(name) } by {
    sunk_cost.refunded_is_at_most_paid(@parts, name, @today)
  }

  proof sunk_cost.waiting_brings_no_profit(@parts, @today, date)
  @cash_book.pay_out(to)
  @today = date
}

// Records money to suppliers, for the replacements that were billed.
pub fn Network.pay_supplier(edit self, date: Date, amount: Yen) fails Problem {
  claim if fails { identical(self, old self) }
  claim succeeds
    == (old @today <= date
      and 1 <= amount <= min((old self).owed_to_suppliers(), (old self).cash_in_hand()))
  claim if succeeds {
    @cash_book.has_paid_supplier(old @cash_book, amount) and @today == date
  }

  claim @has_same_accounts(old self) and @turnover == old @turnover

  @check_date(date)
  if amount < 1 { fail Problem.below_one_yen(none) }
  proof sunk_cost.waiting_brings_no_profit(@parts, @today, date)
  @cash_book.pay_supplier(amount)
  @today = date
}

fn Network.check_listed(self, amounts: Amounts) {
  claim succeeds == @can_list(amounts)

  if amounts.is_empty() { fail Problem.nobody_listed }
  for household, amount in amounts {
    if not @has_account(household) { fail Problem.unknown_household(household) }
    if amount < 1 { fail Problem.below_one_yen(household) }
  }
}

// Somebody is listed, and each is in the books, for at least ¥1.
pub spec fn Network.can_list(self, amounts: Amounts) -> Bool {
  amounts.size > 0 and every name, amount in amounts { @households.has(name) and amount >= 1 }
}

pub spec fn Network.can_pay_out(self, amounts: Amounts) -> Bool {
  @can_list(amounts) and @cash_book.can_pay_out(amounts)
}

// Every stake, account and plug is as it was.
pub spec fn Network.has_same_accounts(self, earlier: Network) -> Bool {
  identical(@parts, earlier.parts)
    and identical(@households, earlier.households)
    and identical(@tree, earlier.tree)
}
