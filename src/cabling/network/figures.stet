// The figures for the reports: the accounts, the balances and a proposed payout.
part of network

pub data Account { household: Name, is_connected: Bool, paid: Yen, refunded: Yen }

// The accounts of everyone who has joined or paid, in the order that they first did.
pub fn Network.accounts(self) -> List<Account> {
  claim every account in result { account.refunded <= account.paid }
  claim every account in result { @is_account(account) }
  claim result.all_distinct(account => account.household)

  // Nobody is left out who has paid or is connected.
  claim every name: Name {
    if @paid_by(name) > 0 or @plugged_into(name) is not none {
      any account in result { account.household == name }
    }
  }

  @households.keys().map(household => @account(household))
}

pub fn Network.account(self, household: Name) -> Account {
  claim result.household == household and @is_account(result)
  claim result.refunded <= result.paid

  proof sunk_cost.refunded_is_at_most_paid(@parts, household, @today)
  (paid, refunded) = totals_of(@parts, household)
  Account { household, is_connected: @plugged_into(household) is not none, paid, refunded }
}

pub spec fn Network.is_account(self, account: Account) -> Bool {
  account.paid == @paid_by(account.household)
    and account.refunded == @refunded_to(account.household)
    and account.is_connected == (@plugged_into(account.household) is not none)
}

pub spec fn Network.paid_by(self, household: Name) -> Int { total_paid(@parts, household) }

pub spec fn Network.refunded_to(self, household: Name) -> Int { total_refunded(@parts, household) }

// `by_household` has each balance that isn't ¥0, in the accounts' order.
pub data Balances {
  by_household: Map<Name, Int>,
  cash_in_hand: Yen,
  owed_by_households: Yen,
  owed_to_households: Yen,
  owed_to_suppliers: Yen,
}

// What the treasurer owes the household. Below zero, the household owes.
pub fn Network.balance_of(self, household: Name) -> Int {
  claim result == @balance(household)

  @cash_book.tab(household).balance()
}

pub spec fn Network.balance(self, household: Name) -> Int { balance_in(@cash_book.tab(household)) }

pub fn Network.cash_in_hand(self) -> Yen { @cash_book.cash }

pub fn Network.owed_to_suppliers(self) -> Yen { @cash_book.owed_to_suppliers }

pub fn Network.balances(self) -> Balances {
  claim result.cash_in_hand + result.owed_by_households
    == result.owed_to_households + result.owed_to_suppliers
  claim result.owed_by_households == @cash_book.total_debt()
  claim result.cash_in_hand == @cash_book.cash
    and result.owed_to_suppliers == @cash_book.owed_to_suppliers

  claim every name: Name {
    if result.by_household.get(name) is some(listed) {
      listed == @balance(name) and listed != 0
    } else {
      @balance(name) == 0
    }
  }

  prove every name: Name { @households.has(name) or @balance(name) == 0 } by {
    sunk_cost.refunded_is_at_most_paid(@parts, name, @today)
  }

  var by_household = Map<Name, Int>()
  for done, household in @households.keys() {
    invariant every name, listed in by_household { listed == @balance(name) and listed != 0 }
    invariant every name in @households.keys()[..done] {
      by_household.has(name) or @balance(name) == 0
    }

    balance = @balance_of(household)
    if balance != 0 { by_household[household] = balance }
  }

  Balances {
    by_household,
    cash_in_hand: @cash_in_hand(),
    owed_by_households: @cash_book.owed_by_households(),
    owed_to_households: @cash_book.owed_to_households(),
    owed_to_suppliers: @owed_to_suppliers(),
  }
}

// Proposes what to pass to `pay_out`, unless it's empty. The cash that suppliers are owed is set
// aside, and a connected household that's owed less than the minimum has to wait.
pub fn Network.proposed_payout(self, minimum: Yen = 0) -> Amounts {
  spec spare = @cash_book.cash - @cash_book.owed_to_suppliers
  claim result.is_empty() or (@can_pay_out(result) and result.values().sum() <= spare)
  claim every name, amount in result { amount == @balance(name) and @is_due(name, minimum) }

  // Nobody is passed over whom the cash that's left would cover.
  claim every name, _ in @households {
    if @is_due(name, minimum) {
      result.has(name) or result.values().sum() + @balance(name) > spare
    }
  }

  creditors = @households.keys()
    .filter(household => @balance_of(household) > 0)
    .map(household => Creditor {
      household,
      is_connected: @plugged_into(household) is not none,
      owed: @balance_of(household),
    })

  propose(creditors, @cash_in_hand() - @owed_to_suppliers(), minimum)
}

// The household is owed something, and at least the minimum if it's connected.
pub spec fn Network.is_due(self, household: Name, minimum: Int) -> Bool {
  @balance(household) > 0 and (@balance(household) >= minimum or @plugged_into(household) is none)
}
