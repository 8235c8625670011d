// The treasurer's cash book: who owes what, and what money has changed hands.
import ./money { Amounts, Name, Yen }
import ./problem { Problem }

pub type CashBook { tabs: Tabs, pub readonly cash: Yen, pub readonly owed_to_suppliers: Yen }

type Tabs = Map<Name, Tab>

// One household's totals with the treasurer. `charged` is its fees and its bills.
pub data Tab { refunded: Yen = 0, charged: Yen = 0, received: Yen = 0, paid_out: Yen = 0 }

// Below zero, the household owes.
pub fn Tab.balance(self) -> Int { @refunded + @received - @charged - @paid_out }

pub fn CashBook.new() -> CashBook { CashBook { tabs: Tabs(), cash: 0, owed_to_suppliers: 0 } }

pub fn CashBook.tab(self, household: Name) -> Tab { @tabs.get(household) else Tab {} }

pub fn CashBook.owed_by_households(self) -> Yen {
  @tabs.values().sum(tab => max(-tab.balance(), 0))
}

pub fn CashBook.owed_to_households(self) -> Yen { @tabs.values().sum(tab => max(tab.balance(), 0)) }

// Enters a newcomer's or a mover's fee, and the refunds that it funds.
pub fn CashBook.charge(edit self, payer: Name, fee: Yen, refunds: Amounts) {
  @tabs.get_or_insert(payer, Tab {}).charged += fee
  for household, refund in refunds { @tabs.get_or_insert(household, Tab {}).refunded += refund }
}

// Enters a purchase that the treasurer collects for, and pays the supplier for.
pub fn CashBook.bill(edit self, shares: Amounts, cost: Yen) {
  for household, share in shares { @tabs.get_or_insert(household, Tab {}).charged += share }
  @owed_to_suppliers += cost
}

pub fn CashBook.receive(edit self, amounts: Amounts) {
  for household, amount in amounts {
    @tabs.get_or_insert(household, Tab {}).received += amount
    @cash += amount
  }
}

pub fn CashBook.pay_out(edit self, amounts: Amounts) {
  for household, amount in amounts {
    if amount > @tab(household).balance() { fail Problem.more_than_balance(household) }
  }

  // This can't overflow, since it's no more than households are owed.
  @cash = cash_after(@cash, amounts.values().sum(amount => Int(amount)))
  for household, amount in amounts { @tabs.get_or_insert(household, Tab {}).paid_out += amount }
}

pub fn CashBook.pay_supplier(edit self, amount: Yen) {
  if amount > @owed_to_suppliers {
    fail Problem.more_than_suppliers_are_owed(@owed_to_suppliers)
  }

  @cash = cash_after(@cash, amount)
  @owed_to_suppliers -= amount
}

fn cash_after(cash: Yen, payment: Int) -> Yen {
  Yen.of(cash - payment) else fail Problem.not_enough_cash(cash)
}
