// The treasurer's cash book: who owes what, and what money has changed hands.
import ./households { Households }
import ./money { Amounts, Yen, amount_for }
import ./names { Name }
import ./parts { Parts, total_paid, total_refunded }
import ./problem { Problem }

pub type CashBook { tabs: Tabs, pub readonly cash: Yen, pub readonly owed_to_suppliers: Yen }
  // All the cash is owed to somebody, once the households' debts are netted.
  claim @cash == total_balance(@tabs) + @owed_to_suppliers

type Tabs = Map<Name, Tab>

// One household's totals with the treasurer. `charged` is its fees and its bills.
pub data Tab { refunded: Yen = 0, charged: Yen = 0, received: Yen = 0, paid_out: Yen = 0 }

type Column = refunded | charged | received | paid_out

// Below zero, the household owes.
pub fn Tab.balance(self) -> Int {
  claim result == balance_in(self)

  @refunded + @received - @charged - @paid_out
}

pub fn CashBook.new() -> CashBook {
  claim result.is_blank()

  CashBook { tabs: Tabs(), cash: 0, owed_to_suppliers: 0 }
}

pub fn CashBook.tab(self, household: Name) -> Tab { tab_of(@tabs, household) }

pub fn CashBook.owed_by_households(self) -> Yen {
  @tabs.values().sum(tab => max(-tab.balance(), 0))
}

pub fn CashBook.owed_to_households(self) -> Yen { @tabs.values().sum(tab => max(tab.balance(), 0)) }

// Enters a newcomer's or a mover's fee, and the refunds that it funds.
pub fn CashBook.charge(edit self, payer: Name, fee: Yen, refunds: Amounts) {
  proved require fee == refunds.values().sum()
  claim @has_charged(old self, payer, fee, refunds)

  @tabs.get_or_insert(payer, Tab {}).charged += fee
  post(edit @tabs, :refunded, refunds)
}

// Enters a replacement. The treasurer collects the bills, and owes their total to suppliers. The
// refunds share out the old equipment's price, which is in hand at once. Either may be empty.
pub fn CashBook.replace(edit self, bills: Amounts, refunds: Amounts) {
  claim @has_replaced(old self, bills, refunds)

  post(edit @tabs, :charged, bills)
  @owed_to_suppliers += total_of(bills)
  post(edit @tabs, :refunded, refunds)
  @cash += total_of(refunds)
}

pub fn CashBook.receive(edit self, amounts: Amounts) {
  claim @has_received(old self, amounts)

  post(edit @tabs, :received, amounts)
  @cash += total_of(amounts)
}

pub fn CashBook.pay_out(edit self, amounts: Amounts) {
  claim succeeds == (old self).can_pay_out(amounts)
  claim if succeeds { @has_paid_out(old self, amounts) } else { identical(self, old self) }

  @check_owed(amounts)

  // This can't overflow, since it's no more than households are owed.
  @cash = cash_after(@cash, total_of(amounts))
  post(edit @tabs, :paid_out, amounts)
}

pub fn CashBook.pay_supplier(edit self, amount: Yen) {
  claim succeeds == (amount <= old @owed_to_suppliers and amount <= old @cash)
  claim if succeeds { @has_paid_supplier(old self, amount) } else { identical(self, old self) }

  if amount > @owed_to_suppliers {
    fail Problem.more_than_suppliers_are_owed(@owed_to_suppliers)
  }

  @cash = cash_after(@cash, amount)
  @owed_to_suppliers -= amount
}

fn CashBook.check_owed(self, amounts: Amounts) {
  claim succeeds == every name, amount in amounts { amount <= balance_in(@tab(name)) }

  for household, amount in amounts {
    if amount > @tab(household).balance() { fail Problem.more_than_balance(household) }
  }
}

// Adds each amount to one column of its household's tab.
fn post(edit tabs: Tabs, column: Column, amounts: Amounts) {
  spec total = amounts.values().sum()
  claim total_balance(tabs)
    == total_balance(old tabs) + if column is :refunded | :received { total } else { -total }
  claim every name: Name {
    has_grown(tab_of(tabs, name), tab_of(old tabs, name), only(column, amounts.get(name) else 0))
  }

  for household, amount in amounts {
    tabs.get_or_insert(household, Tab {}).add(only(column, amount))
  }
}

table only(column: Column, amount: Yen) -> Tab {
  :refunded | _ => Tab { refunded: amount }
  :charged  | _ => Tab { charged: amount }
  :received | _ => Tab { received: amount }
  :paid_out | _ => Tab { paid_out: amount }
}

fn Tab.add(edit self, more: Tab) {
  @refunded += more.refunded
  @charged += more.charged
  @received += more.received
  @paid_out += more.paid_out
}

fn total_of(amounts: Amounts) -> Int { amounts.values().sum(amount => Int(amount)) }

fn cash_after(cash: Yen, payment: Int) -> Yen {
  Yen.of(cash - payment) else fail Problem.not_enough_cash(cash)
}

fn tab_of(tabs: Tabs, household: Name) -> Tab { tabs.get(household) else Tab {} }

pub spec fn balance_in(tab: Tab) -> Int { tab.refunded + tab.received - tab.charged - tab.paid_out }

spec fn total_balance(tabs: Tabs) -> Int { tabs.values().sum(tab => balance_in(tab)) }

pub spec fn CashBook.total_debt(self) -> Int { -@tabs.values().sum(tab => min(balance_in(tab), 0)) }

// What the household's account shows as paid, but for its fees and bills.
pub spec fn CashBook.paid_directly(self, parts: Parts, household: Name) -> Int {
  total_paid(parts, household) - @tab(household).charged
}

// Nobody has been paid out more than was received from them, plus what they paid directly.
pub spec fn CashBook.has_overpaid_nobody(self, parts: Parts) -> Bool {
  opaque
  every name: Name {
    @tab(name).paid_out <= @tab(name).received + @paid_directly(parts, name)
  }
}

// Its refunds, fees and bills are in the accounts too, and everyone who has paid in has an account.
pub spec fn CashBook.agrees_with(self, parts: Parts, households: Households) -> Bool {
  opaque
  every name: Name {
    @tab(name).refunded == total_refunded(parts, name)
      and @tab(name).charged <= total_paid(parts, name)
      and (households.has(name) or @tab(name).received == 0)
  }
}

pub spec fn CashBook.is_blank(self) -> Bool {
  opaque
  @cash == 0 and @owed_to_suppliers == 0 and every name: Name { @tab(name) == Tab {} }
}

pub spec fn CashBook.can_pay_out(self, amounts: Amounts) -> Bool {
  amounts.values().sum() <= @cash
    and every name, amount in amounts { amount <= balance_in(@tab(name)) }
}

// The household's totals have grown by just these amounts.
pub spec fn has_grown(tab: Tab, earlier: Tab, more: Tab) -> Bool {
  tab.refunded == earlier.refunded + more.refunded
    and tab.charged == earlier.charged + more.charged
    and tab.received == earlier.received + more.received
    and tab.paid_out == earlier.paid_out + more.paid_out
}

pub spec fn CashBook.has_charged(
  self,
  earlier: CashBook,
  payer: Name,
  fee: Yen,
  refunds: Amounts,
) -> Bool {
  opaque
  @cash == earlier.cash and @owed_to_suppliers == earlier.owed_to_suppliers and every name: Name {
    has_grown(@tab(name), earlier.tab(name), Tab {
      refunded: amount_for(refunds, name),
      charged: if name == payer { fee } else { 0 },
    })
  }
}

// The cash has grown by just the refunds from a sale, and what suppliers are owed by just the
// bills.
pub spec fn CashBook.has_replaced(
  self,
  earlier: CashBook,
  bills: Amounts,
  refunds: Amounts,
) -> Bool {
  opaque
  @cash == earlier.cash + refunds.values().sum()
    and @owed_to_suppliers == earlier.owed_to_suppliers + bills.values().sum()
    and every name: Name {
      has_grown(@tab(name), earlier.tab(name), Tab {
        refunded: amount_for(refunds, name),
        charged: amount_for(bills, name),
      })
    }
}

pub spec fn CashBook.has_received(self, earlier: CashBook, amounts: Amounts) -> Bool {
  @cash == earlier.cash + amounts.values().sum()
    and @owed_to_suppliers == earlier.owed_to_suppliers
    and every name: Name {
      has_grown(@tab(name), earlier.tab(name), Tab { received: amount_for(amounts, name) })
    }
}

pub spec fn CashBook.has_paid_out(self, earlier: CashBook, amounts: Amounts) -> Bool {
  @cash == earlier.cash - amounts.values().sum()
    and @owed_to_suppliers == earlier.owed_to_suppliers
    and every name: Name {
      has_grown(@tab(name), earlier.tab(name), Tab { paid_out: amount_for(amounts, name) })
    }
}

pub spec fn CashBook.has_paid_supplier(self, earlier: CashBook, amount: Int) -> Bool {
  @cash == earlier.cash - amount
    and @owed_to_suppliers == earlier.owed_to_suppliers - amount
    and every name: Name { @tab(name) == earlier.tab(name) }
}
