// The treasurer's cash book: who owes what, and what money has changed hands.
import ./money { Amounts, Name, Yen }

pub type CashBook { tabs: Tabs, pub readonly owed_to_suppliers: Yen }

type Tabs = Map<Name, Tab>

// One household's totals with the treasurer. `charged` is its fees and its bills.
pub data Tab { refunded: Yen = 0, charged: Yen = 0 }

// Below zero, the household owes.
pub fn Tab.balance(self) -> Int { @refunded - @charged }

pub fn CashBook.new() -> CashBook { CashBook { tabs: Tabs(), owed_to_suppliers: 0 } }

pub fn CashBook.tab(self, household: Name) -> Tab { @tabs.get(household) else Tab {} }

// Enters a newcomer's or a mover's fee, and the refunds that it funds.
pub fn CashBook.charge(edit self, payer: Name, fee: Yen, refunds: Amounts) {
  @tabs.get_or_insert(payer, Tab {}).charged += fee
  for household, refund in refunds { @tabs.get_or_insert(household, Tab {}).refunded += refund }
}

// Enters a purchase that the treasurer collects for, and pays the supplier for.
pub fn CashBook.bill(edit self, shares: Amounts, cost: Yen) {
  for household, share in shares { @tabs.get_or_insert(household, Tab {}).charged += share }
  @owed_to_suppliers += cost
}
