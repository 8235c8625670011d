// The statement: who pays what at each entry, and then everyone's account.
import cabling { Account, Amounts, Name, Settlement, Yen }
import time { Date }
import ./history { Entry, History }
import ./layout { cells, columns, heading, total, yen }

pub fn statement(history: History) -> Text {
  var text = ""
  closing = history.replay((entry, _) => text.add(section(entry) + "\n"))
  text + heading("Accounts") + accounts(closing.accounts())
}

fn section(entry: Entry) -> Text {
  date = entry.date
  match entry.kind {
    :founded(payments) | :installed(_, payments) => purchase(entry, payments)
    :joined(_, _, settlement) | :moved(_, _, settlement) => settled(entry, settlement)
    :left(_) => heading("{date}  {entry.caption()}")
    :replaced(_, replacement, none) => purchase(entry, replacement.payments)
    :replaced(part, replacement, some(price)) =>
      purchase(entry, replacement.payments) + "\n" + sale(date, part, price, replacement.refunds)
    :received(from) => heading("{date}  {total(from)} is received") + amounts("Received from", from)
    :paid_out(to) => heading("{date}  {total(to)} is paid out") + amounts("Paid to", to)
    :paid_supplier(amount) => heading("{date}  {yen(amount)} is paid to suppliers")
  }
}

fn settled(entry: Entry, settlement: Settlement) -> Text {
  heading("{entry.date}  {entry.caption()} for {yen(settlement.fee)}")
    + charges(settlement)
    + amounts("Refund to", settlement.refunds)
}

fn purchase(entry: Entry, payments: Amounts) -> Text {
  heading("{entry.date}  {entry.caption()} for {total(payments)}") + amounts("Paid by", payments)
}

fn sale(date: Date, part: Name, price: Yen, refunds: Amounts) -> Text {
  heading("{date}  The old {part} is sold for {yen(price)}") + amounts("Refund to", refunds)
}

fn charges(settlement: Settlement) -> Text {
  rows = settlement.charges.map((part, charge) => {
    cells([part, yen(charge.value), charge.users.with_commas(), yen(charge.fee)])
  })

  columns(["Part", "Value", "Users", "Fee"], rows)
}

fn amounts(title: Str, by_household: Amounts) -> Text {
  columns([title, "Amount"], by_household.map((household, amount) => cells([
    household,
    yen(amount),
  ])))
}

fn accounts(all: [Account]) -> Text {
  rows = all.map(account => {
    Account { household, is_connected, paid, refunded } = account
    cells([
      household,
      yen(paid),
      yen(refunded),
      yen(paid - refunded),
      if is_connected { "yes" } else { "no" },
    ])
  })

  columns(["Household", "Paid", "Refunded", "Net cost", "Connected"], rows)
}
