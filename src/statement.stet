// The statement: who pays what at each entry, and then everyone's account.
import cabling { Account, Amounts, Replacement, Settlement }
import ./history { Entry, History, Replace }
import ./layout { cells, columns, heading, total, yen }

pub fn statement(history: History) -> Text {
  var text = ""
  closing = history.replay((entry, _) => text.add(describe(entry) + "\n"))
  text + heading("Accounts") + accounts(closing.accounts())
}

fn describe(entry: Entry) -> Text {
  match entry {
    :founded(date, payments) =>
      heading("{date}  The network is founded for {total(payments)}") + amounts("Paid by", payments)
    :joined(join, settlement) =>
      settled("{join.date}  {join.household} joins at {join.at}", settlement)
    :moved(move, settlement) =>
      settled("{move.date}  {move.household} moves to {move.to}", settlement)
    :left(leave) => heading("{leave.date}  {leave.household} leaves")
    :replaced(event, replacement) => replaced(event, replacement)
    :installed(install, payments) => heading(
      "{install.date}  {install.part} is installed for {total(payments)}"
    ) + amounts("Paid by", payments)
    :received(date, from) =>
      heading("{date}  {total(from)} is received") + amounts("Received from", from)
    :paid_out(date, to) => heading("{date}  {total(to)} is paid out") + amounts("Paid to", to)
    :paid_supplier(payment) => heading("{payment.date}  {yen(payment.amount)} is paid to suppliers")
  }
}

fn settled(event: Str, settlement: Settlement) -> Text {
  heading("{event} for {yen(settlement.fee)}")
    + charges(settlement)
    + amounts("Refund to", settlement.refunds)
}

fn replaced(event: Replace, replacement: Replacement) -> Text {
  purchase = heading("{event.date}  {event.part} is replaced for {total(replacement.payments)}")
    + amounts("Paid by", replacement.payments)
  price = event.sold_for else return purchase
  sale = heading("{event.date}  The old {event.part} is sold for {yen(price)}")
    + amounts("Refund to", replacement.refunds)
  "{purchase}\n{sale}"
}

fn charges(settlement: Settlement) -> Text {
  rows = settlement.charges.map((part, charge) => {
    cells([part, yen(charge.value), charge.users.with_commas(), yen(charge.fee)])
  })

  columns(["Part", "Value", "Users", "Fee"], rows)
}

fn amounts(title: Str, by_household: Amounts) -> Text {
  columns([title, "Amount"], by_household.map((household, amount) => cells([
    household,
    yen(amount),
  ])))
}

fn accounts(all: [Account]) -> Text {
  rows = all.map(account => {
    Account { household, is_connected, paid, refunded } = account
    cells([
      household,
      yen(paid),
      yen(refunded),
      yen(paid - refunded),
      if is_connected { "yes" } else { "no" },
    ])
  })

  columns(["Household", "Paid", "Refunded", "Net cost", "Connected"], rows)
}
