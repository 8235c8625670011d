// Lays out the books for people to read.
import cabling { Account, Amounts, Settlement, Yen }
import printf
import unicode { Align }
import ./history { Entry, History }

pub fn statement(history: History) -> Text {
  var text = ""
  closing = history.replay(entry => text.add(describe(entry) + "\n"))
  text + heading("Accounts") + accounts(closing)
}

fn describe(entry: Entry) -> Text {
  match entry {
    :founded(date, payments) =>
      heading("{date}  The network is founded for {total(payments)}") + amounts("Paid by", payments)
    :joined(join, settlement) =>
      settled("{join.date}  {join.household} joins at {join.at}", settlement)
    :moved(move, settlement) =>
      settled("{move.date}  {move.household} moves to {move.to}", settlement)
    :left(leave) => heading("{leave.date}  {leave.household} leaves")
    :replaced(replacement, payments) => heading(
      "{replacement.date}  {replacement.part} is replaced for {total(payments)}"
    ) + amounts("Paid by", payments)
    :installed(install, payments) => heading(
      "{install.date}  {install.part} is installed for {total(payments)}"
    ) + amounts("Paid by", payments)
    :received(date, from) =>
      heading("{date}  {total(from)} is received") + amounts("Received from", from)
    :paid_out(date, to) => heading("{date}  {total(to)} is paid out") + amounts("Paid to", to)
    :paid_supplier(payment) => heading("{payment.date}  {yen(payment.amount)} is paid to suppliers")
  }
}

fn settled(event: Str, settlement: Settlement) -> Text {
  heading("{event} for {yen(settlement.fee)}")
    + charges(settlement)
    + amounts("Refund to", settlement.refunds)
}

fn charges(settlement: Settlement) -> Text {
  rows = settlement.charges.map((part, charge) => {
    cells([part, yen(charge.value), charge.users.with_commas(), yen(charge.fee)])
  })

  columns(["Part", "Value", "Users", "Fee"], rows)
}

fn amounts(title: Str, by_household: Amounts) -> Text {
  columns([title, "Amount"], by_household.map((household, amount) => cells([
    household,
    yen(amount),
  ])))
}

fn accounts(all: [Account]) -> Text {
  rows = all.map(account => {
    Account { household, is_connected, paid, refunded } = account
    cells([
      household,
      yen(paid),
      yen(refunded),
      yen(paid - refunded),
      if is_connected { "yes" } else { "no" },
    ])
  })

  columns(["Household", "Paid", "Refunded", "Net cost", "Connected"], rows)
}

// A name from the file mustn't be able to forge a line or drive the terminal. Tables see to that
// too.
fn heading(text: Str) -> Text { printf.replace_control_chars(text) + "\n" }

// An indented table after a blank line, whose first column is names. It's left out if it has no
// rows.
fn columns(titles: [Str], rows: [List<Text>]) -> Text {
  if rows.is_empty() { return "" }
  var lines: List<List<Text>> = [cells(titles)]
  lines.extend(rows)
  alignments = List.filled_by(titles.size, at => if at == 0 { Align.left } else { Align.right })
  "\n" + unicode.format_table(lines, alignments).lines().map(line => "  {line}\n").join("")
}

fn cells(texts: [Str]) -> List<Text> { texts.map(text => "{text}") }

fn total(payments: Amounts) -> Text { yen(payments.values().sum(amount => Int(amount))) }

fn yen(amount: Yen) -> Text { "¥{amount.with_commas()}" }
