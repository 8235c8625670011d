// The treasurer's reports. Each is as of the end of the day `on`, or else of the last entry.
import cabling { Amounts, Name, Network, Notice, Yen }
import time { Date }
import ./history { Entry, History }
import ./layout { cells, columns, heading, total, yen }

// The history was accepted, but has no such report.
pub type NoReport = before_founding(founded: Date) | not_in_books(Name, on: Date)

NoReport is Shown {
  fn text(self) -> Text {
    match self {
      :before_founding(founded) => "--on is before the founding, on {founded}"
      :not_in_books(household, on) => "no household named {household} is in the books on {on}"
    }
  }
}

// Only the whole history gets a proposal, since a later entry may have paid or spent the money.
pub fn balances(history: History, on: Date?, minimum: Yen) -> Text {
  closing = history.closing_books()
  date = report_date(history, closing, on)
  if date < closing.today {
    return balance_tables(history.up_to(date).closing_books(), date, payout: none)
      + "\nNo payout is proposed, since the history has later entries.\n"
  }

  balance_tables(closing, date, closing.proposed_payout(minimum))
}

fn balance_tables(network: Network, date: Date, payout: Amounts?) -> Text {
  figures = network.balances()
  rows = figures.by_household.map((household, balance) => {
    var row = cells([household, yen(max(-balance, 0)), yen(max(balance, 0))])
    if payout is some(amounts) { row.push(yen(amounts.get(household) else 0)) }
    row
  })

  var titles: List<Str> = ["Household", "Owes", "Is owed"]
  var totals: List<List<Text>> = [
    cells(["Cash in hand", yen(figures.cash_in_hand)]),
    cells(["Owed by households", yen(figures.owed_by_households)]),
    cells(["Owed to households", yen(figures.owed_to_households)]),
    cells(["Owed to suppliers", yen(figures.owed_to_suppliers)]),
  ]

  if payout is some(amounts) {
    titles.push("Pay now")
    totals.push(cells(["Pay now", total(amounts)]))
  }

  heading("Balances on {date}") + columns(titles, rows) + columns(["Total", "Amount"], totals)
}

pub fn notice(history: History, on: Date?, household: Name) -> Text {
  var changes = Notice.new(household), is_in_books = false
  closing = history.replay((entry, books) => {
    if on is some(last_day) and entry.date > last_day { return }
    changes.follow(books, caption_with_sale(entry))
    is_in_books = is_in_books or books.has_account(household)
  })

  date = report_date(history, closing, on)
  if not is_in_books { fail NoReport.not_in_books(household, date) }
  rows = changes.lines.map(line => cells([
    "{line.date}",
    line.entry,
    yen(line.amount),
    yen(line.balance),
  ]))

  heading("On {date}, {household} {standing(changes.balance)}")
    + columns(["Date", "Entry", "Amount", "Balance"], rows, word_columns: 2)
}

fn standing(balance: Int) -> Text {
  if balance == 0 { return "owes nothing" }
  if balance < 0 { "owes {yen(-balance)}" } else { "is owed {yen(balance)}" }
}

// A sale shares its replacement's line, where the statement gives it a heading of its own.
fn caption_with_sale(entry: Entry) -> Text {
  var text = entry.caption()
  if entry.kind is :replaced(_, _, some(_)) { text.add(", and the old one sold") }
  text
}

// This needs the closing books, so a mistake in the history is reported before one in `on`.
fn report_date(history: History, closing: Network, on: Date?) -> Date {
  date = on else closing.today
  if date < history.founded { fail NoReport.before_founding(history.founded) }
  date
}
