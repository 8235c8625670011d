// The treasurer's reports. Each is as of the end of the day `on`, or else of the last entry.
import cabling { Yen }
import time { Date }
import ./history { History }
import ./layout { cells, columns, heading, total, yen }

// The history was accepted, but has no such report.
pub type NoReport = before_founding(founded: Date)

NoReport is Shown {
  fn text(self) -> Text {
    match self {
      :before_founding(founded) => "--on is before the founding, on {founded}"
    }
  }
}

pub fn balances(history: History, on: Date?, minimum: Yen) -> Text {
  network = as_of(history, on).replay(_ => {})
  figures = network.balances()
  payout = network.proposed_payout(minimum)
  rows = figures.by_household.map((household, balance) => cells([
    household,
    yen(max(-balance, 0)),
    yen(max(balance, 0)),
    yen(payout.get(household) else 0),
  ]))

  totals = [
    cells(["Cash in hand", yen(figures.cash_in_hand)]),
    cells(["Owed by households", yen(figures.owed_by_households)]),
    cells(["Owed to households", yen(figures.owed_to_households)]),
    cells(["Owed to suppliers", yen(figures.owed_to_suppliers)]),
    cells(["Pay now", total(payout)]),
  ]

  heading("Balances on {on else network.today}")
    + columns(["Household", "Owes", "Is owed", "Pay now"], rows)
    + columns(["Total", "Amount"], totals)
}

// Leaves out the later events, but only if they'd be accepted too.
fn as_of(history: History, on: Date?) -> History {
  last_day = on else return history
  _ = history.replay(_ => {})
  if last_day < history.founded { fail NoReport.before_founding(history.founded) }
  History { ..history, events: history.events.filter(event => event.date() <= last_day) }
}
