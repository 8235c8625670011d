// The committee's file, and how it's entered in the library's books.
import cabling {
  Amounts, Connection, Name, Network, NewPart, Problem, Purchase, Replacement, Settlement, Years,
  Yen,
}
import json { Json }
import time { Date }
import ./repeats { Repeat, first_repeat, has_no_copies }

// `founders` gives the part that each founding household plugs into.
pub data History is Json {
  founded: Date,
  parts: List<FirstPart>,
  founders: Map<Name, Name>,
  events: List<Event> = [],
}

pub data FirstPart { part: Name, upstream: Name?, cost: Yen, life_years: Years, paid_by: Amounts? }

pub type Event =
  | join(Join)
  | move(Move)
  | leave(Leave)
  | replace(Replace)
  | install(Install)
  | receive(Receive)
  | pay_out(PayOut)
  | pay_supplier(PaySupplier)

pub Event is Json { tag = :member("event") }

pub data Join { date: Date, household: Name, at: Name }
pub data Move { date: Date, household: Name, to: Name }
pub data Leave { date: Date, household: Name }

pub data Replace {
  date: Date,
  part: Name,
  cost: Yen,
  life_years: Years,
  paid_by: Amounts?,
  sold_for: Yen?,
}

pub data Install {
  date: Date,
  part: Name,
  upstream: Name,
  cost: Yen,
  life_years: Years,
  paid_by: Amounts?,
}

// These amounts are read as Ints, so that the refusal of a negative one can name its household.
pub data Receive { date: Date, from: Map<Name, Int> }
pub data PayOut { date: Date, to: Map<Name, Int> }

pub data PaySupplier { date: Date, amount: Yen }

pub fn Event.date(self) -> Date {
  match self {
    :join(join) => join.date
    :move(move) => move.date
    :leave(leave) => leave.date
    :replace(replacement) => replacement.date
    :install(install) => install.date
    :receive(receipt) => receipt.date
    :pay_out(payout) => payout.date
    :pay_supplier(payment) => payment.date
  }
}

// Something that happened, with the money that it moved.
pub type Entry =
  | founded(Date, Amounts)
  | joined(Join, Settlement)
  | moved(Move, Settlement)
  | left(Leave)
  | replaced(Replace, Replacement)
  | installed(Install, Amounts)
  | received(Date, Amounts)
  | paid_out(Date, Amounts)
  | paid_supplier(PaySupplier)

pub type Refusal = founding(Problem) | event(index: Int, Problem) | repeated(Repeat)

Refusal is Shown {
  fn text(self) -> Text {
    match self {
      :founding(problem) => "at the founding: {problem}"
      :event(index, problem) => "events[{index}]: {problem}"
      :repeated(repeat) =>
        "events[{repeat.index}]: it's the same in every field as events[{repeat.original}]"
    }
  }
}

// A name that isn't known is refused, since a misspelled `paid_by` would bill the wrong people.
pub fn read_history(source: [u8]) -> History { json.decode_strict<History>(source) }

// Passes each entry to `record` with the books just after it, and returns the closing books. The
// entries aren't kept, since a join's has a refund for every user of every part on its path.
pub fn History.replay(self, record: fn(Entry, Network)) -> Network {
  // No money is counted twice because its entry was.
  claim if succeeds { has_no_copies(@events) }
  claim if fails :repeated(repeat) { repeat.is_in(@events) }

  var network = @found() catch problem { fail Refusal.founding(problem) }
  payments = Map.of(network.accounts(), account => (account.household, account.paid))
  record(:founded(@founded, payments), network)

  repeat = first_repeat(@events)
  for index, event in @events {
    invariant if repeat is some(found) { index <= found.index }

    // An earlier mistake is reported first. The books might refuse a copy too, but less helpfully.
    if repeat is some(found) and found.index == index { fail Refusal.repeated(found) }
    entry = enter(edit network, event) catch problem { fail Refusal.event(index, problem) }
    record(entry, network)
  }

  network
}

fn History.found(self) -> Network {
  new_parts = @parts.map(first => {
    FirstPart { part, upstream, cost, life_years, paid_by } = first
    NewPart { name: part, upstream, purchase: Purchase { cost, life_years, paid_by } }
  })

  Network.found(@founded, new_parts, @founders.map((household, at) => Connection { household, at }))
}

fn enter(edit network: Network, event: Event) -> Entry {
  match event {
    :join(join) => :joined(join, network.join(join.date, join.household, join.at))
    :move(move) => :moved(move, network.move(move.date, move.household, move.to))
    :leave(leave) => {
      network.leave(leave.date, leave.household)
      :left(leave)
    }
    :replace(replacement) => {
      Replace { date, part, cost, life_years, paid_by, sold_for } = replacement
      purchase = Purchase { cost, life_years, paid_by }
      :replaced(replacement, network.replace(date, part, purchase, sold_for))
    }
    :install(install) => {
      Install { date, part, upstream, cost, life_years, paid_by } = install
      purchase = Purchase { cost, life_years, paid_by }
      :installed(install, network.install(date, NewPart { name: part, upstream, purchase }))
    }
    :receive(receipt) => {
      from = in_yen(receipt.from)
      network.receive(receipt.date, from)
      :received(receipt.date, from)
    }
    :pay_out(payout) => {
      to = in_yen(payout.to)
      network.pay_out(payout.date, to)
      :paid_out(payout.date, to)
    }
    :pay_supplier(payment) => {
      network.pay_supplier(payment.date, payment.amount)
      :paid_supplier(payment)
    }
  }
}

fn in_yen(listed: Map<Name, Int>) -> Amounts {
  var amounts = Amounts()
  for household, amount in listed {
    amounts[household] = Yen.of(amount) else fail Problem.below_one_yen(household)
  }

  amounts
}
