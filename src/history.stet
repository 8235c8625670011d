// The committee's file, and how it's entered in the library's books.
import cabling {
  Amounts, Connection, Name, Network, NewPart, Problem, Purchase, Replacement, Settlement, Years,
  Yen,
}
import json { Json }
import time { Date }
import ./repeats { Repeat, first_repeat, has_no_copies }

// `founders` gives the part that each founding household plugs into.
pub data History is Json {
  founded: Date,
  parts: List<FirstPart>,
  founders: Map<Name, Name>,
  events: List<Event> = [],
}

pub data FirstPart { part: Name, upstream: Name?, cost: Yen, life_years: Years, paid_by: Amounts? }

pub type Event =
  | join(Join)
  | move(Move)
  | leave(Leave)
  | replace(Replace)
  | install(Install)
  | receive(Receive)
  | pay_out(PayOut)
  | pay_supplier(PaySupplier)

pub Event is Json { tag = :member("event") }

pub data Join { date: Date, household: Name, at: Name }
pub data Move { date: Date, household: Name, to: Name }
pub data Leave { date: Date, household: Name }

pub data Replace {
  date: Date,
  part: Name,
  cost: Yen,
  life_years: Years,
  paid_by: Amounts?,
  sold_for: Yen?,
}

pub data Install {
  date: Date,
  part: Name,
  upstream: Name,
  cost: Yen,
  life_years: Years,
  paid_by: Amounts?,
}

// These amounts are read as Ints, so that the refusal of a negative one can name its household.
pub data Receive { date: Date, from: Map<Name, Int> }
pub data PayOut { date: Date, to: Map<Name, Int> }

pub data PaySupplier { date: Date, amount: Yen }

pub fn Event.date(self) -> Date {
  match self {
    :join(join) => join.date
    :move(move) => move.date
    :leave(leave) => leave.date
    :replace(replacement) => replacement.date
    :install(install) => install.date
    :receive(receipt) => receipt.date
    :pay_out(payout) => payout.date
    :pay_supplier(payment) => payment.date
  }
}

// Something that happened, with the money that it moved.
pub data Entry { date: Date, kind: EntryKind }

pub type EntryKind =
  | founded(payments: Amounts)
  | joined(household: Name, at: Name, Settlement)
  | moved(household: Name, to: Name, Settlement)
  | left(household: Name)
  | replaced(part: Name, Replacement, sold_for: Yen?)
  | installed(part: Name, payments: Amounts)
  | received(from: Amounts)
  | paid_out(to: Amounts)
  | paid_supplier(amount: Yen)

// What happened, in words, without its date or its amounts.
pub fn Entry.caption(self) -> Text {
  match @kind {
    :founded(_) => "The network is founded"
    :joined(household, at, _) => "{household} joins at {at}"
    :moved(household, to, _) => "{household} moves to {to}"
    :left(household) => "{household} leaves"
    :replaced(part, _, _) => "{part} is replaced"
    :installed(part, _) => "{part} is installed"
    :received(_) => "Received"
    :paid_out(_) => "Paid out"
    :paid_supplier(_) => "Paid to suppliers"
  }
}

pub type Refusal = founding(Problem) | event(index: Int, Problem) | repeated(Repeat)

Refusal is Shown {
  fn text(self) -> Text {
    match self {
      :founding(problem) => "at the founding: {problem}"
      :event(index, problem) => "events[{index}]: {problem}"
      :repeated(repeat) =>
        "events[{repeat.index}]: it's the same in every field as events[{repeat.original}]"
    }
  }
}

// A name that isn't known is refused, since a misspelled `paid_by` would bill the wrong people.
pub fn read_history(source: [u8]) -> History { json.decode_strict<History>(source) }

// Passes each entry to `record` with the books just after it, and returns the closing books. The
// entries aren't kept, since a join's has a refund for every user of every part on its path.
pub fn History.replay(self, record: fn(Entry, Network)) -> Network {
  // No money is counted twice because its entry was.
  claim if succeeds { has_no_copies(@events) }
  claim if fails :repeated(repeat) { repeat.is_in(@events) }

  var network = @found() catch problem { fail Refusal.founding(problem) }
  payments = Map.of(network.accounts(), account => (account.household, account.paid))
  record(Entry { date: @founded, kind: :founded(payments) }, network)

  repeat = first_repeat(@events)
  for index, event in @events {
    invariant if repeat is some(found) { index <= found.index }

    // An earlier mistake is reported first. The books might refuse a copy too, but less helpfully.
    if repeat is some(found) and found.index == index { fail Refusal.repeated(found) }
    kind = enter(edit network, event) catch problem { fail Refusal.event(index, problem) }
    record(Entry { date: event.date(), kind }, network)
  }

  network
}

pub fn History.closing_books(self) -> Network {
  @replay((_, _) => {})
}

// The history as it stood at the end of that day.
pub fn History.up_to(self, last_day: Date) -> History {
  History { ..self, events: @events.filter(event => event.date() <= last_day) }
}

fn History.found(self) -> Network {
  new_parts = @parts.map(first => {
    FirstPart { part, upstream, cost, life_years, paid_by } = first
    NewPart { name: part, upstream, purchase: Purchase { cost, life_years, paid_by } }
  })

  Network.found(@founded, new_parts, @founders.map((household, at) => Connection { household, at }))
}

fn enter(edit network: Network, event: Event) -> EntryKind {
  match event {
    :join(Join { date, household, at }) => :joined(household, at, network.join(date, household, at))
    :move(Move { date, household, to }) => :moved(household, to, network.move(date, household, to))
    :leave(Leave { date, household }) => {
      network.leave(date, household)
      :left(household)
    }
    :replace(Replace { date, part, cost, life_years, paid_by, sold_for }) => {
      purchase = Purchase { cost, life_years, paid_by }
      :replaced(part, network.replace(date, part, purchase, sold_for), sold_for)
    }
    :install(Install { date, part, upstream, cost, life_years, paid_by }) => {
      purchase = Purchase { cost, life_years, paid_by }
      :installed(part, network.install(date, NewPart { name: part, upstream, purchase }))
    }
    :receive(Receive { date, from }) => {
      amounts = in_yen(from)
      network.receive(date, amounts)
      :received(amounts)
    }
    :pay_out(PayOut { date, to }) => {
      amounts = in_yen(to)
      network.pay_out(date, amounts)
      :paid_out(amounts)
    }
    :pay_supplier(PaySupplier { date, amount }) => {
      network.pay_supplier(date, amount)
      :paid_supplier(amount)
    }
  }
}

fn in_yen(listed: Map<Name, Int>) -> Amounts {
  var amounts = Amounts()
  for household, amount in listed {
    amounts[household] = Yen.of(amount) else fail Problem.below_one_yen(household)
  }

  amounts
}
