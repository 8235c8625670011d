// Finds an entry that was pasted twice, and so would count its money twice.
import cabling { Name, Years, Yen }
import time { Date }
import ./history { Event, PaySupplier, Replace }

// The event at `index` equals the earlier one at `original`.
pub data Repeat { index: Int, original: Int }

// No receipt, payout, payment to suppliers or replacement equals an earlier event.
pub spec fn has_no_copies(events: [Event]) -> Bool {
  every index, event in events {
    if must_be_unique(event) {
      every earlier in 0..index { events[earlier] != event }
    }
  }
}

pub spec fn Repeat.is_in(self, events: [Event]) -> Bool {
  0 <= @original < @index < events.size
    and must_be_unique(events[@index])
    and events[@original] == events[@index]
}

spec fn must_be_unique(event: Event) -> Bool {
  event is :receive(_) | :pay_out(_) | :pay_supplier(_) | :replace(_)
}

pub fn first_repeat(events: [Event]) -> Repeat? {
  claim if result is some(repeat) { repeat.is_in(events) } else { has_no_copies(events) }

  var positions = Map<Fingerprint, Int>()
  for index, event in events {
    invariant has_no_copies(events[..index])
    invariant every key, at in positions {
      0 <= at < index and fingerprint(events[at]) == some(key)
    }

    invariant every at in 0..index {
      if fingerprint(events[at]) is some(key) { positions.has(key) }
    }

    key = fingerprint(event) else continue
    prove every at in 0..index {
      (fingerprint(events[at]) == some(key)) == (events[at] == event)
    } by {
      fingerprints_tell_apart(events[at], event)
    }

    if positions.get(key) is some(original) { return Repeat { index, original } }
    positions[key] = index
  }

  none
}

// An event in a form that can be a key, so that it needn't be compared with all the earlier ones.
type Fingerprint =
  | receive(Date, List<MapEntry<Name, Int>>)
  | pay_out(Date, List<MapEntry<Name, Int>>)
  | pay_supplier(PaySupplier)
  | replace(Date, Name, cost: Yen, Years, paid_by: List<MapEntry<Name, Yen>>?, sold_for: Yen?)

fn fingerprint(event: Event) -> Fingerprint? {
  claim (result is not none) == must_be_unique(event)

  match event {
    :receive(receipt) => :receive(receipt.date, by_name(receipt.from))
    :pay_out(payout) => :pay_out(payout.date, by_name(payout.to))
    :pay_supplier(payment) => :pay_supplier(payment)
    :replace(Replace { date, part, cost, life_years, paid_by, sold_for }) =>
      :replace(date, part, cost, life_years, paid_by.map(payers => by_name(payers)), sold_for)
    :join(_) | :move(_) | :leave(_) | :install(_) => none
  }
}

fn by_name<V: Key + Copy>(amounts: Map<Name, V>) -> List<MapEntry<Name, V>> {
  amounts.entry_list().sorted_by(entry => entry.key)
}

proof fn fingerprints_tell_apart(event: Event, other: Event) {
  require must_be_unique(other)
  claim (fingerprint(event) == fingerprint(other)) == (event == other)

  // Only the lists of amounts need a reason, since every other field is kept as it is.
  match (event, other) {
    (:receive(one), :receive(two)) => only_order_is_lost(one.from, two.from)
    (:pay_out(one), :pay_out(two)) => only_order_is_lost(one.to, two.to)
    (:replace(one), :replace(two)) => if one.paid_by is some(payers)
        and two.paid_by is some(others) {
      only_order_is_lost(payers, others)
    }
    else => {}
  }
}

proof fn only_order_is_lost<V: Key + Copy>(amounts: Map<Name, V>, other: Map<Name, V>) {
  claim (by_name(amounts) == by_name(other)) == (amounts == other)

  if amounts == other {
    permutation_of_equal_maps(amounts, other)
    same_members_sorted(by_name(amounts), by_name(other), (one, two) => one.key < two.key)
  }
}
