// Sunk cost, and how it keeps anyone from getting back more than they put in.
//
// A household gets money back in two ways. A newcomer's fee buys out some of its stake, and a sale
// gives it a share of the price, which comes out of no stake. So its net cost, which is what it has
// paid less its refunds, is in two pieces: what newcomers could still refund, and the rest, which
// is sunk. A sale may only refund what's sunk, or the same yen could be refunded again by a
// newcomer.
//
// `nobody_can_profit` says that no household's sunk cost, over all the parts, is below zero. Every
// Network meets that, because nothing but a sale lowers a sunk cost:
// - Time only turns stakes into sunk cost (`waiting_brings_no_profit`).
// - A payment for equipment is all stake, and a replacement sinks the old stakes (`Part.new` and
//   `renew`).
// - A fee adds to a stake, and its refunds come out of stakes (`admitting_keeps_sunk_costs`).
// - A departure moves no money (`leaving_brings_no_profit`).
// - A sale gives nobody more than their `sale_limit` (`share_price`).
// No stake is below zero, so the rule itself follows (`refunded_is_at_most_paid`).
//
// A function whose name ends in `_spec` says, for claims, what the one without that ending returns.
// Keep the two apart, so that one slip can't change both.
import time { Date }
import ./equipment
import ./money { Yen, amount_for }
import ./names { Name }
import ./part { Charge, Part }
import ./parts { Parts, are_valued_by, total_paid, total_refunded }

// The most that newcomers could still refund the household for this equipment.
// This rounds up, since any stake may get an odd yen when the stakes are next written down. Writing
// them down now would change those odd yen, and so a later fee.
fn refundable(part: Part, household: Name, date: Date) -> Yen {
  require part.valued_on <= date
  claim result == refundable_spec(part, household, date)

  stake = part.stake(household)
  if stake == 0 { return 0 }
  stake.mul_div(part.equipment.value_on(date), part.equipment.value_on(part.valued_on), :ceiling)
    else panic("a stake is part of the value, which never rises")
}

// What the household's stake is worth on a later date, rounded up.
pub spec fn refundable_spec(part: Part, household: Name, date: Date) -> Int {
  if date < part.valued_on { return part.stake_of(household) }
  portion(
    part.stake_of(household),
    part.equipment.value_on(date),
    part.equipment.value_on(part.valued_on),
  )
}

// `stake / whole` of the value, rounded up.
spec fn portion(stake: Int, value: Int, whole: Int) -> Int {
  if whole <= 0 { 0 } else { (stake * value).ceil_div(whole) }
}

// What the household has paid for the part, and can't get back from newcomers. It's below zero if
// a sale has refunded it more than that.
fn sunk_cost(part: Part, household: Name, date: Date) -> Int {
  require part.valued_on <= date
  claim result == sunk_cost_spec(part, household, date)

  part.paid_by(household) - part.refunded_to(household) - refundable(part, household, date)
}

pub spec fn sunk_cost_spec(part: Part, household: Name, date: Date) -> Int {
  opaque
  part.paid_by(household) - part.refunded_to(household) - refundable_spec(part, household, date)
}

pub spec fn total_sunk(parts: Parts, household: Name, date: Date) -> Int {
  opaque
  parts.values().sum(part => sunk_cost_spec(part, household, date))
}

// The most that a sale may refund the household: its sunk cost over all the parts, once the sold
// one is written off. What it pays for the new equipment doesn't count, since that's all stake.
pub fn sale_limit(parts: Parts, sold: Name, household: Name, date: Date) -> Yen {
  claim result == sale_limit_spec(parts, sold, household, date)

  var sunk = 0
  for at in 0..parts.size {
    invariant sunk == parts.values()[..at].sum(part => sunk_cost_spec(part, household, date))

    sunk += sunk_cost(parts.value_at(at), household, date)
  }

  sunk + refundable(parts[sold], household, date)
}

pub spec fn sale_limit_spec(parts: Parts, sold: Name, household: Name, date: Date) -> Int {
  total_sunk(parts, household, date)
    + if parts.get(sold) is some(part) { refundable_spec(part, household, date) } else { 0 }
}

// Nobody would get back more than they've paid, even if all their stakes were bought out that day.
pub spec fn nobody_can_profit(parts: Parts, date: Date) -> Bool {
  opaque
  every name: Name { total_sunk(parts, name, date) >= 0 }
}

pub proof fn refunded_is_at_most_paid(parts: Parts, household: Name, date: Date) {
  require are_valued_by(parts, date) and nobody_can_profit(parts, date)
  claim 0 <= total_refunded(parts, household) <= total_paid(parts, household)

  sunk_is_within_net_cost(parts.values(), household, date)
}

proof fn sunk_is_within_net_cost(all: [Part], household: Name, date: Date) {
  require every part in all { part.valued_on <= date }
  claim all.sum(part => sunk_cost_spec(part, household, date))
      + all.sum(part => part.refunded_to(household))
    <= all.sum(part => part.paid_by(household))

  if all.last() is some(last) {
    sunk_is_within_net_cost(all[..all.size - 1], household, date)
    sunk_cost_never_falls(last, household, date, date)
  }
}

pub proof fn waiting_brings_no_profit(parts: Parts, earlier: Date, later: Date) {
  require are_valued_by(parts, earlier) and nobody_can_profit(parts, earlier) and earlier <= later
  claim nobody_can_profit(parts, later)

  prove every name: Name {
    total_sunk(parts, name, earlier) <= total_sunk(parts, name, later)
  } by {
    prove every part in parts.values() {
      sunk_cost_spec(part, name, earlier) <= sunk_cost_spec(part, name, later)
    } by {
      sunk_cost_never_falls(part, name, earlier, later)
    }
  }
}

proof fn sunk_cost_never_falls(part: Part, household: Name, earlier: Date, later: Date) {
  require part.valued_on <= earlier <= later
  claim sunk_cost_spec(part, household, earlier) <= sunk_cost_spec(part, household, later)
  claim sunk_cost_spec(part, household, later)
    <= part.paid_by(household) - part.refunded_to(household)

  equipment.value_never_rises(part.equipment, earlier, later)
}

pub proof fn leaving_brings_no_profit(parts: Parts, earlier: Parts, date: Date) {
  require parts.keys() == earlier.keys() and nobody_can_profit(earlier, date)
  require every name, part in earlier { parts[name].has_same_money(part) }
  claim nobody_can_profit(parts, date)

  prove every name: Name {
    total_sunk(parts, name, date) == total_sunk(earlier, name, date)
  } by {
    prove every at in 0..parts.size {
      sunk_cost_spec(parts.value_at(at), name, date)
        == sunk_cost_spec(earlier.value_at(at), name, date)
    } by {
      same_money_sinks_alike(parts.value_at(at), earlier.value_at(at), name, date)
    }
  }
}

proof fn same_money_sinks_alike(part: Part, earlier: Part, household: Name, date: Date) {
  require part.has_same_money(earlier)
  claim sunk_cost_spec(part, household, date) == sunk_cost_spec(earlier, household, date)
}

// A fee buys a stake and a refund comes out of one, so neither lowers a sunk cost.
pub proof fn admitting_keeps_sunk_costs(
  part: Part,
  earlier: Part,
  newcomer: Name,
  charge: Charge,
  name: Name,
) {
  require earlier.valued_on <= part.valued_on and part.has_admitted(earlier, newcomer, charge)
  require charge.value == earlier.equipment.value_on(part.valued_on)
  require part.paid_by(name)
    == earlier.paid_by(name) + if name == newcomer { charge.fee } else { 0 }
  require part.refunded_to(name) == earlier.refunded_to(name) + amount_for(charge.refunds, name)
  claim sunk_cost_spec(part, name, part.valued_on) >= sunk_cost_spec(earlier, name, part.valued_on)

  fresh_stakes_have_full_worth(part)
}

pub proof fn fresh_stakes_have_full_worth(part: Part) {
  claim every name: Name {
    refundable_spec(part, name, part.valued_on) == part.stake_of(name)
  }
}
