// The books of all the parts, and how a join, a move, a departure or a replacement changes them.
import time { Date }
import ./equipment { Equipment }
import ./households { Households, plug_of, relies_on }
import ./money { Amounts, Yen, add_amounts, amount_for }
import ./names { Name }
import ./part { Charge, Part }
import ./sunk_cost {
  nobody_can_profit, refundable_spec, sale_limit_spec, sunk_cost_spec, total_sunk,
}
import ./tree { Tree }

pub type Parts = Map<Name, Part>

// What a newcomer pays, and who gets it. `charges` has the working for each part on their path,
// from the household to the outside line. For a move, it has just the parts that are new to them.
pub data Settlement { fee: Yen, refunds: Amounts, charges: Map<Name, Charge> }

pub fn settle(edit parts: Parts, path: [Name], newcomer: Name, date: Date) -> Settlement {
  proved require every j in 0..path.size {
    every i in 0..j { path[i] != path[j] }
  }

  proved require are_valued_by(parts, date)
  claim result.charges.keys() == path
  claim are_valued_by(parts, date)
  claim result.fee == result.charges.values().sum(charge => charge.fee)
  claim result.fee == result.refunds.values().sum() and amount_for(result.refunds, newcomer) == 0
  claim every name, charge in result.charges {
    (old parts).get(name) is some(part) and charge.is_fair(part, newcomer, date)
  }

  claim has_switched(parts, old parts, path, newcomer, true)
  claim every name, charge in result.charges {
    parts.has(name) and parts[name].has_admitted((old parts)[name], newcomer, charge)
  }

  claim every name, charge in result.charges {
    parts[name].has_put_users_first((old parts)[name], charge)
      and parts[name].has_passed_nobody_over(newcomer, charge)
  }

  claim every name: Name {
    amount_for(result.refunds, name) == refunds_in(result.charges, name)
  }

  claim every name, _ in result.refunds { has_stake_in(old parts, path, name) }

  claim every name: Name {
    path.has(name) or identical(parts.get(name), (old parts).get(name))
  }

  claim every name: Name {
    total_paid(parts, name)
      == total_paid(old parts, name) + if name == newcomer { result.fee } else { 0 }
  }

  claim every name: Name {
    total_refunded(parts, name)
      == total_refunded(old parts, name) + amount_for(result.refunds, name)
  }

  claim if nobody_can_profit(old parts, date) { nobody_can_profit(parts, date) }

  var fee: Yen = 0, refunds = Amounts(), charges = Map<Name, Charge>()
  for done, name in path {
    invariant charges.keys() == path[..done]
    invariant are_valued_by(parts, date)
    invariant if nobody_can_profit(old parts, date) { nobody_can_profit(parts, date) }
    invariant every other: Name {
      charges.has(other) or identical(parts.get(other), (old parts).get(other))
    }

    invariant every other, charge in charges {
      (old parts).get(other) is some(part) and charge.is_fair(part, newcomer, date)
    }

    invariant every other, charge in charges {
      parts.has(other) and parts[other].has_admitted((old parts)[other], newcomer, charge)
    }

    invariant every other, charge in charges {
      parts[other].has_put_users_first((old parts)[other], charge)
        and parts[other].has_passed_nobody_over(newcomer, charge)
    }

    invariant every other: Name { amount_for(refunds, other) == refunds_in(charges, other) }
    invariant every other, _ in refunds { has_stake_in(old parts, path, other) }

    invariant fee == charges.values().sum(charge => charge.fee)
    invariant fee == refunds.values().sum() and amount_for(refunds, newcomer) == 0
    invariant every other: Name {
      total_paid(parts, other)
        == total_paid(old parts, other) + if other == newcomer { fee } else { 0 }
    }

    invariant every other: Name {
      total_refunded(parts, other) == total_refunded(old parts, other) + amount_for(refunds, other)
    }

    prove not charges.has(name)
    charge = admit(edit parts, name, newcomer, date)
    prove (old parts).has(name) and charge.is_fair((old parts)[name], newcomer, date)
    prove every other, _ in charge.refunds { (old parts)[name].stake_of(other) > 0 }
    prove every other, _ in charge.refunds { has_stake_in(old parts, path, other) }
    prove parts[name].has_admitted((old parts)[name], newcomer, charge)
    prove parts[name].has_put_users_first((old parts)[name], charge)
    prove parts[name].has_passed_nobody_over(newcomer, charge)
    fee += charge.fee
    add_amounts(edit refunds, charge.refunds)
    charges[name] = charge
  }

  proof admitting_adds_user(parts, old parts, path, newcomer, charges)
  Settlement { fee, refunds, charges }
}

// This is a function of its own to keep the proof of `settle` short.
fn admit(edit parts: Parts, name: Name, newcomer: Name, date: Date) -> Charge {
  claim every other: Name {
    total_paid(parts, other)
      == total_paid(old parts, other) + if other == newcomer { result.fee } else { 0 }
  }

  claim every other: Name {
    total_refunded(parts, other)
      == total_refunded(old parts, other) + amount_for(result.refunds, other)
  }

  claim if nobody_can_profit(old parts, date) { nobody_can_profit(parts, date) }

  charge = parts[name].admit(newcomer, date)
  prove every other: Name {
    sunk_cost_spec(parts[name], other, date) >= sunk_cost_spec((old parts)[name], other, date)
  } by {
    sunk_cost.admitting_keeps_sunk_costs(parts[name], (old parts)[name], newcomer, charge, other)
  }

  prove every other: Name {
    total_sunk(parts, other, date) >= total_sunk(old parts, other, date)
  }

  charge
}

pub fn release(edit parts: Parts, path: [Name], user: Name) {
  claim has_switched(parts, old parts, path, user, false)
  claim has_same_stakes(parts, old parts)
  claim every name, part in old parts { parts[name].has_same_money(part) }
  claim every name: Name {
    path.has(name) or identical(parts.get(name), (old parts).get(name))
  }

  claim every name: Name { total_paid(parts, name) == total_paid(old parts, name) }
  claim every name: Name {
    total_refunded(parts, name) == total_refunded(old parts, name)
  }

  claim parts.keys() == (old parts).keys()

  for done, name in path {
    invariant parts.keys() == (old parts).keys()
    invariant every other: Name { total_paid(parts, other) == total_paid(old parts, other) }
    invariant every other: Name {
      total_refunded(parts, other) == total_refunded(old parts, other)
    }

    invariant has_switched(parts, old parts, path[..done], user, false)
    invariant has_same_stakes(parts, old parts)
    invariant every other, part in old parts { parts[other].has_same_money(part) }
    invariant every other: Name {
      path[..done].has(other) or identical(parts.get(other), (old parts).get(other))
    }

    parts[name].release(user)
  }
}

// This is a function of its own to keep the proof of `Network.replace` short.
pub fn renew(
  edit parts: Parts,
  name: Name,
  equipment: Equipment,
  payments: Amounts,
  refunds: Amounts,
) {
  proved require payments.values().sum() == equipment.cost
  claim every other: Name {
    total_paid(parts, other) == total_paid(old parts, other) + amount_for(payments, other)
  }

  claim every other: Name {
    total_refunded(parts, other) == total_refunded(old parts, other) + amount_for(refunds, other)
  }

  claim every other: Name {
    total_sunk(parts, other, equipment.installed)
      == sale_limit_spec(old parts, name, other, equipment.installed) - amount_for(refunds, other)
  }

  claim every other: Name {
    parts[name].is_used_by(other) == (old parts)[name].is_used_by(other)
  }

  claim parts[name].user_count() == (old parts)[name].user_count()
  claim parts[name].equipment == equipment and parts[name].valued_on == equipment.installed
  claim parts[name].is_owned_by(payments)
  claim every other: Name {
    other == name or identical(parts.get(other), (old parts).get(other))
  }

  parts[name].replace(equipment, payments, refunds)
  prove every other: Name {
    sunk_cost_spec(parts[name], other, equipment.installed)
      == sunk_cost_spec((old parts)[name], other, equipment.installed)
        + refundable_spec((old parts)[name], other, equipment.installed)
        - amount_for(refunds, other)
  }

  prove every other: Name {
    total_sunk(parts, other, equipment.installed)
        - sunk_cost_spec(parts[name], other, equipment.installed)
      == total_sunk(old parts, other, equipment.installed)
        - sunk_cost_spec((old parts)[name], other, equipment.installed)
  }
}

// What the household has paid and been refunded, over all the parts.
pub fn totals_of(parts: Parts, household: Name) -> (Yen, Yen) {
  claim result.0 == total_paid(parts, household) and result.1 == total_refunded(parts, household)

  var paid = 0, refunded = 0
  for _, part in parts {
    paid += part.paid_by(household)
    refunded += part.refunded_to(household)
  }

  (paid, refunded)
}

pub spec fn are_valued_by(parts: Parts, date: Date) -> Bool {
  every _, part in parts { part.valued_on <= date }
}

pub spec fn all_have_accounts(parts: Parts, households: Households) -> Bool {
  every name: Name { households.has(name) or total_paid(parts, name) == 0 }
}

pub spec fn has_right_users(parts: Parts, households: Households, tree: Tree) -> Bool {
  every name, part in parts {
    every household: Name {
      part.is_used_by(household) == relies_on(households, tree, household, name)
    }
  }
}

// The household has started or stopped using the parts on the path, and nothing else has.
pub spec fn has_switched(
  parts: Parts,
  earlier: Parts,
  path: [Name],
  household: Name,
  is_user: Bool,
) -> Bool {
  opaque
  every name: Name {
    parts.has(name) == earlier.has(name)
      and if parts.has(name) {
        every other: Name {
          parts[name].is_used_by(other)
            == if other == household and path.has(name) {
              is_user
            } else {
              earlier[name].is_used_by(other)
            }
        }
      }
  }
}

pub spec fn has_stake_in(parts: Parts, path: [Name], household: Name) -> Bool {
  any name in path {
    parts.get(name) is some(part) and part.stake_of(household) > 0
  }
}

pub spec fn has_same_stakes(parts: Parts, earlier: Parts) -> Bool {
  every name: Name {
    parts.has(name) == earlier.has(name)
      and if parts.has(name) { parts[name].has_same_stakes(earlier[name]) }
  }
}

pub spec fn worth_of(parts: Parts, path: [Name], date: Date) -> Int {
  path.sum(name => if parts.get(name) is some(part) and part.equipment.installed <= date {
    part.equipment.value_on(date)
  } else {
    0
  })
}

pub spec fn refunds_in(charges: Map<Name, Charge>, household: Name) -> Int {
  charges.values().sum(charge => amount_for(charge.refunds, household))
}

pub spec fn total_paid(parts: Parts, household: Name) -> Int {
  opaque
  parts.values().sum(part => part.paid_by(household))
}

pub spec fn total_refunded(parts: Parts, household: Name) -> Int {
  opaque
  parts.values().sum(part => part.refunded_to(household))
}

proof fn admitting_adds_user(
  parts: Parts,
  earlier: Parts,
  path: [Name],
  newcomer: Name,
  charges: Map<Name, Charge>,
) {
  require charges.keys() == path
  require every name: Name {
    charges.has(name) or identical(parts.get(name), earlier.get(name))
  }

  require every name, charge in charges {
    parts.has(name)
      and earlier.has(name)
      and parts[name].has_admitted(earlier[name], newcomer, charge)
  }

  claim has_switched(parts, earlier, path, newcomer, true)

  prove every name: Name { charges.has(name) == path.has(name) }
}

pub proof fn users_follow_plug(
  parts: Parts,
  earlier_parts: Parts,
  plugs: Households,
  earlier_plugs: Households,
  tree: Tree,
  household: Name,
  at: Name,
  path: [Name],
  is_joining: Bool,
) {
  require has_right_users(earlier_parts, earlier_plugs, tree)
  require has_switched(parts, earlier_parts, path, household, is_joining)
  require every name: Name { path.has(name) == tree.leads_through(at, name) }
  require every other: Name {
    other == household or plug_of(plugs, other) == plug_of(earlier_plugs, other)
  }

  require plug_of(if is_joining { plugs } else { earlier_plugs }, household) == some(at)
  require plug_of(if is_joining { earlier_plugs } else { plugs }, household) is none
  claim has_right_users(parts, plugs, tree)
}

pub proof fn users_follow_move(
  parts: Parts,
  released: Parts,
  earlier_parts: Parts,
  plugs: Households,
  earlier_plugs: Households,
  tree: Tree,
  household: Name,
  gained: [Name],
  lost: [Name],
) {
  require has_right_users(earlier_parts, earlier_plugs, tree)
  require has_switched(released, earlier_parts, lost, household, false)
  require has_switched(parts, released, gained, household, true)
  require every name: Name {
    relies_on(plugs, tree, household, name)
      == (gained.has(name)
        or (relies_on(earlier_plugs, tree, household, name) and not lost.has(name)))
  }

  require every other: Name {
    other == household or plug_of(plugs, other) == plug_of(earlier_plugs, other)
  }

  claim has_right_users(parts, plugs, tree)
}
