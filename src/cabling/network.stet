// The books of a resident-funded network. Make one with `Network.found`, and then enter what
// happens to it in date order. An entry that's refused fails with a Problem, and changes nothing.
import time { Date }
import ./households {
  Households, are_on_tree, has_same_plugs, open_accounts, plug_in, plug_of, relies_on,
}
import ./money { Amounts, Name, Yen, add_amounts, amount_for }
import ./part { Charge, Part }
import ./problem { Problem }
import ./purchase { Purchase }
import ./tree { Tree }

pub type Network {
  pub readonly tree: Tree,
  pub readonly parts: Parts,
  households: Households,
  // The date of the latest entry.
  pub readonly today: Date,
  // All that has ever been paid in. No other total is larger, so while this fits, they all do.
  turnover: Yen,
}
  claim every name: Name { @parts.has(name) == @tree.upstream.has(name) }
  claim are_on_tree(@households, @tree)
  // A part's users are just the connected households whose path runs through it.
  claim has_right_users(@parts, @households, @tree)

pub type Parts = Map<Name, Part>

// `upstream` is the next part toward the outside line, and none for the part that meets it.
pub data NewPart { name: Name, upstream: Name? = none, purchase: Purchase }

pub type Connection = households.Connection

// What a newcomer pays, and who gets it. `charges` has the working for each part on their path,
// from the household to the outside line.
pub data Settlement { fee: Yen, refunds: Amounts, charges: Map<Name, Charge> }

pub data Account { household: Name, is_connected: Bool, paid: Yen, refunded: Yen }

// Starts the books on the day that the founders' equipment is installed. Each part has to be listed
// after the one that's upstream of it.
pub fn Network.found(date: Date, new_parts: [NewPart], founders: [Connection]) -> Network {
  tree = wire(new_parts)
  var households = Households()
  users = plug_in(edit households, tree, founders)
  spec founding = households

  var parts = Parts(), turnover: Yen = 0
  for done, new_part in new_parts {
    invariant every name: Name {
      parts.has(name) == any i in 0..done { new_parts[i].name == name }
    }

    invariant has_same_plugs(households, founding)
    invariant has_right_users(parts, founding, tree)

    its_users = users.get(new_part.name) else []
    equipment = new_part.purchase.equipment(new_part.name, date)
    payments = new_part.purchase.payments(new_part.name, its_users)
    check_room(turnover, equipment.cost)
    parts[new_part.name] = Part.new(equipment, its_users, payments)
    open_accounts(edit households, payments)
    turnover += equipment.cost
  }

  Network { tree, parts, households, today: date, turnover }
}

// Connects a household. To quote a fee without entering it, call this on a copy of the network.
pub fn Network.join(edit self, date: Date, household: Name, at: Name) -> Settlement {
  claim if fails { identical(self, old self) }
  claim fails
    == (date < old @today
      or (old self).plugged_into(household) is not none
      or not (old @tree).upstream.has(at)
      or fails :too_much_money)
  claim if succeeds { @tree.is_path(at, result.charges.keys()) }
  claim if succeeds {
    result.fee == result.charges.values().sum(charge => charge.fee)
  }

  claim if succeeds { result.fee == result.refunds.values().sum() }
  claim if succeeds { amount_for(result.refunds, household) == 0 }
  claim if succeeds {
    every name, charge in result.charges {
      (old @parts).get(name) is some(part) and charge.is_fair(part, household, date)
    }
  }

  claim if succeeds {
    every name, charge in result.charges {
      @parts[name].has_admitted((old @parts)[name], household, charge)
    }
  }

  // A household's refund is the sum of its refunds for the parts on the path, and for each of those
  // it gets no more than its stake.
  claim if succeeds {
    every name: Name {
      amount_for(result.refunds, name) == refunds_in(result.charges, name)
    }
  }

  claim if succeeds {
    every name, _ in result.refunds { has_stake_in(old @parts, result.charges.keys(), name) }
  }

  claim identical(@tree, old @tree)
  claim if succeeds {
    @differs_only_in(old self, result.charges.keys()) and @today == date
  }

  claim if succeeds { @has_moved(old self, household, at) }

  // The books record just what the settlement says.
  claim if succeeds {
    every name: Name {
      @paid_by(name) == (old self).paid_by(name) + if name == household { result.fee } else { 0 }
    }
  }

  claim if succeeds {
    every name: Name {
      @refunded_to(name) == (old self).refunded_to(name) + amount_for(result.refunds, name)
    }
  }

  @check_date(date)
  if @plugged_into(household) is not none { fail Problem.already_connected(household) }
  path = @tree.path_from(at)

  // The fee can't be more than the path is worth, and no later total can overflow if that fits.
  var worth = 0
  for name in path {
    worth =
      worth.checked_add(@parts[name].equipment.value_on(date)) else fail Problem.too_much_money
  }

  check_room(@turnover, worth)

  settlement = settle(edit @parts, path, household, date)
  @households[household] = at
  proof users_follow_plug(
    @parts,
    old @parts,
    @households,
    old @households,
    @tree,
    household,
    at,
    path,
    true,
  )
  @turnover += settlement.fee
  @today = date
  settlement
}

// Disconnects a household. No money moves until later newcomers buy out its stakes.
pub fn Network.leave(edit self, date: Date, household: Name) {
  claim if fails { identical(self, old self) }
  claim fails == (date < old @today or (old self).plugged_into(household) is none)
  claim every name: Name { @paid_by(name) == (old self).paid_by(name) }
  claim every name: Name { @refunded_to(name) == (old self).refunded_to(name) }
  claim has_same_stakes(@parts, old @parts)
  claim identical(@tree, old @tree)
  claim if succeeds { @has_moved(old self, household, none) and @today == date }

  @check_date(date)
  at = @plugged_into(household) else fail Problem.not_connected(household)
  path = @tree.path_from(at) catch _ { panic("a household is plugged into a part of the tree") }
  release(edit @parts, path, household)
  @households[household] = none
  proof users_follow_plug(
    @parts,
    old @parts,
    @households,
    old @households,
    @tree,
    household,
    at,
    path,
    false,
  )
  @today = date
}

// Replaces a part's equipment, and returns who pays what. The old equipment is written off.
pub fn Network.replace(edit self, date: Date, name: Name, purchase: Purchase) -> Amounts {
  claim if fails { identical(self, old self) }
  claim if succeeds { result.values().sum() == purchase.cost }
  claim if succeeds { @has_bought(name, purchase, date) and @today == date }
  claim if succeeds { @parts[name].is_owned_by(result) }
  claim identical(@tree, old @tree)
  claim @differs_only_in(old self, [name])
  claim has_same_plugs(@households, old @households)
  claim if succeeds { @has_recorded(old self, result) }

  @check_date(date)
  users = (@parts.get(name) else fail Problem.unknown_part(name)).users()
  equipment = purchase.equipment(name, date)
  payments = purchase.payments(name, users)
  check_room(@turnover, purchase.cost)

  @parts[name].replace(equipment, payments)
  @note_purchase(date, equipment.cost, payments)
  payments
}

// Extends the tree by one part, and returns who pays what. It has no users yet, so unless it's
// free, the purchase has to say who pays. That may be a household that's about to join.
pub fn Network.install(edit self, date: Date, new_part: NewPart) -> Amounts {
  claim if fails { identical(self, old self) }
  claim if succeeds { result.values().sum() == new_part.purchase.cost }
  claim if succeeds {
    @has_bought(new_part.name, new_part.purchase, date) and @today == date
  }

  claim if succeeds { @parts[new_part.name].is_owned_by(result) }
  claim if succeeds { @tree.has_added(old @tree, new_part.name, new_part.upstream) }
  claim @differs_only_in(old self, [new_part.name])
  claim has_same_plugs(@households, old @households)
  claim if succeeds { @has_recorded(old self, result) }

  @check_date(date)
  if @parts.has(new_part.name) { fail Problem.repeated_part(new_part.name) }
  equipment = new_part.purchase.equipment(new_part.name, date)
  payments = new_part.purchase.payments(new_part.name, [])
  check_room(@turnover, equipment.cost)

  @tree.add(new_part.name, new_part.upstream)
  @parts[new_part.name] = Part.new(equipment, [], payments)
  prove every household: Name {
    every name: Name {
      relies_on(@households, @tree, household, name)
        == relies_on(@households, old @tree, household, name)
    }
  } by {
    if plug_of(@households, household) is some(at) {
      tree.adding_keeps_paths(old @tree, @tree, new_part.name, new_part.upstream, at, name)
    }
  }

  @note_purchase(date, equipment.cost, payments)
  payments
}

// The accounts of everyone who has joined or paid, in the order that they first did.
pub fn Network.accounts(self) -> List<Account> {
  claim every account in result { account.refunded <= account.paid }

  @households.keys().map(household => @account(household))
}

pub fn Network.account(self, household: Name) -> Account {
  claim result.paid == @paid_by(household) and result.refunded == @refunded_to(household)
  claim result.refunded <= result.paid

  var paid = 0, refunded = 0
  for _, part in @parts {
    paid += part.paid_by(household)
    refunded += part.refunded_to(household)
  }

  Account { household, is_connected: @plugged_into(household) is not none, paid, refunded }
}

pub spec fn Network.paid_by(self, household: Name) -> Int { total_paid(@parts, household) }

pub spec fn Network.refunded_to(self, household: Name) -> Int { total_refunded(@parts, household) }

// The accounts differ from the earlier ones by just these payments.
pub spec fn Network.has_recorded(self, earlier: Network, payments: Amounts) -> Bool {
  every name: Name {
    @paid_by(name) == earlier.paid_by(name) + amount_for(payments, name)
      and @refunded_to(name) == earlier.refunded_to(name)
  }
}

// The part's equipment has the cost, date and life that were given.
pub spec fn Network.has_bought(self, name: Name, purchase: Purchase, date: Date) -> Bool {
  @parts.get(name) is some(part)
    and part.equipment.is_bought(purchase.cost, date, purchase.life_years)
}

// The books of every other part are as they were.
pub spec fn Network.differs_only_in(self, earlier: Network, names: [Name]) -> Bool {
  every name: Name {
    names.has(name) or identical(@parts.get(name), earlier.parts.get(name))
  }
}

// The household is now plugged in there, and the others are where they were.
pub spec fn Network.has_moved(self, earlier: Network, household: Name, at: Name?) -> Bool {
  every name: Name {
    @plugged_into(name) == if name == household { at } else { earlier.plugged_into(name) }
  }
}

// Returns none for a household that isn't connected.
pub fn Network.plugged_into(self, household: Name) -> Name? { try @households.get(household) }

// An entry in the past would change fees that have already been settled.
fn Network.check_date(self, date: Date) {
  if date < @today { fail Problem.out_of_order(@today) }
}

fn check_room(turnover: Yen, amount: Yen) {
  if amount > Int.max_value() - turnover { fail Problem.too_much_money }
}

fn Network.note_purchase(edit self, date: Date, cost: Yen, payments: Amounts) {
  open_accounts(edit @households, payments)
  @turnover += cost
  @today = date
}

fn wire(new_parts: [NewPart]) -> Tree {
  claim if succeeds {
    every name: Name {
      result.upstream.has(name) == any new_part in new_parts { new_part.name == name }
    }
  }

  var tree = Tree.new()
  for done, new_part in new_parts {
    invariant every name: Name {
      tree.upstream.has(name) == any i in 0..done { new_parts[i].name == name }
    }

    tree.add(new_part.name, new_part.upstream)
  }

  tree
}

fn settle(edit parts: Parts, path: [Name], newcomer: Name, date: Date) -> Settlement {
  proved require every j in 0..path.size {
    every i in 0..j { path[i] != path[j] }
  }

  claim result.charges.keys() == path
  claim result.fee == result.charges.values().sum(charge => charge.fee)
  claim result.fee == result.refunds.values().sum() and amount_for(result.refunds, newcomer) == 0
  claim every name, charge in result.charges {
    (old parts).get(name) is some(part) and charge.is_fair(part, newcomer, date)
  }

  claim has_switched(parts, old parts, path, newcomer, true)
  claim every name, charge in result.charges {
    parts.has(name) and parts[name].has_admitted((old parts)[name], newcomer, charge)
  }

  claim every name: Name {
    amount_for(result.refunds, name) == refunds_in(result.charges, name)
  }

  claim every name, _ in result.refunds { has_stake_in(old parts, path, name) }

  claim every name: Name {
    path.has(name) or identical(parts.get(name), (old parts).get(name))
  }

  claim every name: Name {
    total_paid(parts, name)
      == total_paid(old parts, name) + if name == newcomer { result.fee } else { 0 }
  }

  claim every name: Name {
    total_refunded(parts, name)
      == total_refunded(old parts, name) + amount_for(result.refunds, name)
  }

  var fee: Yen = 0, refunds = Amounts(), charges = Map<Name, Charge>()
  for done, name in path {
    invariant charges.keys() == path[..done]
    invariant every other: Name {
      charges.has(other) or identical(parts.get(other), (old parts).get(other))
    }

    invariant every other, charge in charges {
      (old parts).get(other) is some(part) and charge.is_fair(part, newcomer, date)
    }

    invariant every other, charge in charges {
      parts.has(other) and parts[other].has_admitted((old parts)[other], newcomer, charge)
    }

    invariant has_switched(parts, old parts, path[..done], newcomer, true)
    invariant every other: Name { amount_for(refunds, other) == refunds_in(charges, other) }
    invariant every other, _ in refunds { has_stake_in(old parts, path, other) }

    invariant fee == charges.values().sum(charge => charge.fee)
    invariant fee == refunds.values().sum() and amount_for(refunds, newcomer) == 0
    invariant every other: Name {
      total_paid(parts, other)
        == total_paid(old parts, other) + if other == newcomer { fee } else { 0 }
    }

    invariant every other: Name {
      total_refunded(parts, other) == total_refunded(old parts, other) + amount_for(refunds, other)
    }

    prove not charges.has(name)
    charge = parts[name].admit(newcomer, date)
    prove (old parts).has(name) and charge.is_fair((old parts)[name], newcomer, date)
    prove every other, _ in charge.refunds { (old parts)[name].stake_of(other) > 0 }
    prove every other, _ in charge.refunds { has_stake_in(old parts, path, other) }
    fee += charge.fee
    add_amounts(edit refunds, charge.refunds)
    charges[name] = charge
  }

  Settlement { fee, refunds, charges }
}

spec fn has_right_users(parts: Parts, households: Households, tree: Tree) -> Bool {
  every name, part in parts {
    every household: Name {
      part.is_used_by(household) == relies_on(households, tree, household, name)
    }
  }
}

// The household has started or stopped using the parts on the path, and nothing else has.
spec fn has_switched(
  parts: Parts,
  earlier: Parts,
  path: [Name],
  household: Name,
  is_user: Bool,
) -> Bool {
  opaque
  every name: Name {
    parts.has(name) == earlier.has(name)
      and if parts.has(name) {
        every other: Name {
          parts[name].is_used_by(other)
            == if other == household and path.has(name) {
              is_user
            } else {
              earlier[name].is_used_by(other)
            }
        }
      }
  }
}

proof fn users_follow_plug(
  parts: Parts,
  earlier_parts: Parts,
  plugs: Households,
  earlier_plugs: Households,
  tree: Tree,
  household: Name,
  at: Name,
  path: [Name],
  is_joining: Bool,
) {
  require has_right_users(earlier_parts, earlier_plugs, tree)
  require has_switched(parts, earlier_parts, path, household, is_joining)
  require every name: Name { path.has(name) == tree.leads_through(at, name) }
  require every other: Name {
    other == household or plug_of(plugs, other) == plug_of(earlier_plugs, other)
  }

  require plug_of(if is_joining { plugs } else { earlier_plugs }, household) == some(at)
  require plug_of(if is_joining { earlier_plugs } else { plugs }, household) is none
  claim has_right_users(parts, plugs, tree)
}

spec fn has_stake_in(parts: Parts, path: [Name], household: Name) -> Bool {
  any name in path {
    parts.get(name) is some(part) and part.stake_of(household) > 0
  }
}

fn release(edit parts: Parts, path: [Name], user: Name) {
  claim has_switched(parts, old parts, path, user, false)
  claim has_same_stakes(parts, old parts)
  claim every name: Name { total_paid(parts, name) == total_paid(old parts, name) }
  claim every name: Name {
    total_refunded(parts, name) == total_refunded(old parts, name)
  }

  for done, name in path {
    invariant every other: Name { total_paid(parts, other) == total_paid(old parts, other) }
    invariant every other: Name {
      total_refunded(parts, other) == total_refunded(old parts, other)
    }

    invariant has_switched(parts, old parts, path[..done], user, false)
    invariant has_same_stakes(parts, old parts)

    parts[name].release(user)
  }
}

spec fn has_same_stakes(parts: Parts, earlier: Parts) -> Bool {
  every name: Name {
    parts.has(name) == earlier.has(name)
      and if parts.has(name) { parts[name].has_same_stakes(earlier[name]) }
  }
}

spec fn refunds_in(charges: Map<Name, Charge>, household: Name) -> Int {
  charges.values().sum(charge => amount_for(charge.refunds, household))
}

spec fn total_paid(parts: Parts, household: Name) -> Int {
  parts.values().sum(part => part.paid_by(household))
}

spec fn total_refunded(parts: Parts, household: Name) -> Int {
  parts.values().sum(part => part.refunded_to(household))
}
