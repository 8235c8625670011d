// The books of a resident-funded network. Make one with `Network.found`, and then enter what
// happens to it in date order. An entry that's refused fails with a Problem, and changes nothing.
import time { Date }
import ./money { Amounts, Name, Yen, add_amounts, amount_for }
import ./part { Charge, Part }
import ./problem { Problem }
import ./purchase { Purchase }
import ./tree { Tree }

pub type Network {
  pub readonly tree: Tree,
  pub readonly parts: Map<Name, Part>,
  // Everyone who has joined or paid, with the part that they're plugged into, if they are.
  households: Map<Name, Name?>,
  // The date of the latest entry.
  pub readonly today: Date,
  // All that has ever been paid in. No other total is larger, so while this fits, they all do.
  turnover: Yen,
}

// `upstream` is the next part toward the outside line, and none for the part that meets it.
pub data NewPart { name: Name, upstream: Name? = none, purchase: Purchase }

// `at` is the part that the household plugs into.
pub data Connection { household: Name, at: Name }

// What a newcomer pays, and who gets it. `charges` has the working for each part on their path,
// from the household to the outside line.
pub data Settlement { fee: Yen, refunds: Amounts, charges: Map<Name, Charge> }

pub data Account { household: Name, is_connected: Bool, paid: Yen, refunded: Yen }

// Starts the books on the day that the founders' equipment is installed. Each part has to be listed
// after the one that's upstream of it.
pub fn Network.found(date: Date, new_parts: [NewPart], founders: [Connection]) -> Network {
  var tree = Tree.new()
  for new_part in new_parts { tree.add(new_part.name, new_part.upstream) }

  var households = Map<Name, Name?>(), users = Map<Name, List<Name>>()
  for founder in founders {
    if households.has(founder.household) { fail Problem.already_connected(founder.household) }
    households[founder.household] = founder.at
    for name in tree.path_from(founder.at) { users.get_or_insert(name, []).push(founder.household) }
  }

  var network = Network { tree, parts: Map(), households, today: date, turnover: 0 }
  for new_part in new_parts {
    its_users = users.get_or_insert(new_part.name, [])
    equipment = new_part.purchase.equipment(new_part.name, date)
    payments = new_part.purchase.payments(new_part.name, its_users)
    network.check_room_for(equipment.cost)
    network.parts[new_part.name] = Part.new(equipment, its_users, payments)
    network.note_purchase(date, payments)
  }

  network
}

// Connects a household. To quote a fee without entering it, call this on a copy of the network.
pub fn Network.join(edit self, date: Date, household: Name, at: Name) -> Settlement {
  claim if fails { identical(self, old self) }
  claim fails
    == (date < old @today
      or (old self).plugged_into(household) is not none
      or not (old @tree).upstream.has(at)
      or fails :too_much_money)
  claim if succeeds { @tree.is_path(at, result.charges.keys()) }
  claim if succeeds {
    result.fee == result.charges.values().sum(charge => charge.fee)
  }

  claim if succeeds { result.fee == result.refunds.values().sum() }
  claim if succeeds { amount_for(result.refunds, household) == 0 }
  claim if succeeds {
    every name, charge in result.charges {
      (old @parts).get(name) is some(part) and charge.is_fair(part, household, date)
    }
  }

  claim if succeeds {
    every name, charge in result.charges {
      @parts[name].has_admitted((old @parts)[name], household, charge)
    }
  }

  // A household's refund is the sum of its refunds for the parts on the path, and for each of those
  // it gets no more than its stake.
  claim if succeeds {
    every name: Name {
      amount_for(result.refunds, name) == refunds_in(result.charges, name)
    }
  }

  claim if succeeds {
    every name, _ in result.refunds { has_stake_in(old @parts, result.charges.keys(), name) }
  }

  claim identical(@tree, old @tree)
  claim if succeeds {
    @differs_only_in(old self, result.charges.keys()) and @today == date
  }

  // The books record just what the settlement says.
  claim if succeeds {
    every name: Name {
      @paid_by(name) == (old self).paid_by(name) + if name == household { result.fee } else { 0 }
    }
  }

  claim if succeeds {
    every name: Name {
      @refunded_to(name) == (old self).refunded_to(name) + amount_for(result.refunds, name)
    }
  }

  @check_date(date)
  if @plugged_into(household) is not none { fail Problem.already_connected(household) }
  path = @tree.path_from(at)

  // The fee can't be more than the path is worth, and no later total can overflow if that fits.
  var worth = 0
  for name in path {
    worth =
      worth.checked_add(@parts[name].equipment.value_on(date)) else fail Problem.too_much_money
  }

  @check_room_for(worth)

  settlement = settle(edit @parts, path, household, date)
  @households[household] = at
  @turnover += settlement.fee
  @today = date
  settlement
}

// Disconnects a household. No money moves until later newcomers buy out its stakes.
pub fn Network.leave(edit self, date: Date, household: Name) {
  claim if fails { identical(self, old self) }
  claim fails == (date < old @today or (old self).plugged_into(household) is none)
  claim every name: Name { @paid_by(name) == (old self).paid_by(name) }
  claim every name: Name { @refunded_to(name) == (old self).refunded_to(name) }
  claim @has_same_stakes(old self)

  @check_date(date)
  at = @plugged_into(household) else fail Problem.not_connected(household)
  path = @tree.path_from(at) catch _ { panic("a household is plugged into a part of the tree") }
  for name in path {
    invariant every other: Name { @paid_by(other) == (old self).paid_by(other) }
    invariant every other: Name { @refunded_to(other) == (old self).refunded_to(other) }
    invariant @has_same_stakes(old self)

    @parts[name].release(household)
  }

  @households[household] = none
  @today = date
}

// Replaces a part's equipment, and returns who pays what. The old equipment is written off.
pub fn Network.replace(edit self, date: Date, name: Name, purchase: Purchase) -> Amounts {
  claim if fails { identical(self, old self) }
  claim if succeeds { result.values().sum() == purchase.cost }
  claim if succeeds { @has_bought(name, purchase, date) and @today == date }
  claim if succeeds { @parts[name].is_owned_by(result) }
  claim identical(@tree, old @tree)
  claim @differs_only_in(old self, [name])
  claim if succeeds { @has_recorded(old self, result) }

  @check_date(date)
  users = (@parts.get(name) else fail Problem.unknown_part(name)).users()
  equipment = purchase.equipment(name, date)
  payments = purchase.payments(name, users)
  @check_room_for(purchase.cost)

  @parts[name].replace(equipment, payments)
  @note_purchase(date, payments)
  payments
}

// Extends the tree by one part, and returns who pays what. It has no users yet, so unless it's
// free, the purchase has to say who pays. That may be a household that's about to join.
pub fn Network.install(edit self, date: Date, new_part: NewPart) -> Amounts {
  claim if fails { identical(self, old self) }
  claim if succeeds { result.values().sum() == new_part.purchase.cost }
  claim if succeeds {
    @has_bought(new_part.name, new_part.purchase, date) and @today == date
  }

  claim if succeeds { @parts[new_part.name].is_owned_by(result) }
  claim if succeeds { @tree.has_added(old @tree, new_part.name, new_part.upstream) }
  claim @differs_only_in(old self, [new_part.name])
  claim if succeeds { @has_recorded(old self, result) }

  @check_date(date)
  if @parts.has(new_part.name) { fail Problem.repeated_part(new_part.name) }
  equipment = new_part.purchase.equipment(new_part.name, date)
  payments = new_part.purchase.payments(new_part.name, [])
  @check_room_for(equipment.cost)

  @tree.add(new_part.name, new_part.upstream)
  @parts[new_part.name] = Part.new(equipment, [], payments)
  @note_purchase(date, payments)
  payments
}

// The accounts of everyone who has joined or paid, in the order that they first did.
pub fn Network.accounts(self) -> List<Account> {
  claim every account in result { account.refunded <= account.paid }

  @households.keys().map(household => @account(household))
}

pub fn Network.account(self, household: Name) -> Account {
  claim result.paid == @paid_by(household) and result.refunded == @refunded_to(household)
  claim result.refunded <= result.paid

  var paid = 0, refunded = 0
  for _, part in @parts {
    paid += part.paid_by(household)
    refunded += part.refunded_to(household)
  }

  Account { household, is_connected: @plugged_into(household) is not none, paid, refunded }
}

pub spec fn Network.paid_by(self, household: Name) -> Int { total_paid(@parts, household) }

pub spec fn Network.refunded_to(self, household: Name) -> Int { total_refunded(@parts, household) }

// The accounts differ from the earlier ones by just these payments.
pub spec fn Network.has_recorded(self, earlier: Network, payments: Amounts) -> Bool {
  every name: Name {
    @paid_by(name) == earlier.paid_by(name) + amount_for(payments, name)
      and @refunded_to(name) == earlier.refunded_to(name)
  }
}

// The part's equipment has the cost, date and life that were given.
pub spec fn Network.has_bought(self, name: Name, purchase: Purchase, date: Date) -> Bool {
  @parts.get(name) is some(part)
    and part.equipment.is_bought(purchase.cost, date, purchase.life_years)
}

// The books of every other part are as they were.
pub spec fn Network.differs_only_in(self, earlier: Network, names: [Name]) -> Bool {
  every name: Name {
    names.has(name) or identical(@parts.get(name), earlier.parts.get(name))
  }
}

pub spec fn Network.has_same_stakes(self, earlier: Network) -> Bool {
  every name: Name {
    @parts.has(name) == earlier.parts.has(name)
      and if @parts.has(name) { @parts[name].has_same_stakes(earlier.parts[name]) }
  }
}

// Returns none for a household that isn't connected.
pub fn Network.plugged_into(self, household: Name) -> Name? { try @households.get(household) }

// An entry in the past would change fees that have already been settled.
fn Network.check_date(self, date: Date) {
  if date < @today { fail Problem.out_of_order(@today) }
}

fn Network.check_room_for(self, amount: Yen) {
  if amount > Int.max_value() - @turnover { fail Problem.too_much_money }
}

fn Network.note_purchase(edit self, date: Date, payments: Amounts) {
  for household, amount in payments {
    if not @households.has(household) { @households[household] = none }
    @turnover += amount
  }

  @today = date
}

fn settle(edit parts: Map<Name, Part>, path: [Name], newcomer: Name, date: Date) -> Settlement {
  proved require every j in 0..path.size {
    every i in 0..j { path[i] != path[j] }
  }

  claim result.charges.keys() == path
  claim result.fee == result.charges.values().sum(charge => charge.fee)
  claim result.fee == result.refunds.values().sum() and amount_for(result.refunds, newcomer) == 0
  claim every name, charge in result.charges {
    (old parts).get(name) is some(part) and charge.is_fair(part, newcomer, date)
  }

  claim every name, charge in result.charges {
    parts.has(name) and parts[name].has_admitted((old parts)[name], newcomer, charge)
  }

  claim every name: Name {
    amount_for(result.refunds, name) == refunds_in(result.charges, name)
  }

  claim every name, _ in result.refunds { has_stake_in(old parts, path, name) }

  claim every name: Name {
    path.has(name) or identical(parts.get(name), (old parts).get(name))
  }

  claim every name: Name {
    total_paid(parts, name)
      == total_paid(old parts, name) + if name == newcomer { result.fee } else { 0 }
  }

  claim every name: Name {
    total_refunded(parts, name)
      == total_refunded(old parts, name) + amount_for(result.refunds, name)
  }

  var fee: Yen = 0, refunds = Amounts(), charges = Map<Name, Charge>()
  for done, name in path {
    invariant charges.keys() == path[..done]
    invariant every other: Name {
      charges.has(other) or identical(parts.get(other), (old parts).get(other))
    }

    invariant every other, charge in charges {
      (old parts).get(other) is some(part) and charge.is_fair(part, newcomer, date)
    }

    invariant every other, charge in charges {
      parts.has(other) and parts[other].has_admitted((old parts)[other], newcomer, charge)
    }

    invariant every other: Name { amount_for(refunds, other) == refunds_in(charges, other) }
    invariant every other, _ in refunds { has_stake_in(old parts, path, other) }

    invariant fee == charges.values().sum(charge => charge.fee)
    invariant fee == refunds.values().sum() and amount_for(refunds, newcomer) == 0
    invariant every other: Name {
      total_paid(parts, other)
        == total_paid(old parts, other) + if other == newcomer { fee } else { 0 }
    }

    invariant every other: Name {
      total_refunded(parts, other) == total_refunded(old parts, other) + amount_for(refunds, other)
    }

    prove not charges.has(name)
    charge = parts[name].admit(newcomer, date)
    prove (old parts).has(name) and charge.is_fair((old parts)[name], newcomer, date)
    prove every other, _ in charge.refunds { (old parts)[name].stake_of(other) > 0 }
    prove every other, _ in charge.refunds { has_stake_in(old parts, path, other) }
    fee += charge.fee
    add_amounts(edit refunds, charge.refunds)
    charges[name] = charge
  }

  Settlement { fee, refunds, charges }
}

spec fn has_stake_in(parts: Map<Name, Part>, path: [Name], household: Name) -> Bool {
  any name in path {
    parts.get(name) is some(part) and part.stake_of(household) > 0
  }
}

spec fn refunds_in(charges: Map<Name, Charge>, household: Name) -> Int {
  charges.values().sum(charge => amount_for(charge.refunds, household))
}

spec fn total_paid(parts: Map<Name, Part>, household: Name) -> Int {
  parts.values().sum(part => part.paid_by(household))
}

spec fn total_refunded(parts: Map<Name, Part>, household: Name) -> Int {
  parts.values().sum(part => part.refunded_to(household))
}
