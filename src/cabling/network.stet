// The books of a resident-funded network. Make one with `Network.found`, and then enter what
// happens to it in date order. An entry that's refused fails with a Problem, and changes nothing.
import time { Date }
import ./money { Amounts, Name, Yen }
import ./part { Part }
import ./problem { Problem }
import ./purchase { Purchase }
import ./tree { Tree }

pub type Network {
  pub readonly tree: Tree,
  pub readonly parts: Map<Name, Part>,
  // Everyone who has joined or paid, with the part that they're plugged into, if they are.
  households: Map<Name, Name?>,
  // The date of the latest entry.
  pub readonly today: Date,
  // All that has ever been paid in. No other total is larger, so while this fits, they all do.
  turnover: Yen,
}

// `upstream` is the next part toward the outside line, and none for the part that meets it.
pub data NewPart { name: Name, upstream: Name? = none, purchase: Purchase }

// `at` is the part that the household plugs into.
pub data Connection { household: Name, at: Name }

pub data Account { household: Name, is_connected: Bool, paid: Yen, refunded: Yen }

// Starts the books on the day that the founders' equipment is installed. Each part has to be listed
// after the one that's upstream of it.
pub fn Network.found(date: Date, new_parts: [NewPart], founders: [Connection]) -> Network {
  var tree = Tree.new()
  for new_part in new_parts { tree.add(new_part.name, new_part.upstream) }

  var households = Map<Name, Name?>(), users = Map<Name, List<Name>>()
  for founder in founders {
    if households.has(founder.household) { fail Problem.already_connected(founder.household) }
    households[founder.household] = founder.at
    for name in tree.path_from(founder.at) { users.get_or_insert(name, []).push(founder.household) }
  }

  var network = Network { tree, parts: Map(), households, today: date, turnover: 0 }
  for new_part in new_parts {
    its_users = users.get_or_insert(new_part.name, [])
    equipment = new_part.purchase.equipment(new_part.name, date)
    payments = new_part.purchase.payments(new_part.name, its_users)
    network.check_room_for(equipment.cost)
    network.parts[new_part.name] = Part.new(equipment, its_users, payments)
    network.note_purchase(date, payments)
  }

  network
}

// The accounts of everyone who has joined or paid, in the order that they first did.
pub fn Network.accounts(self) -> List<Account> {
  claim every account in result { account.refunded <= account.paid }

  @households.keys().map(household => @account(household))
}

pub fn Network.account(self, household: Name) -> Account {
  claim result.paid == @paid_by(household) and result.refunded == @refunded_to(household)
  claim result.refunded <= result.paid

  var paid = 0, refunded = 0
  for _, part in @parts {
    paid += part.paid_by(household)
    refunded += part.refunded_to(household)
  }

  Account { household, is_connected: @plugged_into(household) is not none, paid, refunded }
}

pub spec fn Network.paid_by(self, household: Name) -> Int {
  @parts.values().sum(part => part.paid_by(household))
}

pub spec fn Network.refunded_to(self, household: Name) -> Int {
  @parts.values().sum(part => part.refunded_to(household))
}

// Returns none for a household that isn't connected.
pub fn Network.plugged_into(self, household: Name) -> Name? { try @households.get(household) }

fn Network.check_room_for(self, amount: Yen) {
  if amount > Int.max_value() - @turnover { fail Problem.too_much_money }
}

fn Network.note_purchase(edit self, date: Date, payments: Amounts) {
  for household, amount in payments {
    if not @households.has(household) { @households[household] = none }
    @turnover += amount
  }

  @today = date
}
