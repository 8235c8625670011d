// The books of a resident-funded network. Make one with `Network.found`, and then enter what
// happens to it in date order. An entry that's refused fails with a Problem, and changes nothing.
import time { Date }
import ./cash_book { CashBook, balance_in }
import ./households {
  Connection, Households, are_on_tree, are_plugged_in, can_plug_in, has_same_plugs, open_accounts,
  plug_in, plug_of, relies_on,
}
import ./money { Amounts, Name, Yen, amount_for }
import ./part { Part }
import ./parts {
  Parts, Settlement, all_have_accounts, are_valued_by, covers_refunds, has_right_users,
  has_same_stakes, has_stake_in, refunds_in, release, renew, settle, total_paid, total_refunded,
  total_sunk, totals_of, users_follow_move, users_follow_plug, worth_of,
}
import ./payout { Creditor, propose }
import ./problem { Problem }
import ./purchase { Purchase }
import ./sale { can_sell, is_shared_evenly, share_price }
import ./spellings { Spellings, has_look_alikes, look_alike }
import ./tree { Tree }

pub type Network {
  tree: Tree,
  parts: Parts,
  households: Households,
  spellings: Spellings,
  cash_book: CashBook,
  // The date of the latest entry.
  pub readonly today: Date,
  // All that has ever been paid in. No other total is larger, so while this fits, they all do.
  turnover: Yen,
}
  claim every name: Name { @parts.has(name) == @tree.upstream.has(name) }
  claim are_on_tree(@households, @tree)
  claim are_valued_by(@parts, @today)
  // Nobody gets back more than they put in, whoever joins later.
  claim covers_refunds(@parts, @today)
  claim all_have_accounts(@parts, @households)
  // A part's users are just the connected households whose path runs through it.
  claim has_right_users(@parts, @households, @tree)
  claim @spellings.are_those_of(@households)
  // No household has a second account under another spelling.
  claim not has_look_alikes(@households)
  claim @cash_book.agrees_with(@parts, @households)
  claim @cash_book.has_overpaid_nobody(@parts)

// `upstream` is the next part toward the outside line, and none for the part that meets it.
pub data NewPart { name: Name, upstream: Name? = none, purchase: Purchase }

// Who pays for the new equipment, and who gets the price of the old. No refund is ¥0.
pub data Replacement { payments: Amounts, refunds: Amounts }

pub data Account { household: Name, is_connected: Bool, paid: Yen, refunded: Yen }

// `by_household` has each balance that isn't ¥0, in the accounts' order.
pub data Balances {
  by_household: Map<Name, Int>,
  cash_in_hand: Yen,
  owed_by_households: Yen,
  owed_to_households: Yen,
  owed_to_suppliers: Yen,
}

// Starts the books on the day that the founders' equipment is installed. Each part has to be listed
// after the one that's upstream of it.
pub fn Network.found(date: Date, new_parts: [NewPart], founders: [Connection]) -> Network
    fails Problem {
  // A valid founding is accepted. `wire` returns for just the lists that meet `can_wire`.
  claim if wire(new_parts) returns wired {
    if can_plug_in(wired, founders)
        and can_buy_all(date, new_parts, wired, founders)
        and can_name_all(new_parts, founders) {
      succeeds
    }
  }

  claim if succeeds { is_wired(result.tree, new_parts) and result.today == date }
  claim if succeeds { are_plugged_in(result.households, founders) }
  claim if succeeds {
    every name: Name {
      result.households.has(name) == is_named(name, new_parts, founders)
    }
  }

  claim if succeeds {
    every new_part in new_parts { result.has_bought(new_part.name, new_part.purchase, date) }
  }

  claim if succeeds {
    result.turnover == new_parts.sum(new_part => new_part.purchase.cost)
  }

  // The accounts show what was paid for those parts, and nothing else.
  claim if succeeds {
    every _, part in result.parts { part.has_no_past() }
  }

  claim if succeeds { result.cash_book.is_blank() }

  tree = wire(new_parts)
  var households = Households()
  users = plug_in(edit households, tree, founders)
  spec founding = households

  var parts = Parts(), turnover: Yen = 0
  for done, new_part in new_parts {
    invariant every name: Name {
      parts.has(name) == any i in 0..done { new_parts[i].name == name }
    }

    invariant every name: Name {
      households.has(name) == is_named(name, new_parts[..done], founders)
    }

    invariant has_same_plugs(households, founding)
    invariant has_right_users(parts, founding, tree)
    invariant all_have_accounts(parts, households)
    invariant every name: Name { total_sunk(parts, name, date) == 0 }
    invariant every name: Name { total_refunded(parts, name) == 0 }
    invariant turnover == new_parts[..done].sum(earlier => earlier.purchase.cost)
    invariant every _, part in parts { part.valued_on == date }
    invariant every _, part in parts { part.has_no_past() }
    invariant every i in 0..done {
      parts.get(new_parts[i].name) is some(part) and is_bought(part, new_parts[i].purchase, date)
    }

    its_users = users.get(new_part.name) else []
    prove every founder in founders {
      if tree.leads_through(founder.at, new_part.name) { its_users.has(founder.household) }
    }

    prove if its_users.is_empty() {
      founders.count(founder => tree.leads_through(founder.at, new_part.name)) == 0
    }

    equipment = new_part.purchase.equipment(new_part.name, date)
    payments = new_part.purchase.payments(new_part.name, its_users)
    check_room(turnover, equipment.cost)
    part = Part.new(equipment, its_users, payments)
    prove its_users.all_distinct(user => user)
    prove is_bought(part, new_part.purchase, date)
    prove part.has_no_past()
    prove every i in 0..done { new_parts[i].name != new_part.name }
    prove not parts.has(new_part.name)
    prove every name: Name { part.sunk_by(name, date) == 0 }
    parts[new_part.name] = part
    open_accounts(edit households, payments)
    turnover += equipment.cost
  }

  var spellings = Spellings.new()
  prove every name: Name { not spellings.has(name) }
  prove every name: Name {
    households.keys().has(name) == is_named(name, new_parts, founders)
  }

  prove if can_name_all(new_parts, founders) { spellings.can_add(households.keys()) }
  spellings.check(households.keys())
  spellings.add(households.keys())
  Network { tree, parts, households, spellings, cash_book: CashBook.new(), today: date, turnover }
}

// Connects a household. To quote a fee without entering it, call this on a copy of the network.
pub fn Network.join(edit self, date: Date, household: Name, at: Name) -> Settlement fails Problem {
  claim if fails { identical(self, old self) }
  claim fails
    == (date < old @today
      or (old self).plugged_into(household) is not none
      or not (old @tree).upstream.has(at)
      or not (old @spellings).can_add([household])
      or fails :too_much_money)
  claim if fails :too_much_money and (old @tree).path_from(at) returns path {
    not (old self).has_room_for(worth_of(old @parts, path, date))
  }

  claim if succeeds { @tree.is_path(at, result.charges.keys()) }
  claim if succeeds { @has_charged_fairly(old self, household, date, result) }
  claim if succeeds { @has_recorded_settlement(old self, household, date, result) }
  claim if succeeds {
    @cash_book.has_charged(old @cash_book, household, result.fee, result.refunds)
  }

  claim identical(@tree, old @tree)
  claim if succeeds {
    @differs_only_in(old self, result.charges.keys()) and @today == date
  }

  claim if succeeds { @has_moved(old self, household, at) }
  claim if succeeds { @has_added_names(old self, [household]) }

  @check_date(date)
  if @plugged_into(household) is not none { fail Problem.already_connected(household) }
  path = @tree.path_from(at)
  @check_room_for_fee(path, date)
  @spellings.check([household])

  prove every name in path { @parts[name].user_count() == @households_using(name) } by {
    users_are_counted(self, name)
  }

  proof parts.refunds_stay_covered(@parts, @today, date)
  settlement = settle(edit @parts, path, household, date)
  @households[household] = at
  @spellings.add([household])
  prove @spellings.are_those_of(@households)
  prove not has_look_alikes(@households)
  proof users_follow_plug(
    @parts,
    old @parts,
    @households,
    old @households,
    @tree,
    household,
    at,
    path,
    true,
  )
  @cash_book.charge(household, settlement.fee, settlement.refunds)
  @turnover += settlement.fee
  @today = date
  settlement
}

// Disconnects a household. No money moves until later newcomers buy out its stakes.
pub fn Network.leave(edit self, date: Date, household: Name) fails Problem {
  claim if fails { identical(self, old self) }
  claim fails == (date < old @today or (old self).plugged_into(household) is none)
  claim every name: Name { @paid_by(name) == (old self).paid_by(name) }
  claim every name: Name { @refunded_to(name) == (old self).refunded_to(name) }
  claim has_same_stakes(@parts, old @parts)
  claim @turnover == old @turnover and identical(@cash_book, old @cash_book)
  claim identical(@tree, old @tree)
  claim if succeeds { @has_moved(old self, household, none) and @today == date }
  claim @has_added_names(old self, [])

  @check_date(date)
  at = @plugged_into(household) else fail Problem.not_connected(household)
  path = @tree.path_from(at) catch _ { panic("a household is plugged into a part of the tree") }
  proof parts.refunds_stay_covered(@parts, @today, date)
  release(edit @parts, path, household)
  proof parts.releasing_keeps_cover(@parts, old @parts, date)
  @households[household] = none
  proof users_follow_plug(
    @parts,
    old @parts,
    @households,
    old @households,
    @tree,
    household,
    at,
    path,
    false,
  )
  @today = date
}

// Plugs a connected household into another part. It joins the parts that are new to it, and leaves
// those that it no longer needs. The parts on both its paths are untouched.
pub fn Network.move(edit self, date: Date, household: Name, to: Name) -> Settlement fails Problem {
  claim if fails { identical(self, old self) }
  claim fails
    == (date < old @today
      or (old self).plugged_into(household) is none
      or (old self).plugged_into(household) == some(to)
      or not (old @tree).upstream.has(to)
      or fails :too_much_money)
  claim if fails :too_much_money
      and (old self).plugged_into(household) is some(from)
      and (old @tree).branch(to, from) returns gained {
    not (old self).has_room_for(worth_of(old @parts, gained, date))
  }

  claim if succeeds {
    every name: Name {
      result.charges.has(name)
        == (@tree.leads_through(to, name) and not (old self).is_using(household, name))
    }
  }

  claim if succeeds { @has_charged_fairly(old self, household, date, result) }
  claim if succeeds { @has_recorded_settlement(old self, household, date, result) }
  claim if succeeds {
    @cash_book.has_charged(old @cash_book, household, result.fee, result.refunds)
  }

  // Nobody pays, is refunded or loses a stake for a part that the mover was already using.
  claim every name, part in old @parts {
    if part.is_used_by(household) { @parts[name].has_same_money(part) }
  }

  // A part that's on both paths, or on neither, is untouched.
  claim every name: Name {
    if @is_using(household, name) == (old self).is_using(household, name) {
      identical(@parts.get(name), (old @parts).get(name))
    }
  }

  claim identical(@tree, old @tree)
  claim if succeeds { @has_moved(old self, household, to) and @today == date }
  claim @has_added_names(old self, [])

  @check_date(date)
  from = @plugged_into(household) else fail Problem.not_connected(household)
  if from == to { fail Problem.already_there(household, to) }
  gained = @tree.branch(to, apart_from: from)
  lost = @tree.branch(from, apart_from: to)
  @check_room_for_fee(gained, date)

  prove every name in gained { @parts[name].user_count() == @households_using(name) } by {
    users_are_counted(self, name)
  }

  prove every name: Name {
    gained.has(name) == (@tree.leads_through(to, name) and not @is_using(household, name))
      and lost.has(name) == (@is_using(household, name) and not @tree.leads_through(to, name))
  }

  proof parts.refunds_stay_covered(@parts, @today, date)
  release(edit @parts, lost, household)
  proof parts.releasing_keeps_cover(@parts, old @parts, date)
  spec released = @parts
  prove every name in gained { identical(released.get(name), (old @parts).get(name)) }
  settlement = settle(edit @parts, gained, household, date)
  prove every name: Name { settlement.charges.has(name) == gained.has(name) }
  prove every name: Name {
    if not gained.has(name) { identical(@parts.get(name), released.get(name)) }
  }

  prove every name, _ in settlement.refunds { has_stake_in(old @parts, gained, name) }
  @households[household] = to
  prove every name: Name { @is_using(household, name) == @tree.leads_through(to, name) }
  prove @spellings.are_those_of(@households)
  prove not has_look_alikes(@households)
  proof users_follow_move(
    @parts,
    released,
    old @parts,
    @households,
    old @households,
    @tree,
    household,
    gained,
    lost,
  )
  @cash_book.charge(household, settlement.fee, settlement.refunds)
  @turnover += settlement.fee
  @today = date
  settlement
}

// Replaces a part's equipment. The old equipment is written off, and if it was sold, the treasurer
// gets the price and the users are refunded it.
// Without `paid_by`, the users are billed their shares, and the treasurer owes suppliers the cost.
pub fn Network.replace(
  edit self,
  date: Date,
  name: Name,
  purchase: Purchase,
  sold_for: Yen? = none,
) -> Replacement fails Problem {
  claim if fails { identical(self, old self) }
  claim succeeds
    == ((old @parts).get(name) is some(part)
      and (old self).can_buy(purchase, date, part.user_count())
      and if sold_for is some(price) {
        (old self).has_room_for(purchase.cost + price) and can_sell(old @parts, name, price, date)
      })

  claim if succeeds {
    @turnover == old @turnover + purchase.cost + (sold_for else 0)
  }

  claim if succeeds { result.refunds.values().sum() == (sold_for else 0) }
  claim if succeeds {
    if sold_for is none {
      result.refunds.is_empty()
    } else {
      is_shared_evenly(result.refunds, old @parts, name, date)
    }
  }

  // The payments, and so the stakes, don't depend on the sale.
  claim if succeeds and purchase.payments(name, (old @parts)[name].users()) returns unsold {
    identical(result.payments, unsold)
  }

  claim if succeeds { result.payments.values().sum() == purchase.cost }
  claim if succeeds { @has_bought(name, purchase, date) and @today == date }
  claim if succeeds { @parts[name].is_owned_by(result.payments) }
  claim identical(@tree, old @tree)
  claim @differs_only_in(old self, [name])
  claim has_same_plugs(@households, old @households)
  claim if succeeds { @has_recorded(old self, result.payments, result.refunds) }
  claim if succeeds { @has_added_names(old self, purchase.listed_payers()) }
  claim if succeeds {
    @cash_book.has_replaced(
      old @cash_book,
      if purchase.paid_by is none { result.payments } else { Amounts() },
      result.refunds,
    )
  }

  @check_date(date)
  users = (@parts.get(name) else fail Problem.unknown_part(name)).users()
  equipment = purchase.equipment(name, date)
  payments = purchase.payments(name, users)
  check_room(@turnover, purchase.cost)
  @spellings.check(purchase.listed_payers())
  price = sold_for else 0
  check_room(@turnover + purchase.cost, price)
  refunds = if sold_for is none { Amounts() } else { share_price(@parts, name, price, date) }

  prove every user in users { @households.has(user) }
  prove every payer, _ in payments {
    @households.has(payer) or purchase.listed_payers().has(payer)
  }

  prove every payer in purchase.listed_payers() { payments.has(payer) }

  proof parts.refunds_stay_covered(@parts, @today, date)
  renew(edit @parts, name, equipment, payments, refunds)
  prove is_bought(@parts[name], purchase, date)
  prove @parts[name].is_owned_by(payments)
  prove every other: Name {
    other == name or identical(@parts.get(other), (old @parts).get(other))
  }

  prove covers_refunds(@parts, date)
  prove are_valued_by(@parts, date)
  prove every household: Name {
    @parts[name].is_used_by(household) == (old @parts)[name].is_used_by(household)
  }

  prove has_right_users(@parts, @households, @tree)

  open_accounts(edit @households, payments)
  prove has_right_users(@parts, @households, @tree)
  @spellings.add(purchase.listed_payers())
  prove @spellings.are_those_of(@households)
  prove not has_look_alikes(@households)
  if purchase.paid_by is none { @cash_book.bill(payments, equipment.cost) }
  @cash_book.sell(price, refunds)
  prove @cash_book.has_replaced(
    old @cash_book,
    if purchase.paid_by is none { payments } else { Amounts() },
    refunds,
  ) by {
    cases purchase.paid_by is none
  }

  @turnover += equipment.cost + price
  @today = date
  Replacement { payments, refunds }
}

// Extends the tree by one part, and returns who pays what. It has no users yet, so unless it's
// free, the purchase has to say who pays. That may be a household that's about to join.
pub fn Network.install(edit self, date: Date, new_part: NewPart) -> Amounts fails Problem {
  claim if fails { identical(self, old self) }
  claim succeeds
    == ((old @tree).can_add(new_part.name, new_part.upstream)
      and (old self).can_buy(new_part.purchase, date, 0))
  claim if succeeds { @turnover == old @turnover + new_part.purchase.cost }
  claim if succeeds { result.values().sum() == new_part.purchase.cost }
  claim if succeeds {
    @has_bought(new_part.name, new_part.purchase, date) and @today == date
  }

  claim if succeeds { @parts[new_part.name].is_owned_by(result) }
  claim if succeeds { @tree.has_added(old @tree, new_part.name, new_part.upstream) }
  claim @differs_only_in(old self, [new_part.name]) and identical(@cash_book, old @cash_book)
  claim has_same_plugs(@households, old @households)
  claim if succeeds { @has_recorded(old self, result, Amounts()) }
  claim if succeeds {
    @has_added_names(old self, new_part.purchase.listed_payers())
  }

  @check_date(date)
  if @parts.has(new_part.name) { fail Problem.repeated_part(new_part.name) }
  equipment = new_part.purchase.equipment(new_part.name, date)
  payments = new_part.purchase.payments(new_part.name, [])
  check_room(@turnover, equipment.cost)
  @spellings.check(new_part.purchase.listed_payers())
  prove every payer: Name {
    payments.has(payer) == new_part.purchase.listed_payers().has(payer)
  }

  proof parts.refunds_stay_covered(@parts, @today, date)
  @tree.add(new_part.name, new_part.upstream)
  @parts[new_part.name] = Part.new(equipment, [], payments)
  prove every household: Name {
    every name: Name {
      relies_on(@households, @tree, household, name)
        == relies_on(@households, old @tree, household, name)
    }
  } by {
    if plug_of(@households, household) is some(at) {
      tree.adding_keeps_paths(old @tree, @tree, new_part.name, new_part.upstream, at, name)
    }
  }

  open_accounts(edit @households, payments)
  @spellings.add(new_part.purchase.listed_payers())
  @turnover += equipment.cost
  @today = date
  payments
}

// Records money from households. What's too little or too much stays in their balances.
pub fn Network.receive(edit self, date: Date, from: Amounts) fails Problem {
  claim if fails { identical(self, old self) }
  claim succeeds
    == (old @today <= date
      and (old self).can_list(from)
      and (old self).has_room_for(from.values().sum()))
  claim if succeeds {
    @cash_book.has_received(old @cash_book, from) and @today == date
  }

  claim if succeeds { @turnover == old @turnover + from.values().sum() }
  claim @has_same_accounts(old self)

  @check_date(date)
  @check_listed(from)
  turnover = turnover_after(@turnover, from)
  proof parts.refunds_stay_covered(@parts, @today, date)
  @cash_book.receive(from)
  @turnover = turnover
  @today = date
}

// Records money to households, each of which has to be owed at least that much.
pub fn Network.pay_out(edit self, date: Date, to: Amounts) fails Problem {
  claim if fails { identical(self, old self) }
  claim succeeds == (old @today <= date and (old self).can_pay_out(to))
  claim if succeeds {
    @cash_book.has_paid_out(old @cash_book, to) and @today == date
  }

  claim @has_same_accounts(old self) and @turnover == old @turnover

  @check_date(date)
  @check_listed(to)

  // A balance is at most what was put in, since no account shows more refunded than paid.
  prove every name: Name { @refunded_to(name) <= @paid_by(name) } by {
    parts.refunds_are_covered(@parts, name, @today)
  }

  proof parts.refunds_stay_covered(@parts, @today, date)
  @cash_book.pay_out(to)
  @today = date
}

// Records money to suppliers, for the replacements that were billed.
pub fn Network.pay_supplier(edit self, date: Date, amount: Yen) fails Problem {
  claim if fails { identical(self, old self) }
  claim succeeds
    == (old @today <= date
      and 1 <= amount <= min((old self).owed_to_suppliers(), (old self).cash_in_hand()))
  claim if succeeds {
    @cash_book.has_paid_supplier(old @cash_book, amount) and @today == date
  }

  claim @has_same_accounts(old self) and @turnover == old @turnover

  @check_date(date)
  if amount < 1 { fail Problem.below_one_yen(none) }
  proof parts.refunds_stay_covered(@parts, @today, date)
  @cash_book.pay_supplier(amount)
  @today = date
}

// The accounts of everyone who has joined or paid, in the order that they first did.
pub fn Network.accounts(self) -> List<Account> {
  claim every account in result { account.refunded <= account.paid }
  claim every account in result { @is_account(account) }
  claim result.all_distinct(account => account.household)

  // Nobody is left out who has paid or is connected.
  claim every name: Name {
    if @paid_by(name) > 0 or @plugged_into(name) is not none {
      any account in result { account.household == name }
    }
  }

  @households.keys().map(household => @account(household))
}

pub fn Network.account(self, household: Name) -> Account {
  claim result.household == household and @is_account(result)
  claim result.refunded <= result.paid

  proof parts.refunds_are_covered(@parts, household, @today)
  (paid, refunded) = totals_of(@parts, household)
  Account { household, is_connected: @plugged_into(household) is not none, paid, refunded }
}

// What the treasurer owes the household. Below zero, the household owes.
pub fn Network.balance_of(self, household: Name) -> Int {
  claim result == @balance(household)

  @cash_book.tab(household).balance()
}

pub fn Network.cash_in_hand(self) -> Yen { @cash_book.cash }

pub fn Network.owed_to_suppliers(self) -> Yen { @cash_book.owed_to_suppliers }

pub fn Network.balances(self) -> Balances {
  claim result.cash_in_hand + result.owed_by_households
    == result.owed_to_households + result.owed_to_suppliers
  claim result.owed_by_households == @cash_book.total_debt()
  claim result.cash_in_hand == @cash_book.cash
    and result.owed_to_suppliers == @cash_book.owed_to_suppliers

  claim every name: Name {
    if result.by_household.get(name) is some(listed) {
      listed == @balance(name) and listed != 0
    } else {
      @balance(name) == 0
    }
  }

  prove every name: Name { @households.has(name) or @balance(name) == 0 } by {
    parts.refunds_are_covered(@parts, name, @today)
  }

  var by_household = Map<Name, Int>()
  for done, household in @households.keys() {
    invariant every name, listed in by_household { listed == @balance(name) and listed != 0 }
    invariant every name in @households.keys()[..done] {
      by_household.has(name) or @balance(name) == 0
    }

    balance = @balance_of(household)
    if balance != 0 { by_household[household] = balance }
  }

  Balances {
    by_household,
    cash_in_hand: @cash_in_hand(),
    owed_by_households: @cash_book.owed_by_households(),
    owed_to_households: @cash_book.owed_to_households(),
    owed_to_suppliers: @owed_to_suppliers(),
  }
}

// Proposes what to pass to `pay_out`, unless it's empty. The cash that suppliers are owed is set
// aside, and a connected household that's owed less than the minimum has to wait.
pub fn Network.proposed_payout(self, minimum: Yen = 0) -> Amounts {
  spec spare = @cash_book.cash - @cash_book.owed_to_suppliers
  claim result.is_empty() or (@can_pay_out(result) and result.values().sum() <= spare)
  claim every name, amount in result { amount == @balance(name) and @is_due(name, minimum) }

  // Nobody is passed over whom the cash that's left would cover.
  claim every name, _ in @households {
    if @is_due(name, minimum) {
      result.has(name) or result.values().sum() + @balance(name) > spare
    }
  }

  creditors = @households.keys()
    .filter(household => @balance_of(household) > 0)
    .map(household => Creditor {
      household,
      is_connected: @plugged_into(household) is not none,
      owed: @balance_of(household),
    })

  propose(creditors, @cash_in_hand() - @owed_to_suppliers(), minimum)
}

pub spec fn Network.balance(self, household: Name) -> Int { balance_in(@cash_book.tab(household)) }

// The household is owed something, and at least the minimum if it's connected.
pub spec fn Network.is_due(self, household: Name, minimum: Int) -> Bool {
  @balance(household) > 0 and (@balance(household) >= minimum or @plugged_into(household) is none)
}

pub spec fn Network.is_account(self, account: Account) -> Bool {
  account.paid == @paid_by(account.household)
    and account.refunded == @refunded_to(account.household)
    and account.is_connected == (@plugged_into(account.household) is not none)
}

pub spec fn Network.paid_by(self, household: Name) -> Int { total_paid(@parts, household) }

pub spec fn Network.refunded_to(self, household: Name) -> Int { total_refunded(@parts, household) }

pub spec fn Network.is_using(self, household: Name, part: Name) -> Bool {
  relies_on(@households, @tree, household, part)
}

// How many connected households have a path that runs through the part.
pub spec fn Network.households_using(self, part: Name) -> Int {
  @households.keys().count(household => relies_on(@households, @tree, household, part))
}

pub proof fn users_are_counted(network: Network, name: Name) {
  require network.parts.has(name)
  claim network.parts[name].user_count() == network.households_using(name)

  part.count_users_among(network.parts[name], network.households.keys())
  count_same(
    network.households.keys(),
    household => network.parts[name].is_used_by(household),
    household => relies_on(network.households, network.tree, household, name),
  )
}

// The rules on fees and refunds, for each part that a newcomer or a mover is charged for.
pub spec fn Network.has_charged_fairly(
  self,
  earlier: Network,
  household: Name,
  date: Date,
  settlement: Settlement,
) -> Bool {
  (every name, charge in settlement.charges {
    earlier.parts.get(name) is some(part)
      and @parts.has(name)
      and charge.is_fair(part, household, date)
      and charge.users == earlier.households_using(name) + 1
      and @parts[name].has_admitted(part, household, charge)
      and @parts[name].has_put_users_first(part, charge)
      and @parts[name].has_passed_nobody_over(household, charge)
  })
    and every name, _ in settlement.refunds {
      has_stake_in(earlier.parts, settlement.charges.keys(), name)
    }
}

// The fee is the sum of the charges and equals the refunds, and the books record just those.
pub spec fn Network.has_recorded_settlement(
  self,
  earlier: Network,
  household: Name,
  date: Date,
  settlement: Settlement,
) -> Bool {
  Settlement { fee, refunds, charges } = settlement
  fee == charges.values().sum(charge => charge.fee)
    and fee == refunds.values().sum()
    and amount_for(refunds, household) == 0
    and earlier.has_room_for(worth_of(earlier.parts, charges.keys(), date))
    and @turnover == earlier.turnover + fee
    and every name: Name {
      amount_for(refunds, name) == refunds_in(charges, name)
        and @refunded_to(name) == earlier.refunded_to(name) + amount_for(refunds, name)
        and @paid_by(name) == earlier.paid_by(name) + if name == household { fee } else { 0 }
    }
}

// The accounts differ from the earlier ones by just these payments and refunds.
pub spec fn Network.has_recorded(
  self,
  earlier: Network,
  payments: Amounts,
  refunds: Amounts,
) -> Bool {
  every name: Name {
    @paid_by(name) == earlier.paid_by(name) + amount_for(payments, name)
      and @refunded_to(name) == earlier.refunded_to(name) + amount_for(refunds, name)
  }
}

// The books have these names and the earlier ones, each as it was typed, and no others.
pub spec fn Network.has_added_names(self, earlier: Network, names: [Name]) -> Bool {
  every name: Name {
    @households.has(name) == (earlier.households.has(name) or names.has(name))
  }
}

// The part's equipment has the cost, date and life that were given. Its stakes are what the
// committee says was paid, or else its users' equal shares.
pub spec fn is_bought(part: Part, purchase: Purchase, date: Date) -> Bool {
  opaque
  part.equipment.is_bought(purchase.cost, date, purchase.life_years)
    and part.valued_on == date
    and if purchase.paid_by is some(listed) {
      part.is_owned_by(listed)
    } else {
      every name: Name {
        purchase.is_equal_share(part.stake_of(name), part.is_used_by(name), part.user_count())
      }
    }
}

pub spec fn Network.has_bought(self, name: Name, purchase: Purchase, date: Date) -> Bool {
  @parts.get(name) is some(part) and is_bought(part, purchase, date)
}

pub spec fn Network.can_buy(self, purchase: Purchase, date: Date, user_count: Int) -> Bool {
  @today <= date
    and date.year + purchase.life_years <= 9999
    and purchase.is_covered(user_count)
    and @has_room_for(purchase.cost)
    and @spellings.can_add(purchase.listed_payers())
}

// Somebody is listed, and each is in the books, for at least ¥1.
pub spec fn Network.can_list(self, amounts: Amounts) -> Bool {
  amounts.size > 0 and every name, amount in amounts { @households.has(name) and amount >= 1 }
}

pub spec fn Network.can_pay_out(self, amounts: Amounts) -> Bool {
  @can_list(amounts) and @cash_book.can_pay_out(amounts)
}

// Every stake, account and plug is as it was.
pub spec fn Network.has_same_accounts(self, earlier: Network) -> Bool {
  identical(@parts, earlier.parts)
    and identical(@households, earlier.households)
    and identical(@tree, earlier.tree)
}

pub spec fn Network.has_room_for(self, amount: Int) -> Bool { @turnover + amount < 1 << 63 }

// The books of every other part are as they were.
pub spec fn Network.differs_only_in(self, earlier: Network, names: [Name]) -> Bool {
  every name: Name {
    names.has(name) or identical(@parts.get(name), earlier.parts.get(name))
  }
}

// The household is now plugged in there, and the others are where they were.
pub spec fn Network.has_moved(self, earlier: Network, household: Name, at: Name?) -> Bool {
  every name: Name {
    @plugged_into(name) == if name == household { at } else { earlier.plugged_into(name) }
  }
}

// Returns none for a household that isn't connected.
pub fn Network.plugged_into(self, household: Name) -> Name? { try @households.get(household) }

// Leavers and payers who never connected are in the books too.
pub fn Network.has_account(self, household: Name) -> Bool { @households.has(household) }

// An entry in the past would change fees that have already been settled.
fn Network.check_date(self, date: Date) {
  if date < @today { fail Problem.out_of_order(@today) }
}

fn Network.check_listed(self, amounts: Amounts) {
  claim succeeds == @can_list(amounts)

  if amounts.is_empty() { fail Problem.nobody_listed }
  for household, amount in amounts {
    if not @has_account(household) { fail Problem.unknown_household(household) }
    if amount < 1 { fail Problem.below_one_yen(household) }
  }
}

// A fee can't be more than its parts are worth, and no later total can overflow if that fits.
fn Network.check_room_for_fee(self, path: [Name], date: Date) {
  claim if @has_room_for(worth_of(@parts, path, date)) { succeeds } else { fails :too_much_money }

  var worth = 0
  for done, name in path {
    invariant worth == worth_of(@parts, path[..done], date)

    prove worth_of(@parts, path[..done + 1], date) <= worth_of(@parts, path, date)
    worth =
      worth.checked_add(@parts[name].equipment.value_on(date)) else fail Problem.too_much_money
  }

  check_room(@turnover, worth)
}

fn check_room(turnover: Yen, amount: Yen) {
  if amount > Int.max_value() - turnover { fail Problem.too_much_money }
}

fn turnover_after(turnover: Yen, receipts: Amounts) -> Yen {
  claim succeeds == (turnover + receipts.values().sum() < 1 << 63)
  claim if succeeds { result == turnover + receipts.values().sum() }

  var total = turnover
  for amount in receipts.values() {
    check_room(total, amount)
    total += amount
  }

  total
}

fn wire(new_parts: [NewPart]) -> Tree {
  claim succeeds == can_wire(new_parts)
  claim if succeeds { is_wired(result, new_parts) }

  var tree = Tree.new()
  for done, new_part in new_parts {
    invariant is_wired(tree, new_parts[..done])
    invariant can_wire(new_parts[..done])

    tree.add(new_part.name, new_part.upstream)
  }

  tree
}

// No part is listed twice. The first meets the outside line, and each other follows its neighbor.
spec fn can_wire(new_parts: [NewPart]) -> Bool {
  new_parts.all_distinct(new_part => new_part.name) and every at, new_part in new_parts {
    if new_part.upstream is some(neighbor) {
      any i in 0..at { new_parts[i].name == neighbor }
    } else {
      at == 0
    }
  }
}

// Each part's cost is covered, and the lives and the money can be counted.
spec fn can_buy_all(date: Date, new_parts: [NewPart], tree: Tree, founders: [Connection]) -> Bool {
  new_parts.sum(new_part => new_part.purchase.cost) < 1 << 63 and every new_part in new_parts {
    date.year + new_part.purchase.life_years <= 9999
      and new_part.purchase.is_covered(
        founders.count(founder => tree.leads_through(founder.at, new_part.name))
      )
  }
}

// No two of the founders and the listed payers have names that look alike.
spec fn can_name_all(new_parts: [NewPart], founders: [Connection]) -> Bool {
  every name: Name {
    every other: Name {
      if is_named(name, new_parts, founders) and is_named(other, new_parts, founders) {
        not look_alike(name, other)
      }
    }
  }
}

pub spec fn is_named(name: Name, new_parts: [NewPart], founders: [Connection]) -> Bool {
  (any founder in founders { founder.household == name })
    or any new_part in new_parts { new_part.purchase.listed_payers().has(name) }
}

// The tree has just these parts, each once, and with the neighbor that was given.
pub spec fn is_wired(tree: Tree, new_parts: [NewPart]) -> Bool {
  new_parts.all_distinct(new_part => new_part.name)
    and (every new_part in new_parts {
      tree.upstream.get(new_part.name) == some(new_part.upstream)
    })
    and every name, _ in tree.upstream {
      any new_part in new_parts { new_part.name == name }
    }
}
