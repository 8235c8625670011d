// Joins, departures and moves, and the fees that they bring.
part of network

// Connects a household. To quote a fee without entering it, call this on a copy of the network.
pub fn Network.join(edit self, date: Date, household: Name, at: Name) -> Settlement fails Problem {
  claim if fails { identical(self, old self) }
  claim fails
    == (date < old @today
      or (old self).plugged_into(household) is not none
      or not (old @tree).upstream.has(at)
      or not (old @spellings).can_add([household])
      or fails :too_much_money)
  claim if fails :too_much_money and (old @tree).path_from(at) returns path {
    not (old self).has_room_for(worth_of(old @parts, path, date))
  }

  claim if succeeds { @tree.is_path(at, result.charges.keys()) }
  claim if succeeds { @has_charged_fairly(old self, household, date, result) }
  claim if succeeds { @has_recorded_settlement(old self, household, date, result) }
  claim if succeeds {
    @cash_book.has_charged(old @cash_book, household, result.fee, result.refunds)
  }

  claim identical(@tree, old @tree)
  claim if succeeds {
    @differs_only_in(old self, result.charges.keys()) and @today == date
  }

  claim if succeeds { @has_set_plug(old self, household, at) }
  claim if succeeds { @has_added_names(old self, [household]) }

  @check_date(date)
  if @plugged_into(household) is not none { fail Problem.already_connected(household) }
  path = @tree.path_from(at)
  @check_room_for_fee(path, date)
  @spellings.check([household])

  prove every name in path { @parts[name].user_count() == @households_using(name) } by {
    users_are_counted(self, name)
  }

  proof sunk_cost.waiting_brings_no_profit(@parts, @today, date)
  settlement = settle(edit @parts, path, household, date)
  @households[household] = at
  @spellings.add([household])
  prove @spellings.are_those_of(@households)
  prove not has_look_alikes(@households)
  proof users_follow_plug(
    @parts,
    old @parts,
    @households,
    old @households,
    @tree,
    household,
    at,
    path,
    true,
  )
  @cash_book.charge(household, settlement.fee, settlement.refunds)
  @turnover += settlement.fee
  @today = date
  settlement
}

// Disconnects a household. No money moves until later newcomers buy out its stakes.
pub fn Network.leave(edit self, date: Date, household: Name) fails Problem {
  claim if fails { identical(self, old self) }
  claim fails == (date < old @today or (old self).plugged_into(household) is none)
  claim every name: Name { @paid_by(name) == (old self).paid_by(name) }
  claim every name: Name { @refunded_to(name) == (old self).refunded_to(name) }
  claim has_same_stakes(@parts, old @parts)
  claim @turnover == old @turnover and identical(@cash_book, old @cash_book)
  claim identical(@tree, old @tree)
  claim if succeeds { @has_set_plug(old self, household, none) and @today == date }
  claim @has_added_names(old self, [])

  @check_date(date)
  at = @plugged_into(household) else fail Problem.not_connected(household)
  path = @tree.path_from(at) catch _ { panic("a household is plugged into a part of the tree") }
  proof sunk_cost.waiting_brings_no_profit(@parts, @today, date)
  release(edit @parts, path, household)
  proof sunk_cost.leaving_brings_no_profit(@parts, old @parts, date)
  @households[household] = none
  proof users_follow_plug(
    @parts,
    old @parts,
    @households,
    old @households,
    @tree,
    household,
    at,
    path,
    false,
  )
  @today = date
}

// Plugs a connected household into another part. It joins the parts that are new to it, and leaves
// those that it no longer needs. The parts on both its paths are untouched.
pub fn Network.move(edit self, date: Date, household: Name, to: Name) -> Settlement fails Problem {
  claim if fails { identical(self, old self) }
  claim fails
    == (date < old @today
      or (old self).plugged_into(household) is none
      or (old self).plugged_into(household) == some(to)
      or not (old @tree).upstream.has(to)
      or fails :too_much_money)
  claim if fails :too_much_money
      and (old self).plugged_into(household) is some(from)
      and (old @tree).branch(to, from) returns gained {
    not (old self).has_room_for(worth_of(old @parts, gained, date))
  }

  claim if succeeds {
    every name: Name {
      result.charges.has(name)
        == (@tree.leads_through(to, name) and not (old self).is_using(household, name))
    }
  }

  claim if succeeds { @has_charged_fairly(old self, household, date, result) }
  claim if succeeds { @has_recorded_settlement(old self, household, date, result) }
  claim if succeeds {
    @cash_book.has_charged(old @cash_book, household, result.fee, result.refunds)
  }

  // Nobody pays, is refunded or loses a stake for a part that the mover was already using.
  claim every name, part in old @parts {
    if part.is_used_by(household) { @parts[name].has_same_money(part) }
  }

  // A part that's on both paths, or on neither, is untouched.
  claim every name: Name {
    if @is_using(household, name) == (old self).is_using(household, name) {
      identical(@parts.get(name), (old @parts).get(name))
    }
  }

  claim identical(@tree, old @tree)
  claim if succeeds { @has_set_plug(old self, household, to) and @today == date }
  claim @has_added_names(old self, [])

  @check_date(date)
  from = @plugged_into(household) else fail Problem.not_connected(household)
  if from == to { fail Problem.already_there(household, to) }
  gained = @tree.branch(to, apart_from: from)
  lost = @tree.branch(from, apart_from: to)
  @check_room_for_fee(gained, date)

  prove every name in gained { @parts[name].user_count() == @households_using(name) } by {
    users_are_counted(self, name)
  }

  prove every name: Name {
    gained.has(name) == (@tree.leads_through(to, name) and not @is_using(household, name))
      and lost.has(name) == (@is_using(household, name) and not @tree.leads_through(to, name))
  }

  proof sunk_cost.waiting_brings_no_profit(@parts, @today, date)
  release(edit @parts, lost, household)
  proof sunk_cost.leaving_brings_no_profit(@parts, old @parts, date)
  spec released = @parts
  prove every name in gained { identical(released.get(name), (old @parts).get(name)) }
  settlement = settle(edit @parts, gained, household, date)
  prove every name: Name { settlement.charges.has(name) == gained.has(name) }
  prove every name: Name {
    if not gained.has(name) { identical(@parts.get(name), released.get(name)) }
  }

  prove every name, _ in settlement.refunds { has_stake_in(old @parts, gained, name) }
  @households[household] = to
  prove every name: Name { @is_using(household, name) == @tree.leads_through(to, name) }
  prove @spellings.are_those_of(@households)
  prove not has_look_alikes(@households)
  proof users_follow_move(
    @parts,
    released,
    old @parts,
    @households,
    old @households,
    @tree,
    household,
    gained,
    lost,
  )
  @cash_book.charge(household, settlement.fee, settlement.refunds)
  @turnover += settlement.fee
  @today = date
  settlement
}

// The household is now plugged in there, or nowhere, and the others are where they were.
pub spec fn Network.has_set_plug(self, earlier: Network, household: Name, at: Name?) -> Bool {
  every name: Name {
    @plugged_into(name) == if name == household { at } else { earlier.plugged_into(name) }
  }
}

// The rules on fees and refunds, for each part that a newcomer or a mover is charged for.
pub spec fn Network.has_charged_fairly(
  self,
  earlier: Network,
  household: Name,
  date: Date,
  settlement: Settlement,
) -> Bool {
  (every name, charge in settlement.charges {
    earlier.parts.get(name) is some(part)
      and @parts.has(name)
      and charge.is_fair(part, household, date)
      and charge.users == earlier.households_using(name) + 1
      and @parts[name].has_admitted(part, household, charge)
      and @parts[name].has_put_users_first(part, charge)
      and @parts[name].has_passed_nobody_over(household, charge)
  })
    and every name, _ in settlement.refunds {
      has_stake_in(earlier.parts, settlement.charges.keys(), name)
    }
}

// The fee is the sum of the charges and equals the refunds, and the books record just those.
pub spec fn Network.has_recorded_settlement(
  self,
  earlier: Network,
  household: Name,
  date: Date,
  settlement: Settlement,
) -> Bool {
  Settlement { fee, refunds, charges } = settlement
  fee == charges.values().sum(charge => charge.fee)
    and fee == refunds.values().sum()
    and amount_for(refunds, household) == 0
    and earlier.has_room_for(worth_of(earlier.parts, charges.keys(), date))
    and @turnover == earlier.turnover + fee
    and every name: Name {
      amount_for(refunds, name) == refunds_in(charges, name)
        and @refunded_to(name) == earlier.refunded_to(name) + amount_for(refunds, name)
        and @paid_by(name) == earlier.paid_by(name) + if name == household { fee } else { 0 }
    }
}

pub spec fn Network.is_using(self, household: Name, part: Name) -> Bool {
  relies_on(@households, @tree, household, part)
}

// How many connected households have a path that runs through the part.
pub spec fn Network.households_using(self, part: Name) -> Int {
  @households.keys().count(household => relies_on(@households, @tree, household, part))
}

pub proof fn users_are_counted(network: Network, name: Name) {
  require network.parts.has(name)
  claim network.parts[name].user_count() == network.households_using(name)

  part.count_users_among(network.parts[name], network.households.keys())
  count_same(
    network.households.keys(),
    household => network.parts[name].is_used_by(household),
    household => relies_on(network.households, network.tree, household, name),
  )
}
