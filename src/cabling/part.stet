// The books of one cable or switch: who uses it, who paid for it, and what they've got back.
import time { Date }
import ./division { Holder }
import ./equipment { Equipment }
import ./money { Amounts, Yen, amount_for, apportion, is_in_proportion }
import ./names { Name }
import ./sunk_cost { sunk_cost_spec }

pub type Part {
  pub readonly equipment: Equipment,
  pub readonly valued_on: Date,
  holdings: Holdings,
} where equipment.installed <= valued_on
  claim total_stake(@holdings) == @equipment.value_on(@valued_on)

// In the order that households first used the part or paid something for it, which breaks every
// tie.
type Holdings = Map<Name, Holding>

// `paid` and `refunded` are totals since the network began, so they outlast a replacement. A sale
// can refund more than was paid for this one part.
type Holding { is_user: Bool = false, stake: Yen = 0, paid: Yen = 0, refunded: Yen = 0 }

// What a newcomer pays for one part. `users` counts them too.
pub data Charge { value: Yen, users: Size, fee: Yen, refunds: Amounts }

// A newcomer pays an equal share of the part's present value, less what their own stake is still
// worth. So without a stake it's exactly a share, and a part that has worn out is free.
// Only someone with a stake is refunded, and by no more than that.
internal spec fn Charge.is_fair(self, part: Part, newcomer: Name, date: Date) -> Bool {
  part.equipment.installed <= date
    and @value == part.equipment.value_on(date)
    and @users == part.user_count() + 1
    and @fee * @users <= @value
    and (part.stake_of(newcomer) > 0 or @fee == @value / @users)
    and (date < part.equipment.expires or @fee == 0)
    and every name, refund in @refunds { 0 < refund <= part.stake_of(name) }
}

// Each stake has lost value with the part, and then moved by just the fee and the refunds. The fee
// is what brings the newcomer's stake up to an equal share, if it's below one, and they're a user.
pub spec fn Part.has_admitted(self, earlier: Part, newcomer: Name, charge: Charge) -> Bool {
  opaque
  @equipment == earlier.equipment
    and charge.users > 0
    and (every name: Name {
      @is_used_by(name) == (name == newcomer or earlier.is_used_by(name))
    })
    and charge.fee <= @stake_of(newcomer)
    and charge.fee == max(charge.value / charge.users - (@stake_of(newcomer) - charge.fee), 0)
    and every name: Name {
      is_in_proportion(
        @stake_of(name)
          + amount_for(charge.refunds, name)
          - if name == newcomer { charge.fee } else { 0 },
        earlier.stake_of(name),
        charge.value,
        earlier.total_stake(),
      )
    }
}

// A refund never takes a user below an equal share, and the users who hold more come first.
pub spec fn Part.has_put_users_first(self, earlier: Part, charge: Charge) -> Bool {
  opaque
  charge.users > 0 and every name, _ in charge.refunds {
    if earlier.is_used_by(name) {
      @stake_of(name) >= charge.value / charge.users
    } else {
      every user: Name {
        if earlier.is_used_by(user) { @stake_of(user) <= charge.value / charge.users + 1 }
      }
    }
  }
}

// Between two users, or two other holders, the one with the larger or equal stake isn't refunded
// less, but for the odd yen. Stakes are compared as they were just before the refund.
pub spec fn Part.has_passed_nobody_over(self, newcomer: Name, charge: Charge) -> Bool {
  opaque
  every name: Name {
    every other: Name {
      if name != newcomer
          and other != newcomer
          and @is_used_by(name) == @is_used_by(other)
          and @stake_of(name) + amount_for(charge.refunds, name)
            >= @stake_of(other) + amount_for(charge.refunds, other) {
        amount_for(charge.refunds, name) + 2 >= amount_for(charge.refunds, other)
      }
    }
  }
}

pub fn Part.new(equipment: Equipment, users: [Name], payments: Amounts) -> Part {
  proved require payments.values().sum() == equipment.cost
  claim result.equipment == equipment and result.valued_on == equipment.installed
  claim every name: Name { result.paid_by(name) == amount_for(payments, name) }
  claim every name: Name { result.refunded_to(name) == 0 }
  claim every name: Name { sunk_cost_spec(result, name, equipment.installed) == 0 } by {
    sunk_cost.fresh_stakes_have_full_worth(result)
  }

  claim result.is_owned_by(payments)
  claim every name: Name { result.is_used_by(name) == users.has(name) }
  claim if users.all_distinct(name => name) { result.user_count() == users.size }
  claim every name: Name {
    result.holdings.has(name) == (users.has(name) or amount_for(payments, name) > 0)
  }

  var holdings = Holdings()
  for done, user in users {
    invariant every name: Name { holdings.has(name) == users[..done].has(name) }
    invariant every _, holding in holdings { holding == Holding { is_user: true } }
    invariant if users.all_distinct(name => name) { holdings.size == done }

    holdings[user] = Holding { is_user: true }
  }

  fund(edit holdings, payments)
  Part { equipment, valued_on: equipment.installed, holdings }
}

// The stakes in the old equipment are written off. `refunds` are from its sale.
pub fn Part.replace(edit self, equipment: Equipment, payments: Amounts, refunds: Amounts) {
  proved require payments.values().sum() == equipment.cost
  claim @equipment == equipment and @valued_on == equipment.installed
  claim every name: Name {
    @paid_by(name) == (old self).paid_by(name) + amount_for(payments, name)
  }

  claim every name: Name {
    @refunded_to(name) == (old self).refunded_to(name) + amount_for(refunds, name)
  }

  claim every name: Name {
    sunk_cost_spec(self, name, equipment.installed)
      == (old self).paid_by(name) - (old self).refunded_to(name) - amount_for(refunds, name)
  }

  claim @is_owned_by(payments)
  claim @user_count() == (old self).user_count()
  claim every name: Name { @is_used_by(name) == (old self).is_used_by(name) }
  claim has_placed_payers(@holdings, old @holdings, payments)

  write_down(edit @holdings, 0)
  fund(edit @holdings, payments)
  refund_sale(edit @holdings, refunds)
  @valued_on = equipment.installed
  @equipment = equipment
  proof sunk_cost.fresh_stakes_have_full_worth(self)
}

pub fn Part.admit(edit self, newcomer: Name, date: Date) -> Charge {
  require @valued_on <= date
  claim @equipment == old @equipment and @valued_on == date
  claim result.is_fair(old self, newcomer, date)
  claim @has_admitted(old self, newcomer, result)
  claim @has_put_users_first(old self, result)
  claim @has_passed_nobody_over(newcomer, result)
  claim result.refunds.values().sum() == result.fee and not result.refunds.has(newcomer)
  claim every name: Name {
    @paid_by(name) == (old self).paid_by(name) + if name == newcomer { result.fee } else { 0 }
  }

  claim every name: Name {
    @refunded_to(name) == (old self).refunded_to(name) + amount_for(result.refunds, name)
  }

  users = @user_count() + 1
  value = @equipment.value_on(date)
  proof equipment.value_never_rises(@equipment, @valued_on, date)
  @valued_on = date
  write_down(edit @holdings, value)

  seat = @holdings.position_or_insert(newcomer, Holding {})
  holders =
    @holdings.values().map(holding => Holder { stake: holding.stake, is_user: holding.is_user })
  prove holders.sum(holder => holder.stake) == value
  prove holders.count(holder => holder.is_user) + 1 == users
  prove holders[seat].stake <= (old self).stake_of(newcomer)
  shares = division.divide(holders, seat)
  spec seated = @holdings
  refunds = refund_from_stakes(edit @holdings, shares.refunds)
  spec share = value / users
  prove division.equal_share(holders) == share
  proof users_come_first(seated, holders, shares.refunds, refunds, share)
  proof nobody_is_passed_over(seated, holders, shares.refunds, refunds, seat)
  take_fee(edit @holdings, newcomer, shares.fee)
  prove every name: Name {
    holding_of(seated, name).is_user == (old self).is_used_by(name)
  }

  prove not (old self).is_used_by(newcomer)
  prove every name: Name {
    name == newcomer
      or @stake_of(name) == holding_of(seated, name).stake - amount_for(refunds, name)
  }

  Charge { value, users, fee: shares.fee, refunds }
}

// The household keeps its stake, for later newcomers to buy out.
pub fn Part.release(edit self, user: Name) {
  claim @has_same_stakes(old self)
  claim every name: Name {
    @is_used_by(name) == (name != user and (old self).is_used_by(name))
  }

  claim every name: Name { @paid_by(name) == (old self).paid_by(name) }
  claim every name: Name { @refunded_to(name) == (old self).refunded_to(name) }

  @holdings[user].is_user = false
}

pub spec fn Part.is_used_by(self, household: Name) -> Bool {
  holding_of(@holdings, household).is_user
}

// The users, in the order that they first used or paid for the part.
pub spec fn Part.user_names(self) -> [Name] {
  opaque
  @holdings.entry_list().filter(entry => entry.value.is_user).map(entry => entry.key)
}

pub fn Part.users(self) -> List<Name> {
  claim result == @user_names()
  claim result.size == @user_count() and result.all_distinct(name => name)
  claim every name: Name { result.has(name) == @is_used_by(name) }

  @holdings.filter((_, holding) => holding.is_user).keys()
}

pub fn Part.user_count(self) -> Size { @holdings.values().count(holding => holding.is_user) }

pub proof fn count_users_among(part: Part, names: [Name]) {
  require names.all_distinct(name => name)
  require every name: Name {
    if part.is_used_by(name) { names.has(name) }
  }

  claim part.user_count() == names.count(name => part.is_used_by(name))

  held = part.holdings.entry_list().filter(entry => entry.value.is_user)
  listed = names.filter(name => part.is_used_by(name))
  pigeonhole(held, entry => entry.key, listed)
  pigeonhole(listed, name => name, held.map(entry => entry.key))
}

pub fn Part.paid_by(self, household: Name) -> Yen { holding_of(@holdings, household).paid }

pub fn Part.refunded_to(self, household: Name) -> Yen { holding_of(@holdings, household).refunded }

pub fn Part.stake(self, household: Name) -> Yen {
  claim result == @stake_of(household)

  holding_of(@holdings, household).stake
}

// What a household has paid toward the present equipment, less what it has got back and its part
// of the value that was lost up to `valued_on`.
pub spec fn Part.stake_of(self, household: Name) -> Int { holding_of(@holdings, household).stake }

pub spec fn Part.total_stake(self) -> Int { total_stake(@holdings) }

pub spec fn Part.has_same_stakes(self, earlier: Part) -> Bool {
  @equipment == earlier.equipment
    and @valued_on == earlier.valued_on
    and every name: Name { @stake_of(name) == earlier.stake_of(name) }
}

// Only the users can differ.
pub spec fn Part.has_same_money(self, earlier: Part) -> Bool {
  @has_same_stakes(earlier) and every name: Name {
    @paid_by(name) == earlier.paid_by(name) and @refunded_to(name) == earlier.refunded_to(name)
  }
}

// Nobody has paid anything but their stake, or been refunded.
pub spec fn Part.has_no_past(self) -> Bool {
  opaque
  every name: Name {
    @paid_by(name) == @stake_of(name) and @refunded_to(name) == 0
  }
}

// The only stakes are these payments.
pub spec fn Part.is_owned_by(self, payments: Amounts) -> Bool {
  every name: Name { @stake_of(name) == amount_for(payments, name) }
}

fn holding_of(holdings: Holdings, household: Name) -> Holding {
  holdings.get(household) else Holding {}
}

spec fn total_stake(holdings: Holdings) -> Int { holdings.values().sum(holding => holding.stake) }

spec fn has_same_users(holdings: Holdings, earlier: Holdings) -> Bool {
  every name: Name {
    holding_of(holdings, name).is_user == holding_of(earlier, name).is_user
  }
}

// Everyone keeps their place in the order, and just those who paid something gain one.
spec fn has_placed_payers(holdings: Holdings, earlier: Holdings, payments: Amounts) -> Bool {
  opaque
  every name: Name {
    if earlier.has(name) {
      holdings.position(name) == earlier.position(name)
    } else {
      holdings.has(name) == (amount_for(payments, name) > 0)
    }
  }
}

fn Holding.pay_in(edit self, amount: Yen) {
  @paid += amount
  @stake += amount
}

fn fund(edit holdings: Holdings, payments: Amounts) {
  claim total_stake(holdings) == total_stake(old holdings) + payments.values().sum()
  claim holdings.values().count(holding => holding.is_user)
    == (old holdings).values().count(holding => holding.is_user)
  claim has_same_users(holdings, old holdings)
  claim every name: Name {
    holding_of(holdings, name).paid
        == holding_of(old holdings, name).paid + amount_for(payments, name)
      and holding_of(holdings, name).refunded == holding_of(old holdings, name).refunded
  }

  claim every name: Name {
    holding_of(holdings, name).stake
      == holding_of(old holdings, name).stake + amount_for(payments, name)
  }

  claim has_placed_payers(holdings, old holdings, payments)

  for household, amount in payments {
    invariant holdings.size >= (old holdings).size
    invariant every at in 0..(old holdings).size {
      holdings.key_at(at) == (old holdings).key_at(at)
    }

    invariant every name: Name {
      holdings.has(name)
        == ((old holdings).has(name) or (amount_for(payments, name) > 0 and not _rest.has(name)))
    }

    invariant every name: Name {
      so_far = if _rest.has(name) { 0 } else { amount_for(payments, name) }
      holding_of(holdings, name).paid == holding_of(old holdings, name).paid + so_far
        and holding_of(holdings, name).stake == holding_of(old holdings, name).stake + so_far
        and holding_of(holdings, name).refunded == holding_of(old holdings, name).refunded
    }

    if amount > 0 { holdings.get_or_insert(household, Holding {}).pay_in(amount) }
  }
}

// Unlike a fee's refunds, these come out of no stake.
fn refund_sale(edit holdings: Holdings, refunds: Amounts) {
  claim total_stake(holdings) == total_stake(old holdings)
  claim holdings.values().count(holding => holding.is_user)
    == (old holdings).values().count(holding => holding.is_user)
  claim has_same_users(holdings, old holdings)
  claim every name: Name {
    holding_of(holdings, name).paid == holding_of(old holdings, name).paid
      and holding_of(holdings, name).stake == holding_of(old holdings, name).stake
      and holding_of(holdings, name).refunded
        == holding_of(old holdings, name).refunded + amount_for(refunds, name)
  }

  for household, refund in refunds { holdings[household].refunded += refund }
}

fn take_fee(edit holdings: Holdings, newcomer: Name, fee: Yen) {
  claim total_stake(holdings) == total_stake(old holdings) + fee
  claim every name: Name {
    holding_of(holdings, name).is_user
      == (name == newcomer or holding_of(old holdings, name).is_user)
  }

  claim every name: Name {
    holding_of(holdings, name).paid
        == holding_of(old holdings, name).paid + if name == newcomer { fee } else { 0 }
      and holding_of(holdings, name).refunded == holding_of(old holdings, name).refunded
  }

  claim every name: Name {
    holding_of(holdings, name).stake
      == holding_of(old holdings, name).stake + if name == newcomer { fee } else { 0 }
  }

  edit holding = holdings[newcomer]
  holding.pay_in(fee)
  holding.is_user = true
}

// Everyone bears the part's loss of value in proportion to their stake.
fn write_down(edit holdings: Holdings, value: Yen) {
  proved require value <= total_stake(holdings)
  claim total_stake(holdings) == value
  claim has_same_users(holdings, old holdings)
  claim holdings.values().count(holding => holding.is_user)
    == (old holdings).values().count(holding => holding.is_user)
  claim every name: Name {
    holding_of(holdings, name).paid == holding_of(old holdings, name).paid
      and holding_of(holdings, name).refunded == holding_of(old holdings, name).refunded
  }

  claim every name: Name {
    holding_of(holdings, name).stake <= holding_of(old holdings, name).stake
  }

  claim every name: Name {
    is_in_proportion(
      holding_of(holdings, name).stake,
      holding_of(old holdings, name).stake,
      value,
      total_stake(old holdings),
    )
  }

  stakes = apportion(value, holdings.values().map(holding => holding.stake))
  for at, stake in stakes {
    invariant holdings.keys() == (old holdings).keys()
    invariant every i in 0..stakes.size {
      holdings.value_at(i)
        == if i < at {
          Holding { ..(old holdings).value_at(i), stake: stakes[i] }
        } else {
          (old holdings).value_at(i)
        }
    }

    holdings.value_at(at).stake = stake
  }
}

// Takes each refund out of the holding at the same position.
fn refund_from_stakes(edit holdings: Holdings, refunds: [Yen]) -> Amounts {
  proved require refunds.size == holdings.size
  proved require every at, refund in refunds { refund <= holdings.value_at(at).stake }
  claim result.values().sum() == refunds.sum()
  claim every _, refund in result { refund > 0 }
  claim total_stake(holdings) == total_stake(old holdings) - refunds.sum()
  claim has_same_users(holdings, old holdings)
  claim every at, refund in refunds {
    if refund == 0 { not result.has((old holdings).key_at(at)) }
  }

  claim every at, refund in refunds { amount_for(result, (old holdings).key_at(at)) == refund }

  claim every name: Name {
    holding_of(holdings, name).paid == holding_of(old holdings, name).paid
      and holding_of(holdings, name).refunded
        == holding_of(old holdings, name).refunded + amount_for(result, name)
  }

  claim every name: Name {
    holding_of(holdings, name).stake
      == holding_of(old holdings, name).stake - amount_for(result, name)
  }

  var by_household = Amounts()
  for at, refund in refunds {
    if refund == 0 { continue }
    by_household.get_or_insert(holdings.key_at(at), 0) += refund
    edit holding = holdings.value_at(at)
    holding.stake -= refund
    holding.refunded += refund
  }

  by_household
}

// Says by name what `divide` claims by position.
proof fn users_come_first(
  holdings: Holdings,
  holders: [Holder],
  amounts: [Yen],
  refunds: Amounts,
  share: Int,
) {
  require holders.size == holdings.size and amounts.size == holdings.size
  require every at in 0..holdings.size {
    holders[at].stake == holdings.value_at(at).stake
      and holders[at].is_user == holdings.value_at(at).is_user
      and amount_for(refunds, holdings.key_at(at)) == amounts[at]
  }

  require every name, refund in refunds { refund > 0 and holdings.has(name) }
  require division.puts_users_first(holders, amounts, share)
  claim every name, refund in refunds {
    if holding_of(holdings, name).is_user {
      holding_of(holdings, name).stake - refund >= share
    } else {
      every user: Name {
        if holding_of(holdings, user).is_user {
          holding_of(holdings, user).stake - amount_for(refunds, user) <= share + 1
        }
      }
    }
  }
}

// Says by name what `passes_nobody_over` says by position.
proof fn nobody_is_passed_over(
  holdings: Holdings,
  holders: [Holder],
  amounts: [Yen],
  refunds: Amounts,
  seat: Int,
) {
  require holders.size == holdings.size
    and amounts.size == holdings.size
    and 0 <= seat < holdings.size
  require every at in 0..holdings.size {
    holders[at].stake == holdings.value_at(at).stake
      and holders[at].is_user == holdings.value_at(at).is_user
      and amount_for(refunds, holdings.key_at(at)) == amounts[at]
  }

  require division.passes_nobody_over(holders, amounts, seat)
  claim every name, holding in holdings {
    every other, theirs in holdings {
      if name != holdings.key_at(seat)
          and holding.is_user == theirs.is_user
          and holding.stake >= theirs.stake {
        amount_for(refunds, name) + 2 >= amount_for(refunds, other)
      }
    }
  }
}
