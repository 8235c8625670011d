// Replacements and installations, which buy equipment after the founding.
part of network

// Who pays for the new equipment, and who gets the price of the old. No refund is ¥0.
pub data Replacement { payments: Amounts, refunds: Amounts }

// Replaces a part's equipment. The old equipment is written off, and if it was sold, the treasurer
// gets the price and the users are refunded it.
// Without `paid_by`, the users are billed their shares, and the treasurer owes suppliers the cost.
pub fn Network.replace(
  edit self,
  date: Date,
  name: Name,
  purchase: Purchase,
  sold_for: Yen? = none,
) -> Replacement fails Problem {
  claim if fails { identical(self, old self) }
  claim succeeds
    == ((old @parts).get(name) is some(part)
      and (old self).can_buy(purchase, date, part.user_count())
      and if sold_for is some(price) {
        (old self).has_room_for(purchase.cost + price) and can_sell(old @parts, name, price, date)
      })

  claim if succeeds {
    @turnover == old @turnover + purchase.cost + (sold_for else 0)
  }

  claim if succeeds { result.refunds.values().sum() == (sold_for else 0) }
  claim if succeeds {
    if sold_for is none {
      result.refunds.is_empty()
    } else {
      is_shared_evenly(result.refunds, old @parts, name, date)
    }
  }

  // The payments, and so the stakes, don't depend on the sale.
  claim if succeeds and purchase.payments(name, (old @parts)[name].users()) returns unsold {
    identical(result.payments, unsold)
  }

  claim if succeeds { result.payments.values().sum() == purchase.cost }
  claim if succeeds { @has_bought(name, purchase, date) and @today == date }
  claim if succeeds { @parts[name].is_owned_by(result.payments) }
  claim identical(@tree, old @tree)
  claim @differs_only_in(old self, [name])
  claim has_same_plugs(@households, old @households)
  claim if succeeds { @has_recorded(old self, result.payments, result.refunds) }
  claim if succeeds { @has_added_names(old self, purchase.listed_payers()) }
  claim if succeeds {
    @cash_book.has_replaced(
      old @cash_book,
      if purchase.paid_by is none { result.payments } else { Amounts() },
      result.refunds,
    )
  }

  @check_date(date)
  users = (@parts.get(name) else fail Problem.unknown_part(name)).users()
  equipment = purchase.equipment(name, date)
  payments = purchase.payments(name, users)
  check_room(@turnover, purchase.cost)
  @spellings.check(purchase.listed_payers())
  refunds = if sold_for is some(price) {
    check_room(@turnover + purchase.cost, price)
    share_price(@parts, name, price, date)
  } else {
    Amounts()
  }

  proof sunk_cost.waiting_brings_no_profit(@parts, @today, date)
  renew(edit @parts, name, equipment, payments, refunds)
  enter_payers(edit @households, edit @spellings, purchase, payments)
  @cash_book.replace(purchase.bills(payments), refunds)
  @turnover += purchase.cost + (sold_for else 0)
  @today = date
  Replacement { payments, refunds }
}

// Extends the tree by one part, and returns who pays what. It has no users yet, so unless it's
// free, the purchase has to say who pays. That may be a household that's about to join.
pub fn Network.install(edit self, date: Date, new_part: NewPart) -> Amounts fails Problem {
  claim if fails { identical(self, old self) }
  claim succeeds
    == ((old @tree).can_add(new_part.name, new_part.upstream)
      and (old self).can_buy(new_part.purchase, date, 0))
  claim if succeeds { @turnover == old @turnover + new_part.purchase.cost }
  claim if succeeds { result.values().sum() == new_part.purchase.cost }
  claim if succeeds {
    @has_bought(new_part.name, new_part.purchase, date) and @today == date
  }

  claim if succeeds { @parts[new_part.name].is_owned_by(result) }
  claim if succeeds { @tree.has_added(old @tree, new_part.name, new_part.upstream) }
  claim @differs_only_in(old self, [new_part.name]) and identical(@cash_book, old @cash_book)
  claim has_same_plugs(@households, old @households)
  claim if succeeds { @has_recorded(old self, result, Amounts()) }
  claim if succeeds {
    @has_added_names(old self, new_part.purchase.listed_payers())
  }

  @check_date(date)
  if @parts.has(new_part.name) { fail Problem.repeated_part(new_part.name) }
  equipment = new_part.purchase.equipment(new_part.name, date)
  payments = new_part.purchase.payments(new_part.name, [])
  check_room(@turnover, equipment.cost)
  @spellings.check(new_part.purchase.listed_payers())
  prove every payer: Name {
    payments.has(payer) == new_part.purchase.listed_payers().has(payer)
  }

  proof sunk_cost.waiting_brings_no_profit(@parts, @today, date)
  @tree.add(new_part.name, new_part.upstream)
  @parts[new_part.name] = Part.new(equipment, [], payments)
  prove every household: Name {
    every name: Name {
      relies_on(@households, @tree, household, name)
        == relies_on(@households, old @tree, household, name)
    }
  } by {
    if plug_of(@households, household) is some(at) {
      tree.adding_keeps_paths(old @tree, @tree, new_part.name, new_part.upstream, at, name)
    }
  }

  enter_payers(edit @households, edit @spellings, new_part.purchase, payments)
  @turnover += equipment.cost
  @today = date
  payments
}

// Puts the payers in the books. Only those that `paid_by` lists can be new there.
fn enter_payers(
  edit households: Households,
  edit spellings: Spellings,
  purchase: Purchase,
  payments: Amounts,
) {
  proved require spellings.are_those_of(households) and spellings.can_add(purchase.listed_payers())
  proved require every payer in purchase.listed_payers() { payments.has(payer) }
  proved require every payer, _ in payments {
    households.has(payer) or purchase.listed_payers().has(payer)
  }

  claim spellings.are_those_of(households) and not has_look_alikes(households)
  claim has_same_plugs(households, old households)
  claim every name: Name {
    households.has(name) == ((old households).has(name) or purchase.listed_payers().has(name))
  }

  open_accounts(edit households, payments)
  spellings.add(purchase.listed_payers())
}

pub spec fn Network.can_buy(self, purchase: Purchase, date: Date, user_count: Int) -> Bool {
  @today <= date
    and date.year + purchase.life_years <= 9999
    and purchase.is_covered(user_count)
    and @has_room_for(purchase.cost)
    and @spellings.can_add(purchase.listed_payers())
}

pub spec fn Network.has_bought(self, name: Name, purchase: Purchase, date: Date) -> Bool {
  @parts.get(name) is some(part) and is_bought(part, purchase, date)
}

// The part's equipment has the cost, date and life that were given. Its stakes are what the
// committee says was paid, or else its users' equal shares.
pub spec fn is_bought(part: Part, purchase: Purchase, date: Date) -> Bool {
  opaque
  part.equipment.is_bought(purchase.cost, date, purchase.life_years)
    and part.valued_on == date
    and if purchase.paid_by is some(listed) {
      part.is_owned_by(listed)
    } else {
      every name: Name {
        purchase.is_equal_share(part.stake_of(name), part.is_used_by(name), part.user_count())
      }
    }
}

// The accounts differ from the earlier ones by just these payments and refunds.
pub spec fn Network.has_recorded(
  self,
  earlier: Network,
  payments: Amounts,
  refunds: Amounts,
) -> Bool {
  every name: Name {
    @paid_by(name) == earlier.paid_by(name) + amount_for(payments, name)
      and @refunded_to(name) == earlier.refunded_to(name) + amount_for(refunds, name)
  }
}
