// The books of a resident-funded network. Make one with `Network.found`, and then enter what
// happens to it in date order. An entry that's refused fails with a Problem, and changes nothing.
import time { Date }
import ./cash_book { CashBook, balance_in }
import ./households {
  Connection, Households, are_on_tree, are_plugged_in, can_plug_in, has_same_plugs, open_accounts,
  plug_in, plug_of, relies_on,
}
import ./money { Amounts, Yen, amount_for }
import ./names { Name, look_alike }
import ./part { Part }
import ./parts {
  Parts, Settlement, all_have_accounts, are_valued_by, has_right_users, has_same_stakes,
  has_stake_in, refunds_in, release, renew, settle, total_paid, total_refunded, totals_of,
  users_follow_move, users_follow_plug, worth_of,
}
import ./payout { Creditor, propose }
import ./problem { Problem }
import ./purchase { Purchase }
import ./sale { can_sell, is_shared_evenly, share_price }
import ./spellings { Spellings, has_look_alikes }
import ./sunk_cost { nobody_can_profit, sunk_cost_spec, total_sunk }
import ./tree { Tree }

// Each of these has its entries or figures, and then the spec functions that describe them.
part network/founding, network/connections, network/purchases, network/payments
part network/figures, network/turnover

pub type Network {
  tree: Tree,
  parts: Parts,
  households: Households,
  spellings: Spellings,
  cash_book: CashBook,
  // The date of the latest entry.
  pub readonly today: Date,
  // All that has ever been paid in. No other total is larger, so while this fits, they all do.
  turnover: Yen,
}
  claim every name: Name { @parts.has(name) == @tree.upstream.has(name) }
  claim are_on_tree(@households, @tree)
  claim are_valued_by(@parts, @today)
  // Nobody gets back more than they put in, whoever joins later. sunk_cost.stet explains how.
  claim nobody_can_profit(@parts, @today)
  claim all_have_accounts(@parts, @households)
  // A part's users are just the connected households whose path runs through it.
  claim has_right_users(@parts, @households, @tree)
  claim @spellings.are_those_of(@households)
  // No household has a second account under another spelling.
  claim not has_look_alikes(@households)
  claim @cash_book.agrees_with(@parts, @households)
  claim @cash_book.has_overpaid_nobody(@parts)

// Returns none for a household that isn't connected.
pub fn Network.plugged_into(self, household: Name) -> Name? { try @households.get(household) }

// Leavers and payers who never connected are in the books too.
pub fn Network.has_account(self, household: Name) -> Bool { @households.has(household) }

// An entry in the past would change fees that have already been settled.
fn Network.check_date(self, date: Date) {
  if date < @today { fail Problem.out_of_order(@today) }
}

// The books have these names and the earlier ones, each as it was typed, and no others.
pub spec fn Network.has_added_names(self, earlier: Network, names: [Name]) -> Bool {
  every name: Name {
    @households.has(name) == (earlier.households.has(name) or names.has(name))
  }
}

// The books of every other part are as they were.
pub spec fn Network.differs_only_in(self, earlier: Network, names: [Name]) -> Bool {
  every name: Name {
    names.has(name) or identical(@parts.get(name), earlier.parts.get(name))
  }
}
