// Runs generated histories through the library and through a slow model, which follows the words of
// README.md and NOTES.md and shares no code with it.
import time { Date }
import ./helpers { day }
import ./households { Connection }
import ./money { Amounts }
import ./network { Account, Network, NewPart }
import ./parts { Settlement }
import ./purchase { Purchase }

// With so few households, steps often name the same one.
type Who = a | b | c | d | e | f
type Life = Int where 1 <= it <= 3
type Days = Int where 0 <= it <= 400

// A part's users share its cost, or the committee lists who paid how much.
type Bill = split(cost: u32) | listed(Map<Who, u32>)
data Order { bill: Bill, life: Life }

// A u8 picks one of the parts so far.
type Step =
  | wait(Days)
  | join(Who, at: u8)
  | move(Who, to: u8)
  | leave(Who)
  | replace(part: u8, Order)
  | sell(part: u8, Order, price: Sum)
  | install(upstream: u8, Order)
  | cash(List<CashStep>)

type CashStep =
  | receive(Map<Who, Sum>)
  | pay_out(Map<Who, Sum>)
  | pay_supplier(Sum)
  | pay_proposal(minimum: Sum, near: Who)

// A sum is often within a yen of what's due, or of the cash in hand, where the refusals begin.
type Sum = any_yen(u32) | due(off: Off) | all_cash(off: Off)
type Off = Int where -1 <= it <= 1

type Branches = List<(u8, Order)> where it.size <= 4
data Founding { root: Order, branches: Branches, founders: Map<Who, u8> }

data Stake { who: Who, yen: Int }
data ModelPart { upstream: Int?, cost: Int, installed: Date, life: Int, stakes: List<Stake> }

// `put_in` is what a household paid directly or handed over, less what was paid out to it.
data ModelAccount { paid: Int = 0, refunded: Int = 0, balance: Int = 0, put_in: Int = 0 }

data Model {
  parts: List<ModelPart> = [],
  plugs: Map<Who, Int> = Map(),
  accounts: Map<Who, ModelAccount> = Map(),
  today: Date,
  cash: Int = 0,
  received: Int = 0,
  owed_to_suppliers: Int = 0,
}

fn Bill.cost(self) -> Int {
  match self {
    :split(cost) => cost
    :listed(payers) => payers.values().sum(yen => Int(yen))
  }
}

// Hands out the odd yen one at a time, to whoever is furthest below their exact share.
fn split(amount: Int, weights: [Int]) -> List<Int> {
  if amount == 0 { return List.filled(weights.size, 0) }
  whole = i128(weights.sum())
  var shares = weights.map(weight => Int(i128(amount) * weight / whole))
  while shares.sum() < amount {
    excess = List.filled_by(weights.size, i => whole * shares[i] - i128(amount) * weights[i])
    shares[excess.find(excess.min() else panic("there's a weight")) else panic("it's there")] += 1
  }

  shares
}

fn Model.path(self, at: Int) -> List<Int> {
  here: List<Int> = [at]
  if @parts[at].upstream is some(next) { here + @path(next) } else { here }
}

fn Model.is_user(self, who: Who, part: Int) -> Bool {
  @plugs.get(who) is some(at) and @path(at).has(part)
}

fn Model.user_count(self, part: Int) -> Int { Who.all.count(who => @is_user(who, part)) }

fn Model.users(self, part: Int) -> List<Who> {
  @parts[part].stakes.map(stake => stake.who).filter(who => @is_user(who, part))
}

fn Model.value(self, part: Int) -> Int {
  ModelPart { cost, installed, life, .. } = @parts[part]
  end = Date.of(installed.year + life, installed.month, installed.day)
    else Date.of(installed.year + life, 2, 28)
    else panic("every year has that day")
  cost * max(time.days_between(@today, end), 0) / time.days_between(installed, end)
}

fn Model.account(edit self, who: Who) -> edit ModelAccount {
  @accounts.get_or_insert(who, ModelAccount {})
}

// Adds a part that has no equipment yet.
fn Model.extend(edit self, upstream: Int?) {
  @parts.push(ModelPart { upstream, cost: 0, installed: @today, life: 1, stakes: [] })
}

fn Model.seat(edit self, who: Who, part: Int) -> Int {
  if @parts[part].stakes.find_where(stake => stake.who == who) is some(at) { return at }
  @parts[part].stakes.push(Stake { who, yen: 0 })
  @parts[part].stakes.size - 1
}

// Whether all the money ever paid could still be counted with these amounts.
fn Model.has_room(self, amounts: [Int]) -> Bool {
  var total = i128(@received + @accounts.values().sum(account => account.paid))
  for amount in amounts { total += amount }
  total <= Int.max_value()
}

fn Model.has_room_for_fee(self, who: Who, at: Int) -> Bool {
  @has_room(@path(at).filter(part => not @is_user(who, part)).map(part => @value(part)))
}

fn Model.lacks_payers(self, part: Int, order: Order) -> Bool {
  order.bill is :split(cost) and cost > 0 and @user_count(part) == 0
}

fn Model.buy(edit self, part: Int, order: Order, is_billed: Bool = false) -> Map<Text, Int> {
  var payers = List<Who>(), amounts = List<Int>()
  match order.bill {
    :split(cost) => {
      payers = @users(part)
      amounts = split(cost, List.filled(payers.size, 1))
    }
    :listed(listed) => {
      payers = listed.keys()
      amounts = listed.values().map(yen => Int(yen))
    }
  }

  var payments = Map<Text, Int>()
  for edit stake in @parts[part].stakes { stake.yen = 0 }
  for at, who in payers {
    if amounts[at] > 0 {
      seat = @seat(who, part)
      @parts[part].stakes[seat].yen = amounts[at]
    }

    @account(who).paid += amounts[at]
    if is_billed {
      @account(who).balance -= amounts[at]
    } else {
      @account(who).put_in += amounts[at]
    }

    payments[who.name] = amounts[at]
  }

  if is_billed { @owed_to_suppliers += order.bill.cost() }
  @parts[part].cost = order.bill.cost()
  @parts[part].installed = @today
  @parts[part].life = order.life
  payments
}

// The net cost, less what each stake is worth today, rounded up.
fn Model.sunk_cost(self, who: Who) -> Int {
  var sunk = @accounts[who].paid - @accounts[who].refunded
  for at, part in @parts {
    whole = part.stakes.sum(stake => stake.yen)
    for stake in part.stakes {
      if stake.who == who and stake.yen > 0 {
        sunk -= Int((i128(stake.yen) * @value(at) + whole - 1) / whole)
      }
    }
  }

  sunk
}

// Splits the price equally, again and again, leaving out a user whose share would be too much.
fn Model.sell(edit self, part: Int, price: Int) -> Map<Text, Int> {
  var open = @users(part), shares = Map<Who, Int>()
  loop {
    equal = split(price - shares.values().sum(), List.filled(open.size, 1))
    is_over = List.filled_by(open.size, at => equal[at] > @sunk_cost(open[at]))
    over = is_over.find(true) else {
      for at, who in open { shares[who] = equal[at] }
      break
    }

    full = open.remove(over)
    shares[full] = @sunk_cost(full)
  }

  var refunds = Map<Text, Int>()
  for who, yen in shares {
    @account(who).refunded += yen
    @account(who).balance += yen
    if yen > 0 { refunds[who.name] = yen }
  }

  @cash += price
  @received += price
  refunds
}

// Returns the fee for one part, and adds to the refunds.
fn Model.charge(edit self, who: Who, part: Int, edit refunds: Map<Text, Int>) -> Int {
  seat = @seat(who, part)
  holders = @parts[part].stakes.map(stake => stake.who)
  value = @value(part)
  held = split(value, @parts[part].stakes.map(stake => stake.yen))
  share = value / (@user_count(part) + 1)
  fee = max(share - held[seat], 0)

  fair = split(value - share, holders.map(other => if @is_user(other, part) { 1 } else { 0 }))
  var back = List.filled(holders.size, 0)
  for wants_users in [true, false] {
    owed = List.filled_by(holders.size, at => {
      is_due = at != seat and @is_user(holders[at], part) == wants_users
      if is_due { max(held[at] - fair[at], 0) } else { 0 }
    })

    for at, yen in split(min(fee - back.sum(), owed.sum()), owed) { back[at] += yen }
  }

  @account(who).paid += fee
  @account(who).balance -= fee
  for at, holder in holders {
    @account(holder).refunded += back[at]
    @account(holder).balance += back[at]
    @parts[part].stakes[at].yen = held[at] - back[at] + if at == seat { fee } else { 0 }
    if back[at] > 0 { refunds.get_or_insert(holder.name, 0) += back[at] }
  }

  fee
}

fn Model.balance(self, who: Who) -> Int { @accounts.get(who)?.balance else 0 }

// No caller can pass more than an Int holds.
fn Model.yen(self, sum: Sum, due: Int) -> Int {
  match sum {
    :any_yen(yen) => yen
    :due(off) => max(due.abs().saturating_add(off), 0)
    :all_cash(off) => max(@cash.saturating_add(off), 0)
  }
}

fn Model.can_list(self, listed: Map<Who, Int>) -> Bool {
  listed.size > 0 and listed.all((who, yen) => @accounts.has(who) and yen >= 1)
}

// Money from a household, or to it if that's negative.
fn Model.hand_over(edit self, who: Who, yen: Int) {
  @account(who).balance += yen
  @account(who).put_in += yen
  @cash += yen
}

// Goes through those who are owed by picking the first of the largest, again and again.
fn Model.proposal(self, minimum: Int) -> Map<Who, Int> {
  var waiting = @accounts.keys().filter(who => @balance(who) > 0), payout = Map<Who, Int>()
  while waiting.find_where(who => waiting.all(other => @balance(other) <= @balance(who)))
      is some(at) {
    who = waiting.remove(at)
    is_covered = payout.values().sum() + @balance(who) + @owed_to_suppliers <= @cash
    if is_covered and (@balance(who) >= minimum or not @plugs.has(who)) {
      payout[who] = @balance(who)
    }
  }

  payout
}

fn by_name(listed: Map<Who, Int>) -> Amounts {
  var amounts = Amounts()
  for who, yen in listed { amounts[who.name] = yen }
  amounts
}

fn plain(amounts: Amounts) -> Map<Text, Int> {
  Map.of(amounts.entry_list(), entry => ("{entry.key}", Int(entry.value)))
}

fn Order.purchase(self) -> Purchase {
  purchase = Purchase { cost: @bill.cost(), life_years: @life }
  :listed(payers) = @bill else return purchase
  var paid_by = Amounts()
  for who, yen in payers { paid_by[who.name] = yen }
  Purchase { ..purchase, paid_by }
}

// Part 0 meets the outside line. a and b are on part 1, and c is on part 2.
fn two_switches(bills: [Bill; 3]) -> Founding {
  Founding {
    root: Order { bill: bills[0], life: 3 },
    branches: [(0, Order { bill: bills[1], life: 2 }), (0, Order { bill: bills[2], life: 1 })],
    founders: Map.of_pairs([(:a, 1), (:b, 1), (:c, 2)]),
  }
}

// Returns none if the founding is rightly refused.
fn found_both(founding: Founding) -> (Network, Model)? {
  var model = Model { today: day("2020-02-29") }, orders: List<Order> = [founding.root]
  var new_parts: List<NewPart> = [NewPart { name: "0", purchase: founding.root.purchase() }]
  model.extend(none)
  for (pick, order) in founding.branches {
    upstream = Int(pick) % orders.size
    model.extend(upstream)
    new_parts.push(NewPart {
      name: "{orders.size}",
      upstream: "{upstream}",
      purchase: order.purchase(),
    })

    orders.push(order)
  }

  for who, pick in founding.founders {
    at = Int(pick) % orders.size
    model.plugs[who] = at
    model.accounts[who] = ModelAccount {}
    for part in model.path(at) { _ = model.seat(who, part) }
  }

  founders = model.plugs.map((who, at) => Connection { household: who.name, at: "{at}" })
  for part, order in orders {
    if model.lacks_payers(part, order) {
      expect Network.found(model.today, new_parts, founders) fails :nobody_to_pay(_)
      return none
    }

    _ = model.buy(part, order)
  }

  (Network.found(model.today, new_parts, founders), model)
}

// Plugs the household into the model, where it pays for each part that it wasn't already using.
fn expect_same_settlement(settlement: Settlement, edit model: Model, who: Who, at: Int) {
  var refunds = Map<Text, Int>()
  new_parts = model.path(at).filter(part => not model.is_user(who, part))
  charges = new_parts.map(part => {
    ("{part}", model.value(part), model.user_count(part) + 1, model.charge(who, part, edit refunds))
  })

  model.plugs[who] = at
  expect settlement.charges.map((part, charge) => {
    ("{part}", Int(charge.value), Int(charge.users), Int(charge.fee))
  }) == charges

  expect plain(settlement.refunds) == refunds
}

fn take_step(edit network: Network, edit model: Model, step: Step) {
  date = model.today
  match step {
    :wait(days) => model.today = date.plus_days(days) else panic("a history is short")
    :join(who, pick) => {
      at = Int(pick) % model.parts.size
      if model.plugs.has(who) {
        expect network.join(date, who.name, "{at}") fails :already_connected(_)
        return
      }

      if not model.has_room_for_fee(who, at) {
        expect network.join(date, who.name, "{at}") fails :too_much_money
        return
      }

      expect_same_settlement(network.join(date, who.name, "{at}"), edit model, who, at)
    }
    :move(who, pick) => {
      to = Int(pick) % model.parts.size
      if not model.plugs.has(who) {
        expect network.move(date, who.name, "{to}") fails :not_connected(_)
      } else if model.plugs[who] == to {
        expect network.move(date, who.name, "{to}") fails :already_there(_, _)
      } else if not model.has_room_for_fee(who, to) {
        expect network.move(date, who.name, "{to}") fails :too_much_money
      } else {
        expect_same_settlement(network.move(date, who.name, "{to}"), edit model, who, to)
      }
    }
    :leave(who) => if model.plugs.swap_remove(who) is none {
      expect network.leave(date, who.name) fails :not_connected(_)
    } else {
      network.leave(date, who.name)
    }
    :replace(pick, order) => {
      part = Int(pick) % model.parts.size
      if model.lacks_payers(part, order) {
        expect network.replace(date, "{part}", order.purchase()) fails :nobody_to_pay(_)
        return
      }

      if not model.has_room([order.bill.cost()]) {
        expect network.replace(date, "{part}", order.purchase()) fails :too_much_money
        return
      }

      expect plain(network.replace(date, "{part}", order.purchase()).payments)
        == model.buy(part, order, is_billed: order.bill is :split(_))
    }
    :sell(pick, order, price) =>
      take_sale(edit network, edit model, Int(pick) % model.parts.size, order, price)
    :install(pick, order) => {
      part = model.parts.size
      upstream = Int(pick) % part
      new_part = NewPart { name: "{part}", upstream: "{upstream}", purchase: order.purchase() }
      if model.lacks_payers(part, order) {
        expect network.install(date, new_part) fails :nobody_to_pay(_)
        return
      }

      if not model.has_room([order.bill.cost()]) {
        expect network.install(date, new_part) fails :too_much_money
        return
      }

      model.extend(upstream)
      expect plain(network.install(date, new_part)) == model.buy(part, order)
    }
    :cash(steps) => for cash_step in steps {
      take_cash_step(edit network, edit model, cash_step)
      expect_same_cash(network, model)
    }
  }
}

// The model buys the new equipment first, and then sells the old. What's due is the highest price.
fn take_sale(edit network: Network, edit model: Model, part: Int, order: Order, sum: Sum) {
  date = model.today
  if model.user_count(part) == 0 {
    expect network.replace(date, "{part}", order.purchase(), model.yen(sum, 1)) fails _
    return
  }

  var after = copy model
  if model.has_room([order.bill.cost()]) {
    _ = after.buy(part, order, is_billed: order.bill is :split(_))
  }

  highest = after.users(part).sum(who => after.sunk_cost(who))
  price = model.yen(sum, highest)
  if price < 1 or price > highest or not model.has_room([order.bill.cost(), price]) {
    expect network.replace(date, "{part}", order.purchase(), price) fails _
    return
  }

  expect plain(network.replace(date, "{part}", order.purchase(), price).refunds)
    == after.sell(part, price)
  model = after
}

fn take_cash_step(edit network: Network, edit model: Model, step: CashStep) {
  date = model.today
  match step {
    :receive(sums) => {
      from = Map.of(sums.keys(), who => (who, model.yen(sums[who], model.balance(who))))
      if not model.can_list(from) {
        expect network.receive(date, by_name(from)) fails _
        return
      }

      if not model.has_room(from.values()) {
        expect network.receive(date, by_name(from)) fails :too_much_money
        return
      }

      network.receive(date, by_name(from))
      model.received += from.values().sum()
      for who, yen in from { model.hand_over(who, yen) }
    }
    :pay_out(sums) => {
      to = Map.of(sums.keys(), who => (who, model.yen(sums[who], model.balance(who))))
      if not model.can_list(to)
          or to.any((who, yen) => yen > model.balance(who))
          or to.values().sum() > model.cash {
        expect network.pay_out(date, by_name(to)) fails _
        return
      }

      network.pay_out(date, by_name(to))
      for who, yen in to { model.hand_over(who, -yen) }
    }
    :pay_supplier(sum) => {
      yen = model.yen(sum, model.owed_to_suppliers)
      if yen < 1 or yen > model.owed_to_suppliers or yen > model.cash {
        expect network.pay_supplier(date, yen) fails _
        return
      }

      network.pay_supplier(date, yen)
      model.cash -= yen
      model.owed_to_suppliers -= yen
    }
    :pay_proposal(sum, near) => {
      minimum = model.yen(sum, model.balance(near))
      payout = model.proposal(minimum)
      expect network.proposed_payout(minimum) == by_name(payout)
      if not payout.is_empty() { network.pay_out(date, network.proposed_payout(minimum)) }
      for who, yen in payout { model.hand_over(who, -yen) }
    }
  }
}

fn expect_same_cash(network: Network, model: Model) {
  figures = network.balances()
  balances = model.accounts.map((who, account) => ("{who.name}", account.balance))
  expect figures.by_household.map((household, balance) => ("{household}", balance))
    == balances.filter(((_, balance)) => balance != 0)
  expect figures.cash_in_hand == model.cash and figures.owed_to_suppliers == model.owed_to_suppliers
  expect figures.owed_by_households == balances.sum(((_, balance)) => max(-balance, 0))
  expect figures.owed_to_households == balances.sum(((_, balance)) => max(balance, 0))
  expect network.proposed_payout() == by_name(model.proposal(0))

  expect figures.cash_in_hand + figures.owed_by_households
    == figures.owed_to_households + figures.owed_to_suppliers
  for _, account in model.accounts { expect account.put_in >= 0 }
}

fn expect_same_accounts(network: Network, model: Model) {
  expect network.accounts() == model.accounts.map((who, account) => Account {
    household: who.name,
    is_connected: model.plugs.has(who),
    paid: account.paid,
    refunded: account.refunded,
  })

  for who in Who.all {
    expect network.account(who.name).is_connected == model.plugs.has(who)
  }

  for account in network.accounts() { expect account.refunded <= account.paid }
  expect_same_cash(network, model)
}

fn compare_history(founding: Founding, steps: [Step]) {
  var (network, model) = found_both(founding) else return
  expect_same_accounts(network, model)
  for step in steps {
    take_step(edit network, edit model, step)
    expect_same_accounts(network, model)
  }
}

test "every fee, refund and payment matches the model" (bills: [Bill; 3], steps: List<Step>) {
  compare_history(two_switches(bills), steps)
}

test "the books match the model for any tree and founders" (founding: Founding, steps: List<Step>) {
  compare_history(founding, steps)
}

test "the books match the model with the cash doubled up to the limit" (steps: List<Step>) {
  doubling = List.filled(64, CashStep.receive(Map.of_pairs([(:b, :all_cash(1))])))
  var all: List<Step> = [:replace(0, Order { bill: :split(each(0, 1)), life: 1 }), :cash(doubling)]
  all.extend(steps)
  compare_history(two_switches([:split(0), :split(0), :split(0)]), all)
}

test "after an equal founding, households that join on one day bear the same cost" (
  costs: [u32; 3],
  days: Days,
  leavers: List<Who>,
) {
  founding = two_switches([:split(costs[0]), :split(costs[1]), :split(costs[2])])
  var (network, model) = found_both(founding) else panic("every part has a user")
  take_step(edit network, edit model, :wait(days))
  for who in leavers { take_step(edit network, edit model, :leave(who)) }
  for newcomer in ["x", "y", "z"] { _ = network.join(model.today, newcomer, "1") }

  // Each of the two parts on their path can leave an odd yen.
  for earlier in ["x", "y"] {
    account = network.account(earlier)
    expect 0 <= account.paid - account.refunded - network.account("z").paid <= 2
  }
}

type Listing = at_founding | at_replacement | at_installation

test "the odd yen match the model, whoever was listed for ¥0" (listed: List<Who>) {
  var payers = Map.of(listed, who => (who, u32(0)))
  payers[:a] = 10_007
  order = Order { bill: :listed(payers), life: 3 }
  listing = each(Listing.all)
  part: u8 = if listing is :at_installation { 3 } else { 0 }
  var all = List<Step>()
  if listing is :at_replacement { all.push(:replace(0, order)) }
  if listing is :at_installation { all.push(:install(0, order)) }

  // Everyone joins, and then they split bills of a few yen, which show their order.
  for who in Who.all { all.push(:join(who, part)) }
  for cost in 1..6 {
    all.push(:replace(part, Order { bill: :split(u32(cost)), life: 1 }))
  }

  first = if listing is :at_founding { order.bill } else { Bill.split(0) }
  compare_history(two_switches([first, :split(0), :split(0)]), all)
}
