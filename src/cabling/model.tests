// Runs generated histories through the library and through a slow model, which follows the words of
// README.md and NOTES.md and shares no code with it.
import time { Date }
import ./helpers { day }
import ./money { Amounts }
import ./network { Connection, Network, NewPart }
import ./purchase { Purchase }

// With so few households, steps often name the same one.
type Who = a | b | c | d | e | f
type Life = Int where 1 <= it <= 3
type Days = Int where 0 <= it <= 400

// A u8 picks one of the parts so far. A payer pays the whole cost.
type Step =
  | wait(Days)
  | join(Who, at: u8)
  | leave(Who)
  | replace(part: u8, cost: u32, Life, payer: Who?)
  | install(upstream: u8, cost: u32, Life, payer: Who)

data Stake { who: Who, yen: Int }
data ModelPart { upstream: Int?, cost: Int, installed: Date, life: Int, stakes: List<Stake> }
data Model { parts: List<ModelPart>, plugs: Map<Who, Int>, today: Date }

// Hands out the odd yen one at a time, to whoever is furthest below their exact share.
fn split(amount: Int, weights: [Int]) -> List<Int> {
  if amount == 0 { return List.filled(weights.size, 0) }
  whole = i128(weights.sum())
  var shares = weights.map(weight => Int(i128(amount) * weight / whole))
  while shares.sum() < amount {
    excess = List.filled_by(weights.size, i => whole * shares[i] - i128(amount) * weights[i])
    shares[excess.find(excess.min() else panic("there's a weight")) else panic("it's there")] += 1
  }

  shares
}

fn Model.path(self, at: Int) -> List<Int> {
  here: List<Int> = [at]
  if @parts[at].upstream is some(next) { here + @path(next) } else { here }
}

fn Model.is_user(self, who: Who, part: Int) -> Bool {
  @plugs.get(who) is some(at) and @path(at).has(part)
}

fn Model.value(self, part: Int) -> Int {
  ModelPart { cost, installed, life, .. } = @parts[part]
  end = Date.of(installed.year + life, installed.month, installed.day)
    else Date.of(installed.year + life, 2, 28)
    else panic("every year has that day")
  cost * max(time.days_between(@today, end), 0) / time.days_between(installed, end)
}

fn Model.seat(edit self, who: Who, part: Int) -> Int {
  if @parts[part].stakes.find_where(stake => stake.who == who) is some(at) { return at }
  @parts[part].stakes.push(Stake { who, yen: 0 })
  @parts[part].stakes.size - 1
}

fn Model.buy(edit self, part: Int, cost: Int, life: Int, payer: Who?) -> Map<Text, Int> {
  if payer is some(who) { _ = @seat(who, part) }
  var stakes = copy @parts[part].stakes, payments = Map<Text, Int>()
  pays = stakes.map(stake => if payer is some(who) {
    stake.who == who
  } else {
    @is_user(stake.who, part)
  })

  for at, yen in split(cost, pays.map(is_paying => if is_paying { 1 } else { 0 })) {
    stakes[at].yen = yen
    if pays[at] { payments[stakes[at].who.name] = yen }
  }

  @parts[part] = ModelPart {
    upstream: @parts[part].upstream,
    cost,
    installed: @today,
    life,
    stakes,
  }

  payments
}

// Returns the fee for one part, and adds to the refunds.
fn Model.charge(edit self, who: Who, part: Int, edit refunds: Map<Text, Int>) -> Int {
  seat = @seat(who, part)
  holders = @parts[part].stakes.map(stake => stake.who)
  value = @value(part)
  held = split(value, @parts[part].stakes.map(stake => stake.yen))
  share = value / (Who.all.count(other => @is_user(other, part)) + 1)
  fee = max(share - held[seat], 0)

  fair = split(value - share, holders.map(other => if @is_user(other, part) { 1 } else { 0 }))
  var back = List.filled(holders.size, 0)
  for wants_users in [true, false] {
    owed = List.filled_by(holders.size, at => {
      is_due = at != seat and @is_user(holders[at], part) == wants_users
      if is_due { max(held[at] - fair[at], 0) } else { 0 }
    })

    for at, yen in split(min(fee - back.sum(), owed.sum()), owed) { back[at] += yen }
  }

  for at, holder in holders {
    @parts[part].stakes[at].yen = held[at] - back[at] + if at == seat { fee } else { 0 }
    if back[at] > 0 { refunds.get_or_insert(holder.name, 0) += back[at] }
  }

  fee
}

fn plain(amounts: Amounts) -> Map<Text, Int> {
  Map.of(amounts.entry_list(), entry => ("{entry.key}", Int(entry.value)))
}

fn purchase_by(payer: Who?, cost: u32, life: Life) -> Purchase {
  who = payer else return Purchase { cost, life_years: life }
  var paid_by = Amounts()
  paid_by[who.name] = cost
  Purchase { cost, life_years: life, paid_by }
}

// Part 0 meets the outside line. a and b are on part 1, and c is on part 2.
fn found_both(costs: [u32; 3]) -> (Network, Model) {
  today = day("2020-02-29")
  plugs = Map<Who, Int>.of_pairs([(:a, 1), (:b, 1), (:c, 2)])
  var model = Model { parts: [], plugs, today }, new_parts = List<NewPart>()
  for at in 0..3 {
    upstream: Int? = if at == 0 { none } else { 0 }
    model.parts.push(ModelPart { upstream, cost: 0, installed: today, life: 1, stakes: [] })
    purchase = purchase_by(none, costs[at], 3 - at)
    new_parts.push(NewPart { name: "{at}", upstream: if at == 0 { none } else { "0" }, purchase })
  }

  for who, at in plugs {
    for part in model.path(at) { _ = model.seat(who, part) }
  }

  for at in 0..3 { _ = model.buy(at, costs[at], 3 - at, none) }
  founders = plugs.map((who, at) => Connection { household: who.name, at: "{at}" })
  (Network.found(today, new_parts, founders), model)
}

fn take_step(edit network: Network, edit model: Model, step: Step) {
  date = model.today
  match step {
    :wait(days) => model.today = date.plus_days(days) else panic("a history is short")
    :join(who, pick) => {
      at = Int(pick) % model.parts.size
      if model.plugs.has(who) {
        expect network.join(date, who.name, "{at}") fails :already_connected(_)
        return
      }

      var refunds = Map<Text, Int>()
      fees = model.path(at).map(part => ("{part}", model.charge(who, part, edit refunds)))
      model.plugs[who] = at
      settlement = network.join(date, who.name, "{at}")
      expect settlement.charges.map((part, charge) => ("{part}", Int(charge.fee))) == fees
      expect plain(settlement.refunds) == refunds
    }
    :leave(who) => if model.plugs.swap_remove(who) is none {
      expect network.leave(date, who.name) fails :not_connected(_)
    } else {
      network.leave(date, who.name)
    }
    :replace(pick, cost, life, payer) => {
      part = Int(pick) % model.parts.size
      purchase = purchase_by(payer, cost, life)
      if cost > 0 and payer is none and not Who.all.any(who => model.is_user(who, part)) {
        expect network.replace(date, "{part}", purchase) fails :nobody_to_pay(_)
        return
      }

      expect plain(network.replace(date, "{part}", purchase)) == model.buy(part, cost, life, payer)
    }
    :install(pick, cost, life, payer) => {
      part = model.parts.size
      upstream = Int(pick) % part
      model.parts.push(ModelPart { upstream, cost: 0, installed: date, life: 1, stakes: [] })
      purchase = purchase_by(payer, cost, life)
      payments = network.install(date, NewPart { name: "{part}", upstream: "{upstream}", purchase })
      expect plain(payments) == model.buy(part, cost, life, payer)
    }
  }
}

test "every fee, refund and payment matches the model" (costs: [u32; 3], steps: List<Step>) {
  var (network, model) = found_both(costs)
  for step in steps {
    take_step(edit network, edit model, step)
    for who in Who.all {
      expect network.account(who.name).is_connected == model.plugs.has(who)
    }

    for account in network.accounts() { expect account.refunded <= account.paid }
  }
}

test "after an equal founding, households that join on one day bear the same cost" (
  costs: [u32; 3],
  days: Days,
  leavers: List<Who>,
) {
  var (network, model) = found_both(costs)
  take_step(edit network, edit model, :wait(days))
  for who in leavers { take_step(edit network, edit model, :leave(who)) }
  for newcomer in ["x", "y", "z"] { _ = network.join(model.today, newcomer, "1") }

  // Each of the two parts on their path can leave an odd yen.
  for earlier in ["x", "y"] {
    account = network.account(earlier)
    expect 0 <= account.paid - account.refunded - network.account("z").paid <= 2
  }
}
