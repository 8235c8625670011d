// Refuses an entry that might overflow the turnover, which no other total can exceed.
part of network

pub spec fn Network.has_room_for(self, amount: Int) -> Bool { @turnover + amount < 1 << 63 }

fn check_room(turnover: Yen, amount: Yen) {
  if amount > Int.max_value() - turnover { fail Problem.too_much_money }
}

// A fee can't be more than its parts are worth, and no later total can overflow if that fits.
fn Network.check_room_for_fee(self, path: [Name], date: Date) {
  claim if @has_room_for(worth_of(@parts, path, date)) { succeeds } else { fails :too_much_money }

  var worth = 0
  for done, name in path {
    invariant worth == worth_of(@parts, path[..done], date)

    prove worth_of(@parts, path[..done + 1], date) <= worth_of(@parts, path, date)
    worth =
      worth.checked_add(@parts[name].equipment.value_on(date)) else fail Problem.too_much_money
  }

  check_room(@turnover, worth)
}

fn turnover_after(turnover: Yen, receipts: Amounts) -> Yen {
  claim succeeds == (turnover + receipts.values().sum() < 1 << 63)
  claim if succeeds { result == turnover + receipts.values().sum() }

  var total = turnover
  for amount in receipts.values() {
    check_room(total, amount)
    total += amount
  }

  total
}
