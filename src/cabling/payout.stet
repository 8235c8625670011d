// Which of the households that are owed money the treasurer should pay now.
import ./money { Amounts, Yen }
import ./names { Name }

pub data Creditor { household: Name, is_connected: Bool, owed: Yen }

// Pays each in full or not at all, largest first, and in a tie, the one that's listed earlier.
// `spare` is the cash less what suppliers are owed, so it may be negative.
pub fn propose(creditors: [Creditor], spare: Int, minimum: Yen) -> Amounts {
  proved require creditors.all_distinct(creditor => creditor.household)
  claim result.is_empty() or result.values().sum() <= spare
  claim every name, amount in result {
    any creditor in creditors {
      creditor.household == name and creditor.owed == amount and not creditor.can_wait(minimum)
    }
  }

  claim every creditor in creditors {
    result.has(creditor.household)
      or creditor.can_wait(minimum)
      or result.values().sum() + creditor.owed > spare
  }

  var payout = Amounts(), left = spare
  queue = creditors.sorted_by(creditor => -creditor.owed)
  for done, creditor in queue {
    invariant left == spare - payout.values().sum() and (payout.is_empty() or left >= 0)
    invariant every name, amount in payout {
      any i in 0..done {
        queue[i].household == name and queue[i].owed == amount and not queue[i].can_wait(minimum)
      }
    }

    invariant every earlier in queue[..done] {
      payout.has(earlier.household) or earlier.can_wait(minimum) or earlier.owed > left
    }

    if creditor.owed > left or creditor.can_wait(minimum) { continue }
    payout[creditor.household] = creditor.owed
    left -= creditor.owed
  }

  payout
}

// A household that isn't connected has no later bill to net a small balance against.
fn Creditor.can_wait(self, minimum: Yen) -> Bool { @is_connected and @owed < minimum }
