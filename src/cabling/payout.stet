// Which of the households that are owed money the treasurer should pay now.
import ./money { Amounts, Name, Yen }

pub data Creditor { household: Name, is_connected: Bool, owed: Yen }

// Pays each in full or not at all, largest first, and in a tie, the one that's listed earlier.
// `spare` is the cash less what suppliers are owed, so it may be negative.
pub fn propose(creditors: [Creditor], spare: Int, minimum: Yen) -> Amounts {
  var payout = Amounts(), left = spare
  for creditor in creditors.sorted_by(creditor => -creditor.owed) {
    if creditor.owed > left or creditor.can_wait(minimum) { continue }
    payout[creditor.household] = creditor.owed
    left -= creditor.owed
  }

  payout
}

// A household that isn't connected has no later bill to net a small balance against.
fn Creditor.can_wait(self, minimum: Yen) -> Bool { @is_connected and @owed < minimum }
