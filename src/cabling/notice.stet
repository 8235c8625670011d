// The notice for one door: each entry that changed a household's balance.
import time { Date }
import ./names { Name }
import ./network { Network }

// It follows the books as they're written. They keep no such list for everyone, since one join can
// refund every household.
pub type Notice {
  pub readonly household: Name,
  pub readonly balance: Int,
  pub readonly lines: List<NoticeLine>,
}
  claim @balance == @lines.sum(line => line.amount)
  claim every at, line in @lines {
    line.amount != 0 and line.balance == @lines[..at + 1].sum(earlier => earlier.amount)
  }

// `amount` is what the entry added to the balance, and `balance` is what that came to.
pub data NoticeLine { date: Date, entry: Text, amount: Int, balance: Int }

pub fn Notice.new(household: Name) -> Notice { Notice { household, balance: 0, lines: [] } }

// Call this after every entry, with the words for it.
pub fn Notice.follow(edit self, network: Network, entry: Str) {
  claim @household == old @household and @balance == network.balance(@household)

  balance = network.balance_of(@household)
  if balance == @balance { return }
  @lines.push(NoticeLine { date: network.today, entry, amount: balance - @balance, balance })
  @balance = balance
}
