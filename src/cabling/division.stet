// How one part's value is divided again when it gains a user.
import ./money { Yen, apportion }

// A stake is how much of the part's present value a household has paid for and not got back, so the
// stakes add up to that value.
pub data Holder { stake: Yen, is_user: Bool }

// There's a refund for each holder, in the same order.
pub data Division { fee: Yen, refunds: List<Yen> }

pub spec fn equal_share(holders: [Holder]) -> Int {
  holders.sum(holder => holder.stake) / (holders.count(holder => holder.is_user) + 1)
}

// A refund never takes a user below an equal share, and nobody else gets one while a user still
// holds more than a share and the odd yen.
pub spec fn puts_users_first(holders: [Holder], refunds: [Yen], share: Int) -> Bool {
  refunds.size == holders.size and every at, refunded in holders {
    refunds[at] == 0
      or if refunded.is_user {
        refunded.stake - refunds[at] >= share
      } else {
        every i, holder in holders {
          if holder.is_user { holder.stake - refunds[i] <= share + 1 }
        }
      }
  }
}

// Between two users, or two other holders, the one with the larger or equal stake isn't refunded
// less, but for the odd yen.
pub spec fn passes_nobody_over(holders: [Holder], refunds: [Yen], newcomer: Int) -> Bool {
  opaque
  refunds.size == holders.size and every i, holder in holders {
    every j, other in holders {
      if i != newcomer and holder.is_user == other.is_user and holder.stake >= other.stake {
        refunds[i] + 2 >= refunds[j]
      }
    }
  }
}

// The newcomer pays for an equal share, less any stake that they already have. The fee goes first
// to the users who now hold more than a share, and then to holders who don't use the part.
pub fn divide(holders: [Holder], newcomer: Size) -> Division {
  require newcomer < holders.size and not holders[newcomer].is_user
  claim result.fee == max(equal_share(holders) - holders[newcomer].stake, 0)
  claim result.refunds.size == holders.size and result.refunds.sum() == result.fee
  claim result.refunds[newcomer] == 0
  claim every at, holder in holders { result.refunds[at] <= holder.stake }
  claim puts_users_first(holders, result.refunds, equal_share(holders))
  claim passes_nobody_over(holders, result.refunds, newcomer)

  value = holders.sum(holder => holder.stake)
  share = value / (holders.count(holder => holder.is_user) + 1)
  fee = max(share - holders[newcomer].stake, 0)

  // The newcomer's share was rounded down, so the odd yen stay with the earlier users.
  kept = apportion(value - share, holders.map(holder => Yen(if holder.is_user { 1 } else { 0 })))
  spec user_count = holders.count(holder => holder.is_user)
  prove holders.map(holder => Yen(if holder.is_user { 1 } else { 0 })).sum() == user_count
  prove share * user_count <= value - share <= (share + 1) * user_count
  prove every at, holder in holders {
    if holder.is_user { share <= kept[at] <= share + 1 }
  }

  surplus = List.filled_by(holders.size, at => {
    Yen(if holders[at].is_user { max(holders[at].stake - kept[at], 0) } else { 0 })
  })

  unused = List.filled_by(holders.size, at => {
    Yen(if holders[at].is_user or at == newcomer { 0 } else { holders[at].stake })
  })

  // The stakes that are open to a refund always cover the fee.
  prove fee <= surplus.sum() + unused.sum() by {
    stakes_are_covered(holders, newcomer, kept, surplus, unused, holders.size)
  }

  owed_to_users = min(fee, surplus.sum())
  to_users = apportion(owed_to_users, surplus)
  to_others = apportion(fee - owed_to_users, unused)
  prove if owed_to_users < fee {
    every at in 0..holders.size { to_users[at] == surplus[at] }
  }

  prove if owed_to_users == fee {
    every at in 0..holders.size { to_others[at] == 0 }
  }

  proof money.shares_follow_weights(to_users, surplus, owed_to_users)
  proof money.shares_follow_weights(to_others, unused, fee - owed_to_users)
  Division { fee, refunds: List.filled_by(holders.size, at => Yen(to_users[at] + to_others[at])) }
}

proof fn stakes_are_covered(
  holders: [Holder],
  newcomer: Int,
  kept: [Yen],
  surplus: [Yen],
  unused: [Yen],
  upto: Int,
) {
  require 0 <= upto <= holders.size and 0 <= newcomer < holders.size
  require kept.size == holders.size and surplus.size == holders.size and unused.size == holders.size
  require every at, holder in holders {
    at == newcomer or holder.stake <= kept[at] + surplus[at] + unused[at]
  }

  claim holders[..upto].sum(holder => holder.stake)
    <= kept[..upto].sum()
      + surplus[..upto].sum()
      + unused[..upto].sum()
      + if newcomer < upto { holders[newcomer].stake } else { 0 }

  if upto > 0 {
    stakes_are_covered(holders, newcomer, kept, surplus, unused, upto - 1)
  }
}
