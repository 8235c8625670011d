// Selling a part's old equipment, and who gets the price.
import time { Date }
import ./money { Amounts, Yen, amount_for, share_within }
import ./names { Name }
import ./parts { Parts }
import ./problem { Problem }
import ./sunk_cost { sale_limit, sale_limit_spec }

// Shares the price among the part's users, and leaves out a share of ¥0. None gets more than its
// `sale_limit`, or it could get back more than it put in, as sunk_cost.stet explains.
pub fn share_price(parts: Parts, sold: Name, price: Yen, date: Date) -> Amounts {
  claim succeeds == can_sell(parts, sold, price, date)
  claim if succeeds {
    result.values().sum() == price and is_shared_evenly(result, parts, sold, date)
  }

  users = parts[sold].users()
  if price < 1 { fail Problem.price_below_one_yen(sold) }
  if users.is_empty() { fail Problem.nobody_to_refund(sold) }
  limits = users.map(user => sale_limit(parts, sold, user, date))
  prove limits.sum() == users.sum(user => sale_limit_spec(parts, sold, user, date))
  if price > limits.sum() { fail Problem.price_too_high(sold, limits.sum()) }

  var refunds = Amounts()
  shares = share_within(price, limits)
  prove every at, share in shares { share <= sale_limit_spec(parts, sold, users[at], date) }
  for at, share in shares {
    invariant every name, refund in refunds { refund <= sale_limit_spec(parts, sold, name, date) }

    invariant refunds.values().sum() == shares[..at].sum()
    invariant every name, refund in refunds { refund > 0 and users[..at].has(name) }
    invariant every i in 0..at { amount_for(refunds, users[i]) == shares[i] }

    if share > 0 { refunds[users[at]] = share }
  }

  refunds
}

// The part has users, and the price is from ¥1 to all that they've sunk.
pub spec fn can_sell(parts: Parts, sold: Name, price: Int, date: Date) -> Bool {
  opaque
  parts.get(sold) is some(part)
    and part.user_count() > 0
    and 1 <= price <= part.user_names().sum(user => sale_limit_spec(parts, sold, user, date))
}

// Only users are refunded, and none by more than its limit. One that gets less than that is at
// most a yen behind an earlier user, and behind no later one.
pub spec fn is_shared_evenly(refunds: Amounts, parts: Parts, sold: Name, date: Date) -> Bool {
  opaque
  parts.get(sold) is some(part)
    and (every name, refund in refunds {
      part.is_used_by(name) and 0 < refund <= sale_limit_spec(parts, sold, name, date)
    })
    and every i, user in part.user_names() {
      every j, other in part.user_names() {
        amount_for(refunds, user) == sale_limit_spec(parts, sold, user, date)
          or amount_for(refunds, other) <= amount_for(refunds, user) + if j < i { 1 } else { 0 }
      }
    }
}
