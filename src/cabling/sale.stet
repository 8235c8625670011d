// Selling a part's old equipment, and who gets the price.
import time { Date }
import ./money { Amounts, Name, Yen, share_within }
import ./parts { Parts }
import ./problem { Problem }

// Shares the price among the part's users, and leaves out a share of ¥0. None gets more than its
// sunk cost, or it could get back more than it put in, today or when its stakes are bought out.
pub fn share_price(parts: Parts, sold: Name, price: Yen, date: Date) -> Amounts {
  users = parts[sold].users()
  if price < 1 { fail Problem.price_below_one_yen(sold) }
  if users.is_empty() { fail Problem.nobody_to_refund(sold) }
  limits = users.map(user => sunk_cost_after_write_off(parts, sold, user, date))
  if price > limits.sum() { fail Problem.price_too_high(sold, limits.sum()) }

  var refunds = Amounts()
  for at, share in share_within(price, limits) {
    if share > 0 { refunds[users[at]] = share }
  }

  refunds
}

// What the household pays for the new equipment doesn't count, since all of that is a stake.
fn sunk_cost_after_write_off(parts: Parts, sold: Name, household: Name, date: Date) -> Yen {
  var sunk: Int = parts[sold].refundable(household, date)
  for _, part in parts { sunk += part.sunk_cost(household, date) }
  sunk
}
