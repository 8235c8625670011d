// Whole yen, and how to divide them without losing one.
import ./names { Name }

pub type Yen = Int where it >= 0

// An amount for each household.
pub type Amounts = Map<Name, Yen>

pub spec fn amount_for(amounts: Amounts, household: Name) -> Int { amounts.get(household) else 0 }

pub fn add_amounts(edit totals: Amounts, more: Amounts) {
  claim totals.values().sum() == (old totals).values().sum() + more.values().sum()
  claim every name: Name {
    totals.has(name) == ((old totals).has(name) or more.has(name))
  }

  claim every name: Name {
    amount_for(totals, name) == amount_for(old totals, name) + amount_for(more, name)
  }

  for household, amount in more { totals.get_or_insert(household, 0) += amount }
}

// The share is `weight / whole` of the amount, rounded down or up.
pub spec fn is_in_proportion(share: Int, weight: Int, amount: Int, whole: Int) -> Bool {
  if whole == 0 { return share == 0 }
  (share - 1) * whole < weight * amount < (share + 1) * whole
}

// Divides an amount in proportion to the weights. The odd yen go to the shares that lost the most
// by rounding down, and in a tie, to the earlier one.
pub fn apportion(amount: Yen, weights: [Yen]) -> List<Yen> {
  require amount == 0 or weights.any(weight => weight > 0)
  claim result.size == weights.size and result.sum() == amount
  claim every i in 0..weights.size {
    if weights[i] == 0 { result[i] == 0 }
  }

  claim if amount <= weights.sum() {
    every i in 0..weights.size { result[i] <= weights[i] }
  }

  claim every i in 0..weights.size {
    is_in_proportion(result[i], weights[i], amount, weights.sum())
  }

  if amount == 0 { return List.filled(weights.size, Yen(0)) }
  shares = WholeUnits.units(amount).split_by_weights(weights) else panic("a weight is positive")
  shares.map(share => Yen(share.units))
}

// std's division by largest remainder is a method of Decimal, and a Yen is a plain Int.
type WholeUnits = Decimal(0)

// Of two weights, one that's at most a yen smaller gets a share that's at most two yen smaller.
pub proof fn shares_follow_weights(shares: [Yen], weights: [Yen], amount: Int) {
  require shares.size == weights.size and 0 <= amount <= weights.sum()
  require every i in 0..weights.size {
    is_in_proportion(shares[i], weights[i], amount, weights.sum())
  }

  claim every i in 0..weights.size {
    every j in 0..weights.size {
      if weights[i] + 1 >= weights[j] { shares[i] + 2 >= shares[j] }
    }
  }
}

// A share that's below its limit is at most a yen behind an earlier one, and behind no later one.
pub spec fn is_even_within(shares: [Yen], limits: [Yen]) -> Bool {
  shares.size == limits.size and every i, share in shares {
    every j, other in shares {
      share == limits[i] or other <= share + if j < i { 1 } else { 0 }
    }
  }
}

// Divides an amount as evenly as it can with no share above its limit. The odd yen go to the
// earlier shares that have room for them.
pub fn share_within(amount: Yen, limits: [Yen]) -> List<Yen> {
  require amount <= limits.sum()
  claim result.size == limits.size and result.sum() == amount
  claim every at, share in result { share <= limits[at] }
  claim is_even_within(result, limits)

  // Every share is filled to this level, or to its limit, and that leaves at most a yen for each.
  level = limits.sum().partition_point(tried => total_at_level(limits, tried + 1) < amount)
  var odd_yen = amount - total_at_level(limits, level), shares = List<Yen>()
  for done, limit in limits {
    invariant 0 <= odd_yen <= limits[done..].count(later => later > level)
    invariant shares.sum() + odd_yen + limits[done..].sum(later => min(later, level)) == amount
    invariant every i in 0..done {
      min(limits[i], level) <= shares[i] <= min(limits[i], level + 1)
    }

    invariant every i in 0..done {
      if shares[i] < min(limits[i], level + 1) {
        odd_yen == 0 and every j in i..done { shares[j] <= level }
      }
    }

    extra = if limit > level and odd_yen > 0 { 1 } else { 0 }
    shares.push(min(limit, level) + extra)
    odd_yen -= extra
  }

  shares
}

fn total_at_level(limits: [Yen], level: Yen) -> Int { limits.sum(limit => min(limit, level)) }
