fn user(stake: Yen) -> Holder { Holder { stake, is_user: true } }
fn outsider(stake: Yen) -> Holder { Holder { stake, is_user: false } }

// The last holder is the newcomer.
fn last_joins(holders: [Holder]) -> (Yen, List<Yen>) {
  division = divide(holders, holders.size - 1)
  (division.fee, division.refunds)
}

test "equal users get equal refunds" {
  expect last_joins([user(400), user(400), user(400), outsider(0)]) == (300, [100, 100, 100, 0])
}

test "the odd yen stay with the earlier users" {
  expect last_joins([user(51), user(50), outsider(0)]) == (33, [17, 16, 0])
}

test "a user who holds less than a share gets nothing, and isn't billed" {
  expect last_joins([user(900), user(300), outsider(0)]) == (400, [400, 0, 0])
}

test "users are refunded in proportion to what they hold above a share" {
  expect last_joins([user(700), user(500), user(0), outsider(0)]) == (300, [200, 100, 0, 0])
}

test "a newcomer buys out the household whose place they take" {
  expect last_joins([user(400), outsider(400), user(400), outsider(0)]) == (400, [0, 400, 0, 0])
}

test "users are refunded before those who left" {
  expect last_joins([user(900), outsider(200), outsider(100), outsider(0)])
    == (600, [300, 200, 100, 0])
  expect last_joins([user(700), outsider(500), user(0), outsider(0)]) == (400, [300, 100, 0, 0])
}

test "a part's only user pays for all of it" {
  expect last_joins([outsider(700), outsider(500), outsider(0)]) == (1200, [700, 500, 0])
}

test "a stake that the newcomer already has counts toward their share" {
  expect last_joins([user(1000), outsider(200)]) == (400, [400, 0])
  expect last_joins([user(200), outsider(1000)]) == (0, [0, 0])
}

test "a refund never takes a user below an equal share" (earlier: List<(u16, Bool)>, held: u16) {
  holders =
    earlier.map(((stake, is_user)) => Holder { stake: Yen(stake), is_user }) + [outsider(Yen(held))]
  share = holders.sum(holder => holder.stake) / (holders.count(holder => holder.is_user) + 1)
  (_, refunds) = last_joins(holders)
  for at, holder in holders {
    if holder.is_user {
      expect holder.stake - refunds[at] >= min(share, holder.stake)
    }
  }
}
