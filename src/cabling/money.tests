expect apportion(100, [1, 1, 1]) == [34, 33, 33]
expect apportion(100, [1, 0, 2]) == [33, 0, 67]
expect apportion(1, [5, 5]) == [1, 0]
expect apportion(0, [0, 0]) == [0, 0]
expect apportion(0, []) == []

test "the largest amounts are divided exactly" {
  most = Int.max_value()
  expect apportion(most - 1, [most / 2, most / 2]) == [most / 2, most / 2]
}

expect share_within(11, [9, 9, 9]) == [4, 4, 3]
expect share_within(11, [0, 9, 9]) == [0, 6, 5]
expect share_within(11, [3, 9, 9]) == [3, 4, 4]
expect share_within(11, [9, 4, 1]) == [6, 4, 1]
expect share_within(11, [1, 8, 2]) == [1, 8, 2]
expect share_within(0, []) == []
expect share_within(Int.max_value(), [1, Int.max_value() - 1]) == [1, Int.max_value() - 1]

test "limits that equal shares would meet change nothing" (amount: u32, first: u8, rest: List<u8>) {
  spare = [first] + rest
  equal = apportion(amount, List.filled(spare.size, Yen(1)))
  expect share_within(amount, List.filled_by(spare.size, at => Yen(equal[at] + spare[at]))) == equal
}
