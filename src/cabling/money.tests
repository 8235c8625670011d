expect apportion(100, [1, 1, 1]) == [34, 33, 33]
expect apportion(100, [1, 0, 2]) == [33, 0, 67]
expect apportion(1, [5, 5]) == [1, 0]
expect apportion(0, [0, 0]) == [0, 0]
expect apportion(0, []) == []

test "the largest amounts are divided exactly" {
  most = Int.max_value()
  expect apportion(most - 1, [most / 2, most / 2]) == [most / 2, most / 2]
}
