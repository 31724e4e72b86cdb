test "a pot that's large enough pays everyone in full" {
  expect split(each(60, 1000), [10, 0, 50]) == [10, 0, 50]
  expect split(5, []) == []
}

test "a smaller pot is shared in proportion, and odd cents aren't lost" {
  expect split(30, [10, 0, 50]) == [5, 0, 25]
  expect split(100, [70, 70, 70]) == [33, 33, 34]
  expect split(0, [1, 2]) == [0, 0]
}

test "the largest amounts don't overflow" {
  trillion = 100_000_000_000_000
  expect split(trillion, [trillion, trillion]) == [trillion / 2, trillion / 2]
}
