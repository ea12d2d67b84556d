test "exactly half is at least half, but not more than half" {
  expect at_least(1, 2).needed(1000) == 500
  expect more_than(1, 2).needed(1000) == 501
}

test "a fraction of a share is never rounded in a motion's favor" {
  expect at_least(2, 3).needed(1000) == 667
  expect at_least(2, 3).needed(999) == 666
  expect more_than(2, 3).needed(999) == 667
}

test "at least one share is always needed" {
  expect at_least(2, 3).needed(0) == 1
  expect at_least(0, 1).needed(1000) == 1
}

test "a fraction that nobody could reach is refused" {
  expect of(:more_than, 3, 3) is none
  expect of(:at_least, 4, 3) is none
  expect of(:at_least, 0, 0) is none
  expect of(:at_least, 3, 3) == at_least(3, 3)
}

test "a threshold is put into words" {
  expect more_than(1, 2).words() == "more than 1/2"
  expect at_least(75, 100).words() == "at least 75%"
  expect at_least(1, 1).words() == "all"
  expect at_least(0, 1).words() == "any"
}
