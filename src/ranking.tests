fn ranks_of(ends: [(Int, Int)]) -> List<Int> {
  ranks(ends.map(((low, high)) => Range { low: F64(low), high: F64(high) }))
}

expect ranks_of([]) == []
expect ranks_of([(1, 2), (5, 6), (3, 4)]) == [3, 1, 2]

test "ranges that touch, match or nest are tied" {
  expect ranks_of([(1, 2), (2, 3)]) == [1, 1]
  expect ranks_of([(5, 5), (5, 5), (1, 1)]) == [1, 1, 2]
  expect ranks_of([(0, 9), (1, 2), (7, 8)]) == [1, 1, 1]
}

test "a chain of ties shares one rank" {
  expect ranks_of([(6, 9), (4, 7), (2, 5), (0, 1)]) == [1, 1, 1, 2]
}

type Low = Int where 0 <= it <= 30
type Width = Int where 0 <= it <= 5

test "the ranks are those of a sweep from the top" (drawn: List<(Low, Width)>) {
  ends = drawn.map(((low, width)) => (Int(low), low + width)).sorted_by(((_, high)) => -high)
  var expected = List<Int>(), rank = 0, floor = 100
  for (low, high) in ends {
    if high < floor { rank += 1 }
    floor = min(floor, low)
    expected.push(rank)
  }

  expect ranks_of(ends) == expected
  expect ranks_of(ends.reversed()) == expected.reversed()
}
