// Bisects a range that's too long to walk.

// Given a test that holds at `low` and not at `high`, returns a number at which it holds, and after
// which it doesn't.
internal fn boundary(low: Int, high: Int, holds: fn(Int) -> Bool) -> Int {
  require 0 <= low < high
  claim low <= result < high
  claim result == low or holds(result)
  claim result + 1 == high or not holds(result + 1)

  var below = low, above = high
  while above - below > 1 {
    middle = below + (above - below) / 2
    if holds(middle) { below = middle } else { above = middle }
  }

  below
}

test "the boundary is found anywhere in the longest range" {
  last = each(0, 1, 1000, Int.max_value() - 1)
  expect boundary(0, Int.max_value(), at => at <= last) == last
}
