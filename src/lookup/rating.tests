test "a table that rises or stays level is accepted" {
  expect Rating(Axis([0, 2]), Axis([0, 1, 3]), [[0, 0, 0], [0, 5, 5]]).rows[1][2] == 5
}

test "a fall of one litre per second is refused, with its place" {
  expect Rating(Axis([1, 2]), Axis([0, 1, 3]), [[0, 4, 6], [0, 5, 5.999]]) fails Fall {
    direction: :head,
    head: 2,
    opening: 3,
  }

  expect Rating(Axis([1, 2]), Axis([0, 1, 3]), [[0, 4, 3.999], [0, 5, 6]]) fails Fall {
    direction: :opening,
    head: 1,
    opening: 3,
  }
}
