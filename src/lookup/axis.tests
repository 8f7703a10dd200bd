test "a value gets the two adjacent marks around it" {
  axis = Axis([0.5, 1, 2.5, 4])
  expect axis.bracket(0.499) is none
  expect axis.bracket(0.5) == 0
  expect axis.bracket(0.999) == 0
  expect axis.bracket(1) == 1
  expect axis.bracket(3) == 2
  expect axis.bracket(4) == 2
  expect axis.bracket(4.001) is none
}

test "marks that can't bracket a value are refused" {
  expect Axis([]) fails :too_few
  expect Axis([1]) fails :too_few
  expect Axis([-0.001, 1]) fails :negative
  expect Axis([0, 1, 1]) fails :not_rising
  expect Axis([0, 2, 1]) fails :not_rising
}
