import /src/lookup/axis { Axis }

// At a head of 2 m, this gate gains nothing from 1 m to 2 m, or above 3 m.
fn terraced(head: Length? = 2, held: Length? = none) -> RatedGate {
  rating = Rating(Axis([1, 2]), Axis([0.25, 1, 2, 3, 4.1]), [[1, 2, 2, 2, 2], [5, 20, 20, 30, 30]])
  RatedGate { rating: Frozen.of(rating), head, held }
}

test "a gate's settings are the multiples of the step within its table, ends included" {
  expect terraced().travel(0.05) == Travel { lowest: 0.25, highest: 4.1 }
  expect terraced().travel(0.2) == Travel { lowest: 0.4, highest: 4 }
  expect terraced().travel(4.1) == Travel { lowest: 4.1, highest: 4.1 }
  expect terraced().travel(each(4.101, millimetres(Int.max_value()))) is none
}

test "a hoist stops at the ends of its travel" {
  hoist = Hoist(terraced(), 0.2)
  expect [0, 2, 3, 20, Int.max_value()].map(steps => hoist.opening(steps)) == [0.4, 0.4, 0.6, 4, 4]
  expect hoist.discharge(3) == 12
}

test "a held gate stays at its opening, whatever the step" {
  hoist = Hoist(terraced(held: 0.325), each(0.1, 5))
  steps = each(0, 1, Int.max_value())
  expect hoist.opening(steps) == 0.325 and hoist.discharge(steps) == 6.5
}

test "a head or a held opening outside the table gives no hoist" {
  expect Hoist(terraced(head: each(0.999, 2.001)), 0.1) fails :level
  expect Hoist(terraced(head: none), 0.1) fails :level
  expect Hoist(terraced(held: each(-1, 0.249, 4.101)), 0.1) fails :held_opening
}

test "steps that gain nothing are taken back" {
  hoist = Hoist(terraced(), 0.1)
  expect [3, 9, 10, 20, 21, 41, Int.max_value()].map(steps => hoist.fewest_steps(steps))
    == [0, 9, 10, 10, 21, 30, 30]
}
