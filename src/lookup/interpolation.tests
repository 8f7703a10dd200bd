import /src/units/length { millimetres }

fn small_rating() -> Rating {
  Rating(Axis([1, 2, 4]), Axis([0, 1, 3]), [[0, 10, 10], [0, 20, 30], [0, 30, 70]])
}

test "a reading between grid points is interpolated in both directions" {
  expect look_up(small_rating(), 1.5, 1) == Found { row: 0, column: 1, discharge: 15 }
  expect look_up(small_rating(), 2, 0.25) == Found { row: 1, column: 0, discharge: 5 }
  expect look_up(small_rating(), 3, 2) == Found { row: 1, column: 1, discharge: 37.5 }
  expect look_up(small_rating(), 4, 3) == Found { row: 1, column: 1, discharge: 70 }
}

test "a reading outside the table gets no discharge" {
  expect look_up(small_rating(), each(0.999, 4.001), 1) is none
  expect look_up(small_rating(), 2, each(-0.001, 3.001)) is none
}

test "the largest numbers don't overflow" {
  axis = Axis([0, millimetres(Int.max_value())])
  most = CubicMetresPerSecond.units(Int.max_value())
  expect look_up(Rating(axis, axis, [[most, most], [most, most]]), 1, 1)?.discharge == most
}

type Thousandths = Int where 0 <= it <= 2000

test "a lookup is within a litre per second of the same sum in floats" (
  up: Thousandths,
  across: Thousandths,
) {
  found = look_up(small_rating(), millimetres(2000 + up), millimetres(1000 + across))
  (u, v) = (F64(up) / 2000.0, F64(across) / 2000.0)
  expected = (1.0 - u) * (20.0 + 10.0 * v) + u * (30.0 + 40.0 * v)
  expect found is some(it) and (F64(it.discharge) - expected).abs() <= 0.001 + 1e-12
}
