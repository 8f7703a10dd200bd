test "a range holds what rounds to either end, and nothing further out" {
  for hundredths in 1..=2000 {
    range = CoefficientRange { low: Bound.units(hundredths), high: Bound.units(hundredths + 1) }
    (low, high) = (F64(hundredths) / 100.0, F64(hundredths + 1) / 100.0)
    expect [low - 0.0000499, low, high, high + 0.0000499].all(value => range.holds(value))
    expect not range.holds(low - 0.0000501) and not range.holds(high + 0.0000501)
  }
}

test "a coefficient that's halfway is judged as it's printed" {
  for hundredths in 1..=2000 {
    range = CoefficientRange { low: Bound.units(hundredths), high: Bound.units(hundredths + 1) }
    (below, above) = (F64(hundredths * 1000 - 5) / 1e5, F64(hundredths * 1000 + 1005) / 1e5)
    expect range.holds(below) == (printed(below) == "{range.low}00")
    expect range.holds(above) == (printed(above) == "{range.high}00")
  }
}

test "even the widest range has ends" {
  widest = CoefficientRange { low: 0.01, high: Bound.units(Int.max_value()) }
  expect widest.holds(0.01) and widest.holds(1e16)
  expect not widest.holds(each(0.0, -1.0, 1e-300, 1e17, 1e300, F64.infinity(), (-1.0).sqrt()))
}
