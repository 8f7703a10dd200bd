import /src/hydraulics/regime { default_band }
import /src/hydraulics/samples { is_near, sample_gate, sample_model }
import /src/units/length { Length, millimetres }
import ./draws { Draw }

// A test whose discharge is `factor` times the sample model's.
fn point(head: Length, opening: Length, factor: F64 = 1.0) -> Measurement {
  reading(head, opening, sample_model().discharge(head, opening) * factor)
}

fn reading(head: Length, opening: Length, discharge: F64) -> Measurement {
  Measurement { id: "T", source: :field, head, opening, discharge }
}

fn fitted(measurements: [Measurement]) -> Fit { fit(sample_gate, default_band, 10, measurements) }

type Percent = Int where 30 <= it <= 130
type Rise = Int where 1 <= it <= 16_000

test "exact tests give back the coefficients that made them" (
  weir: Percent,
  orifice: Percent,
  readings: List<(Rise, Rise)>,
) {
  truth = sample_model(F64(weir) / 100.0, F64(orifice) / 100.0)
  var measurements = List<Measurement>()
  for (head_mm, opening_mm) in readings + [(1000, 2000), (5000, 1000)] {
    (head, opening) = (millimetres(head_mm), millimetres(opening_mm))
    measurements.push(reading(head, opening, truth.discharge(head, opening)))
  }

  found = fitted(measurements)
  expect is_near(found.model.weir_coefficient, truth.weir_coefficient)
  expect is_near(found.model.orifice_coefficient, truth.orifice_coefficient)
  expect found.outcomes.all(outcome => outcome.verdict is :used(_) | :set_aside(:in_transition))
}

test "a small test counts for as much as a large one" {
  found = fitted([point(0.1, 8, 1.05), point(8, 8, 1.0 / 1.05), point(5, 1)])
  expect is_near(found.model.weir_coefficient, 0.7)
}

test "a test that's set aside has its reason, and doesn't move the fit" {
  (odd, reason) = each(
    (reading(5, 0, 1.0), Reason.gate_shut),
    (reading(5, 16.001, 1.0), Reason.beyond_travel),
    (reading(5, -1, 1.0), Reason.beyond_travel),
    (reading(0, 1, 1.0), Reason.no_head),
    (reading(-0.2, 1, 1.0), Reason.no_head),
    (reading(5, 1, 0.0), Reason.no_discharge),
    (reading(5, 1, -3.0), Reason.no_discharge),
    (point(1.5, 1, 1.04), Reason.in_transition),
    (point(2, 3, 1.11), Reason.outlier),
    (point(6, 1, 0.89), Reason.outlier),
    (point(6, 1, 1000.0), Reason.outlier),
  )
  found = fitted([odd, point(1, 2), point(3, 4), point(5, 1), point(7, 2)])
  expect found.outcomes[0].verdict == :set_aside(reason)
  expect found.outcomes[1..].all(outcome => outcome.verdict is :used(_))
  expect is_near(found.model.weir_coefficient, 0.7)
  expect is_near(found.model.orifice_coefficient, 0.98)
}

test "a test just inside the outlier limit is used" {
  found = fitted([point(2, 3, 1.09), point(1, 2), point(3, 4), point(5, 1)])
  expect found.outcomes[0].verdict is :used(_)
}

test "a test exactly on the outlier limit is used, and one just beyond it isn't" {
  (discharge, is_used) =
    each((45.0, true), (55.0, true), (44.999999999, false), (55.000000001, false))
  head = millimetres(each(1990..2010))
  usual = reading(head, 3, 50.0)
  found = fitted([reading(head, 3, discharge), usual, usual, point(5, 1)])
  expect (found.outcomes[0].verdict is :used(_)) == is_used
}

test "each regime needs a usable test" {
  expect fitted([]) fails NoFit { regime: :weir, shortfall: :no_tests, .. }
  expect fitted([point(1, 2), point(1.5, 1)]) fails NoFit {
    regime: :orifice,
    shortfall: :no_tests,
    ..,
  }
}

test "tests that split evenly give no fit" {
  expect fitted([point(1, 2), point(2, 3, 1.5), point(5, 1)]) fails NoFit {
    regime: :weir,
    shortfall: :no_agreement,
    ..,
  }

  expect fitted([
    point(1, 2),
    point(5, 1, 0.5),
    point(5, 1),
    point(6, 1),
    point(7, 1, 2.0),
  ]) fails NoFit { regime: :orifice, shortfall: :no_agreement, .. }
}

test "a coefficient is the best fit to the used tests, whatever else was given" (drawn: [Draw]) {
  found = fitted(draws.measurements(drawn)) catch _ { return }
  for regime in [Regime.weir, :orifice] {
    // At the least-squares fit, the logarithms of measured over rated add up to nothing.
    var total = 0.0
    for outcome in found.outcomes {
      if outcome.regime != regime or outcome.verdict is not :used(_) { continue }

      given = outcome.measurement
      ratio = given.discharge / found.model.discharge(given.head, given.opening)
      expect 0.9 / 1.1 <= ratio <= 1.1 / 0.9
      total += ratio.ln()
    }

    expect total.abs() <= 1e-9
  }
}

test "a test whose readings are unusable changes no other verdict" (drawn: [Draw]) {
  found = fitted(draws.measurements(drawn)) catch _ { return }
  usable = found.outcomes.filter(outcome => outcome.verdict is :used(_) | :set_aside(:outlier))
  expect fitted(usable.map(outcome => outcome.measurement))
    == Fit { model: found.model, outcomes: usable }
}

test "the order of the tests changes no verdict" (drawn: [Draw]) {
  points = draws.measurements(drawn)
  found = fitted(points) catch _ {
    expect fitted(points.reversed()) fails NoFit { .. }
    return
  }

  expect fitted(points.reversed()).outcomes == found.outcomes.reversed()
}
