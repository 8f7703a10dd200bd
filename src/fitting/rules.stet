// The rules of the fit, as its claims state them. They're written from the tests' own readings,
// apart from the code, so that one slip can't change both.
part of fit

pub spec fn lists(outcomes: [Outcome], all: [Measurement]) -> Bool {
  outcomes.size == all.size
    and every i, outcome in outcomes { identical(outcome.measurement, all[i]) }
}

// A test is set aside only for a reason that's true of it, and is used if there's no such reason.
pub spec fn is_fair(
  gate: Gate,
  band: Band,
  limit: OutlierLimit,
  all: [Measurement],
  outcome: Outcome,
) -> Bool {
  point = outcome.measurement
  outcome.regime == band.regime(point.head, point.opening) and match outcome.verdict {
    :set_aside(reason) => is_true_of(gate, band, limit, all, reason, point)
    :used(own) => identical(own, own_coefficient(gate, band, point))
      and every reason: Reason { not is_true_of(gate, band, limit, all, reason, point) }
  }
}

// The regime has no majority, and it's said to have no usable test only if it has none.
pub spec fn is_fair_refusal(
  gate: Gate,
  band: Band,
  limit: OutlierLimit,
  all: [Measurement],
  failure: NoFit,
) -> Bool {
  failure.regime is :weir | :orifice
    and not has_majority(gate, band, limit, failure.regime, all)
    and (failure.shortfall == :no_tests)
      == (usable_coefficients(gate, band, failure.regime, all).size == 0)
    and every outcome in failure.outcomes {
      if outcome.verdict is :set_aside(reason) {
        is_true_of(gate, band, limit, all, reason, outcome.measurement)
      }
    }
}

spec fn is_true_of(
  gate: Gate,
  band: Band,
  limit: OutlierLimit,
  all: [Measurement],
  reason: Reason,
  point: Measurement,
) -> Bool {
  regime = band.regime(point.head, point.opening)
  match reason {
    :gate_shut => point.opening == 0
    :beyond_travel => not (0 <= point.opening.units <= travel(gate))
    :no_head => point.head <= 0
    :no_discharge => not (point.discharge > 0.0)
    :in_transition => regime == :transition
    :outlier => is_usable(gate, band, regime, point)
      and not is_within(
        limit,
        median_of(usable_coefficients(gate, band, regime, all)),
        own_coefficient(gate, band, point),
      )
  }
}

// More than half of a regime's usable tests are within the limit of their median.
pub spec fn has_majority(
  gate: Gate,
  band: Band,
  limit: OutlierLimit,
  regime: Regime,
  all: [Measurement],
) -> Bool {
  most_agree(limit, usable_coefficients(gate, band, regime, all))
}

spec fn most_agree(limit: OutlierLimit, values: [F64]) -> Bool {
  median = median_of(values)
  2 * values.count(own => is_within(limit, median, own)) > values.size
}

// If a regime has a usable field test, then one of its field tests is used.
pub spec fn heeds_field_tests(fitted: Fit, regime: Regime) -> Bool {
  has_usable = any outcome in fitted.outcomes {
    outcome.measurement.source is :field
      and is_usable(fitted.model.gate, fitted.model.band, regime, outcome.measurement)
  }

  not has_usable or any outcome in fitted.outcomes {
    outcome.measurement.source is :field
      and outcome.regime == regime
      and outcome.verdict is :used(_)
  }
}

// The geometric mean of the coefficients of a regime's used tests.
pub spec fn mean_of_used(regime: Regime, outcomes: [Outcome]) -> F64 {
  mean_of(coefficients_in(regime, outcomes))
}

spec fn coefficients_in(regime: Regime, outcomes: [Outcome]) -> [F64] {
  outcomes.filter_map(outcome => {
    if outcome.verdict is :used(own) and outcome.regime == regime { some(own) } else { none }
  })
}

spec fn mean_of(values: [F64]) -> F64 { (values.sum(value => value.ln()) / F64(values.size)).exp() }

spec fn travel(gate: Gate) -> Int { gate.trunnion_height.units + gate.radius.units }

spec fn is_usable(gate: Gate, band: Band, regime: Regime, point: Measurement) -> Bool {
  regime is :weir | :orifice
    and band.regime(point.head, point.opening) == regime
    and point.opening.units <= travel(gate)
    and point.discharge > 0.0
}

spec fn own_coefficient(gate: Gate, band: Band, point: Measurement) -> F64 {
  ideal = Model { gate, band, weir_coefficient: 1.0, orifice_coefficient: 1.0 }
  point.discharge / ideal.discharge(point.head, point.opening)
}

spec fn usable_coefficients(gate: Gate, band: Band, regime: Regime, all: [Measurement]) -> [F64] {
  all.filter_map(point => {
    if is_usable(gate, band, regime, point) {
      some(own_coefficient(gate, band, point))
    } else {
      none
    }
  })
}

spec fn median_of(values: [F64]) -> F64 {
  sorted = values.sorted()
  if sorted.size == 0 { return 0.0 }
  (sorted[(sorted.size - 1) / 2] + sorted[sorted.size / 2]) / 2.0
}

spec fn is_within(limit: OutlierLimit, median: F64, own: F64) -> Bool {
  (own - median).abs() * 100.0 <= F64(limit) * median * (1.0 + 1e-12)
}
