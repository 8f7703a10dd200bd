// Fits the two discharge coefficients to the tests, and decides which tests to set aside.
pub module

part rules, proofs/fit

import /src/hydraulics/flow { Model }
import /src/hydraulics/gate { Gate }
import /src/hydraulics/regime { Band, Regime }
import ./measurement { Measurement }

// How far a test's own coefficient may be from its regime's median, in percent.
pub type OutlierLimit = Int where it >= 1

pub const default_outlier_limit: OutlierLimit = 10

pub type Reason = gate_shut | beyond_travel | no_head | no_discharge | in_transition | outlier

// A test that counts toward a fit has the coefficient that would match it exactly.
pub type Verdict = used(F64) | set_aside(Reason)
pub data Outcome { measurement: Measurement, regime: Regime, verdict: Verdict }
pub data Fit { model: Model, outcomes: List<Outcome> }

// A regime has no usable test, or no more than half of them agree. The outcomes are those from
// before any outlier was set aside.
pub type Shortfall = no_tests | no_agreement
pub data NoFit { regime: Regime, shortfall: Shortfall, outcomes: List<Outcome> }

pub fn fit(gate: Gate, band: Band, limit: OutlierLimit, measurements: [Measurement]) -> Fit {
  // No test is dropped, repeated or changed.
  claim if succeeds { lists(result.outcomes, measurements) }
  claim if fails NoFit(failure) { lists(failure.outcomes, measurements) }

  // There's a fit exactly when most of each regime's usable tests agree.
  claim succeeds
    == (has_majority(gate, band, limit, :weir, measurements)
      and has_majority(gate, band, limit, :orifice, measurements))
  claim if succeeds { result.model.gate == gate and result.model.band == band }

  // Each reason is true of its test, and a test with no such reason is used.
  claim if succeeds {
    every outcome in result.outcomes { is_fair(gate, band, limit, measurements, outcome) }
  }

  // A refusal names a regime that is at fault, and its reasons are true too.
  claim if fails NoFit(failure) { is_fair_refusal(gate, band, limit, measurements, failure) }

  // A test that's set aside has no part in either mean.
  claim if succeeds {
    identical(result.model.weir_coefficient, mean_of_used(:weir, result.outcomes))
      and identical(result.model.orifice_coefficient, mean_of_used(:orifice, result.outcomes))
  }

  // With both coefficients at 1, a test's own coefficient is its discharge over the model's.
  ideal = Model { gate, band, weir_coefficient: 1.0, orifice_coefficient: 1.0 }
  screened = measurements.map(measurement => Outcome {
    measurement,
    regime: band.regime(measurement.head, measurement.opening),
    verdict: screen(ideal, measurement),
  })

  proof screening_keeps_the_usable(gate, band, :weir, measurements, screened)
  proof screening_keeps_the_usable(gate, band, :orifice, measurements, screened)
  weir_median = agreed_median(:weir, screened, limit)
  orifice_median = agreed_median(:orifice, screened, limit)
  outcomes = screened.map(outcome => {
    median = if outcome.regime == :weir { weir_median } else { orifice_median }
    is_outlier = outcome.verdict is :used(own) and not agrees(own, median, limit)
    Outcome { ..outcome, verdict: if is_outlier { :set_aside(:outlier) } else { outcome.verdict } }
  })

  model = Model {
    ..ideal,
    weir_coefficient: geometric_mean(used_coefficients(:weir, outcomes)),
    orifice_coefficient: geometric_mean(used_coefficients(:orifice, outcomes)),
  }

  Fit { model, outcomes }
}

// Judges a test by its own readings alone.
fn screen(ideal: Model, measurement: Measurement) -> Verdict {
  claim if result is :used(_) {
    measurement.head > 0 and measurement.opening > 0 and measurement.discharge > 0.0
  }

  head = measurement.head
  opening = measurement.opening
  if not ideal.gate.can_open_to(opening) { return :set_aside(:beyond_travel) }
  if opening == 0 { return :set_aside(:gate_shut) }
  if head <= 0 { return :set_aside(:no_head) }
  if not (measurement.discharge > 0.0) { return :set_aside(:no_discharge) }
  if ideal.band.regime(head, opening) == :transition { return :set_aside(:in_transition) }
  :used(measurement.discharge / ideal.discharge(head, opening))
}

// Returns the median coefficient of a regime's tests, which a few wild ones can't drag as they
// would a mean. Most of the tests have to agree with it, or there's no telling which are wrong.
fn agreed_median(regime: Regime, outcomes: [Outcome], limit: OutlierLimit) -> F64 {
  claim succeeds == most_agree(limit, coefficients_in(regime, outcomes))
  claim if succeeds {
    identical(result, median_of(coefficients_in(regime, outcomes)))
  }

  claim if fails NoFit(failure) {
    failure.regime == regime
      and identical(failure.outcomes, outcomes)
      and (failure.shortfall == :no_tests) == (coefficients_in(regime, outcomes).size == 0)
  }

  sorted = used_coefficients(regime, outcomes).sorted()
  if sorted.is_empty() { fail NoFit { regime, shortfall: :no_tests, outcomes } }

  median = (sorted[(sorted.size - 1) / 2] + sorted[sorted.size / 2]) / 2.0
  if sorted.count(own => agrees(own, median, limit)) * 2 <= sorted.size {
    fail NoFit { regime, shortfall: :no_agreement, outcomes }
  }

  median
}

// A test exactly on the limit agrees. The last factor keeps rounding from pushing it over.
fn agrees(coefficient: F64, median: F64, limit: OutlierLimit) -> Bool {
  (coefficient - median).abs() * 100.0 <= F64(limit) * median * (1.0 + 1e-12)
}

pub fn used_coefficients(regime: Regime, outcomes: [Outcome]) -> List<F64> {
  claim identical(result, coefficients_in(regime, outcomes))

  outcomes.filter_map(outcome => {
    if outcome.regime == regime and outcome.verdict is :used(own) { some(own) } else { none }
  })
}

// This is the least-squares fit to the logarithm of discharge, so a small test counts for as much
// as a large one.
fn geometric_mean(values: [F64]) -> F64 {
  require values.size > 0
  claim identical(result, mean_of(values))

  (values.sum(value => value.ln()) / F64(values.size)).exp()
}

// The model's discharge at a test's readings, or none if the gate can't be opened like that.
pub fn Fit.rated_discharge(self, measurement: Measurement) -> F64? {
  if not @model.gate.can_open_to(measurement.opening) { return none }
  @model.discharge(measurement.head, measurement.opening)
}
