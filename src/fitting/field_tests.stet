// The field tests' say over the fit. A model's tests share one scale, so if that's mistyped they
// still agree with each other, and can outvote what was measured on the gate itself.
pub module

import /src/hydraulics/regime { Regime }
import ./fit { Fit, Outcome }

// Each of these regimes has usable field tests, and all of them are outliers.
pub data Outvoted { regimes: List<Regime>, outcomes: List<Outcome> }

pub fn check(fitted: Fit) {
  claim fails == (is_outvoted(:weir, fitted.outcomes) or is_outvoted(:orifice, fitted.outcomes))

  regimes = [Regime.weir, :orifice].filter(regime => is_outvoted(regime, fitted.outcomes))
  if not regimes.is_empty() { fail Outvoted { regimes, outcomes: fitted.outcomes } }
}

pub fn is_outvoted(regime: Regime, outcomes: [Outcome]) -> Bool {
  outcomes.any(outcome => is_field_outlier(regime, outcome))
    and not outcomes.any(outcome => is_field_test(regime, outcome) and outcome.verdict is :used(_))
}

pub fn is_field_outlier(regime: Regime, outcome: Outcome) -> Bool {
  is_field_test(regime, outcome) and outcome.verdict is :set_aside(:outlier)
}

fn is_field_test(regime: Regime, outcome: Outcome) -> Bool {
  outcome.regime == regime and outcome.measurement.source is :field
}
