// The ranges that the fitted coefficients have to be in. Tests in the wrong units agree with each
// other as well as good ones do, so only the size of their coefficient gives them away.
pub module

import /src/hydraulics/regime { Regime }
import ./fit { Fit, Outcome }

pub type Bound = Decimal(2)

// Both ends are inside the range.
pub data CoefficientRange { low: Bound, high: Bound } where 0 < low < high
pub data CoefficientRanges { weir: CoefficientRange, orifice: CoefficientRange }

pub const default_ranges: CoefficientRanges = CoefficientRanges {
  weir: CoefficientRange { low: 0.40, high: 1.00 },
  orifice: CoefficientRange { low: 0.60, high: 1.40 },
}

// A regime whose fitted coefficient is outside its range.
pub data Stray { regime: Regime, coefficient: F64, range: CoefficientRange }
pub data OutOfRange { strays: List<Stray>, outcomes: List<Outcome> }

pub fn check(fitted: Fit, allowed: CoefficientRanges) {
  candidates = [
    Stray { regime: :weir, coefficient: fitted.model.weir_coefficient, range: allowed.weir },
    Stray {
      regime: :orifice,
      coefficient: fitted.model.orifice_coefficient,
      range: allowed.orifice,
    },
  ]
  strays = candidates.filter(candidate => not candidate.range.holds(candidate.coefficient))
  if not strays.is_empty() { fail OutOfRange { strays, outcomes: fitted.outcomes } }
}

pub fn CoefficientRange.text(self) -> Text { "{@low} to {@high}" }

// This reads the printed digits back, so a coefficient that the report shows on an end is inside,
// whichever way it was rounded. One that isn't finite is in no range.
pub fn CoefficientRange.holds(self, coefficient: F64) -> Bool {
  printed(coefficient).to_float() is some(shown) and F64(@low) <= shown <= F64(@high)
}

pub fn printed(coefficient: F64) -> Text { coefficient.to_fixed(4) }
