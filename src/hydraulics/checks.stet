// Checks that a model is continuous, and never falls, over the grid of a table.
pub module

import extra/dual { Dual }
import /src/units/length { Length }
import ./flow { Model }
import ./regime { Ratio, Regime }

// How far apart the two sides of a boundary may be, in m3/s. It's the table's last digit.
pub const tolerance = 0.001

pub type Fault = falls_with_head | falls_with_opening | jumps

// A place where the model breaks a rule. The head is in metres, since a band's edge needn't be at a
// whole millimetre.
pub data Flaw { fault: Fault, head: F64, opening: Length }

// What was checked, and the widest gap between the two sides of a boundary, in m3/s.
pub data Findings { slope_count: Int = 0, boundary_count: Int = 0, widest_gap: F64 = 0.0 }

// Checks each grid point, and each edge of the band that lies among the heads, which must be
// sorted. For one opening, a slope that's negative anywhere in the band is negative at one of its
// edges, so a coarse list of heads hides nothing.
pub fn check(model: Model, heads: [Length], openings: [Length]) -> Findings {
  require heads.size > 0
  claim if succeeds { result.widest_gap <= tolerance }

  var findings = Findings {}
  for opening in openings {
    if opening <= 0 { continue }

    for (ratio, neighbour) in [(model.band.start, Regime.weir), (model.band.end, Regime.orifice)] {
      if not lies_among(heads, ratio, opening) { continue }

      head = F64(ratio) * F64(opening)
      outside = checked_discharge(model, neighbour, head, opening)
      inside = checked_discharge(model, :transition, head, opening)
      gap = (outside - inside).abs()
      if not (gap <= tolerance) { fail Flaw { fault: :jumps, head, opening } }
      if gap > findings.widest_gap { findings.widest_gap = gap }
      findings.boundary_count += 1
    }

    for head in heads {
      _ = checked_discharge(model, model.band.regime(head, opening), F64(head), opening)
      findings.slope_count += 1
    }
  }

  findings
}

// Says whether the head at this ratio to the opening is within the sorted heads. It compares whole
// numbers, since in floats 1.20 times 3.000 m falls just short of 3.600 m.
fn lies_among(heads: [Length], ratio: Ratio, opening: Length) -> Bool {
  hundredths = i128(ratio.units) * opening.units
  i128(heads[0].units) * 100 <= hundredths <= i128(heads[heads.size - 1].units) * 100
}

// Returns a regime's discharge, and fails if either of its slopes is negative or isn't a number.
fn checked_discharge(model: Model, regime: Regime, head: F64, opening: Length) -> F64 {
  [dual_head, dual_opening] = Dual.variables([head, F64(opening)])
  discharge = model.formula(regime, dual_head, dual_opening)
  [head_slope, opening_slope] = discharge.d
  if not (head_slope >= 0.0) { fail Flaw { fault: :falls_with_head, head, opening } }
  if not (opening_slope >= 0.0) { fail Flaw { fault: :falls_with_opening, head, opening } }
  discharge.v
}
