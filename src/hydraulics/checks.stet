// Checks that a model is continuous, and never falls, over the grid of a table.
pub module

import /src/units/length { Length }
import ./flow { Model }
import ./regime { Ratio, Regime }

// How far apart the two sides of a boundary may be, in m3/s. It's the table's last digit.
pub const tolerance = 0.001

pub type Fault = falls_with_head | falls_with_opening | jumps

// A place where the model breaks a rule. The head is in metres, since a band's edge needn't be at a
// whole millimetre.
pub data Flaw { fault: Fault, head: F64, opening: Length }

// What was checked, and the widest gap between the two sides of a boundary, in m3/s.
pub data Findings { slope_count: Int = 0, boundary_count: Int = 0, widest_gap: F64 = 0.0 }

// Checks each grid point, and each edge of the band that lies among the heads, which must be
// sorted. For one opening, a slope that's negative anywhere in the band is negative at one of its
// edges, so a coarse list of heads hides nothing.
pub fn check(model: Model, heads: [Length], openings: [Length]) -> Findings {
  require heads.size > 0
  claim succeeds == every opening in openings { is_sound_at(model, heads, opening) }
  claim if succeeds { describes(result, model, heads, openings) }

  var findings = Findings {}
  for at, opening in openings {
    invariant every done in openings[..at] { is_sound_at(model, heads, done) }
    invariant describes(findings, model, heads, openings[..at])

    if opening <= 0 { continue }

    if lies_among(heads, model.band.start, opening) {
      findings.add_boundary(checked_gap(model, model.band.start, :weir, opening))
    }

    if lies_among(heads, model.band.end, opening) {
      findings.add_boundary(checked_gap(model, model.band.end, :orifice, opening))
    }

    for head in heads {
      check_slopes(model, model.band.regime(head, opening), F64(head), opening)
    }

    findings.slope_count += heads.size
  }

  findings
}

fn Findings.add_boundary(edit self, gap: F64) {
  if gap > @widest_gap { @widest_gap = gap }
  @boundary_count += 1
}

// Says whether the head at this ratio to the opening is within the sorted heads. It compares whole
// numbers, since in floats 1.20 times 3.000 m falls just short of 3.600 m.
fn lies_among(heads: [Length], ratio: Ratio, opening: Length) -> Bool {
  hundredths = i128(ratio.units) * opening.units
  i128(heads[0].units) * 100 <= hundredths <= i128(heads[heads.size - 1].units) * 100
}

// Checks both sides of one edge of the band, and returns how far apart they are. It compares the
// plain formulas and not the duals' values, since those are what fill the table.
fn checked_gap(model: Model, ratio: Ratio, neighbour: Regime, opening: Length) -> F64 {
  claim succeeds == joins(model, ratio, neighbour, opening)
  claim if succeeds { identical(result, gap_at(model, ratio, neighbour, opening)) }

  head = F64(ratio) * F64(opening)
  check_slopes(model, neighbour, head, opening)
  check_slopes(model, :transition, head, opening)
  outside = model.formula(neighbour, head, F64(opening))
  inside = model.formula(:transition, head, F64(opening))
  gap = (outside - inside).abs()
  if not (gap <= tolerance) { fail Flaw { fault: :jumps, head, opening } }
  gap
}

// Fails if either slope of a regime's formula is negative or isn't a number.
fn check_slopes(model: Model, regime: Regime, head: F64, opening: Length) {
  claim succeeds == rises(model, regime, head, opening)

  [head_slope, opening_slope] = model.slopes(regime, head, F64(opening))
  if not (head_slope >= 0.0) { fail Flaw { fault: :falls_with_head, head, opening } }
  if not (opening_slope >= 0.0) { fail Flaw { fault: :falls_with_opening, head, opening } }
}

// One opening's column of the table keeps the rules, at each head and each boundary among them.
pub spec fn is_sound_at(model: Model, heads: [Length], opening: Length) -> Bool {
  (start, end) = (model.band.start, model.band.end)
  (not has_boundary(heads, start, opening) or joins(model, start, :weir, opening))
    and (not has_boundary(heads, end, opening) or joins(model, end, :orifice, opening))
    and (opening <= 0 or every head in heads {
      rises(model, model.band.regime(head, opening), F64(head), opening)
    })
}

// The findings count every point and every boundary, and no boundary's gap is wider than they say.
pub spec fn describes(
  findings: Findings,
  model: Model,
  heads: [Length],
  openings: [Length],
) -> Bool {
  (start, end) = (model.band.start, model.band.end)
  findings.slope_count == heads.size * openings.count(opening => opening > 0)
    and findings.boundary_count
      == openings.count(opening => has_boundary(heads, start, opening))
        + openings.count(opening => has_boundary(heads, end, opening))
    and findings.widest_gap <= 0.001
    and every opening in openings {
      (not has_boundary(heads, start, opening)
          or gap_at(model, start, :weir, opening) <= findings.widest_gap)
        and (not has_boundary(heads, end, opening)
          or gap_at(model, end, :orifice, opening) <= findings.widest_gap)
    }
}

// The gate is open, and this ratio to its opening is a head from the first to the last, inclusive.
spec fn has_boundary(heads: [Length], ratio: Ratio, opening: Length) -> Bool {
  opening > 0
    and heads.size > 0
    and 100 * heads[0].units <= ratio.units * opening.units <= 100 * heads[heads.size - 1].units
}

spec fn joins(model: Model, ratio: Ratio, neighbour: Regime, opening: Length) -> Bool {
  head = F64(ratio) * F64(opening)
  gap_at(model, ratio, neighbour, opening) <= 0.001
    and rises(model, neighbour, head, opening)
    and rises(model, :transition, head, opening)
}

spec fn gap_at(model: Model, ratio: Ratio, neighbour: Regime, opening: Length) -> F64 {
  head = F64(ratio) * F64(opening)
  (
    model.formula(neighbour, head, F64(opening)) - model.formula(:transition, head, F64(opening))
  ).abs()
}

spec fn rises(model: Model, regime: Regime, head: F64, opening: Length) -> Bool {
  slopes = model.slopes(regime, head, F64(opening))
  slopes[0] >= 0.0 and slopes[1] >= 0.0
}
