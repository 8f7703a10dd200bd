// Takes a gate and its tests to a checked rating table, or says why there can't be one.
pub module

import /src/fitting/field_tests { Outvoted }
import /src/fitting/fit { Fit }
import /src/fitting/measurement { Measurement }
import /src/fitting/ranges { OutOfRange }
import /src/hydraulics/checks { Findings }
import /src/hydraulics/flow { Model }
import /src/input/gate_file { Plan }
import /src/lookup/accuracy { Deviation }
import /src/lookup/rating { Rating }
import /src/units/discharge { Discharge }
import /src/units/length { Length }

pub data Built { fit: Fit, findings: Findings, rating: Rating, deviation: Deviation }

// The discharge here is more litres per second than can be held.
pub data TooLarge { head: Length, opening: Length }

pub fn build(plan: Plan, measurements: [Measurement]) -> Built {
  claim if succeeds {
    result.rating.heads.marks == plan.heads.marks
      and result.rating.openings.marks == plan.openings.marks
  }

  // The one model that the tests give is the one that's checked, and the one that fills the table.
  claim if succeeds {
    identical(result.fit, fit.fit(plan.gate, plan.band, plan.outlier_limit, measurements))
  }

  claim if succeeds { is_in_range(plan, result.fit.model) }
  claim if succeeds { heeds_the_field(result.fit) }
  claim if succeeds {
    is_sound(plan, result.fit.model)
      and checks.describes(result.findings, result.fit.model, plan.heads.marks, plan.openings.marks)
  }

  claim if succeeds {
    every row, head in plan.heads.marks {
      every column, opening in plan.openings.marks {
        discharge.nearest(result.fit.model.discharge(head, opening))
          == result.rating.rows[row][column]
      }
    }
  }

  // A coefficient that's out of range is the reason given, whatever else is wrong with the fit.
  claim if fit.fit(plan.gate, plan.band, plan.outlier_limit, measurements) returns fitted {
    (fails OutOfRange) == not is_in_range(plan, fitted.model)
  }

  // Next come the field tests, whatever the checks would find.
  claim if fit.fit(plan.gate, plan.band, plan.outlier_limit, measurements) returns fitted {
    (fails Outvoted) == (is_in_range(plan, fitted.model) and not heeds_the_field(fitted))
  }

  // Nothing else refuses a build.
  claim if fit.fit(plan.gate, plan.band, plan.outlier_limit, measurements) returns fitted {
    if is_in_range(plan, fitted.model)
        and heeds_the_field(fitted)
        and is_sound(plan, fitted.model)
        and can_be_tabled(plan, fitted.model) {
      succeeds
    }
  }

  fitted = fit.fit(plan.gate, plan.band, plan.outlier_limit, measurements)
  ranges.check(fitted, plan.coefficient_ranges)

  // The check goes by the verdicts, and the claims by the tests' own readings.
  prove field_tests.is_outvoted(:weir, fitted.outcomes) == not fit.heeds_field_tests(fitted, :weir)
  prove field_tests.is_outvoted(:orifice, fitted.outcomes)
    == not fit.heeds_field_tests(fitted, :orifice)
  field_tests.check(fitted)
  findings = checks.check(fitted.model, plan.heads.marks, plan.openings.marks)
  rows = plan.heads.marks.map(head => {
    plan.openings.marks.map(opening => cell(fitted.model, head, opening))
  })

  prove every row, head in plan.heads.marks {
    every column, opening in plan.openings.marks {
      rows[row][column].units == litres(fitted.model, head, opening)
    }
  }

  prove if can_be_tabled(plan, fitted.model) { rating.never_falls(rows, plan.openings.marks.size) }
  checked = Rating(plan.heads, plan.openings, rows)
  deviation =
    accuracy.worst_midpoint(checked, (head, opening) => fitted.model.discharge(head, opening))
  Built { fit: fitted, findings, rating: checked, deviation }
}

fn cell(model: Model, head: Length, opening: Length) -> Discharge {
  discharge.nearest(model.discharge(head, opening)) else fail TooLarge { head, opening }
}

spec fn is_in_range(plan: Plan, model: Model) -> Bool {
  plan.coefficient_ranges.weir.holds(model.weir_coefficient)
    and plan.coefficient_ranges.orifice.holds(model.orifice_coefficient)
}

spec fn heeds_the_field(fitted: Fit) -> Bool {
  fit.heeds_field_tests(fitted, :weir) and fit.heeds_field_tests(fitted, :orifice)
}

spec fn is_sound(plan: Plan, model: Model) -> Bool {
  every opening in plan.openings.marks { checks.is_sound_at(model, plan.heads.marks, opening) }
}

// Each rounded discharge can be held, and is no less than those before it.
spec fn can_be_tabled(plan: Plan, model: Model) -> Bool {
  (heads, openings) = (plan.heads.marks, plan.openings.marks)
  every row, head in heads {
    every column, opening in openings {
      here = litres(model, head, opening)
      here >= 0
        and (row == 0 or litres(model, heads[row - 1], opening) <= here)
        and (column == 0 or litres(model, head, openings[column - 1]) <= here)
    }
  }
}

spec fn litres(model: Model, head: Length, opening: Length) -> Int {
  discharge.nearest(model.discharge(head, opening))?.units else -1
}
