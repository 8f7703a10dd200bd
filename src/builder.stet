// Takes a gate and its tests to a checked rating table, or says why there can't be one.
import ./fitting/fit { Fit }
import ./fitting/measurement { Measurement }
import ./hydraulics/checks { Findings }
import ./hydraulics/flow { Model }
import ./input/gate_file { Plan }
import ./lookup/accuracy { Deviation }
import ./lookup/rating { Rating }
import ./units/discharge { Discharge }
import ./units/length { Length }

pub data Built { fit: Fit, findings: Findings, rating: Rating, deviation: Deviation }

// The discharge here is more litres per second than can be held.
pub data TooLarge { head: Length, opening: Length }

pub fn build(plan: Plan, measurements: [Measurement]) -> Built {
  claim if succeeds {
    result.rating.heads.marks == plan.heads.marks
      and result.rating.openings.marks == plan.openings.marks
      and result.findings.widest_gap <= 0.001
  }

  fitted = fit.fit(plan.gate, plan.band, plan.outlier_limit, measurements)
  findings = checks.check(fitted.model, plan.heads.marks, plan.openings.marks)
  rows = plan.heads.marks.map(head => {
    plan.openings.marks.map(opening => cell(fitted.model, head, opening))
  })

  checked = Rating(plan.heads, plan.openings, rows)
  deviation =
    accuracy.worst_midpoint(checked, (head, opening) => fitted.model.discharge(head, opening))
  Built { fit: fitted, findings, rating: checked, deviation }
}

fn cell(model: Model, head: Length, opening: Length) -> Discharge {
  discharge.nearest(model.discharge(head, opening)) else fail TooLarge { head, opening }
}
