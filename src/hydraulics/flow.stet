// The discharge formulas. They take metres and give m3/s, and are written for any kind of number,
// so that the same code gives a discharge from floats and its slopes from duals.
pub module

import extra/dual { Dual, Elementary }
import /src/units/length { Length }
import ./gate { Gate }
import ./regime { Band, Regime }

const gravity = 9.80665

// A gate whose discharge coefficients are known. Neither coefficient has a unit.
pub data Model { gate: Gate, band: Band, weir_coefficient: F64, orifice_coefficient: F64 }

pub fn Model.discharge(self, head: Length, opening: Length) -> F64 {
  @formula(@band.regime(head, opening), F64(head), F64(opening))
}

// One regime's formula, whether or not the point lies in that regime.
pub fn Model.formula<T: Elementary>(self, regime: Regime, head: T, opening: T) -> T {
  match regime {
    :no_flow => head * 0.0
    :weir => @weir(head)
    :transition => @blend(head, opening)
    :orifice => @orifice(head, opening)
  }
}

// The slopes of one regime's formula, in head and then in opening.
pub fn Model.slopes(self, regime: Regime, head: F64, opening: F64) -> [F64; 2] {
  [dual_head, dual_opening] = Dual.variables([head, opening])
  @formula(regime, dual_head, dual_opening).d
}

fn Model.weir<T: Elementary>(self, head: T) -> T {
  @weir_coefficient * 2.0 / 3.0 * F64(@gate.width) * head * (2.0 * gravity * head).sqrt()
}

// The head that drives the jet is measured to the jet's middle.
fn Model.orifice<T: Elementary>(self, head: T, opening: T) -> T {
  jet = @gate.contraction(opening) * opening
  @orifice_coefficient * F64(@gate.width) * jet * (2.0 * gravity * (head - jet / 2.0)).sqrt()
}

// Joins the weir's discharge at the start of the band to the orifice's at its end, by a straight
// line on a log-log plot. It therefore rises with head whenever the second is the larger. A
// weighted mean of the two formulas at the same head would be simpler, but can sag inside the band.
fn Model.blend<T: Elementary>(self, head: T, opening: T) -> T {
  first_head = F64(@band.start) * opening
  last_head = F64(@band.end) * opening
  progress = (head / first_head).ln() / (F64(@band.end) / F64(@band.start)).ln()
  first = @weir(first_head)
  first * (progress * (@orifice(last_head, opening) / first).ln()).exp()
}
