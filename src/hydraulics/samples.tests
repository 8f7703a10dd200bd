// A gate for the tests of every layer.
pub module

import ./flow { Model }
import ./gate { Gate }
import ./regime

pub const sample_gate: Gate = Gate {
  sill_elevation: 212.4,
  width: 9,
  radius: 10,
  trunnion_height: 6,
}

pub fn sample_model(weir: F64 = 0.7, orifice: F64 = 0.98) -> Model {
  Model {
    gate: sample_gate,
    band: regime.default_band,
    weir_coefficient: weir,
    orifice_coefficient: orifice,
  }
}

pub fn is_near(actual: F64, expected: F64) -> Bool { (actual - expected).abs() <= 1e-6 }
