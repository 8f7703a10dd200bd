// Test points from the field and from scale models.
pub module

import /src/units/length { Length, millimetres }

// A model at 1:25 has a scale of 25.
pub type Scale = Int where it >= 1
pub type Source = field | model(Scale)

// A test point on the full-size gate. The discharge is in m3/s.
pub data Measurement { id: Text, source: Source, head: Length, opening: Length, discharge: F64 }

// Takes readings as they were made, and scales a model's up by Froude similarity. Returns none if a
// length is then too large to hold.
pub fn at_full_size(
  id: Str,
  source: Source,
  head: Length,
  opening: Length,
  discharge: F64,
) -> Measurement? {
  scale = match source {
    :field => 1
    :model(model_scale) => model_scale
  }

  Measurement {
    id,
    source,
    head: millimetres(try head.units.checked_mul(scale)),
    opening: millimetres(try opening.units.checked_mul(scale)),
    discharge: discharge * F64(scale).powi(2) * F64(scale).sqrt(),
  }
}

test "a model's lengths grow by its scale, and its discharge by the scale to the power 2.5" {
  expect at_full_size("M1", :model(25), 0.200, 0.040, 0.5)
    == Measurement { id: "M1", source: :model(25), head: 5, opening: 1, discharge: 1562.5 }
  expect at_full_size("F1", :field, 5, 1, 56.0)
    == Measurement { id: "F1", source: :field, head: 5, opening: 1, discharge: 56.0 }
  expect at_full_size("M2", :model(Int.max_value()), 1, 1, 1.0) is none
}
