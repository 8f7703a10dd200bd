import /src/units/length { millimetres }
import ./samples { is_near, sample_model }

// The expected values were worked out apart from this code.
test "each regime gives its formula's discharge" {
  expect is_near(sample_model().discharge(2, 3), 52.6101596)
  expect is_near(sample_model().discharge(5, 1), 55.7116853)
  expect is_near(sample_model().discharge(1.5, 1), 27.9891843)
}

test "nothing flows with the gate shut or the reservoir at the sill" {
  expect sample_model().discharge(5, 0) == 0.0
  expect sample_model().discharge(0, 1) == 0.0
}

type Step = Int where 0 <= it < 16_000

test "a millimetre more of head or of opening never gives less" (head: Step, opening: Step) {
  model = sample_model()
  here = model.discharge(millimetres(head), millimetres(opening))
  expect model.discharge(millimetres(head + 1), millimetres(opening)) >= here
  expect model.discharge(millimetres(head), millimetres(opening + 1)) >= here
}

type Inside = Int where 1 <= it < 16_000

// The claims on the checks take `slopes` on trust, so this compares it with plain differences.
test "the slopes are those of the formula that gives the discharge" (
  head_mm: Inside,
  opening_mm: Inside,
) {
  model = sample_model()
  regime = model.band.regime(millimetres(head_mm), millimetres(opening_mm))
  (head, opening) = (F64(head_mm) / 1000.0, F64(opening_mm) / 1000.0)
  here = model.discharge(millimetres(head_mm), millimetres(opening_mm))

  // The contraction has a kink where the lip is level with the trunnion. There the slope is the
  // one toward a wider opening, so the differences are taken that way.
  step = 1e-8
  by_head = (model.formula(regime, head + step, opening) - here) / step
  by_opening = (model.formula(regime, head, opening + step) - here) / step

  [head_slope, opening_slope] = model.slopes(regime, head, opening)
  expect (head_slope - by_head).abs() <= 1e-3
  expect (opening_slope - by_opening).abs() <= 1e-3
}
