import /src/units/length { millimetres }
import ./samples { is_near, sample_model }

// The expected values were worked out apart from this code.
test "each regime gives its formula's discharge" {
  expect is_near(sample_model().discharge(2, 3), 52.6101596)
  expect is_near(sample_model().discharge(5, 1), 55.7116853)
  expect is_near(sample_model().discharge(1.5, 1), 27.9891843)
}

test "nothing flows with the gate shut or the reservoir at the sill" {
  expect sample_model().discharge(5, 0) == 0.0
  expect sample_model().discharge(0, 1) == 0.0
}

type Step = Int where 0 <= it < 16_000

test "a millimetre more of head or of opening never gives less" (head: Step, opening: Step) {
  model = sample_model()
  here = model.discharge(millimetres(head), millimetres(opening))
  expect model.discharge(millimetres(head + 1), millimetres(opening)) >= here
  expect model.discharge(millimetres(head), millimetres(opening + 1)) >= here
}
