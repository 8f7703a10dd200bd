import ./samples { is_near, sample_gate }

test "the jet contracts more as the lip steepens, until the lip is vertical" {
  expect is_near(sample_gate.contraction(1.0), 0.66)  // The lip is at 60 degrees.
  expect is_near(sample_gate.contraction(6.0), 0.61)
  expect is_near(sample_gate.contraction(16.0), 0.61)
}

test "the lip can't leave its circle" {
  expect sample_gate.can_open_to(0) and sample_gate.can_open_to(16)
  expect not sample_gate.can_open_to(-0.001) and not sample_gate.can_open_to(16.001)
}
