import /src/tests/helpers { damaged, example_gate, example_tests, text_of }

test "damaged input is built or refused, and never crashes" (
  position: u16,
  new_byte: u8?,
  is_gate: Bool,
) {
  gate = if is_gate { damaged(example_gate, position, new_byte) } else { text_of(example_gate) }
  tests = if is_gate { text_of(example_tests) } else { damaged(example_tests, position, new_byte) }
  plan = gate_file.parse(gate) catch _ { return }
  measurements = test_file.parse(tests) catch _ { return }
  built = build_or_refuse(plan, measurements) catch _ { return }
  outputs = Outputs { printed_table: "a table", lookup: "a lookup" }
  expect not report.text(plan, built, Inputs { gate, tests }, outputs).contains("NaN")
}
