// What the tests in this folder share. They run the real main on a simulated machine, which
// `with_tool` in src/main.tests sets up.
import server/scenarios { CommandResult, read_file, run_command, write_file }

pub const example_gate: [u8] = embed "../../example/gate.txt"
pub const example_tests: [u8] = embed "../../example/tests.csv"
pub const build_example = "build gate.txt tests.csv --out rating"

pub fn text_of(bytes: [u8]) -> Text { bytes.utf8() else panic("the examples are text") }

pub fn failure(exit_code: Int, message: Str) -> CommandResult {
  CommandResult { exit_code, stderr: "spillway: {message}\n" }
}

pub fn answered(lines: Str) -> CommandResult { CommandResult { stdout: "{lines}\n" } }

pub fn written(path: Str) -> Text { read_file(path) else panic("the build wrote {path}") }

pub fn lines_of(path: Str) -> List<Text> { written(path).lines().map(line => Text(line)) }

// Builds the example's gate, with more settings, from these rows of tests.
pub fn build_from(rows: [Str], settings: Str = "") -> CommandResult {
  write_file("gate.txt", text_of(example_gate) + settings)
  write_file("tests.csv", "id,source,head,opening,discharge\n{rows.join("\n")}\n")
  run_command(build_example)
}

pub const two_used = "Wrote 17 heads by 8 openings to rating. Tests: 2 used, 0 set aside.\n"

// The example's tests that have these ids, with its model's scale typed as `scale`.
pub fn example_rows(ids: Str, scale: Str = "1:25") -> Text {
  rows = text_of(example_tests).lines().filter(row => ids.words().has(row.cut(',').0))
  rows.join("\n").replace("1:25", scale)
}

pub fn look_up_example(reading: Str) -> CommandResult {
  run_command("lookup rating/lookup.csv {reading}")
}

// Changes one byte of a valid input, or truncates the input there.
pub fn damaged(original: [u8], position: u16, new_byte: u8?) -> Text {
  var input = copy original
  index = Int(position) % input.size
  if new_byte is some(byte) { input[index] = byte } else { input.truncate(index) }
  input.utf8_lossy()
}
