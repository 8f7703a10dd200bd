// What the tests in this folder share. They run the real main on a simulated machine, which
// `with_tool` in src/main.tests sets up.
import server/scenarios { CommandResult, read_file, run_command }

pub const example_gate: [u8] = embed "../../example/gate.txt"
pub const example_tests: [u8] = embed "../../example/tests.csv"
pub const build_example = "build gate.txt tests.csv --out rating"

pub fn text_of(bytes: [u8]) -> Text { bytes.utf8() else panic("the examples are text") }

pub fn failure(exit_code: Int, message: Str) -> CommandResult {
  CommandResult { exit_code, stderr: "spillway: {message}\n" }
}

pub fn answered(lines: Str) -> CommandResult { CommandResult { stdout: "{lines}\n" } }

pub fn written(path: Str) -> Text { read_file(path) else panic("the build wrote {path}") }

pub fn lines_of(path: Str) -> List<Text> { written(path).lines().map(line => Text(line)) }

pub fn look_up_example(reading: Str) -> CommandResult {
  run_command("lookup rating/lookup.csv {reading}")
}
