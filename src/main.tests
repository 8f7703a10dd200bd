// The tests of the commands are in tests/, with a file for each subject. This lets them run main.
import server/scenarios { write_file }
import ./tests/helpers { example_gate, example_tests, text_of }

// Runs a test's commands on a machine that has the example, and another gate and its tests.
// That gate needs more than another width to get another table, since the fit absorbs a width.
pub fn with_tool(scene: fn()) {
  scenarios.run(main, autostart: false, () => {
    write_file("gate.txt", example_gate)
    write_file("other.txt", text_of(example_gate).replace("6.000 m", "5.000 m"))
    write_file("tests.csv", example_tests)
    write_file("other.csv", text_of(example_tests).replace("26.3 m3/s", "26.4 m3/s"))
    scene()
  })
}
