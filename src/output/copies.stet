// The copies of a build's inputs: their names, and the checksums that tie them to its report.
pub module

import codec
import sha256

// The gate file and the test file, just as they were read.
pub data Inputs { gate: Text, tests: Text }

internal table Input | file_name: Str {
  gate               | "gate.txt"
  tests              | "tests.csv"
}

// This is the line that sha256sum would print for the copy.
internal fn checksum_line(input: Input, contents: [u8]) -> Text {
  "{codec.hex(sha256.sha256(contents))}  {input.file_name}"
}

// Says whether the report was made from a file with just these contents. It takes a whole line,
// since a gate's name or a test's id could quote one.
internal fn is_listed(report: [u8], input: Input, contents: [u8]) -> Bool {
  expected = checksum_line(input, contents)
  report.split('\n').any(line => line.trim() == expected.bytes)
}
