// The copies of a build's inputs: their names, and the checksums that tie them to its report.
pub module

import codec
import sha256

// The gate file and the test file, just as they were read.
pub data Inputs { gate: Text, tests: Text }

internal table Input | file_name: Str {
  gate               | "gate.txt"
  tests              | "tests.csv"
}

// This is the line that sha256sum would print for the copy.
internal fn checksum_line(input: Input, contents: [u8]) -> Text {
  "{codec.hex(sha256.sha256(contents))}  {input.file_name}"
}
