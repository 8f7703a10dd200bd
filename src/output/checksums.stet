// A build's five files, and the checksums in its report that show whether they've been changed.
pub module

import codec
import sha256

// The gate file and the test file, just as they were read.
pub data Inputs { gate: Text, tests: Text }

// The two files that give the discharges.
pub data Outputs { printed_table: Text, lookup: Text }

internal table BuildFile | file_name: Str {
  printed_table          | "table.txt"
  lookup                 | "lookup.csv"
  report                 | "report.txt"
  gate                   | "gate.txt"
  tests                  | "tests.csv"
}

internal const outputs_heading = "OUTPUTS"
const seal_words = "The SHA-256 checksum of all the lines above is "

// This is the line that sha256sum would print for the file.
internal fn line_for(file: BuildFile, contents: [u8]) -> Text {
  "{checksum(contents)}  {file.file_name}"
}

// Says whether the report's build wrote a file with just these contents. It takes a whole line,
// since a gate's name or a test's id could quote one.
internal fn is_listed(report: [u8], file: BuildFile, contents: [u8]) -> Bool {
  expected = line_for(file, contents)
  report.split('\n').any(line => line.trim() == expected.bytes)
}

// A report can't list itself, so it ends with a seal, which is the checksum of all before it.
internal fn sealed(take report: Text) -> Text {
  report.add(seal_for(report))
  report
}

internal fn has_whole_seal(report: [u8]) -> Bool {
  end = Size.of(report.size - seal_for("").size) else return false
  report[end..] == seal_for(report[..end]).bytes
}

// Says whether any line is the outputs' heading, a checksum of a table or a lookup, or a seal.
internal fn mentions_outputs_or_seal(report: [u8]) -> Bool {
  report.split('\n').any(line => {
    (digits, name) = line.trim().cut_bytes("  ")
    is_output = name is some(listed)
      and (listed == BuildFile.printed_table.file_name.bytes
        or listed == BuildFile.lookup.file_name.bytes)
    (is_output and codec.from_hex(digits) is not none)
      or line.trim() == outputs_heading.bytes
      or line.trim().starts_with(seal_words)
  })
}

fn seal_for(above: [u8]) -> Text { "{seal_words}{checksum(above)}\n" }
fn checksum(contents: [u8]) -> Text { codec.hex(sha256.sha256(contents)) }
