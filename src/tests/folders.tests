// Helpers for the tests of a build's folder.
import server/scenarios { CommandResult, read_file, run_command, write_file }
import ./helpers { build_example, failure, written }

pub const document_names: List<Text> = ["table.txt", "lookup.csv", "report.txt"]
pub const copy_names: List<Text> = ["gate.txt", "tests.csv"]
pub const five_names: List<Text> = document_names + copy_names
pub const all_but_the_report: List<Text> = five_names.filter(name => name != "report.txt")

// What a folder has under each of a build's names.
pub fn files_in(rating: Str) -> List<Text?> { five_names.map(name => read_file("{rating}/{name}")) }

// The folder's report as it was before reports had the checksums of a build's outputs.
pub fn earlier_report(rating: Str) -> Text {
  sections =
    written("{rating}/report.txt").split_text("\n\n").map(section => Text(section.trim_end()))
  sections
      .filter(text => not text.starts_with("OUTPUTS") and not text.starts_with("The SHA-256"))
      .join("\n\n")
    + "\n"
}

// Writes the folder as a version that kept no copies did.
pub fn write_earlier_version(rating: Str) {
  _ = run_command("build other.txt tests.csv --out earlier")
  write_file("earlier/report.txt", earlier_report("earlier"))
  for name in document_names {
    sections = written("earlier/{name}").split_text("\n\n").map(section => Text(section))
    write_file(
      "{rating}/{name}",
      sections.filter(text => not text.starts_with("INPUTS")).join("\n\n"),
    )
  }
}

// Checks that the folder has these copies, and that they build it again. Returns what that prints.
pub fn expect_copies(rating: Str, gate: [u8], tests: [u8]) -> Text {
  expect written("{rating}/gate.txt").bytes == gate and written("{rating}/tests.csv").bytes == tests
  outcome = run_command("build {rating}/gate.txt {rating}/tests.csv --out again")
  expect outcome.exit_code == 0 and files_in("again") == files_in(rating)
  outcome.stdout
}

// The refusal of a folder because of one file, and what it says of that file.
pub fn refusal(file: Str, is_report_at_fault: Bool = false) -> CommandResult {
  others = if is_report_at_fault { ", with the folder's other files" } else { "" }
  failure(
    3,
    "rating can't be replaced, since it holds {file}\nMove it out{others}, or build elsewhere.",
  )
}

pub const a_stranger = "which isn't one of a build's five files"
pub const an_input = "which is an input of this build"
pub const unlisted = "which has no matching checksum in report.txt, and may have been edited"
pub const altered = "which isn't as a build wrote it"
pub const unchecked = "and no report.txt to check it against"

// Checks that a build is refused in this way, and leaves the folder as it was.
pub fn expect_refused(expected: CommandResult) {
  before = files_in("rating")
  expect run_command(build_example) == expected
  expect files_in("rating") == before
}

// Checks that a build is refused because the report doesn't list this file, or isn't there.
pub fn expect_spared(name: Str) {
  has_report = read_file("rating/report.txt") is not none
  expect_refused(refusal("{name}, {if has_report { unlisted } else { unchecked }}", not has_report))
}
