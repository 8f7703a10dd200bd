// Decides whether a folder may be replaced, and only reads. A build makes the first three checks
// below in turn, and names the first file that it finds at fault.
pub module

import cli
import io
import ./checksums { BuildFile }

// The folder holds something that may be a person's work, which replacing it would destroy.
pub data Occupied { name: Text, reason: Reason }

// These are in the order that they're looked for.
pub type Reason =
  | link
  | input           // one of the files that this build read
  | stranger        // anything else that isn't one of a build's five files
  | no_report       // a build's file, with no report to judge it by
  | altered_report  // a report that no build would have written
  | altered         // an earlier version's table or lookup that lacks its fixed words
  | unlisted        // a file whose checksum isn't in the report
  | open            // a file that some program has open for writing
  | just_changed    // a file that was added or changed while the others were being judged

// Links come first, since an input can't be read through one that leads out of the folder. A folder
// that can't be listed is left for the next check to report.
pub fn check_before_reading(folder: Path) {
  entries = entries_in(folder) catch _ { return }
  for entry in entries { check_is_no_link(entry) }
}

// A folder that's plainly no build's is refused before anything is written.
internal fn check_before_writing(folder: Path, sources: [cli.File]) {
  entries = entries_in(folder)
  for source in sources { check_is_not_among(entries, source) }
  _ = build_files(entries)
}

// A person may have worked in the folder since the other checks, so this lists it afresh.
internal fn check_before_swapping(folder: Path) {
  entries = entries_in(folder)
  files = build_files(entries)
  check_contents(folder, files)

  // What's written to an open file later would go to the old folder.
  for file in files {
    if io.is_open_for_writing("{folder}/{file.file_name}") == true { fail occupied(file, :open) }
  }

  // Large files take a while to read, so a quick look at sizes and times comes last.
  for entry in entries_in(folder) {
    if not entries.has(entry) { fail Occupied { name: entry.name, reason: :just_changed } }
  }
}

fn check_is_no_link(entry: io.Entry) {
  if entry.stat.kind == :link { fail Occupied { name: entry.name, reason: :link } }
}

// This compares the files and not their paths, since a pipe has none.
fn check_is_not_among(entries: [io.Entry], source: cli.File) {
  stat = io.stat(source.path()) else return
  if entries.any(entry => entry.stat.is_same_file(stat)) {
    fail Occupied { name: source.text(), reason: :input }
  }
}

// Returns which of a build's files these are, and fails if one is anything else.
fn build_files(entries: [io.Entry]) -> List<BuildFile> {
  entries.map(entry => {
    check_is_no_link(entry)
    named = BuildFile.all.first_where(file => file.file_name == entry.name)
    if entry.stat.kind == :file and named is some(file) { return file }
    fail Occupied { name: entry.name, reason: :stranger }
  })
}

// The report is judged first, since it's what the other files are judged by.
fn check_contents(folder: Path, files: [BuildFile]) {
  first = files.first() else return
  if not files.has(:report) { fail occupied(first, :no_report) }

  report = contents_of(folder, :report)
  version = version_that_wrote(report) else fail occupied(:report, :altered_report)
  for file in files.filter(file => file != :report) {
    contents = contents_of(folder, file)
    if version == :earlier and file is :printed_table | :lookup {
      if not looks_like(file, contents) { fail occupied(file, :altered) }
    } else if not checksums.is_listed(report, file, contents) {
      fail occupied(file, :unlisted)
    }
  }
}

// An earlier version's report has no seal, and no checksums of a table or a lookup.
type Version = current | earlier

// Any one of the newer lines rules out an earlier version, so that deleting the others can't get an
// edited report replaced.
fn version_that_wrote(report: [u8]) -> Version? {
  if checksums.mentions_outputs_or_seal(report) {
    if checksums.has_whole_seal(report) { :current } else { none }
  } else {
    if looks_like(:report, report) { :earlier } else { none }
  }
}

// An earlier version's documents have no checksums, so each is known by its title and its fixed
// phrases. People use these titles too, and may quote a phrase, so it takes them all.
fn looks_like(file: BuildFile, contents: [u8]) -> Bool {
  match file {
    :printed_table => has_words(contents, "Rating table", [
      "Discharge in m3/s, with a column for each gate",
      "w free weir",
      "Level",
      "Head",
    ])
    :lookup => has_words(contents, "head,level,m3/s at ", [" m,m3/s at "])
    :report => has_words(contents, "Rating report", [
      "SETTINGS",
      "COEFFICIENTS",
      "A residual is the measured discharge less",
      "SET ASIDE",
    ])
    :gate | :tests => false  // A copy looks just like an engineer's own file.
  }
}

fn has_words(contents: [u8], title: Str, phrases: [Str]) -> Bool {
  contents.starts_with(title) and phrases.all(phrase => contents.contains(phrase))
}

fn entries_in(folder: Path) -> List<io.Entry> {
  io.list(folder) catch io.Error { reason: :missing, .. } { [] }
}

fn contents_of(folder: Path, file: BuildFile) -> List<u8> { io.read("{folder}/{file.file_name}") }

fn occupied(file: BuildFile, reason: Reason) -> Occupied {
  Occupied { name: file.file_name, reason }
}
