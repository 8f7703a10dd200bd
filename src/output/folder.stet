// Saves a build's three documents and the copies of its inputs as one folder.
pub module

import file_trees
import io
import system
import ./checksums { BuildFile, Inputs }

pub data Documents { printed_table: Text, lookup: Text, report: Text, inputs: Inputs }

// The folder holds something that may be a person's work, which replacing it would destroy.
pub data Occupied { name: Text, reason: Reason }
pub type Reason = stranger | link | input | no_report | altered | unlisted

// The new folder takes the old one's place in one step, so an operator never finds one build's
// table beside another's lookup or inputs.
pub fn save(folder: Path, documents: Documents) {
  // All that it writes is one tree, in place of this folder.
  claim never uses files except [
    files.read,
    file_trees.save_tree_with,
    file_trees.TreeWriter.add_file,
  ]
  claim file_trees.save_tree_with.calls.size <= 1
  claim before file_trees.save_tree_with(to, _, _) { identical(to, folder) }
  claim if succeeds { file_trees.save_tree_with returned _ }

  _ = files_in(folder)  // A folder that's plainly no build's is refused before anything is written.

  options = system.TreeOptions {
    max_total_bytes: Size.largest(),
    mode: 0o666,
    replace_target: true,
  }

  file_trees.save_tree_with(folder, options, (edit writer) => {
    // Other builds are kept out here, so none can replace the folder between a file and its report.
    check_contents(folder, files_in(folder))

    writer.add_file(BuildFile.printed_table.file_name, fill: add => add(documents.printed_table))
    writer.add_file(BuildFile.lookup.file_name, fill: add => add(documents.lookup))
    writer.add_file(BuildFile.report.file_name, fill: add => add(documents.report))
    writer.add_file(BuildFile.gate.file_name, fill: add => add(documents.inputs.gate))
    writer.add_file(BuildFile.tests.file_name, fill: add => add(documents.inputs.tests))
  })
}

// Says whether this file is in the folder. It compares the files and not their paths, since a pipe
// has none. A link in the folder isn't followed.
pub fn holds(folder: Path, file: Path) -> Bool {
  stat = io.stat(file) else return false
  entries_in(folder).any(entry => entry.stat.is_same_file(stat))
}

fn entries_in(folder: Path) -> List<io.Entry> {
  io.list(folder) catch io.Error { reason: :missing, .. } { [] }
}

// Returns which of a build's files the folder has, and fails if it has anything else.
fn files_in(folder: Path) -> List<BuildFile> {
  entries_in(folder).map(entry => {
    if entry.stat.kind == :link { fail Occupied { name: entry.name, reason: :link } }
    named = BuildFile.all.first_where(file => file.file_name == entry.name)
    if entry.stat.kind == :file and named is some(file) { return file }
    fail Occupied { name: entry.name, reason: :stranger }
  })
}

// The report is judged first, since it's what the other files are judged by.
fn check_contents(folder: Path, files: [BuildFile]) {
  first = files.first() else return
  if not files.has(:report) { fail occupied(first, :no_report) }

  report = contents_of(folder, :report)
  is_earlier = checksums.is_from_earlier_version(report)
  is_sound = if is_earlier { looks_like(:report, report) } else { checksums.has_whole_seal(report) }
  if not is_sound { fail occupied(:report, :altered) }

  for file in files.filter(file => file != :report) {
    contents = contents_of(folder, file)
    if is_earlier and file is :printed_table | :lookup {
      if not looks_like(file, contents) { fail occupied(file, :altered) }
    } else if not checksums.is_listed(report, file, contents) {
      fail occupied(file, :unlisted)
    }
  }
}

// An earlier version's documents have no checksums, so each is known by its title and its fixed
// phrases. People use these titles too, and may quote a phrase, so it takes them all.
fn looks_like(file: BuildFile, contents: [u8]) -> Bool {
  match file {
    :printed_table => has_words(contents, "Rating table", [
      "Discharge in m3/s, with a column for each gate",
      "w free weir",
      "Level",
      "Head",
    ])
    :lookup => has_words(contents, "head,level,m3/s at ", [" m,m3/s at "])
    :report => has_words(contents, "Rating report", [
      "SETTINGS",
      "COEFFICIENTS",
      "A residual is the measured discharge less",
      "SET ASIDE",
    ])
    :gate | :tests => false  // A copy looks just like an engineer's own file.
  }
}

fn has_words(contents: [u8], title: Str, phrases: [Str]) -> Bool {
  contents.starts_with(title) and phrases.all(phrase => contents.contains(phrase))
}

fn contents_of(folder: Path, file: BuildFile) -> List<u8> { io.read("{folder}/{file.file_name}") }

fn occupied(file: BuildFile, reason: Reason) -> Occupied {
  Occupied { name: file.file_name, reason }
}
