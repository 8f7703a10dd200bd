// Saves a build's three documents and the copies of its inputs as one folder.
pub module

import file_trees
import io
import system
import ./copies { Input, Inputs }

pub data Documents { printed_table: Text, lookup: Text, report: Text, inputs: Inputs }

// The folder holds something that no build wrote, which replacing it would destroy.
pub data Occupied { name: Text }

// Each document that a build writes begins with its `title` and contains all of its `phrases`.
// People use these names and titles too, and may quote a phrase, so it takes them all to tell a
// build's file from theirs. Earlier versions' files have to pass as well.
table Output    | file_name: Str | title: Str {
  printed_table | "table.txt"    | "Rating table"
  lookup        | "lookup.csv"   | "head,level,m3/s at "
  report        | "report.txt"   | "Rating report"
}

table phrases(output: Output) -> [Str] {
  :printed_table => ["Discharge in m3/s, with a column for each gate", "w free weir", "Level", "Head"]
  :lookup        => [" m,m3/s at "]
  :report        => ["SETTINGS", "COEFFICIENTS", "A residual is the measured discharge less", "SET ASIDE"]
}

// The new folder takes the old one's place in one step, so an operator never finds one build's
// table beside another's lookup or inputs.
pub fn save(folder: Path, documents: Documents) {
  // All that it writes is one tree, in place of this folder.
  claim never uses files except [
    files.read,
    file_trees.save_tree_with,
    file_trees.TreeWriter.add_file,
  ]
  claim file_trees.save_tree_with.calls.size <= 1
  claim before file_trees.save_tree_with(to, _, _) { identical(to, folder) }
  claim if succeeds { file_trees.save_tree_with returned _ }

  entries = io.list(folder) catch io.Error { reason: :missing, .. } { [] }
  for entry in entries {
    is_named_as_copy = Input.all.any(input => input.file_name == entry.name)
    if not (entry.stat.kind == :file
        and (is_named_as_copy or is_from_a_build(folder, entry.name))) {
      fail Occupied { name: entry.name }
    }
  }

  options = system.TreeOptions {
    max_total_bytes: Size.largest(),
    mode: 0o666,
    replace_target: true,
  }

  file_trees.save_tree_with(folder, options, (edit writer) => {
    // Other builds are kept out here, so none can replace the folder between a copy and its report.
    check_copies(folder)

    writer.add_file(Output.printed_table.file_name, fill: add => add(documents.printed_table))
    writer.add_file(Output.lookup.file_name, fill: add => add(documents.lookup))
    writer.add_file(Output.report.file_name, fill: add => add(documents.report))
    writer.add_file(Input.gate.file_name, fill: add => add(documents.inputs.gate))
    writer.add_file(Input.tests.file_name, fill: add => add(documents.inputs.tests))
  })
}

// Says whether this file is one of those that `save` would replace. It compares the files and not
// their paths, since a pipe has none.
pub fn holds(folder: Path, file: Path) -> Bool {
  for name in Output.all.map(output => output.file_name) + Input.all.map(input => input.file_name) {
    if io.is_same_file("{folder}/{name}", file) { return true }
  }

  false
}

fn is_from_a_build(folder: Path, name: Str) -> Bool {
  output = Output.all.first_where(known => known.file_name == name) else return false
  contents = io.read("{folder}/{name}")
  contents.starts_with(output.title) and phrases(output).all(phrase => contents.contains(phrase))
}

// A copy looks just like an engineer's own file, so only the report beside it can tell them apart.
fn check_copies(folder: Path) {
  for input in Input.all {
    contents = read_if_there(folder, input.file_name) else continue
    report = read_if_there(folder, Output.report.file_name) else []
    if not copies.is_listed(report, input, contents) { fail Occupied { name: input.file_name } }
  }
}

fn read_if_there(folder: Path, name: Str) -> List<u8>? {
  io.read("{folder}/{name}") catch io.Error { reason: :missing, .. } { none }
}
