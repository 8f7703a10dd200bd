// Saves a build's three files as one folder.
pub module

import file_trees
import io
import system

pub data Documents { printed_table: Text, lookup: Text, report: Text }

// The folder holds something that no build wrote, which replacing it would destroy.
pub data Occupied { name: Text }

// The new folder takes the old one's place in one step, so an operator never finds one build's
// table beside another's lookup.
pub fn save(folder: Path, documents: Documents) {
  files: [(Str, Str)] = [
    ("table.txt", documents.printed_table),
    ("lookup.csv", documents.lookup),
    ("report.txt", documents.report),
  ]

  entries = io.list(folder) catch io.Error { reason: :missing, .. } { [] }
  for entry in entries {
    is_ours = entry.stat.kind == :file and files.any(((name, _)) => name == entry.name)
    if not is_ours { fail Occupied { name: entry.name } }
  }

  options = system.TreeOptions {
    max_total_bytes: Size.largest(),
    mode: 0o666,
    replace_target: true,
  }

  file_trees.save_tree_with(folder, options, (edit writer) => {
    for (name, contents) in files { writer.add_file(name, fill: add => add(contents)) }
  })
}
