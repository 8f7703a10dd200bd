// Saves a build's three documents and the copies of its inputs as one folder.
pub module

import cli
import file_details
import file_trees
import io
import system { Disk }
import unix { FileInfo }
import ./checksums { BuildFile, Inputs, Outputs }
import ./replacing

pub data Documents { inputs: Inputs, outputs: Outputs, report: Text }

// The new folder takes the old one's place in one step, so an operator never finds one build's
// table beside another's lookup or inputs. `sources` are the files that the build read.
pub fn save(folder: Path, documents: Documents, sources: [cli.File]) {
  // All that it writes is one tree, in place of this folder.
  claim never uses files except [
    files.read,
    file_trees.save_tree_with,
    file_trees.TreeWriter.add_file,
    sync_unfinished,
  ]
  claim file_trees.save_tree_with.calls.size <= 1
  claim before file_trees.save_tree_with(to, _, _) { identical(to, folder) }
  claim before sync_unfinished(beside) { identical(beside, folder) }
  claim if succeeds { file_trees.save_tree_with returned _ }

  replacing.check_before_writing(folder, sources)

  options = system.TreeOptions {
    max_total_bytes: Size.largest(),
    mode: 0o666,
    replace_target: true,
  }

  file_trees.save_tree_with(folder, options, (edit writer) => {
    writer.add_file(
      BuildFile.printed_table.file_name,
      fill: add => add(documents.outputs.printed_table),
    )
    writer.add_file(BuildFile.lookup.file_name, fill: add => add(documents.outputs.lookup))
    writer.add_file(BuildFile.report.file_name, fill: add => add(documents.report))
    writer.add_file(BuildFile.gate.file_name, fill: add => add(documents.inputs.gate))
    writer.add_file(BuildFile.tests.file_name, fill: add => add(documents.inputs.tests))

    // Other builds are kept out here, but people aren't, and what they save between the check and
    // the swap is lost. So all that's slow comes first, and the check has to stay last.
    sync_unfinished(folder)
    replacing.check_before_swapping(folder)
  })
}

// `save_tree_with` would otherwise wait for the disk after the check. This opens the unfinished
// tree through `open_parent`, which is how the program's limits let a save reach it.
fn sync_unfinished(folder: Path) {
  claim never uses files except [
    files.read,
    FileInfo.open_parent,
    Disk.open,
    file_details.folder_of,
    io.Folder.sync_tree,
  ]

  // Neither can write a file's bytes.
  claim before Disk.open(_, mode, _) { mode is :read | :manage }

  // It opens this folder's parent, then this folder's unfinished tree, and syncs what's in that.
  claim before FileInfo.open_parent(path, _) { identical(path, folder) }
  claim before Disk.open(at, _, _) { at is :below(_, _) }
  claim before Disk.open(at, _, _) {
    file_details.folder_of called
      or any FileInfo.open_parent(_, _) returned :ok(opened) {
        folder.name() is some(own)
          and identical(at, opened.entry(concat([".partial-tree-of-", own.bytes])))
      }
  }

  claim before file_details.folder_of(file) {
    any Disk.open(_, _, _) returned :ok(opened) { file.handle.id() == opened.id() }
  }

  claim before io.Folder.sync_tree(synced, path) {
    path == "" and any file_details.folder_of(_) returned found { identical(synced, found) }
  }

  name = folder.name() else fail io.error(folder, :invalid)
  parent = match FileInfo.open_parent(folder, :manage) {
    :ok(handle) => handle
    :failed(reason) => fail io.error(folder, reason)
  }

  match Disk.open(parent.entry(concat([".partial-tree-of-", name.bytes])), :manage, :default) {
    :ok(tree) => file_details.folder_of(io.File.of(tree, folder.display())).sync_tree()
    :failed(:invalid) => {}  // The name is too long, so the tree has another. It's synced later.
    :failed(reason) => fail io.error(folder, reason)
  }
}
