// Saves a build's three documents and the copies of its inputs as one folder.
pub module

import file_details
import file_trees
import io
import system { Disk }
import unix { FileInfo }
import ./checksums { BuildFile, Inputs }

pub data Documents { printed_table: Text, lookup: Text, report: Text, inputs: Inputs }

// The folder holds something that may be a person's work, which replacing it would destroy.
pub data Occupied { name: Text, reason: Reason }
pub type Reason = stranger | link | input | no_report | altered | unlisted | open | just_changed

// The new folder takes the old one's place in one step, so an operator never finds one build's
// table beside another's lookup or inputs.
pub fn save(folder: Path, documents: Documents) {
  // All that it writes is one tree, in place of this folder.
  claim never uses files except [
    files.read,
    file_trees.save_tree_with,
    file_trees.TreeWriter.add_file,
    sync_unfinished,
  ]
  claim file_trees.save_tree_with.calls.size <= 1
  claim before file_trees.save_tree_with(to, _, _) { identical(to, folder) }
  claim if succeeds { file_trees.save_tree_with returned _ }

  // A folder that's plainly no build's is refused before anything is written.
  _ = build_files(entries_in(folder))

  options = system.TreeOptions {
    max_total_bytes: Size.largest(),
    mode: 0o666,
    replace_target: true,
  }

  file_trees.save_tree_with(folder, options, (edit writer) => {
    writer.add_file(BuildFile.printed_table.file_name, fill: add => add(documents.printed_table))
    writer.add_file(BuildFile.lookup.file_name, fill: add => add(documents.lookup))
    writer.add_file(BuildFile.report.file_name, fill: add => add(documents.report))
    writer.add_file(BuildFile.gate.file_name, fill: add => add(documents.inputs.gate))
    writer.add_file(BuildFile.tests.file_name, fill: add => add(documents.inputs.tests))

    // Other builds are kept out here, but people aren't, and what they save between the check and
    // the swap is lost. So all that's slow comes first, and the check has to stay last.
    sync_unfinished(folder)
    check_is_replaceable(folder)
  })
}

// `save_tree_with` would otherwise wait for the disk after the check. This opens the unfinished
// tree through `open_parent`, which is how the program's limits let a save reach it.
fn sync_unfinished(folder: Path) {
  claim never uses files except [
    files.read,
    FileInfo.open_parent,
    Disk.open,
    file_details.folder_of,
    io.Folder.sync_tree,
  ]

  // Neither can write a file's bytes.
  claim before Disk.open(_, mode, _) { mode is :read | :manage }

  name = folder.name() else fail io.error(folder, :invalid)
  parent = match FileInfo.open_parent(folder, :manage) {
    :ok(handle) => handle
    :failed(reason) => fail io.error(folder, reason)
  }

  match Disk.open(parent.entry(concat([".partial-tree-of-", name.bytes])), :manage, :default) {
    :ok(tree) => file_details.folder_of(io.File.of(tree, folder.display())).sync_tree()
    :failed(:invalid) => {}  // The name is too long, so the tree has another. It's synced later.
    :failed(reason) => fail io.error(folder, reason)
  }
}

fn check_is_replaceable(folder: Path) {
  entries = entries_in(folder)
  files = build_files(entries)
  check_contents(folder, files)

  // What's written to an open file later would go to the old folder.
  for file in files {
    if io.is_open_for_writing("{folder}/{file.file_name}") == true { fail occupied(file, :open) }
  }

  // Large files take a while to read, so a quick look at sizes and times comes last.
  for entry in entries_in(folder) {
    if not entries.has(entry) { fail Occupied { name: entry.name, reason: :just_changed } }
  }
}

// Says whether this file is in the folder. It compares the files and not their paths, since a pipe
// has none. A link in the folder isn't followed.
pub fn holds(folder: Path, file: Path) -> Bool {
  stat = io.stat(file) else return false
  entries_in(folder).any(entry => entry.stat.is_same_file(stat))
}

// A folder that can't be listed has none, and is left for `save` to report.
pub fn first_link(folder: Path) -> Occupied? {
  entries = entries_in(folder) catch _ { return none }
  link = try entries.first_where(entry => entry.stat.kind == :link)
  Occupied { name: link.name, reason: :link }
}

fn entries_in(folder: Path) -> List<io.Entry> {
  io.list(folder) catch io.Error { reason: :missing, .. } { [] }
}

// Returns which of a build's files these are, and fails if one is anything else.
fn build_files(entries: [io.Entry]) -> List<BuildFile> {
  entries.map(entry => {
    if entry.stat.kind == :link { fail Occupied { name: entry.name, reason: :link } }
    named = BuildFile.all.first_where(file => file.file_name == entry.name)
    if entry.stat.kind == :file and named is some(file) { return file }
    fail Occupied { name: entry.name, reason: :stranger }
  })
}

// The report is judged first, since it's what the other files are judged by.
fn check_contents(folder: Path, files: [BuildFile]) {
  first = files.first() else return
  if not files.has(:report) { fail occupied(first, :no_report) }

  report = contents_of(folder, :report)
  is_earlier = checksums.is_from_earlier_version(report)
  is_sound = if is_earlier { looks_like(:report, report) } else { checksums.has_whole_seal(report) }
  if not is_sound { fail occupied(:report, :altered) }

  for file in files.filter(file => file != :report) {
    contents = contents_of(folder, file)
    if is_earlier and file is :printed_table | :lookup {
      if not looks_like(file, contents) { fail occupied(file, :altered) }
    } else if not checksums.is_listed(report, file, contents) {
      fail occupied(file, :unlisted)
    }
  }
}

// An earlier version's documents have no checksums, so each is known by its title and its fixed
// phrases. People use these titles too, and may quote a phrase, so it takes them all.
fn looks_like(file: BuildFile, contents: [u8]) -> Bool {
  match file {
    :printed_table => has_words(contents, "Rating table", [
      "Discharge in m3/s, with a column for each gate",
      "w free weir",
      "Level",
      "Head",
    ])
    :lookup => has_words(contents, "head,level,m3/s at ", [" m,m3/s at "])
    :report => has_words(contents, "Rating report", [
      "SETTINGS",
      "COEFFICIENTS",
      "A residual is the measured discharge less",
      "SET ASIDE",
    ])
    :gate | :tests => false  // A copy looks just like an engineer's own file.
  }
}

fn has_words(contents: [u8], title: Str, phrases: [Str]) -> Bool {
  contents.starts_with(title) and phrases.all(phrase => contents.contains(phrase))
}

fn contents_of(folder: Path, file: BuildFile) -> List<u8> { io.read("{folder}/{file.file_name}") }

fn occupied(file: BuildFile, reason: Reason) -> Occupied {
  Occupied { name: file.file_name, reason }
}
