// What becomes of a folder if a save fails, or if a person or another run acts in the middle of it.
import io
import sim
import server/scenarios {
  check_all_or_nothing, check_concurrent, read_file, remove_file, run_command, write_file,
}
import /src/main { with_tool }
import ./folders { files_in, five_names, write_earlier_version }
import ./helpers { build_example, written }

test "whatever fails, the folder is the old build or the new one" with scenarios {
  set_time_limit(120s)
  with_tool(() => {
    _ = run_command(build_example)
    check_all_or_nothing("build other.txt other.csv --out rating")
  })
}

test "whatever fails, an earlier version's folder gets the new table and its copies, or neither"
    with scenarios {
  set_time_limit(120s)
  with_tool(() => {
    write_earlier_version("rating")
    check_all_or_nothing(build_example)
  })
}

// Commands that may run at the same time on the same files.
table Concurrent | arguments: Str {
  example        | "build gate.txt tests.csv --out rating"
  other          | "build other.txt other.csv --out rating"
  look_up        | "lookup rating/lookup.csv --head '4.250 m' --opening '0.750 m'"
  release        | "release rating/lookup.csv rating/lookup.csv --head '4.250 m' --discharge '90 m3/s'"
}

test "two commands at once act as if one ran after the other" (
  first: Concurrent,
  second: Concurrent,
) with scenarios {
  with_tool(() => {
    _ = run_command(build_example)
    check_concurrent(first.arguments, second.arguments, busy: ["it's busy"])
  })
}

test "two builds at once into an earlier version's folder don't refuse each other's copies"
    with scenarios {
  with_tool(() => {
    write_earlier_version("rating")
    check_concurrent(Concurrent.example.arguments, Concurrent.other.arguments, busy: ["it's busy"])
  })
}

// What a person saves in the folder while a build is running.
table Work  | name: Str {
  new_file  | "notes.txt"
  added_to  | "gate.txt"
  same_size | "lookup.csv"
}

fn Work.text(self) -> Text {
  match self {
    :new_file => "mine"
    :added_to => written("rating/gate.txt") + "# Mine\n"
    :same_size => written("rating/lookup.csv").replace("head", "HEAD")
  }
}

// Says whether a power cut now would leave a whole unfinished tree with these files.
fn is_on_disk_unfinished(files: [Text?]) -> Bool {
  var cut = scenarios.main_host().edit_disk(disk => disk.at_snapshot())

  // A save needn't sync the name of its hidden folder.
  with Fs, Disk, FileInfo, FileControl = edit cut { io.sync(".") }
  cut.restart(0)
  files.all(file => cut.files.any((path, contents) => {
    path.contains(".partial-tree-of-rating/") and file == Text(contents.utf8_lossy())
  }))
}

test "work that's saved at any point of a build survives, but for the last instant" with scenarios {
  set_time_limit(120s)
  with_tool(() => {
    work = each(Work.all)
    _ = run_command("build other.txt other.csv --out new")
    _ = run_command(build_example)
    old_files = five_names.map(name => written("rating/{name}"))
    new_files = files_in("new")

    var operation = 0, lost = List<Int>()
    loop {
      operation += 1
      if read_file("rating/notes.txt") is not none { remove_file("rating/notes.txt") }
      for at, name in five_names { write_file("rating/{name}", old_files[at]) }

      (outcome, meanwhile) = sim.pause_at_file_operation(
        operation,
        1m,
        () => run_command("build other.txt other.csv --out rating"),
        _ => {
          (is_swapped, text) = (files_in("rating") == new_files, work.text())
          write_file("rating/{work.name}", text)
          (text, files_in("rating"), is_swapped, is_on_disk_unfinished(new_files))
        },
      )

      (text, files, is_swapped, was_on_disk) = meanwhile else break
      if read_file("rating/{work.name}") == text {
        expect files_in("rating") == files
        expect outcome.exit_code == if is_swapped { 0 } else { 3 }
        expect is_swapped or outcome.stderr.contains("since it holds {work.name}, ")
      } else {
        // However large the files are, there's nothing left to write or to wait for.
        expect was_on_disk
        lost.push(operation)
      }
    }

    // What's left is the last look at the folder, and the library's steps from there to the swap.
    // They come to 64 operations. Reading the old files as well would take them over this bound.
    expect lost.size <= 70
    expect lost.all(at => at < lost[0] + lost.size)
  })
}
