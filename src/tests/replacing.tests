// Which folders a build may replace.
import server/scenarios { read_file, remove_file, run_command, write_file }
import /src/main { with_tool }
import ./folders {
  a_stranger, all_but_the_report, altered, an_input, document_names, earlier_report, expect_refused,
  files_in, five_names, refusal, unchecked, unlisted,
}
import ./helpers { answered, build_example, damaged, example_gate, look_up_example, written }

test "a build replaces an earlier one, but never anything else" with scenarios {
  with_tool(() => {
    _ = run_command(build_example)
    path = "rating/" + each(document_names)
    earlier = read_file(path)
    expect run_command("build other.txt tests.csv --out rating").exit_code == 0
    expect read_file(path) != earlier

    write_file("rating/report.txt", example_gate)
    expect run_command("build rating/report.txt tests.csv --out rating")
      == refusal("rating/report.txt, {an_input}")

    write_file("rating/notes.txt", "mine")
    expect run_command(build_example) == refusal("notes.txt, {a_stranger}")
    expect read_file("rating/notes.txt") == "mine"
  })
}

// What a folder may hold under one of its names. `titled` is a person's own document whose title is
// the one that a build would use, and `misplaced` is a build's file under another name.
type Held = nothing | built | own(Text) | titled(Text) | misplaced

test "a build replaces a folder exactly when its report's build wrote all that's in it" (
  held: [Held; 3],
  has_notes: Bool,
  is_earlier_version: Bool,
) with scenarios {
  with_tool(() => {
    _ = run_command("build other.txt tests.csv --out source")
    if is_earlier_version { write_file("source/report.txt", earlier_report("source")) }
    titles = ["Rating table\n", "head,level,discharge\n", "Rating report: Example Dam, gate 2\n"]
    earlier = document_names.map(name => written("source/{name}"))

    if has_notes { write_file("rating/notes.txt", "mine") }
    for at, name in document_names {
      match held[at] {
        :nothing => {}
        :built => write_file("rating/{name}", earlier[at])
        :own(words) => write_file("rating/{name}", words)
        :titled(words) => write_file("rating/{name}", titles[at] + words)
        :misplaced => write_file("rating/{name}", earlier[(at + 1) % 3])
      }
    }

    before = document_names.map(name => read_file("rating/{name}"))
    outcome = run_command(build_example)
    after = document_names.map(name => read_file("rating/{name}"))
    can_be_checked = held[2] is :built or held.all(file => file is :nothing)
    if not has_notes and can_be_checked and held.all(file => file is :nothing | :built) {
      expect outcome.exit_code == 0
      for at, file in after { expect file is some(contents) and contents != earlier[at] }
    } else {
      expect outcome.exit_code == 3 and after == before
      if has_notes { expect read_file("rating/notes.txt") == "mine" }
    }
  })
}

test "a build never replaces its own input, whatever it's called" with scenarios {
  with_tool(() => {
    // This begins as a lookup does, and has a lookup's phrase.
    tests = """
      head,level,m3/s at 1.000 m,m3/s at 2.000 m,opening,discharge,id,source
      2.000 m,,,,3.000 m,52.6 m3/s,A,field
      5.000 m,,,,1.000 m,56 m3/s,B,field
      """
    path = "rating/" + each(five_names + ["old/tests.csv"])
    write_file(path, tests)
    expect run_command("build gate.txt {path} --out rating").exit_code == 3
    expect read_file(path) == tests
  })
}

test "a hand-written lookup that's alone in a folder isn't replaced" with scenarios {
  with_tool(() => {
    write_file(
      "rating/lookup.csv",
      """
        head,level,m3/s at 0.000 m,m3/s at 1.000 m
        0.000 m,100.000 m,0.000,0.000
        2.000 m,102.000 m,0.000,30.000

        """,
    )
    expect_refused(refusal("lookup.csv, {unchecked}", is_report_at_fault: true))
    expect look_up_example("--head '1.000 m' --opening '1.000 m'") == answered("""
      15.000 m3/s at a head of 1.000 m and an opening of 1.000 m

         Head  0.000 m  1.000 m
      0.000 m    0.000    0.000
      2.000 m    0.000   30.000
      """)
  })
}

test "a folder whose report was deleted is refused for that reason" with scenarios {
  with_tool(() => {
    _ = run_command(build_example)
    remove_file("rating/report.txt")
    expect_refused(refusal("gate.txt, {unchecked}", is_report_at_fault: true))
  })
}

test "any file but the report may be moved out, and the folder is then replaced" with scenarios {
  with_tool(() => {
    _ = run_command(build_example)
    whole = files_in("rating")
    remove_file("rating/" + each(all_but_the_report))
    expect run_command(build_example).exit_code == 0 and files_in("rating") == whole
  })
}

test "an approval in the report and a warning in the table aren't replaced" with scenarios {
  with_tool(() => {
    _ = run_command(build_example)
    write_file("rating/table.txt", written("rating/table.txt") + "Don't open beyond 4 m.\n")
    expect_refused(refusal("table.txt, {unlisted}"))
    write_file("rating/report.txt", written("rating/report.txt") + "Approved\n")
    expect_refused(refusal("report.txt, {altered}", is_report_at_fault: true))
  })
}

// What a person or an editor may do to a file. Places are counted around it, to any length.
type Edit =
  | add_line(at: u8, words: Text)
  | cut_lines(at: u8, count: u8)
  | cut_lines_with(Quoted)
  | change_byte(at: u16, to: u8?)
  | end_with_crlf

table Quoted | words: Str {
  checksum   | "checksum"
  csv        | ".csv"
  txt        | ".txt"
  heading    | "PUTS"
}

fn Edit.applied_to(self, original: Str) -> Text {
  var lines = original.split('\n').map(line => Text(line))
  match self {
    :add_line(at, words) => lines.insert(Int(at) % (lines.size + 1), words)
    :cut_lines(at, count) => {
      first = Int(at) % lines.size
      lines.remove_range(first, min(first + 1 + Int(count), lines.size))
    }
    :cut_lines_with(quoted) => lines.retain(line => not line.contains(quoted.words))
    :change_byte(at, to) => return damaged(original, at, to)
    :end_with_crlf => return lines.join("\r\n")
  }

  lines.join("\n")
}

test "no edit to any of the five files is replaced, and the refusal names that file" (change: Edit)
    with scenarios {
  with_tool(() => {
    _ = run_command("build other.txt other.csv --out rating")
    for name in five_names {
      original = written("rating/{name}")
      edited = change.applied_to(original)
      if edited == original { continue }

      write_file("rating/{name}", edited)
      is_report = name == "report.txt"
      expect_refused(refusal("{name}, {if is_report { altered } else { unlisted }}", is_report))
      write_file("rating/{name}", original)
    }

    expect run_command(build_example).exit_code == 0
  })
}
