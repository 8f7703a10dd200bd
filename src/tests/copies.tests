// The copies of its inputs that a build keeps, and telling them from someone's own files.
import server/scenarios { run_command, write_file }
import /src/main { with_tool }
import /src/reference { Dam }
import ./folders {
  an_input, copy_names, earlier_report, expect_copies, expect_spared, files_in, refusal,
  write_earlier_version,
}
import ./helpers {
  answered, build_example, example_gate, example_tests, lines_of, text_of, written,
}

test "a folder has copies of the inputs of its last build that succeeded" with scenarios {
  with_tool(() => {
    write_file("bay2.txt", example_gate)
    write_file("gaugings.csv", example_tests)
    expect run_command("build bay2.txt gaugings.csv --out rating")
      == answered("Wrote 17 heads by 8 openings to rating. Tests: 10 used, 3 set aside.")
    expect expect_copies("rating", example_gate, example_tests)
      == "Wrote 17 heads by 8 openings to again. Tests: 10 used, 3 set aside.\n"
    expect run_command("lookup again/lookup.csv --head '4.250 m' --opening '0.750 m'").stdout
      .starts_with("38.769 m3/s at a head of 4.250 m and an opening of 0.750 m\n")

    rows = text_of(example_tests).lines().map(row => Text(row))
    field = "{rows[0]},remarks\r\n" + rows[1..10].map(row => "{row},\r\n").join("")
    coarse = text_of(example_gate)
      .replace("step 0.500 m", "step 2.000 m")
      .replace("0.250 m, 0.500 m, 1.000 m to 5.000 m step 1.000 m", "1.000 m, 2.000 m")
    write_file("coarse.txt", coarse)
    write_file("field.csv", field)
    expect run_command("build coarse.txt field.csv --out rating")
      == answered("Wrote 5 heads by 3 openings to rating. Tests: 6 used, 3 set aside.")

    write_file("weir.csv", rows[..4].join("\n"))
    refused = run_command("build bay2.txt weir.csv --out rating")
    expect refused.exit_code == 1 and refused.stdout == "" and refused.stderr.contains("orifice")
    expect run_command("build bay2.txt bay2.txt --out rating").exit_code == 2
    expect expect_copies("rating", coarse, field)
      == "Wrote 5 heads by 3 openings to again. Tests: 6 used, 3 set aside.\n"
  })
}

// How an editor saved a file.
data Saved { has_mark: Bool, has_crlf: Bool, last_line_ends: u8 }

fn Saved.text(self, plain: Str) -> Text {
  lines = plain.trim_end() + "\n".repeat(Int(@last_line_ends) % 3)
  (if @has_mark { "\u{feff}" } else { "" })
    + if @has_crlf { lines.replace("\n", "\r\n") } else { lines }
}

test "on drawn gates, the copies are byte for byte the inputs, and build the same folder" (
  dam: Dam,
  saved: [Saved; 2],
  comment: Text,
) with scenarios {
  with_tool(() => {
    _ = run_command(build_example)
    gate = saved[0].text("# {comment.replace("\n", "\n# ")} \t\n\n{dam.gate_file()}")
    tests = saved[1].text(dam.test_file().lines().map(row => "{row}, r\u{e9}f \n").join("\n"))
    write_file("gate.txt", gate)
    write_file("tests.csv", tests)
    expect run_command(build_example).exit_code == if dam.would_fall() { 1 } else { 0 }
    if dam.would_fall() {
      _ = expect_copies("rating", example_gate, example_tests)
    } else {
      _ = expect_copies("rating", gate, tests)
    }

    expect run_command("build again/gate.txt again/tests.csv --out rating").exit_code == 0
  })
}

test "someone's own input isn't taken for a copy, even if the table was built from it"
    with scenarios {
  with_tool(() => {
    if each(false, true) { write_earlier_version("rating") }
    (name, original) = each(("gate.txt", "other.txt"), ("tests.csv", "tests.csv"))
    write_file("rating/{name}", written(original))
    expect_spared(name)
  })
}

test "a copy that has been edited isn't replaced" with scenarios {
  with_tool(() => {
    _ = run_command(build_example)
    name = each(copy_names)
    write_file("rating/{name}", written(name) + "\n")
    expect_spared(name)
  })
}

test "a copy may be missing, but one without its own report isn't replaced" with scenarios {
  with_tool(() => {
    _ = run_command("build other.txt tests.csv --out earlier")
    _ = run_command("build gate.txt tests.csv --out unrelated")
    name = each(copy_names)
    write_file("rating/{name}", written("earlier/{name}"))
    expect_spared(name)

    // This report has the same tests, but another gate.
    write_file("rating/report.txt", written("unrelated/report.txt"))
    if name == "gate.txt" { expect_spared(name) }

    // An editor has changed this earlier version's line endings, and added a note.
    write_file("rating/report.txt", earlier_report("earlier").replace("\n", "\r\n") + "Seen.")
    expect run_command(build_example).exit_code == 0
    _ = expect_copies("rating", example_gate, example_tests)
  })
}

test "a gate's name can't pass someone's file off as a copy" with scenarios {
  with_tool(() => {
    _ = run_command(build_example)
    quoted = lines_of("rating/report.txt").first_where(line => line.ends_with("  gate.txt"))
      else panic("the report lists its inputs")
    write_file("gate.txt", text_of(example_gate).replace("Example Dam, gate 2", quoted))
    expect run_command(build_example).exit_code == 0
    write_file("rating/gate.txt", example_gate)
    expect_spared("gate.txt")
  })
}

test "a folder isn't built into from its own copies" with scenarios {
  with_tool(() => {
    _ = run_command(build_example)
    before = files_in("rating")
    expect run_command("build rating/gate.txt tests.csv --out rating")
      == refusal("rating/gate.txt, {an_input}")
    expect run_command("build other.txt ./rating/tests.csv --out rating")
      == refusal("./rating/tests.csv, {an_input}")
    expect files_in("rating") == before
  })
}
