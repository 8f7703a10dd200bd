// Replacing a folder from a version whose report had no checksums of the table and the lookup.
import server/scenarios { run_command, write_file }
import /src/main { with_tool }
import ./folders {
  all_but_the_report, altered, copy_names, earlier_report, expect_copies, expect_refused,
  expect_spared, refusal, unchecked, write_earlier_version,
}
import ./helpers {
  answered, build_example, example_gate, example_tests, look_up_example, text_of, written,
}

test "an earlier version's folder can be built into, and then has copies" with scenarios {
  with_tool(() => {
    write_earlier_version("old")
    expect not written("old/report.txt").contains("gate.txt")
    expect run_command("build gate.txt tests.csv --out old")
      == answered("Wrote 17 heads by 8 openings to old. Tests: 10 used, 3 set aside.")
    expect expect_copies("old", example_gate, example_tests)
      == "Wrote 17 heads by 8 openings to again. Tests: 10 used, 3 set aside.\n"
  })
}

test "a build whose report has no ranges can still be looked up and replaced" with scenarios {
  with_tool(() => {
    _ = run_command(build_example)
    current = written("rating/report.txt")
    earlier = earlier_report("rating")
    write_file(
      "rating/report.txt",
      earlier.lines().filter(line => not line.contains("coefficient range")).join("\n"),
    )
    expect look_up_example("--head '4.250 m' --opening '0.750 m'").stdout.starts_with("38.769 m3/s")
    expect run_command(build_example).exit_code == 0
    expect written("rating/report.txt") == current
  })
}

test "an earlier version's table and lookup are replaced unchecked, but its copies aren't"
    with scenarios {
  with_tool(() => {
    // This gate's name quotes a line that only a newer report has.
    quoted = each("OUTPUTS", "{"0".repeat(64)}  table.txt")
    write_file("other.txt", text_of(example_gate).replace("Example Dam, gate 2", quoted))
    _ = run_command("build other.txt tests.csv --out rating")
    write_file("rating/report.txt", earlier_report("rating"))
    name = each(all_but_the_report)
    write_file("rating/{name}", written("rating/{name}") + "\n")
    if copy_names.has(name) {
      expect_spared(name)
    } else {
      expect run_command(build_example).exit_code == 0
    }
  })
}

// Checks that someone's own document under a build's name is refused, when it's alone and when it's
// in an earlier version's folder, where it's judged by its words.
fn expect_not_taken_for_a_build(name: Str, own: Str) {
  is_report = name == "report.txt"
  write_file("rating/{name}", own)
  expect_refused(refusal("{name}, {if is_report { altered } else { unchecked }}", true))

  write_earlier_version("rating")
  write_file("rating/{name}", own)
  expect_refused(refusal("{name}, {altered}", is_report))
}

test "someone's own report.txt isn't taken for an earlier build" with scenarios {
  with_tool(() => expect_not_taken_for_a_build("report.txt", "Inspection of gate 2\n"))
}

test "someone's own lookup.csv isn't taken for a build's, though it mentions m3/s" with scenarios {
  with_tool(() => {
    own = each(
      "head,level,discharge\nm3/s at ",
      "head,level,notes\n2.000 m,214.400 m,55 m3/s at the bridge\n",
      "head,level,m3/s at the bridge\n2.000 m,214.400 m,55\n",
    )
    expect_not_taken_for_a_build("lookup.csv", own)
  })
}

test "someone's own document isn't taken for a build's, though it quotes one" with scenarios {
  with_tool(() => {
    (name, own) = each(
      ("table.txt", "Rating table\nDischarge in m3/s, with a column for each gate"),
      ("report.txt", "Rating report\nA residual is the measured discharge less the rated."),
    )
    expect_not_taken_for_a_build(name, own)
  })
}
