// How a build reads its two files, and what it says of a mistake in one.
import server/scenarios { CommandResult, read_file, run_command, write_file }
import /src/main { with_tool }
import ./helpers {
  build_example, build_from, example_gate, example_rows, example_tests, failure, text_of, two_used,
}

test "a mistake in a file exits with 2, and names its place" with scenarios {
  with_tool(() => {
    expect run_command("build x tests.csv --out rating") == failure(2, "x: no such file or folder")
    write_file("tests.csv", text_of(example_tests).replace("2.480 m", "2.48 m"))
    expect run_command(build_example)
      == failure(2, `tests.csv:3: head: write "2.48 m" as "2.480 m"`)
    write_file("gate.txt", "")
    expect run_command(build_example) == failure(2, "gate.txt: sill elevation: is missing")
  })
}

test "a head with two decimals in the first test is shown with three" with scenarios {
  with_tool(() => {
    expect build_from(["F1,field,1.25 m,3.000 m,26.3 m3/s", example_rows("F4")])
      == failure(2, `tests.csv:2: head: write "1.25 m" as "1.250 m"`)
  })
}

test "a grid of more than 5000000 cells exits with 2, and gives both counts" with scenarios {
  with_tool(() => {
    gate = text_of(example_gate).replace("8.000 m step 0.500 m", "625.000 m step 0.001 m")
    write_file("gate.txt", gate)
    expect run_command(build_example)
      == failure(2, "gate.txt: 625001 heads by 8 openings is more than the limit of 5000000 cells")
  })
}

test "ditto marks on two rows are refused, and don't swallow the tests between" with scenarios {
  with_tool(() => {
    write_file(
      "tests.csv",
      """
        id,source,head,opening,discharge,notes
        F1,field,1.250 m,3.000 m,26.3 m3/s,current meter
        F2,field,2.480 m,4.000 m,71.6 m3/s,"
        F3,field,3.610 m,5.000 m,128.3 m3/s,ADCP
        F4,field,4.200 m,0.500 m,26.7 m3/s,"
        F5,field,5.870 m,1.000 m,60.1 m3/s,ADCP
        """,
    )
    expect run_command(build_example)
      == failure(2, "tests.csv:3: a quoted cell isn't closed, and each test must be on one line")
    expect read_file("rating/report.txt") is none
  })
}

test "a test that's commented out is refused, and isn't used" with scenarios {
  with_tool(() => {
    expect build_from([example_rows("F1 F4"), "#F5,field,5.870 m,1.000 m,70.0 m3/s"])
      == failure(2, "tests.csv:4: a row can't start with #, so delete the row or the #")
    expect read_file("rating/report.txt") is none
  })
}

test "quoted commas and doubled quotes within a line are read" with scenarios {
  with_tool(() => {
    write_file(
      "tests.csv",
      [
        "id,source,head,opening,discharge,notes",
        `F1,field,1.250 m,3.000 m,26.3 m3/s,"calm, by a 6"" meter"`,
        `F4,field,4.200 m,0.500 m,26.7 m3/s,""""`,
      ].join("\n"),
    )
    expect run_command(build_example) == CommandResult { stdout: two_used }
  })
}
