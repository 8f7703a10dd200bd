// What a build writes in its table, its lookup and its report.
import server/scenarios { CommandResult, read_file, run_command, write_file }
import /src/main { with_tool }
import /src/reference { Dam, metres }
import ./helpers { build_example, example_gate, lines_of, text_of, written }

test "a build writes the table, the lookup and the report" with scenarios {
  with_tool(() => {
    expect run_command(build_example) == CommandResult {
      stdout: "Wrote 17 heads by 8 openings to rating. Tests: 10 used, 3 set aside.\n",
    }

    expect written("rating/table.txt").starts_with("Rating table: Example Dam, gate 2\n")
    expect lines_of("rating/lookup.csv").size == 18
    expect written("rating/report.txt").contains("F8  its coefficient is beyond")
  })
}

test "the report's settings show the gate file's ranges" with scenarios {
  with_tool(() => {
    write_file("gate.txt", text_of(example_gate) + "orifice coefficient range = 0.9 to 2")
    expect run_command(build_example).exit_code == 0
    report = lines_of("rating/report.txt")
    expect report.has("Weir coefficient range     0.40 to 1.00")
    expect report.has("Orifice coefficient range  0.90 to 2.00")
  })
}

test "on drawn gates, a build gives what README's method does" (dam: Dam) with scenarios {
  with_tool(() => {
    write_file("gate.txt", dam.gate_file())
    write_file("tests.csv", dam.test_file())
    outcome = run_command(build_example)
    if dam.would_fall() {
      expect outcome.exit_code == 1 and outcome.stderr.contains(" fall")
      expect read_file("rating/table.txt") is none
      return
    }

    (heads, openings) = (dam.heads(), dam.openings())
    grid = "{heads.size} heads by {openings.size} openings"
    expect outcome
      == CommandResult { stdout: "Wrote {grid} to rating. Tests: 4 used, 1 set aside.\n" }

    lookup = lines_of("rating/lookup.csv")
    printed = lines_of("rating/table.txt")[3..]
    expect lookup.size == heads.size + 1 and printed.size == heads.size + 1
    expect lookup[0] == "head,level," + openings.map(mark => "m3/s at {metres(mark)}").join(",")
    expect printed[0].words().list().join(" ")
      == "Level Head " + openings.map(mark => metres(mark)).join(" ")

    for row, head in heads {
      cells = lookup[row + 1].split(',').list()
      expect cells.size == openings.size + 2
      expect cells[0] == metres(head) and cells[1] == metres(dam.sill + head)

      var expected_line = "{cells[1]} {cells[0]}"
      for column, opening in openings {
        cell = cells[column + 2]
        expect cell.to_float() is some(rated)
          and (rated - dam.discharge(head, opening)).abs() <= 0.0005 + 1e-7
        expected_line.add(" {cell} {dam.marker(head, opening)}")
      }

      expect printed[row + 1].words().list().join(" ") == expected_line
    }

    report = lines_of("rating/report.txt").map(line => line.words().list().join(" "))
    expect report.any(line => line.starts_with("free weir 0.{dam.weir}00 2 "))
    expect report.any(line => line.starts_with("orifice 0.{dam.orifice}00 2 "))
    expect report.any(line => line.starts_with("Outlier limit {dam.limit}% "))
    expect report.has("Regime boundaries checked from both sides: {dam.boundary_count()}")
  })
}

test "no reading midway between grid points is further out than the report says" (dam: Dam)
    with scenarios {
  if dam.would_fall() { return }

  with_tool(() => {
    write_file("gate.txt", dam.gate_file())
    write_file("tests.csv", dam.test_file())
    expect run_command(build_example).exit_code == 0
    line = lines_of("rating/report.txt").first_where(text => text.starts_with("a head of "))
      else panic("the report has a lookup section")
    (place, some(rest)) = line.cut_text(", by ") else panic("it has a difference")
    stated = rest.cut(' ').0.to_float() else panic("the difference is a number")

    // The cells, the two interpolations and the report each round by up to half a litre per second.
    slack = 4.0 * 0.0005 + 1e-7
    errors = dam.midway_errors()
    for (_, _, actual) in errors { expect actual.abs() <= stated.abs() + slack }
    expect errors.any(((head, opening, actual)) => {
      place == "a head of {metres(head)} and an opening of {metres(opening)}"
        and (actual - stated).abs() <= slack
    })
  })
}
