// Which tests give no sound table, and what a build then says.
import server/scenarios { CommandResult, read_file, run_command, write_file }
import /src/main { with_tool }
import /src/reference { Dam }
import ./folders { files_in }
import ./helpers {
  answered, build_example, build_from, example_rows, failure, look_up_example, two_used, written,
}

test "a refused build exits with 1, says why, and leaves the earlier one alone" with scenarios {
  with_tool(() => {
    _ = run_command(build_example)
    earlier = read_file("rating/table.txt")
    weir = "A,field,2.000 m,3.000 m,52.6 m3/s"
    expect build_from([weir, "B,field,5.000 m,0.000 m,1 m3/s"]) == failure(1, """
      there's no usable orifice test
        A: free weir, with a coefficient of 0.6999
        B: set aside, because the gate was shut
      """)
    expect build_from([weir, "B,field,2.000 m,3.000 m,526 m3/s"]).stderr
      .contains("no more than half of the free weir")

    // These two orifice coefficients are outside the default range, which would be said first.
    (small, large) = ("B,field,5.000 m,1.000 m,30 m3/s", "B,field,5.000 m,1.000 m,90 m3/s")
    wide = "orifice coefficient range = 0.50 to 2.00\n"
    expect build_from([weir, small], wide) == failure(1, """
      discharge would fall as the head rises, at a head of 0.300 m and an opening of 0.250 m
      The orifice coefficient is too small beside the free-weir one.
      Check the tests and the geometry, or end the transition band at a higher ratio.
      """)
    expect build_from([weir, large], wide).stderr.contains("fall as the opening widens")
    expect read_file("rating/table.txt") == earlier

    expect build_from([weir, large], "{wide}transition band = 1.2 to 4").exit_code == 0
  })
}

test "coefficients that are both in range are still refused if discharge would fall"
    with scenarios {
  with_tool(() => {
    outcome = build_from([example_rows("F1"), "F4,field,4.200 m,0.500 m,17.5 m3/s"])
    expect outcome.exit_code == 1 and outcome.stdout == ""
    expect outcome.stderr.starts_with("spillway: discharge would fall as the head rises")
  })
}

test "a regime's only two tests give no table if they disagree" with scenarios {
  with_tool(() => {
    expect build_from([example_rows("F1 F4"), "F5,field,5.870 m,1.000 m,80.0 m3/s"])
      == failure(1, """
        no more than half of the orifice tests are within the outlier limit
          F1: free weir, with a coefficient of 0.7082
          F4: orifice, with a coefficient of 0.9949
          F5: orifice, with a coefficient of 1.2920
        """)
  })
}

test "tests in cubic feet per second give no table" with scenarios {
  with_tool(() => {
    expect build_from(["F1,field,1.250 m,3.000 m,929 m3/s", "F4,field,4.200 m,0.500 m,943 m3/s"])
      == failure(1, """
        the free weir coefficient is 25.0164, outside its range of 0.40 to 1.00
        the orifice coefficient is 35.1381, outside its range of 0.60 to 1.40
        Check the units, the model scales and the gate's width.
          F1: free weir, with a coefficient of 25.0164
          F4: orifice, with a coefficient of 35.1381
        """)
    expect read_file("rating/table.txt") is none
  })
}

test "model tests that are marked as field tests give no table" with scenarios {
  with_tool(() => {
    outcome =
      build_from(["M1,field,0.180 m,0.200 m,0.05648 m3/s", "M3,field,0.300 m,0.120 m,0.05970 m3/s"])
    expect outcome.exit_code == 1 and outcome.stderr.contains("coefficient is 0.0278, outside")
  })
}

test "the gate file's ranges take the place of the defaults" with scenarios {
  with_tool(() => {
    rows: [Str] = ["F1,field,1.250 m,3.000 m,52.6 m3/s", "F4,field,4.200 m,0.500 m,53.4 m3/s"]
    wider = "weir coefficient range = 0.40 to 1.50\norifice coefficient range = 0.60 to 2.00\n"
    expect build_from(rows).exit_code == 1
    expect build_from(rows, wider) == CommandResult { stdout: two_used }
  })
}

test "a coefficient is judged to the four decimals that the report prints" with scenarios {
  with_tool(() => {
    weir = "F1,field,1.250 m,3.000 m,26.3 m3/s"
    range = "orifice coefficient range = 0.60 to 0.98\n"
    expect build_from([weir, "F4,field,4.200 m,0.500 m,26.301 m3/s"], range)
      == CommandResult { stdout: two_used }
    expect written("rating/report.txt").contains(" 0.9800 ")

    outcome = build_from([weir, "F4,field,4.200 m,0.500 m,26.303 m3/s"], range)
    expect outcome.exit_code == 1
    expect outcome.stderr.starts_with("spillway: the orifice coefficient is 0.9801, outside")
  })
}

test "too few or disagreeing tests are named before a coefficient's range" with scenarios {
  with_tool(() => {
    weir = "F1,field,1.250 m,3.000 m,929 m3/s"
    expect build_from([weir]).stderr.starts_with("spillway: there's no usable orifice test")
    expect build_from([
      weir,
      "A,field,4.200 m,0.500 m,943 m3/s",
      "B,field,4.200 m,0.500 m,27 m3/s",
    ]).stderr.starts_with("spillway: no more than half of the orifice")
  })
}

test "a test whose own coefficient is out of range is still used" with scenarios {
  with_tool(() => {
    // The orifice coefficients are about 0.932 and 1.006, and their fit is 0.968.
    rows: [Str] = [
      "F1,field,1.250 m,3.000 m,26.3 m3/s",
      "A,field,4.200 m,0.500 m,25 m3/s",
      "B,field,4.200 m,0.500 m,27 m3/s",
    ]
    expect build_from(rows, "orifice coefficient range = 0.96 to 0.97").stdout
      .ends_with("Tests: 3 used, 0 set aside.\n")
  })
}

test "on drawn gates, tests in the wrong units never replace a table" (dam: Dam) with scenarios {
  with_tool(() => {
    _ = run_command(build_example)
    earlier = files_in("rating")
    write_file("gate.txt", dam.gate_file())

    // Cubic feet per second, the reverse of that, litres per second and cubic metres per minute.
    for misread in [35.3147, 1.0 / 35.3147, 1000.0, 60.0] {
      write_file("tests.csv", dam.test_file(misread))
      outcome = run_command(build_example)
      expect outcome.exit_code == 1 and outcome.stderr.contains("Check the units")
      expect files_in("rating") == earlier
    }
  })
}

// Where a range lies. The second and the fourth have the coefficient on an end.
table Placing | low: Int | high: Int {
  below       | -9       | -1
  up_to       | -9       | 0
  around      | -1       | 1
  up_from     | 0        | 9
  above       | 1        | 9
}

fn Placing.range(self, percent: Int) -> Text {
  [@low, @high].map(offset => (F64(percent + offset) / 100.0).to_fixed(2)).join(" to ")
}

test "on drawn gates, a refusal names just the regimes that are out of range, ahead of any fall" (
  dam: Dam,
  weir: Placing,
  orifice: Placing,
) with scenarios {
  with_tool(() => {
    var gate = dam.gate_file(), faults = List<Text>()
    for (key, label, placing, percent) in [
      ("weir", "free weir", weir, Int(dam.weir)),
      ("orifice", "orifice", orifice, Int(dam.orifice)),
    ] {
      range = placing.range(percent)
      gate.add("\n{key} coefficient range = {range}")
      if placing is :below | :above {
        faults.push("the {label} coefficient is 0.{percent}00, outside its range of {range}")
      }
    }

    write_file("gate.txt", gate)
    write_file("tests.csv", dam.test_file())
    outcome = run_command(build_example)
    if faults.is_empty() {
      expect outcome.exit_code == if dam.would_fall() { 1 } else { 0 }
      expect not outcome.stderr.contains("range")
      return
    }

    expect outcome.exit_code == 1 and read_file("rating/table.txt") is none
    (said, some(tests)) =
      outcome.stderr.cut_text("\nCheck the units") else panic("{outcome.stderr}")
    expect said == "spillway: " + faults.join("\n")
    expect tests.lines()[1..].map(line => Text(line.cut(',').0))
      == ["  T0: free weir", "  T1: free weir", "  T2: orifice", "  T3: orifice", "  T4: set aside"]
  })
}

test "model tests with a mistyped scale don't outvote every field test" with scenarios {
  with_tool(() => {
    expect build_from([example_rows("F1 F4 M1 M2 M3 M4", "1:20")]) == failure(1, """
      every usable free weir field test is an outlier: F1
      every usable orifice field test is an outlier: F4
      Check the model scales and those field tests.
        F1: set aside, because its coefficient is beyond the outlier limit
        F4: set aside, because its coefficient is beyond the outlier limit
        M1: free weir, with a coefficient of 0.5567
        M2: free weir, with a coefficient of 0.5617
        M3: orifice, with a coefficient of 0.7661
        M4: orifice, with a coefficient of 0.7810
      """)
    expect read_file("rating/table.txt") is none

    expect build_from([example_rows("F1 F4 M1 M2 M3 M4")]).exit_code == 0
    expect look_up_example("--head '4.000 m' --opening '1.000 m'").stdout.starts_with("49.551 m3/s")
  })
}

test "field tests that aren't usable don't stand in for one that's outvoted" with scenarios {
  with_tool(() => {
    outcome = build_from([example_rows("F1 F7 F8 F9 M1 M3 M4")])
    expect outcome.exit_code == 1 and outcome.stdout == ""
    expect outcome.stderr.lines().first_items(2) == [
      "spillway: every usable orifice field test is an outlier: F8",
      "Check the model scales and those field tests.",
    ]
  })
}

test "a regime builds with one field test that's used, or with only model tests" with scenarios {
  with_tool(() => {
    expect build_from([example_rows("F4 F7 F8 F9 M1 M2 M3 M4")])
      == answered("Wrote 17 heads by 8 openings to rating. Tests: 5 used, 3 set aside.")
  })
}

test "outvoted field tests are named after a coefficient's range, and before a fall"
    with scenarios {
  with_tool(() => {
    low = "A,model 1:1,5.000 m,1.000 m,30 m3/s\nB,model 1:1,5.000 m,1.000 m,30 m3/s"
    wide = "orifice coefficient range = 0.50 to 2.00\n"
    expect build_from([example_rows("F1 F4"), low]).stderr
      .starts_with("spillway: the orifice coefficient is ")
    expect build_from([example_rows("F1 F4"), low], wide).stderr
      .starts_with("spillway: every usable orifice field test is an outlier: F4\n")
    expect build_from([example_rows("F1"), low], wide).stderr
      .starts_with("spillway: discharge would fall")
  })
}

// What a field test found, beside model tests that all agree with the example's table.
table Gauging | weir: Str                   | orifice: Str {
  agrees      | "2.000 m,3.000 m,52.6 m3/s" | "5.000 m,1.000 m,55.8 m3/s"
  high        | "2.000 m,3.000 m,66 m3/s"   | "5.000 m,1.000 m,70 m3/s"
  low         | "2.000 m,3.000 m,42 m3/s"   | "5.000 m,1.000 m,44 m3/s"
  unusable    | "2.000 m,3.000 m,0 m3/s"    | "5.000 m,0.000 m,55.8 m3/s"
}

test "on drawn tests, a refusal names just the regimes whose field tests all disagree" (
  weir: [Gauging],
  orifice: [Gauging],
) with scenarios {
  with_tool(() => {
    var rows = List<Text>(), faults = List<Text>()
    for (label, gaugings) in [("free weir", weir), ("orifice", orifice)] {
      is_weir = label == "free weir"
      var against = List<Text>()
      for gauging in gaugings {
        if gauging is :high | :low { against.push("F{rows.size}") }
        rows.push("F{rows.size},field,{if is_weir { gauging.weir } else { gauging.orifice }}")
      }

      usual = if is_weir { Gauging.agrees.weir } else { Gauging.agrees.orifice }
      for _ in 0..=gaugings.size { rows.push("M{rows.size},model 1:1,{usual}") }
      if not against.is_empty() and not gaugings.has(:agrees) {
        faults.push("every usable {label} field test is an outlier: {against.join(", ")}")
      }
    }

    outcome = build_from([rows.join("\n")])
    if faults.is_empty() {
      expect outcome.exit_code == 0
      return
    }

    expect outcome.exit_code == 1 and read_file("rating/table.txt") is none
    (said, some(tests)) =
      outcome.stderr.cut_text("\nCheck the model scales") else panic("{outcome.stderr}")
    expect said == "spillway: " + faults.join("\n")
    expect tests.lines()[1..].map(line => Text(line.cut(':').0.trim()))
      == rows.map(row => Text(row.cut(',').0))
  })
}
