// The release command.
import server/scenarios { CommandResult, run_command, write_file }
import /src/main { with_tool }
import /src/reference { metres }
import ./helpers { answered, build_example, failure, written }

// Runs a test's commands on a machine that has three lookups. a.csv is the example's, b.csv has a
// higher sill, and c.csv doesn't reach down to a shut gate.
fn with_gates(scene: fn()) {
  with_tool(() => {
    _ = run_command(build_example)
    write_file("a.csv", written("rating/lookup.csv"))
    write_file(
      "b.csv",
      """
        head,level,m3/s at 0.000 m,m3/s at 0.250 m,m3/s at 0.500 m,m3/s at 1.000 m,m3/s at 2.000 m
        0.000 m,215.650 m,0.000,0.000,0.000,0.000,0.000
        0.500 m,216.150 m,0.000,4.262,6.576,6.576,6.576
        1.000 m,216.650 m,0.000,6.326,11.960,18.600,18.600
        1.500 m,217.150 m,0.000,7.866,15.131,28.003,34.170
        """,
    )
    write_file(
      "c.csv",
      """
        head,level,m3/s at 0.250 m,m3/s at 0.500 m,m3/s at 1.000 m,m3/s at 2.000 m
        4.000 m,216.400 m,13.083,25.663,49.432,92.063
        4.500 m,216.900 m,13.893,27.286,52.692,98.681
        """,
    )
    scene()
  })
}

fn run_release(arguments: Str) -> CommandResult { run_command("release {arguments}") }

test "a release opens the gates evenly, and gives the step that wasn't taken" with scenarios {
  with_gates(() => {
    expect run_release(
      "a.csv a.csv a.csv --level '216.650 m' --discharge '120 m3/s' --step '0.050 m'"
    )
      == answered("""
        118.765 m3/s of 120.000 m3/s ordered, at a level of 216.650 m

        Gate     Head  Opening    m3/s
           1  4.250 m  0.800 m  41.227
           2  4.250 m  0.750 m  38.769
           3  4.250 m  0.750 m  38.769

        Gate 2 at 0.800 m would make it 121.223 m3/s.
        """)
  })
}

test "a release may be by head, and its step is a millimetre by default" with scenarios {
  with_gates(() => {
    expect run_release("a.csv --head '4.250 m' --discharge '38.769 m3/s'") == answered("""
      38.769 m3/s of 38.769 m3/s ordered, at a level of 216.650 m

      Gate     Head  Opening    m3/s
         1  4.250 m  0.750 m  38.769

      Gate 1 at 0.751 m would make it 38.818 m3/s.
      """)
  })
}

test "a gate that's clear of the water is left at its lowest such setting" with scenarios {
  with_gates(() => {
    expect run_release("b.csv a.csv --level '216.650 m' --discharge '160.5 m3/s' --step '0.100 m'")
      == answered("""
        159.172 m3/s of 160.500 m3/s ordered, at a level of 216.650 m

        Gate     Head  Opening     m3/s
           1  1.000 m  1.000 m   18.600
           2  4.250 m  3.100 m  140.572

        Gate 2 at 3.200 m would make it 161.684 m3/s.
        """)
  })
}

test "a release has no last line if no gate could rise" with scenarios {
  with_gates(() => {
    expect run_release(
      "a.csv a.csv --level '214.400 m' --discharge '105.216 m3/s' --step '0.250 m'"
    )
      == answered("""
        105.216 m3/s of 105.216 m3/s ordered, at a level of 214.400 m

        Gate     Head  Opening    m3/s
           1  2.000 m  2.000 m  52.608
           2  2.000 m  2.000 m  52.608
        """)
  })
}

test "an order of zero shuts the gates, even one whose sill is level with the water"
    with scenarios {
  with_gates(() => {
    expect run_release("b.csv a.csv --level '215.650 m' --discharge '0 m3/s'") == answered("""
      0.000 m3/s of 0.000 m3/s ordered, at a level of 215.650 m

      Gate     Head  Opening   m3/s
         1  0.000 m  0.000 m  0.000
         2  3.250 m  0.000 m  0.000

      Gate 2 at 0.001 m would make it 0.047 m3/s.
      """)
  })
}

// This gate's sill is at 217.000 m, and its table reaches down to neither that nor a shut gate.
const high_gate = """
  head,level,m3/s at 0.250 m,m3/s at 0.500 m,m3/s at 1.000 m,m3/s at 2.000 m
  0.500 m,217.500 m,4.262,6.576,6.576,6.576
  1.000 m,218.000 m,6.326,11.960,18.600,18.600
  1.500 m,218.500 m,7.866,15.131,28.003,34.170
  """

test "a dry gate passes nothing, and keeps its number, at its lowest setting or its hold"
    with scenarios {
  with_gates(() => {
    write_file("high.csv", high_gate)
    order = "--level '216.650 m' --discharge '70 m3/s' --step '0.100 m'"
    expect run_release(
      "high.csv a.csv a.csv high.csv {order} --hold '3=0.325 m' --hold '4=1.000 m'"
    )
      == answered("""
        68.446 m3/s of 70.000 m3/s ordered, at a level of 216.650 m

        Gate      Head  Opening    m3/s
           1  -0.350 m  0.300 m   0.000
           2   4.250 m  1.000 m  51.062
           3   4.250 m  0.325 m  17.384  held
           4  -0.350 m  1.000 m   0.000  held

        Gate 2 at 1.100 m would make it 72.877 m3/s.
        """)
    expect run_release("a.csv b.csv --level '215.000 m' --discharge '20 m3/s'") == answered("""
      19.990 m3/s of 20.000 m3/s ordered, at a level of 215.000 m

      Gate      Head  Opening    m3/s
         1   2.600 m  0.489 m  19.990
         2  -0.650 m  0.000 m   0.000

      Gate 1 at 0.490 m would make it 20.030 m3/s.
      """)
  })
}

test "a dry gate still needs a setting or a hold in its table, and has no lookup" with scenarios {
  with_gates(() => {
    write_file("high.csv", high_gate)
    gates = "a.csv high.csv --level '216.650 m' --discharge '70 m3/s'"
    no_setting = run_release("{gates} --step '3.000 m'")
    expect no_setting.exit_code == 2
      and no_setting.stderr.contains("gate 2 (high.csv) has no setting")
    held = run_release("{gates} --hold '2={each("0.249", "2.001")} m'")
    expect held.exit_code == 1
    expect held.stderr.contains("the held opening is outside the table of gate 2 (high.csv)")
    expect run_command("lookup high.csv --level '216.650 m' --opening '1.000 m'").exit_code == 1
  })
}

test "a release is refused if every gate is dry, or the water is at a sill that no row covers"
    with scenarios {
  with_gates(() => {
    write_file("high.csv", high_gate)
    for level in ["212.399", "217.000", "217.499"] {
      order = "--level '{level} m' --discharge '0 m3/s' {each("", "--hold '1=9.000 m'")}"
      expect run_release("high.csv a.csv {order}") == failure(1, """
        the level is outside the table of gate 1 (high.csv), which covers
          levels    217.500 m to 218.500 m
          heads     0.500 m to 1.500 m
          openings  0.250 m to 2.000 m
        """)
    }
  })
}

test "an order that the gates can't meet exits with 1, and gives both totals" with scenarios {
  with_gates(() => {
    reach = "than the gates can release at this level, which is from"
    for order in ["105.217", "9".repeat(20), "9".repeat(60)] {
      expect run_release(
        "a.csv a.csv --level '214.400 m' --discharge '{order} m3/s' --step '0.250 m'"
      ) == failure(1, "the order is more {reach} 0.000 m3/s to 105.216 m3/s")
    }

    expect run_release("c.csv a.csv --level '216.650 m' --discharge '10 m3/s' --step '0.100 m'")
      == failure(1, "the order is less {reach} 16.085 m3/s to 258.547 m3/s")
  })
}

test "a level outside a gate's table exits with 1, and names the first such gate" with scenarios {
  with_gates(() => {
    expect run_release("a.csv b.csv {each("", "c.csv")} --level '217.151 m' --discharge '20 m3/s'")
      == failure(1, """
        the level is outside the table of gate 2 (b.csv), which covers
          levels    215.650 m to 217.150 m
          heads     0.000 m to 1.500 m
          openings  0.000 m to 2.000 m
        """)
    for water in ["--level '-9223372036854775.807 m'", "--head '9223372036854775.807 m'"] {
      outcome = run_release("a.csv c.csv {water} --discharge '20 m3/s'")
      expect outcome.exit_code == 1 and outcome.stderr.contains("table of gate 1 (a.csv)")
    }
  })
}

test "a release's mistake exits with 2, though its level would be refused" with scenarios {
  with_gates(() => {
    order = "--level '100.000 m' --discharge '20 m3/s'"
    write_file("empty.csv", "head,level,m3/s at 0.000 m,m3/s at 1.000 m\n")
    expect run_release("a.csv x.csv {order}") == failure(2, "x.csv: no such file or folder")
    expect run_release("a.csv empty.csv {order}") == failure(2, "empty.csv: has no rows")
    expect run_release("a.csv {order} --step 0.1m")
      == failure(2, `--step: write "0.1m" as "0.100 m"`)
    for step in ["0.000 m", "-0.100 m"] {
      expect run_release("a.csv {order} --step '{step}'")
        == failure(2, "--step: must be above zero")
    }

    expect run_release("a.csv c.csv {order} --step '3.000 m'") == failure(
      2,
      "gate 2 (c.csv) has no setting, since no opening from 0.250 m to 2.000 m is a multiple of 3.000 m",
    )
    expect run_release("a.csv --level '100.000 m' --discharge 20") == failure(
      2,
      `--discharge: "20" isn't a discharge with at most three decimals, such as "120.5 m3/s"`,
    )
    expect run_release("a.csv b.csv --head '9.000 m' --discharge '20 m3/s'")
      == failure(2, "the gates' sills differ, so use --level in place of --head")
    for arguments in ["--discharge '20 m3/s'", "{order} --head '1.000 m'"] {
      expect run_release("a.csv {arguments}") == failure(2, "give either --head or --level")
    }

    for arguments in [order, "a.csv --level '100.000 m'"] {
      outcome = run_release(arguments)
      expect outcome.exit_code == 2 and outcome.stdout == ""
    }
  })
}

test "a release by head is a mistake if the sills differ, though both tables cover it"
    with scenarios {
  with_tool(() => {
    header = "head,level,m3/s at 0.000 m,m3/s at 1.000 m"
    write_file("a.csv", "{header}\n0.000 m,100.000 m,0.000,0.000\n2.000 m,102.000 m,0.000,30.000\n")
    write_file("b.csv", "{header}\n0.000 m,100.500 m,0.000,0.000\n2.000 m,102.500 m,0.000,30.000\n")
    expect run_release("a.csv b.csv --head '1.000 m' --discharge '10 m3/s'")
      == failure(2, "the gates' sills differ, so use --level in place of --head")
  })
}

test "a held gate stays where it is, and counts toward the total" with scenarios {
  with_gates(() => {
    order = "--level '216.650 m' --discharge '120 m3/s' --step '0.100 m'"
    expect run_release("a.csv a.csv a.csv {order} --hold '2=0.325 m'") == answered("""
      119.508 m3/s of 120.000 m3/s ordered, at a level of 216.650 m

      Gate     Head  Opening    m3/s
         1  4.250 m  1.000 m  51.062
         2  4.250 m  0.325 m  17.384  held
         3  4.250 m  1.000 m  51.062

      Gate 1 at 1.100 m would make it 123.939 m3/s.
      """)
  })
}

test "every gate may be held, even one that's clear of the water or has no setting" with scenarios {
  with_gates(() => {
    gates = "b.csv c.csv --level '216.650 m' --step '3.000 m' --hold '2=0.500 m' --hold '1=2.000 m'"
    expect run_release("{gates} --discharge '45.075 m3/s'") == answered("""
      45.075 m3/s of 45.075 m3/s ordered, at a level of 216.650 m

      Gate     Head  Opening    m3/s
         1  1.000 m  2.000 m  18.600  held
         2  4.250 m  0.500 m  26.475  held
      """)
    outcome = run_release("{gates} --discharge '{each("45.074", "45.076")} m3/s'")
    expect outcome.exit_code == 1 and outcome.stderr.contains("from 45.075 m3/s to 45.075 m3/s")
  })
}

test "a held opening outside its table is named before a later gate's level" with scenarios {
  with_gates(() => {
    hold = "--hold '1={each("5.001", "-0.001")} m'"
    expect run_release("a.csv b.csv --level '217.151 m' --discharge '9999 m3/s' {hold}")
      == failure(1, """
        the held opening is outside the table of gate 1 (a.csv), which covers
          levels    212.400 m to 220.400 m
          heads     0.000 m to 8.000 m
          openings  0.000 m to 5.000 m
        """)
  })
}

test "a hold that's malformed, on no gate or repeated exits with 2" with scenarios {
  with_gates(() => {
    order = "a.csv a.csv --level '100.000 m' --discharge '20 m3/s'"
    expect run_release("{order} --hold '0.325 m'")
      == failure(2, `--hold: "0.325 m" isn't a hold, such as "2=0.325 m"`)
    expect run_release("{order} --hold '2=0.3 m'")
      == failure(2, `--hold: write "0.3 m" as "0.300 m"`)
    for gate in ["0", "3", "", "+1", "one", "99999999999999999999"] {
      expect run_release("{order} --hold '{gate}=0.325 m'")
        == failure(2, "--hold: there's no gate \"{gate}\"")
    }

    expect run_release("{order} --hold '2=0.325 m' --hold '2=0.325 m'")
      == failure(2, "--hold: gate 2 is already held")
  })
}

type HeadOfAll = Int where 4000 <= it <= 4500
type HoistStep = Int where 1 <= it <= 500
type HeldOpening = Int where 0 <= it <= 5000
type Share = Int where 0 <= it <= 1000

// Reads a number with three decimals as a whole number of thousandths.
fn thousandths(number: Str) -> Int { number.replace(".", "").to_int() else panic("{number}") }

test "a printed total is the sum of the lookups, and a larger order sets no gate lower" (
  head: HeadOfAll,
  step: HoistStep,
  held: HeldOpening,
  shares: [Share; 2],
) with scenarios {
  with_gates(() => {
    write_file("high.csv", high_gate)
    files = ["c.csv", "b.csv", "a.csv", "high.csv", "a.csv"]
    level = "--level '{metres(212_400 + head)}'"
    gates = "{files.join(" ")} {level} --step '{metres(step)}' --hold '3={metres(held)}'"
    reach = run_release("{gates} --discharge '9999 m3/s'").stderr.words().list().last_items(5)
    (least, most) = (thousandths(reach[0]), thousandths(reach[3]))

    var earlier = [0; 5]
    for share in shares.sorted() {
      order = least + (most - least) * share / 1000
      outcome = run_release("{gates} --discharge '{metres(order)}3/s'")
      expect outcome.exit_code == 0
      lines = outcome.stdout.lines()
      var sum = 0
      for at, file in files {
        cells = lines[3 + at].words().list()
        found = run_command("lookup {file} {level} --opening '{cells[3]} m'")
        if file == "high.csv" {
          expect "{cells[1]} m" == metres(212_400 + head - 217_000) and cells[5] == "0.000"
          expect found.exit_code == 1
        } else {
          expect found.stdout.starts_with("{cells[5]} m3/s at a head of {cells[1]} m")
        }

        expect thousandths(cells[3]) >= earlier[at]
        earlier[at] = thousandths(cells[3])
        sum += thousandths(cells[5])
      }

      expect thousandths(lines[0].cut(' ').0) == sum and sum <= order
    }
  })
}
