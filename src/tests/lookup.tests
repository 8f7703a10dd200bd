// The lookup command.
import server/scenarios { CommandResult, run_command, write_file }
import /src/main { with_tool }
import /src/reference { metres }
import ./helpers {
  answered, build_example, example_gate, failure, look_up_example, text_of, written,
}

test "a lookup by head or by level gives the discharge and the cells around it" with scenarios {
  with_tool(() => {
    _ = run_command(build_example)
    for water in ["--head '4.250 m'", "--level '216.650 m'"] {
      expect look_up_example("{water} --opening '0.750 m'") == CommandResult {
        stdout: """
          38.769 m3/s at a head of 4.250 m and an opening of 0.750 m

             Head  0.500 m  1.000 m
          4.000 m   25.663   49.432
          4.500 m   27.286   52.692

          """,
      }
    }
  })
}

test "a gate below the datum, with its own band and limit, is looked up by level" with scenarios {
  with_tool(() => {
    write_file(
      "gate.txt",
      """
        sill elevation = -2.400 m
        width = 9.000 m
        radius = 10.000 m
        trunnion height = 6.000 m
        heads = 0.000 m, 1.000 m, 2.000 m, 3.000 m, 4.000 m
        openings = 0.000 m, 0.500 m, 1.000 m, 2.000 m
        transition band = 1.10 to 2.00
        outlier limit = 25%
        """,
    )
    write_file(
      "tests.csv",
      """
        id,source,head,opening,discharge
        F1,field,1.250 m,3.000 m,26.3 m3/s
        F2,field,2.480 m,4.000 m,71.6 m3/s
        F3,field,3.800 m,2.000 m,89.0 m3/s
        F4,field,4.200 m,0.500 m,26.7 m3/s
        F5,field,5.870 m,1.000 m,60.1 m3/s
        F6,field,6.100 m,1.500 m,104.7 m3/s
        F7,field,2.300 m,2.000 m,63.0 m3/s
        """,
    )
    expect run_command(build_example)
      == answered("Wrote 5 heads by 4 openings to rating. Tests: 5 used, 2 set aside.")
    expect look_up_example("--level '0.250 m' --opening '1.300 m'") == answered("""
      49.346 m3/s at a head of 2.650 m and an opening of 1.300 m

         Head  1.000 m  2.000 m
      2.000 m   35.062   52.536
      3.000 m   44.333   77.274
      """)
    expect look_up_example("--level '1.601 m' --opening '1.300 m'") == failure(1, """
      the reading is outside the table, which covers
        levels    -2.400 m to 1.600 m
        heads     0.000 m to 4.000 m
        openings  0.000 m to 2.000 m
      """)
  })
}

type HeadInTable = Int where 0 <= it <= 8000

test "at any sill, a level gets the answer for its height above the sill" (
  sill: i32,
  drawn_head: HeadInTable,
) with scenarios {
  with_tool(() => {
    write_file("gate.txt", text_of(example_gate).replace("212.400 m", metres(sill)))
    expect run_command(build_example).exit_code == 0
    for head in [drawn_head, 0, 8000] {
      by_level = look_up_example("--level '{metres(sill + head)}' --opening '0.750 m'")
      expect by_level.stdout.contains(" m3/s at a head of {metres(head)} and")
      expect by_level == look_up_example("--head '{metres(head)}' --opening '0.750 m'")
    }

    for head in [-1, 8001] {
      expect look_up_example("--level '{metres(sill + head)}' --opening '0.750 m'")
        == failure(1, """
          the reading is outside the table, which covers
            levels    {metres(sill)} to {metres(Int(sill) + 8000)}
            heads     0.000 m to 8.000 m
            openings  0.000 m to 5.000 m
          """)
    }
  })
}

test "a reading outside the table exits with 1, and gives no discharge" with scenarios {
  with_tool(() => {
    _ = run_command(build_example)
    for reading in [
      "--head '8.001 m' --opening '1.000 m'",
      "--head '1.000 m' --opening '5.001 m'",
      "--level '212.399 m' --opening '1.000 m'",
      "--level '-9223372036854775.807 m' --opening '1.000 m'",
    ] {
      expect look_up_example(reading) == failure(1, """
        the reading is outside the table, which covers
          levels    212.400 m to 220.400 m
          heads     0.000 m to 8.000 m
          openings  0.000 m to 5.000 m
        """)
    }
  })
}

test "a lookup with a bad reading or an edited file exits with 2" with scenarios {
  with_tool(() => {
    _ = run_command(build_example)
    expect look_up_example("--head 4.25m --opening '1.000 m'")
      == failure(2, `--head: write "4.25m" as "4.250 m"`)
    for water in ["", "--head '4.250 m' --level '216.650 m'"] {
      expect look_up_example("{water} --opening '1.000 m'")
        == failure(2, "give either --head or --level")
    }

    write_file("rating/lookup.csv", written("rating/lookup.csv").replace("310.844", "301.844"))
    expect look_up_example("--head '1.000 m' --opening '1.000 m'") == failure(
      2,
      "rating/lookup.csv: discharge falls as the head rises to 8.000 m, at an opening of 5.000 m",
    )
  })
}

test "a lookup that falls by a litre is refused, even for a reading elsewhere" with scenarios {
  with_tool(() => {
    write_file(
      "a.csv",
      """
        head,level,m3/s at 0.000 m,m3/s at 1.000 m
        0.000 m,100.000 m,0.000,0.000
        1.000 m,101.000 m,0.000,20.000
        2.000 m,102.000 m,0.000,19.999
        """,
    )
    expect run_command("lookup a.csv --head '0.500 m' --opening '0.500 m'")
      == failure(2, "a.csv: discharge falls as the head rises to 2.000 m, at an opening of 1.000 m")
  })
}
