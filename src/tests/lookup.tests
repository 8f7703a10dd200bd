// The lookup command.
import server/scenarios { CommandResult, run_command, write_file }
import /src/main { with_tool }
import /src/reference { metres }
import ./helpers { build_example, example_gate, failure, look_up_example, text_of, written }

test "a lookup by head or by level gives the discharge and the cells around it" with scenarios {
  with_tool(() => {
    _ = run_command(build_example)
    for water in ["--head '4.250 m'", "--level '216.650 m'"] {
      expect look_up_example("{water} --opening '0.750 m'") == CommandResult {
        stdout: """
          38.769 m3/s at a head of 4.250 m and an opening of 0.750 m

             Head  0.500 m  1.000 m
          4.000 m   25.663   49.432
          4.500 m   27.286   52.692

          """,
      }
    }
  })
}

type HeadInTable = Int where 0 <= it <= 8000

test "at any sill, a level gets the answer for its height above the sill" (
  sill: i32,
  drawn_head: HeadInTable,
) with scenarios {
  with_tool(() => {
    write_file("gate.txt", text_of(example_gate).replace("212.400 m", metres(sill)))
    expect run_command(build_example).exit_code == 0
    for head in [drawn_head, 0, 8000] {
      by_level = look_up_example("--level '{metres(sill + head)}' --opening '0.750 m'")
      expect by_level.stdout.contains(" m3/s at a head of {metres(head)} and")
      expect by_level == look_up_example("--head '{metres(head)}' --opening '0.750 m'")
    }

    for head in [-1, 8001] {
      expect look_up_example("--level '{metres(sill + head)}' --opening '0.750 m'")
        == failure(1, """
          the reading is outside the table, which covers
            levels    {metres(sill)} to {metres(Int(sill) + 8000)}
            heads     0.000 m to 8.000 m
            openings  0.000 m to 5.000 m
          """)
    }
  })
}

test "a reading outside the table exits with 1, and gives no discharge" with scenarios {
  with_tool(() => {
    _ = run_command(build_example)
    for reading in [
      "--head '8.001 m' --opening '1.000 m'",
      "--head '1.000 m' --opening '5.001 m'",
      "--level '212.399 m' --opening '1.000 m'",
      "--level '-9223372036854775.807 m' --opening '1.000 m'",
    ] {
      expect look_up_example(reading) == failure(1, """
        the reading is outside the table, which covers
          levels    212.400 m to 220.400 m
          heads     0.000 m to 8.000 m
          openings  0.000 m to 5.000 m
        """)
    }
  })
}

test "a lookup with a bad reading or an edited file exits with 2" with scenarios {
  with_tool(() => {
    _ = run_command(build_example)
    expect look_up_example("--head 4.25m --opening '1.000 m'")
      == failure(2, `--head: write "4.25m" as "4.250 m"`)
    for water in ["", "--head '4.250 m' --level '216.650 m'"] {
      expect look_up_example("{water} --opening '1.000 m'")
        == failure(2, "give either --head or --level")
    }

    write_file("rating/lookup.csv", written("rating/lookup.csv").replace("310.844", "301.844"))
    expect look_up_example("--head '1.000 m' --opening '1.000 m'") == failure(
      2,
      "rating/lookup.csv: discharge falls as the head rises to 8.000 m, at an opening of 5.000 m",
    )
  })
}
