// The lookup command, which prints the discharge for one reading.
import cli
import /src/input/lookup_file
import /src/lookup/interpolation
import /src/output/answer
import /src/units/length { Length }
import ./failure { Failure }
import ./reading { head_asked, read_head, read_length, read_lookup }

pub data Reading {
  head: Text?,    // the reservoir's height above the sill, such as "1.250 m"
  level: Text?,   // the reservoir's elevation, in place of --head
  opening: Text,  // the lip's height above the sill
}

Reading is cli.Cli {
  head as "--head LENGTH", level as "--level LENGTH", opening as "--opening LENGTH"
}

pub fn run(file: cli.File, reading: Reading) {
  // The answer is the table's own, at the head and the opening that were asked for.
  claim before answer.found(shown, head, opening, found) {
    any lookup_file.parse(_) returned lookup {
      identical(shown, lookup.rating.value)
        and asks_for(reading, lookup.sill_elevation, head, opening)
        and interpolation.look_up(shown, head, opening) == found
    }
  }

  // A reading that's inside the table is never said to be outside it.
  claim before answer.outside(_, _) {
    any lookup_file.parse(_) returned lookup {
      every head: Length, opening: Length {
        if asks_for(reading, lookup.sill_elevation, head, opening) {
          interpolation.look_up(lookup.rating.value, head, opening) is none
        }
      }
    }
  }

  claim if succeeds { answer.found called }

  opening = read_length("--opening", reading.opening)
  lookup = read_lookup(file)
  if read_head(reading.head, reading.level, lookup.sill_elevation) is some(head)
      and interpolation.look_up(lookup.rating.value, head, opening) is some(found) {
    Console.print(answer.found(lookup.rating.value, head, opening, found).trim_end())
  } else {
    fail Failure.refused(answer.outside(lookup.sill_elevation, lookup.rating.value))
  }
}

spec fn asks_for(reading: Reading, sill_elevation: Length, head: Length, opening: Length) -> Bool {
  head_asked(reading.head, reading.level, sill_elevation) == head.units
    and length.parse(reading.opening) == opening
}
