// Reads a lookup that a build wrote. It may have been edited or damaged since, so every rule of a
// table is checked again.
pub module

import csv
import /src/lookup/axis { Axis }
import /src/lookup/rating { Rating }
import /src/units/discharge { Discharge }
import /src/units/length { Length }
import ./fields { Field, Mistake }

// The table is frozen so that many gates can share it.
pub data Lookup { sill_elevation: Length, rating: Frozen<Rating> }

// The head and the level come before a row's discharges.
const leading_columns = 2

pub fn parse(text: Str) -> Lookup {
  read_rows(text) catch failure {
    fail match failure {
      csv.ParseError(problem) => Mistake { line: problem.line, message: "{problem.kind.message()}" }
      rating.Fall(fall) => Mistake { line: none, message: fall.message() }
      Mistake(mistake) => mistake
    }
  }
}

fn read_rows(text: Str) -> Lookup {
  var reader = csv.named_reader(text, ',')
  openings = read_openings(reader.names)
  var heads = List<Length>(), rows = List<List<Discharge>>(), sill: Length? = none
  while reader.next() {
    line = reader.line
    head = Field { line, name: "head", text: reader.row[0] }.length()
    level = Field { line, name: "level", text: reader.row[1] }
    this_sill = level.length().checked_sub(head) else fail level.mistake("is too far from the head")
    if sill is some(known) and known != this_sill {
      fail level.mistake("doesn't rise with the head as the rows before it do")
    }

    sill = this_sill
    heads.push(head)
    rows.push(reader.row[leading_columns..].map(cell => read_discharge(line, cell)))
  }

  sill_elevation = sill else fail Mistake { line: none, message: "has no rows" }
  Lookup { sill_elevation, rating: Frozen.of(Rating(axis_of("heads", heads), openings, rows)) }
}

fn read_openings(names: [Text]) -> Axis {
  wrong_header = Mistake {
    line: none,
    message: "isn't a lookup, whose header is like \"head,level,m3/s at 0.500 m,m3/s at 1.000 m\"",
  }

  if names.size < leading_columns or names[0] != "head" or names[1] != "level" { fail wrong_header }

  marks = names[leading_columns..].map(name => {
    reading = name.strip_prefix("m3/s at ") else fail wrong_header
    length.parse(reading) else fail wrong_header
  })

  axis_of("openings", marks)
}

fn read_discharge(line: Int, text: Str) -> Discharge {
  discharge.parse(text)
    else fail Mistake { line, message: "\"{text}\" isn't a discharge such as \"12.500\"" }
}

fn axis_of(name: Str, take marks: List<Length>) -> Axis {
  Axis(marks) catch problem {
    fail Mistake { line: none, message: "{name}: {problem.message}" }
  }
}
