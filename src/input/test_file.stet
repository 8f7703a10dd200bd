// Reads the test file, a CSV file with a row for each field or model test.
pub module

import csv
import /src/fitting/measurement { Measurement, Source }
import ./fields { Field, Mistake }

const columns: [Str] = ["id", "source", "head", "opening", "discharge"]

// A small model passes much less than a litre per second, so this is finer than a table's cells.
type MeasuredDischarge = Decimal(9)

// A row that can't be read is a mistake for the engineer to mend. Only a readable test that makes
// no hydraulic sense is set aside, and that's for the fit to decide.
pub fn parse(text: Str) -> List<Measurement> {
  read_rows(text) catch csv.ParseError(problem) {
    fail Mistake { line: problem.line, message: "{problem.kind.message()}" }
  }
}

fn read_rows(text: Str) -> List<Measurement> {
  var rows = csv.named_reader(text, ',')
  rows.rename_columns(name => name.trim().lower_ascii())
  for column in columns {
    if not rows.names.any(name => name == column) {
      fail Mistake { line: none, message: "the header has no column named {column}" }
    }
  }

  var measurements = List<Measurement>(), line_of_id = Map<Text, Int>()
  while rows.next() {
    // A spreadsheet writes an empty row as bare commas.
    if rows.row.all(text_in_cell => text_in_cell.is_blank()) { continue }

    id = cell(rows, "id")
    if line_of_id.get(id.text) is some(line) { fail id.mistake("was already used on line {line}") }
    line_of_id[id.text] = id.line
    measurements.push(read_row(rows))
  }

  measurements
}

fn read_row(rows: csv.Reader) -> Measurement {
  source = cell(rows, "source")
  measurement.at_full_size(
    cell(rows, "id").label(),
    read_source(source),
    cell(rows, "head").length(),
    cell(rows, "opening").length(),
    read_discharge(cell(rows, "discharge")),
  ) else fail source.mistake("the readings are too large to hold at full size")
}

fn cell(rows: csv.Reader, column: Str) -> Field {
  text = rows.get(column) else panic("the header was checked")
  Field { line: rows.line, name: column, text: text.trim() }
}

fn read_source(field: Field) -> Source {
  if field.text == "field" { return :field }
  if field.text.strip_prefix("model 1:")?.parse_digits(10) is some(scale) and scale >= 1 {
    return :model(scale)
  }

  fail field.mistake("expected \"field\", or a model with a whole scale, such as \"model 1:25\"")
}

fn read_discharge(field: Field) -> F64 {
  if field.text.strip_suffix(" m3/s") is some(number)
      and MeasuredDischarge.read(number) is some(value) {
    return F64(value)
  }

  fail field.mistake("expected a discharge such as \"12.5 m3/s\", with at most nine decimal places")
}
