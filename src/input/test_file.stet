// Reads the test file, a CSV file with a row for each field or model test.
pub module

import csv
import unicode
import /src/fitting/measurement { Measurement, Source }
import ./fields { Field, Mistake }

const columns: [Str] = ["id", "source", "head", "opening", "discharge"]

// A small model passes much less than a litre per second, so this is finer than a table's cells.
type MeasuredDischarge = Decimal(9)

// A row that can't be read is a mistake for the engineer to mend. Only a readable test that makes
// no hydraulic sense is set aside, and that's for the fit to decide.
pub fn parse(text: Str) -> List<Measurement> {
  read_rows(text) catch csv.ParseError(problem) {
    fail Mistake { line: problem.line, message: "{problem.kind.message()}" }
  }
}

// Lines are numbered from 1.
data Line { number: Int, text: Str }

// A row's cells, with the header's name for each.
data Row { line: Int, names: [Text], cells: [Text] }

fn read_rows(text: Str) -> List<Measurement> {
  lines = numbered(text.lines())

  // This isn't `csv.named_line_reader`, which refuses a repeated name even if it's never read.
  var reader = csv.line_reader(',')
  reader.max_row_bytes = Size.largest()
  header_at =
    lines.find_where(line => read_cells(edit reader, line)) else fail no_column(columns[0])
  names = read_header(lines[header_at].number, reader.row)

  var measurements = List<Measurement>(), line_of_id = Map<Text, Int>()
  for line in lines[header_at + 1..] {
    check_is_not_commented(line)
    if not read_cells(edit reader, line) { continue }

    row = Row { line: line.number, names, cells: reader.row }
    if row.cells.size != names.size {
      fail csv.ParseError { line: row.line, kind: :wrong_cell_count }
    }

    // A spreadsheet writes an empty row as bare commas.
    if row.cells.all(text_in_cell => text_in_cell.is_blank()) { continue }

    id = row.cell("id")
    if line_of_id.get(id.text) is some(first) {
      fail id.mistake("was already used on line {first}")
    }

    line_of_id[id.text] = id.line
    measurements.push(read_row(row))
  }

  measurements
}

fn numbered(lines: [Str]) -> List<Line> {
  List.filled_by(lines.size, at => Line { number: at + 1, text: lines[at] })
}

// Puts the line's cells in `reader.row`, or returns false if the line is empty. CSV lets a quoted
// cell run over several lines, but a ditto mark can't be told from a quote, and two of them would
// swallow the tests between.
fn read_cells(edit reader: csv.LineReader, line: Line) -> Bool {
  found = reader.add_line(line.text)

  // A lone CR gets into a cell only between quotes, and an editor may show it as a line's end.
  is_open = match found {
    :invalid(kind) => fail csv.ParseError { line: line.number, kind }
    :need_input => reader.is_mid_row()
    :row => reader.row.any(cell => cell.has('\r'))
  }

  if is_open {
    fail line.mistake("a quoted cell isn't closed, and each test must be on one line")
  }

  found is :row
}

// Such a row may be a comment, or a test with an id such as "#5", and there's no telling which.
// This looks at the line and not at its cells, since a comment needn't be valid CSV.
fn check_is_not_commented(line: Line) {
  if unicode.trim(unicode.trim(line.text).trim_prefix("\"")).starts_with("#") {
    fail line.mistake("a row can't start with #, so delete the row or the #")
  }
}

fn Line.mistake(self, message: Str) -> Mistake { Mistake { line: @number, message } }

fn read_header(line: Int, cells: [Text]) -> List<Text> {
  names = cells.map(name => name.trim().lower_ascii())
  for column in columns {
    count = names.count(name => name == column)
    if count == 0 { fail no_column(column) }
    if count > 1 {
      fail Mistake { line, message: "two columns have the same name, {column}" }
    }
  }

  names
}

fn no_column(column: Str) -> Mistake {
  Mistake { line: none, message: "the header has no column named {column}" }
}

fn read_row(row: Row) -> Measurement {
  source = row.cell("source")
  measurement.at_full_size(
    row.cell("id").label(),
    read_source(source),
    row.cell("head").length(),
    row.cell("opening").length(),
    read_discharge(row.cell("discharge")),
  ) else fail source.mistake("the readings are too large to hold at full size")
}

fn Row.cell(self, column: Str) -> Field {
  at = @names.find_where(name => name == column) else panic("the header was checked")
  Field { line: @line, name: column, text: @cells[at].trim() }
}

fn read_source(field: Field) -> Source {
  if field.text == "field" { return :field }
  if field.text.strip_prefix("model 1:")?.parse_digits(10) is some(scale) and scale >= 1 {
    return :model(scale)
  }

  fail field.mistake("expected \"field\", or a model with a whole scale, such as \"model 1:25\"")
}

fn read_discharge(field: Field) -> F64 {
  if field.text.strip_suffix(" m3/s") is some(number)
      and MeasuredDischarge.read(number) is some(value) {
    return F64(value)
  }

  fail field.mistake("expected a discharge such as \"12.5 m3/s\", with at most nine decimal places")
}
