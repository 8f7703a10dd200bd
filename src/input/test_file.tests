import ./mistakes { mistake_in }

const header = "id,source,head,opening,discharge\n"
const one_line = "a quoted cell isn't closed, and each test must be on one line"
const commented = "a row can't start with #, so delete the row or the #"

test "field and model tests are read at full size" {
  expect parse(
    header + "F1,field,5.000 m,1.000 m,56.5 m3/s\nM1,model 1:4,0.500 m,0.100 m,0.25 m3/s\n"
  )
    == [
      Measurement { id: "F1", source: :field, head: 5, opening: 1, discharge: 56.5 },
      Measurement { id: "M1", source: :model(4), head: 2, opening: 0.4, discharge: 8.0 },
    ]
}

test "a spreadsheet's export is read, with its columns in any order" {
  text = "\u{feff}Discharge,Notes,ID,Source,Opening,Head\r\n2 m3/s,\"wet, windy\",F1,field, 1.000 m,0.500 m\r\n,,,,,\r\n"
  expect parse(text)
    == [Measurement { id: "F1", source: :field, head: 0.5, opening: 1, discharge: 2.0 }]
}

test "other columns are ignored, though two have one name" {
  text = "id,source,head,by,opening,by,discharge\nF1,field,0.500 m,AB,1.000 m,CD,2 m3/s\n"
  expect parse(text)
    == [Measurement { id: "F1", source: :field, head: 0.5, opening: 1, discharge: 2.0 }]
}

// There are few names, so that they often repeat, or differ only in case or spaces.
const other_names: [Str] = ["notes", "Notes", " notes", "", " ", "head gauge", "level"]

// A column to put into a file, with the same words in each row.
data Other { place: u8, name: u8, words: Text }

test "other columns never change which tests are read" (others: [Other]) {
  plain = header + "F1,field,5.000 m,1.000 m,56.5 m3/s\nM1,model 1:4,0.500 m,0.100 m,0.25 m3/s\n"
  var rows = csv.rows(plain, ',')
  for other in others {
    at = Int(other.place) % (rows[0].size + 1)
    rows[0].insert(at, other_names[Int(other.name) % other_names.size])
    for edit row in rows[1..] { row.insert(at, other.words) }
  }

  var writer = csv.Writer.for_programs(',')
  for row in rows { writer.write_row(row) }
  text = writer.take_text()
  if unicode.trim(rows[1][0].cut('\n').0).starts_with("#") {
    expect mistake_in(parse, text) == "2: {commented}"
  } else if others.any(other => other.words.has('\n') or other.words.has('\r')) {
    expect mistake_in(parse, text) == "2: {one_line}"
  } else {
    expect parse(text) == parse(plain)
  }
}

// What a person may type in a cell of notes, and whether its quotes are closed.
table Note      | typed: Str      | is_closed: Bool {
  empty         | ""              | true
  plain         | "ADCP"          | true
  quoted_comma  | `"wet, windy"`  | true
  doubled_quote | `"a 6"" meter"` | true
  quoted_ditto  | `""""`          | true
  ditto         | `"`             | false
  left_open     | `"wet, windy`   | false
  doubled_open  | `"a 6"" meter`  | false
}

// A line of a sheet. An empty row is bare commas, and a blank line has nothing at all.
type Typed = test_row(Note) | empty_row | blank

test "each line that's filled in is one test, or the first open quote is named" (
  title: Note?,
  lines: [Typed],
  place: u8,
  is_crlf: Bool,
) {
  at = Int(place) % 6
  var names: List<Text> = ["id", "source", "head", "opening", "discharge"]
  names.insert(at, title?.typed else "notes")
  var sheet: List<Text> = [names.join(",")], ids = List<Text>(), open_lines = List<Int>()
  if title?.is_closed == false { open_lines.push(1) }

  for line in lines {
    number = sheet.size + 1
    match line {
      :blank => sheet.push("")
      :empty_row => sheet.push(",,,,,")
      :test_row(note) => {
        var cells: List<Text> = ["F{number}", "field", "5.000 m", "1.000 m", "56 m3/s"]
        cells.insert(at, note.typed)
        sheet.push(cells.join(","))
        ids.push("F{number}")
        if not note.is_closed { open_lines.push(number) }
      }
    }
  }

  text = sheet.join(if is_crlf { "\r\n" } else { "\n" })
  if open_lines.first() is some(first) {
    expect mistake_in(parse, text) == "{first}: {one_line}"
  } else {
    expect parse(text).map(found => found.id) == ids
  }
}

// How a person may start a row, and whether its first cell then starts with #.
table Start    | before: Str | after: Str | is_commented: Bool {
  plain        | ""          | ""         | false
  hash_inside  | "F#"        | ""         | false
  quoted       | `"F #`      | `"`        | false
  hash         | "#"         | ""         | true
  indented     | " \t# "     | ""         | true
  wide_space   | "\u{a0}#"   | ""         | true
  in_quotes    | `" #`       | `"`        | true
  before_quote | `#"`        | `"`        | true
  remark       | "# see, "   | ""         | true
}

test "the first row that starts with # is named, whichever column comes first" (
  starts: [Start],
  is_id_first: Bool,
  blank_lines: Bool,
) {
  // The header may start with #, and so may any later cell.
  names = if is_id_first { "id,#" } else { "#,id" }
  gap = if blank_lines { "\n\n" } else { "\n" }
  var text = "{gap}{names},source,head,opening,discharge"
  for at, start in starts {
    text.add("{gap}{start.before}{at}{start.after},#{at},field,5.000 m,1.000 m,56 m3/s")
  }

  if starts.find_where(start => start.is_commented) is some(at) {
    expect mistake_in(parse, text) == "{(at + 2) * gap.size + 1}: {commented}"
  } else {
    expect parse(text).size == starts.size
  }
}

expect mistake_in(parse, "notes,{header}#,F1,field,5.000 m,1.000 m,56 m3/s") == "2: {commented}"

test "no quote hides a line, whichever cells have one and however the lines end" {
  var text = "id,source,head,opening,discharge,notes\n"
  for id in ["F1", "F2", "F3"] {
    text.add("{id},field,5.000 m,1.000 m,56 m3/s,{each("", `"`, `"a`, `a"`, `"a"`)}")
    text.add(each("\n", "\r\n", "\r"))
  }

  found = parse(text) catch _ { return }
  expect found.map(measurement => measurement.id) == ["F1", "F2", "F3"]
}

test "a column that's read can't be given twice" {
  again = each("id", "source", "head", "opening", "discharge", "Head", " head ")
  expect mistake_in(parse, "{again},{header}").starts_with("1: two columns have the same name")
}

test "a mistake is reported with its line" {
  (row, expected) = each(
    ("F1,field,5.000 m,1.000 m,56 m3/s", "3: id: was already used on line 2"),
    (",field,5.000 m,1.000 m,56 m3/s", "3: id: must be printable"),
    ("F2,lab,5.000 m,1.000 m,56 m3/s", "3: source: expected"),
    ("F2,model 1:0,5.000 m,1.000 m,56 m3/s", "3: source: expected"),
    ("F2,model 1:9000000000000000000,5.000 m,1.000 m,56 m3/s", "3: source: the readings are too"),
    ("F2,field,5.0 m,1.000 m,56 m3/s", `3: head: write "5.0 m" as "5.000 m"`),
    ("F2,field,5.000 m,,56 m3/s", "3: opening: "),
    ("F2,field,5.000 m,1.000 m,56", "3: discharge: expected"),
    ("F2,field,5.000 m,1.000 m,NaN m3/s", "3: discharge: expected"),
    (`F"2,field,5.000 m,1.000 m,56 m3/s`, "3: an unquoted cell contains a quote"),
    (`"F"2,field,5.000 m,1.000 m,56 m3/s`, "3: there's text after a cell's closing quote"),
    ("F2,field,5.000 m\r1.000 m,56 m3/s", "3: a CR isn't followed by an LF"),
    ("F2,lab,5.000 m,1.000 m,56 m3/s\n\"", "3: source: expected"),
    ("F2,field,5.000 m", "3: a row has a different number of cells"),
    ("F2,field,5.000 m,1.000 m,56 m3/s,", "3: a row has a different number of cells"),
  )
  expect mistake_in(parse, header + "F1,field,5.000 m,1.000 m,56 m3/s\n" + row)
    .starts_with(expected)
}

test "a line may be of any length" {
  notes = "x".repeat(2_000_000)
  expect parse("notes,{header}\"{notes}\",F1,field,5.000 m,1.000 m,56 m3/s").size == 1
}

expect mistake_in(parse, "id,source,head,opening\n")
  == "0: the header has no column named discharge"

expect mistake_in(parse, "") == "0: the header has no column named id"
