// Writes the lookup: the table's cells in a form that the lookup command and spreadsheets can read.
pub module

import csv
import /src/lookup/rating { Rating }
import /src/units/length { Length }

pub fn text(sill_elevation: Length, rating: Rating) -> Text {
  var writer = csv.Writer.for_programs(',', line_ending: :lf)
  writer.write_cell("head")
  writer.write_cell("level")
  for opening in rating.openings.marks { writer.write_cell("m3/s at {length.text(opening)}") }
  writer.end_row()

  for row, head in rating.heads.marks {
    writer.write_cell(length.text(head))
    writer.write_cell(length.text(sill_elevation + head))
    for discharge in rating.rows[row] { writer.write_cell("{discharge}") }
    writer.end_row()
  }

  writer.take_text()
}
