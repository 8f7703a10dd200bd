// What the lookup command prints.
pub module

import unicode
import /src/lookup/axis { Axis }
import /src/lookup/interpolation { Found }
import /src/lookup/rating { Rating }
import /src/units/length { Length }

// Shows the four cells around the reading too, so that an operator can find them in the table.
pub fn found(rating: Rating, head: Length, opening: Length, place: Found) -> Text {
  columns = [place.column, place.column + 1]
  var lines: List<List<Text>> = [["Head"]]
  for column in columns { lines[0].push(length.text(rating.openings.marks[column])) }
  for row in [place.row, place.row + 1] {
    var cells: List<Text> = [length.text(rating.heads.marks[row])]
    for column in columns { cells.push("{rating.rows[row][column]}") }
    lines.push(cells)
  }

  "{place.discharge} m3/s at a head of {length.text(head)} and an opening of {length.text(opening)}\n\n"
    + unicode.format_table(lines, [:right, :right, :right])
}

pub fn outside(sill_elevation: Length, rating: Rating) -> Text {
  "the reading is outside the table, {coverage(sill_elevation, rating)}"
}

internal fn coverage(sill_elevation: Length, rating: Rating) -> Text {
  """
    which covers
      levels    {span(rating.heads, sill_elevation)}
      heads     {span(rating.heads, 0)}
      openings  {span(rating.openings, 0)}
    """
}

internal fn span(axis: Axis, datum: Length) -> Text {
  "{length.text(datum + axis.first())} to {length.text(datum + axis.last())}"
}
