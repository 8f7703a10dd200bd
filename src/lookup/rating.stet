// A rating table. One whose discharge falls anywhere can't be made.
pub module

import /src/units/discharge { Discharge }
import /src/units/length { Length }
import ./axis { Axis }

// There's a row for each head, and in it a discharge for each opening.
pub type Rating {
  pub readonly heads: Axis,
  pub readonly openings: Axis,
  pub readonly rows: List<List<Discharge>>,
}
  claim has_shape(@rows, @heads.marks.size, @openings.marks.size)
  claim never_falls(@rows, @openings.marks.size)

pub spec fn has_shape(rows: [List<Discharge>], height: Int, width: Int) -> Bool {
  rows.size == height and every row in rows { row.size == width }
}

// No cell is less than the one at the head before it, or the one at the opening before it.
pub spec fn never_falls(rows: [List<Discharge>], width: Int) -> Bool {
  has_shape(rows, rows.size, width) and every row in 0..rows.size {
    every column in 0..width { holds_up(rows, row, column) }
  }
}

pub spec fn holds_up(rows: [List<Discharge>], row: Int, column: Int) -> Bool {
  0 <= row < rows.size
    and 0 <= column < rows[row].size
    and (row == 0 or (column < rows[row - 1].size and rows[row - 1][column] <= rows[row][column]))
    and (column == 0 or rows[row][column - 1] <= rows[row][column])
}

// The cell at this head and opening is less than the one before it.
pub type Direction = head | opening
pub data Fall { direction: Direction, head: Length, opening: Length }

pub fn Fall.message(self) -> Text {
  cause = match @direction {
    :head => "the head rises to {length.text(@head)}, at an opening of {length.text(@opening)}"
    :opening => "the opening widens to {length.text(@opening)}, at a head of {length.text(@head)}"
  }

  "discharge falls as {cause}"
}

pub fn Rating.new(
  take heads: Axis,
  take openings: Axis,
  take rows: List<List<Discharge>>,
) -> Rating {
  require rows.size == heads.marks.size, rows.all(row => row.size == openings.marks.size)
  claim succeeds == never_falls(old rows, (old openings).marks.size)
  claim if succeeds {
    result.rows == old rows
      and result.heads.marks == (old heads).marks
      and result.openings.marks == (old openings).marks
  }

  for row, head in heads.marks {
    for column, opening in openings.marks {
      cell = rows[row][column]
      if row > 0 and cell < rows[row - 1][column] { fail Fall { direction: :head, head, opening } }
      if column > 0 and cell < rows[row][column - 1] {
        fail Fall { direction: :opening, head, opening }
      }
    }
  }

  Rating { heads, openings, rows }
}
