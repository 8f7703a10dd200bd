// Why a lookup never falls: each interpolation stays between its two ends, and follows them.
part of interpolation

proof fn meets_its_ends(low: Int, high: Int, axis: Axis, at: Int, value: Length) {
  require 0 <= low, 0 <= high, brackets(axis, at, value)
  claim if value == axis.marks[at] { linear(low, high, axis, at, value) == low }
  claim if value == axis.marks[at + 1] { linear(low, high, axis, at, value) == high }
}

proof fn stays_between(low: Int, high: Int, axis: Axis, at: Int, value: Length) {
  require 0 <= low <= high, brackets(axis, at, value)
  claim low <= linear(low, high, axis, at, value) <= high
}

proof fn rises_along(low: Int, high: Int, axis: Axis, at: Int, value: Length, later: Length) {
  require 0 <= low <= high, brackets(axis, at, value), brackets(axis, at, later), value <= later
  claim linear(low, high, axis, at, value) <= linear(low, high, axis, at, later)
}

proof fn follows_its_ends(
  low: Int,
  high: Int,
  new_low: Int,
  new_high: Int,
  axis: Axis,
  at: Int,
  value: Length,
) {
  require 0 <= low <= new_low, 0 <= high <= new_high, brackets(axis, at, value)
  claim linear(low, high, axis, at, value) <= linear(new_low, new_high, axis, at, value)
}

proof fn column_rises(rating: Rating, column: Int, row: Int, later: Int) {
  require 0 <= column < rating.openings.marks.size, 0 <= row <= later < rating.heads.marks.size
  decreases later - row
  claim 0 <= cell(rating, row, column) <= cell(rating, later, column)

  if row < later { column_rises(rating, column, row, later - 1) }
}

proof fn rises_with_head(
  rating: Rating,
  column: Int,
  row: Int,
  head: Length,
  later: Int,
  higher: Length,
) {
  require 0 <= column < rating.openings.marks.size, row <= later, head <= higher
  require brackets(rating.heads, row, head), brackets(rating.heads, later, higher)
  claim 0 <= at_head(rating, row, column, head) <= at_head(rating, later, column, higher)

  (low, high) = (cell(rating, row, column), cell(rating, row + 1, column))

  // The first head's discharge is between the cells of its two rows.
  stays_between(low, high, rating.heads, row, head)
  if row == later {
    // Both heads are on one straight line.
    rises_along(low, high, rating.heads, row, head, higher)
  } else {
    // The first head's upper row is no higher than the second's lower row.
    column_rises(rating, column, row + 1, later)
  }
}

proof fn row_rises(rating: Rating, row: Int, head: Length, column: Int, later: Int) {
  require brackets(rating.heads, row, head), 0 <= column <= later < rating.openings.marks.size
  decreases later - column
  claim 0 <= at_head(rating, row, column, head) <= at_head(rating, row, later, head)

  if column < later {
    row_rises(rating, row, head, column, later - 1)
    follows_its_ends(
      cell(rating, row, later - 1),
      cell(rating, row + 1, later - 1),
      cell(rating, row, later),
      cell(rating, row + 1, later),
      rating.heads,
      row,
      head,
    )
  }
}

proof fn rises_with_opening(
  rating: Rating,
  row: Int,
  head: Length,
  column: Int,
  opening: Length,
  later: Int,
  wider: Length,
) {
  require brackets(rating.heads, row, head), column <= later, opening <= wider
  require brackets(rating.openings, column, opening), brackets(rating.openings, later, wider)
  claim bilinear(rating, row, column, head, opening) <= bilinear(rating, row, later, head, wider)

  (low, high) = (at_head(rating, row, column, head), at_head(rating, row, column + 1, head))
  row_rises(rating, row, head, column, column + 1)
  if column == later {
    rises_along(low, high, rating.openings, column, opening, wider)
  } else {
    row_rises(rating, row, head, column + 1, later)
    row_rises(rating, row, head, later, later + 1)
  }
}
