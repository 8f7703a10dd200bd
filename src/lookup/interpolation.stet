// Looks up readings that lie between a table's grid points.
pub module

part proofs/interpolation

import /src/units/discharge { CubicMetresPerSecond, Discharge }
import /src/units/length { Length }
import ./axis { Axis }
import ./rating { Rating, holds_up }

// The reading lies between this row and the next, and between this column and the next.
pub data Found { row: Size, column: Size, discharge: Discharge }

// Interpolates in head and then in opening. It never extrapolates, so a reading that's outside the
// table gives none.
pub fn look_up(rating: Rating, head: Length, opening: Length) -> Found? {
  claim never panics
  claim (result is not none) == (covers(rating.heads, head) and covers(rating.openings, opening))
  claim if result is some(found) {
    brackets(rating.heads, found.row, head)
      and brackets(rating.openings, found.column, opening)
      and found.discharge.units == bilinear(rating, found.row, found.column, head, opening)
  }

  row = try rating.heads.bracket(head)
  column = try rating.openings.bracket(opening)
  (lower, upper) = (rating.rows[row], rating.rows[row + 1])
  narrower = interpolate(lower[column], upper[column], rating.heads, row, head)
  wider = interpolate(lower[column + 1], upper[column + 1], rating.heads, row, head)
  Found { row, column, discharge: interpolate(narrower, wider, rating.openings, column, opening) }
}

// The arithmetic is exact up to the final rounding, so it can't turn a rise into a fall.
fn interpolate(low: Discharge, high: Discharge, axis: Axis, at: Size, value: Length) -> Discharge {
  proved require brackets(axis, at, value)
  claim never panics
  claim result.units == linear(low.units, high.units, axis, at, value)

  whole = i128((axis.marks[at + 1] - axis.marks[at]).units)
  part = i128((value - axis.marks[at]).units)
  litres = (low.units * (whole - part) + high.units * part + whole / 2) / whole
  CubicMetresPerSecond.units(Int(litres))
}

pub spec fn covers(axis: Axis, value: Length) -> Bool {
  axis.marks[0] <= value <= axis.marks[axis.marks.size - 1]
}

pub spec fn brackets(axis: Axis, at: Int, value: Length) -> Bool {
  0 <= at < axis.marks.size - 1 and axis.marks[at] <= value <= axis.marks[at + 1]
}

spec fn weighted(low: Int, high: Int, part: Int, whole: Int) -> Int {
  if whole <= 0 { low } else { (low * (whole - part) + high * part + whole / 2) / whole }
}

spec fn linear(low: Int, high: Int, axis: Axis, at: Int, value: Length) -> Int {
  if not brackets(axis, at, value) { return 0 }
  start = axis.marks[at].units
  weighted(low, high, value.units - start, axis.marks[at + 1].units - start)
}

spec fn cell(rating: Rating, row: Int, column: Int) -> Int {
  is_inside = 0 <= row < rating.rows.size and 0 <= column < rating.rows[row].size
  if is_inside { rating.rows[row][column].units } else { 0 }
}

spec fn at_head(rating: Rating, row: Int, column: Int, head: Length) -> Int {
  linear(cell(rating, row, column), cell(rating, row + 1, column), rating.heads, row, head)
}

spec fn bilinear(rating: Rating, row: Int, column: Int, head: Length, opening: Length) -> Int {
  narrower = at_head(rating, row, column, head)
  linear(narrower, at_head(rating, row, column + 1, head), rating.openings, column, opening)
}

// More head, a wider opening or both never give less discharge, anywhere in the table's range.
pub proof fn lookups_never_fall(
  rating: Rating,
  head: Length,
  opening: Length,
  higher_head: Length,
  wider_opening: Length,
) {
  require head <= higher_head, opening <= wider_opening
  claim if look_up(rating, head, opening) is some(less)
      and look_up(rating, higher_head, wider_opening) is some(more) {
    less.discharge <= more.discharge
  }

  if look_up(rating, head, opening) is some(less)
      and look_up(rating, higher_head, wider_opening) is some(more) {
    rises_with_head(rating, less.column, less.row, head, more.row, higher_head)
    rises_with_head(rating, less.column + 1, less.row, head, more.row, higher_head)
    follows_its_ends(
      at_head(rating, less.row, less.column, head),
      at_head(rating, less.row, less.column + 1, head),
      at_head(rating, more.row, less.column, higher_head),
      at_head(rating, more.row, less.column + 1, higher_head),
      rating.openings,
      less.column,
      opening,
    )
    rises_with_opening(
      rating, more.row, higher_head, less.column, opening, more.column, wider_opening,
    )
  }
}

// A reading on a grid point gives just what the table prints there.
pub proof fn grid_points_are_exact(rating: Rating, row: Size, column: Size) {
  require row < rating.heads.marks.size, column < rating.openings.marks.size
  claim look_up(rating, rating.heads.marks[row], rating.openings.marks[column]) is some(found)
    and found.discharge == rating.rows[row][column]

  (head, opening) = (rating.heads.marks[row], rating.openings.marks[column])
  if look_up(rating, head, opening) is some(found) {
    (r, c) = (found.row, found.column)
    meets_its_ends(cell(rating, r, c), cell(rating, r + 1, c), rating.heads, r, head)
    meets_its_ends(cell(rating, r, c + 1), cell(rating, r + 1, c + 1), rating.heads, r, head)
    meets_its_ends(cell(rating, row, c), cell(rating, row, c + 1), rating.openings, c, opening)
  }
}
