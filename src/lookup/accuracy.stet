// Estimates how much a table's grid loses to interpolation, so an engineer can tell if it's too
// coarse.
pub module

import /src/units/length { Length, millimetres }
import ./axis { Axis }
import ./interpolation
import ./rating { Rating }

// The lookup's discharge less the exact one at a reading, in m3/s.
pub data Deviation { head: Length, opening: Length, difference: F64 }

// Tries the middle of each cell of the grid, its sides' middles and its corners, and returns the
// first with the largest difference. The cell's middle isn't enough, since there the error in head
// can cancel the error in opening.
pub fn worst_midpoint(rating: Rating, exact: fn(Length, Length) -> F64) -> Deviation {
  openings = with_midpoints(rating.openings)
  var worst: Deviation? = none
  for head in with_midpoints(rating.heads) {
    for opening in openings {
      found = interpolation.look_up(rating, head, opening) else panic("a midpoint is in the table")
      difference = F64(found.discharge) - exact(head, opening)
      if worst is some(known) and difference.abs() <= known.difference.abs() { continue }
      worst = Deviation { head, opening, difference }
    }
  }

  worst else panic("a table has at least one cell")
}

fn with_midpoints(axis: Axis) -> List<Length> {
  var values: List<Length> = [axis.first()]
  for at in 1..axis.marks.size {
    (low, high) = (axis.marks[at - 1], axis.marks[at])
    middle = low + millimetres((high - low).units / 2)
    if middle > low { values.push(middle) }
    values.push(high)
  }

  values
}

test "the widest cell of a curve deviates most" {
  squares = Rating(Axis([0, 1, 5, 6]), Axis([1, 2]), [[0, 0], [1, 1], [25, 25], [36, 36]])
  expect worst_midpoint(squares, (head, _) => F64(head) * F64(head))
    == Deviation { head: 3, opening: 1, difference: 4.0 }
}

// The curve is flat along one side of the cell, so the cell's middle has only half of the error.
test "a reading midway along a cell's side is tried" {
  corner = Rating(Axis([0, 2]), Axis([0, 2]), [[0, 0], [0, 8]])
  expect worst_midpoint(corner, (head, opening) => F64(head) * F64(opening) * F64(opening))
    == Deviation { head: 2, opening: 1, difference: 2.0 }
}
