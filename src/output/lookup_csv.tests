import /src/input/lookup_file
import /src/lookup/axis { Axis }
import /src/units/discharge { CubicMetresPerSecond, Discharge }
import /src/units/length { millimetres }

expect text(-1.5, Rating(Axis([0, 2]), Axis([0.25, 1]), [[0, 0], [3.5, 12]])) == """
  head,level,m3/s at 0.250 m,m3/s at 1.000 m
  0.000 m,-1.500 m,0.000,0.000
  2.000 m,0.500 m,3.500,12.000

  """

fn axis_from(gaps: [u16]) -> Axis {
  var marks: List<Length> = [0, 0.001]
  for gap in gaps {
    marks.push(marks[marks.size - 1] + millimetres(Int(gap) + 1))
  }

  Axis(marks)
}

test "a lookup reads back as the table that was written" (
  sill: i32,
  head_gaps: [u16],
  opening_gaps: [u16],
) {
  (heads, openings) = (axis_from(head_gaps), axis_from(opening_gaps))
  rows: List<List<Discharge>> = heads.marks.map(head => {
    openings.marks.map(opening => Discharge(CubicMetresPerSecond.units(head.units * opening.units)))
  })

  found = lookup_file.parse(text(millimetres(sill), Rating(heads, openings, rows)))
  expect found.sill_elevation.units == sill and found.rating.rows == rows
  expect found.rating.heads.marks == heads.marks and found.rating.openings.marks == openings.marks
}
