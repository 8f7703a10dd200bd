// One side of a table's grid: its heads or its openings.
pub module

import /src/units/length { Length }

pub type Axis { pub readonly marks: List<Length> }
  claim is_axis(@marks)

pub spec fn is_axis(marks: [Length]) -> Bool {
  marks.size >= 2 and (every mark in marks { mark >= 0 }) and every high in 0..marks.size {
    every low in 0..high { marks[low] < marks[high] }
  }
}

pub table AxisError | message: Str {
  too_few           | "needs at least two values"
  negative          | "can't have a negative value"
  not_rising        | "must rise from each value to the next"
}

pub fn Axis.new(take marks: List<Length>) -> Axis {
  claim succeeds == is_axis(old marks)
  claim if succeeds { result.marks == old marks }

  if marks.size < 2 { fail AxisError.too_few }
  if marks.any(mark => mark < 0) { fail AxisError.negative }
  for at in 1..marks.size {
    if marks[at] <= marks[at - 1] { fail AxisError.not_rising }
  }

  Axis { marks }
}

pub fn Axis.first(self) -> Length { @marks[0] }
pub fn Axis.last(self) -> Length { @marks[@marks.size - 1] }

// Returns the index of the lower of two adjacent marks that bracket the value, or none if it's
// outside the axis. A value on a mark is paired with the next mark, unless that one is the last.
pub fn Axis.bracket(self, value: Length) -> Size? {
  claim never panics
  claim (result is not none) == (@marks[0] <= value <= @marks[@marks.size - 1])
  claim if result is some(at) {
    at + 1 < @marks.size and @marks[at] <= value <= @marks[at + 1]
  }

  claim if result is some(at) { value < @marks[at + 1] or at + 2 == @marks.size }

  if value < @first() or value > @last() { return none }
  if value == @last() { return @marks.size - 2 }
  @marks.partition_point(mark => mark <= value) - 1
}
