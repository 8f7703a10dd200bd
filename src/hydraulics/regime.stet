// Which kind of flow a head and an opening give.
pub module

import /src/units/length { Length }

pub table Regime | label: Str {
  no_flow        | "no flow"
  weir           | "free weir"
  transition     | "transition"
  orifice        | "orifice"
}

// A head divided by an opening.
pub type Ratio = Decimal(2)

// The transition band. It can't start below 1, since water that's below the lip can't touch it.
pub data Band { start: Ratio, end: Ratio } where 1 <= start < end

// The surface draws down toward the gate, so it clears the lip until the head is somewhat above it.
pub const default_band: Band = Band { start: 1.20, end: 1.80 }

// This compares whole numbers, so that rounding can't move a point across an edge.
pub fn Band.regime(self, head: Length, opening: Length) -> Regime {
  claim (result == :no_flow) == (head <= 0 or opening <= 0)
  claim if head > 0 and opening > 0 {
    (result == :weir) == (100 * head.units <= @start.units * opening.units)
      and (result == :orifice) == (100 * head.units >= @end.units * opening.units)
  }

  if head <= 0 or opening <= 0 { return :no_flow }

  hundredths = i128(head.units) * 100
  if hundredths <= i128(@start.units) * opening.units { return :weir }
  if hundredths >= i128(@end.units) * opening.units { return :orifice }
  :transition
}

test "each edge of the band belongs to the regime beside it" {
  expect default_band.regime(1.200, 1.000) == :weir
  expect default_band.regime(1.201, 1.000) == :transition
  expect default_band.regime(1.799, 1.000) == :transition
  expect default_band.regime(1.800, 1.000) == :orifice
}

expect default_band.regime(0, 1) == :no_flow
expect default_band.regime(1, 0) == :no_flow
