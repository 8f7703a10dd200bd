import /src/units/length { millimetres }
import ./samples { sample_model }

test "a sound model passes, from a shut gate to the top of its travel" {
  findings = check(sample_model(), [0, 1, 1.5, 9], [0, 1, 6, 16])
  expect findings.slope_count == 12
  expect findings.boundary_count == 3  // At heads of 1.2, 1.8 and 7.2.
  expect findings.widest_gap < 1e-9
}

test "a fall inside the band is found though no grid head lies there" {
  expect check(sample_model(orifice: 0.6), [0, 9], [1]) fails Flaw { fault: :falls_with_head, .. }
  expect check(sample_model(weir: 0.4), [0, 9], [1]) fails Flaw { fault: :falls_with_opening, .. }
}

test "a band that the table never reaches isn't held against it" {
  expect check(sample_model(orifice: 0.6), [2, 9], [1]).boundary_count == 0
}

test "a boundary on the table's first or last head is compared" {
  expect check(sample_model(), [3.6, 5.4], [3]).boundary_count == 2
  expect check(sample_model(), [0.24, 0.36], [0.2]).boundary_count == 2
  expect check(sample_model(), [3.601, 5.399], [3]).boundary_count == 0
}

test "a fall is found though the band's edges are the table's only heads" {
  // In floats, both of this opening's edges come out just beyond these heads.
  expect check(sample_model(weir: 0.4), [0.936, 1.404], [0.78]) fails Flaw { .. }
}

test "a gap that's over the tolerance is refused" {
  // Floats this large are further apart than the tolerance, so rounding alone opens a gap.
  openings = List.filled_by(50, i => millimetres(100 + i * 37))
  expect check(sample_model(0.7e15, 0.98e15), [0, 9], openings) fails Flaw { fault: :jumps, .. }
}

type Percent = Int where 30 <= it <= 130
type Opening = Int where 100 <= it <= 3000

test "a model that passes never falls, and has no step, at any millimetre of head" (
  weir: Percent,
  orifice: Percent,
  opening_mm: Opening,
) {
  model = sample_model(F64(weir) / 100.0, F64(orifice) / 100.0)
  opening = millimetres(opening_mm)
  _ = check(model, [0, 9], [opening]) catch _ { return }
  for head in opening_mm..2 * opening_mm {
    here = model.discharge(millimetres(head), opening)
    higher = model.discharge(millimetres(head + 1), opening)
    expect here <= higher <= here * (1.0 + 2.0 / F64(head))
  }
}
