// Drawn test points, for the tests of the fit and of the report.
pub module

import /src/hydraulics/samples { sample_model }
import /src/units/length { Length }
import ./measurement { Measurement, Source }

// There are few readings, so that points often tie, and each reason to set one aside comes up.
const heads: [Length] = [-0.2, 0, 0.001, 1.2, 1.5, 1.8, 3.6, 9]
const openings: [Length] = [-0.001, 0, 0.001, 1, 2, 3, 16, 16.001]
const factors: [F64] = [1.0, 1.01, 0.97, 1.05, 0.9, 1.1, 1.12, 0.5, 1000.0, 0.0, -1.0]

pub data Draw { head: u8, opening: u8, factor: u8, is_model: Bool }

// Gives the drawn points, and then three sound ones in each regime, so that most draws have a fit.
pub fn measurements(drawn: [Draw]) -> List<Measurement> {
  var points = List<Measurement>()
  for draw in drawn {
    points.push(
      point(
        points.size,
        if draw.is_model { :model(25) } else { :field },
        heads[Int(draw.head) % heads.size],
        openings[Int(draw.opening) % openings.size],
        factors[Int(draw.factor) % factors.size],
      )
    )
  }

  for _ in 0..3 {
    points.push(point(points.size, :field, 2, 3, 1.0))
    points.push(point(points.size, :field, 5, 1, 1.0))
  }

  points
}

// The discharge is `factor` times the sample model's, or times 1 m3/s where that has none.
fn point(number: Int, source: Source, head: Length, opening: Length, factor: F64) -> Measurement {
  usual = if head > 0 and 0 < opening <= 16 { sample_model().discharge(head, opening) } else { 1.0 }
  Measurement { id: "T{number}", source, head, opening, discharge: usual * factor }
}
