import /src/fitting/ranges { CoefficientRange, CoefficientRanges, default_ranges }
import /src/hydraulics/gate { Gate }
import /src/hydraulics/regime { default_band }
import /src/hydraulics/samples { sample_gate, sample_model }
import /src/lookup/axis { Axis }
import /src/units/length { millimetres }

fn plan_for(gate: Gate, heads: Axis, openings: Axis) -> Plan {
  Plan {
    name: none,
    gate,
    heads,
    openings,
    band: default_band,
    outlier_limit: 10,
    coefficient_ranges: default_ranges,
  }
}

// One test in each regime, which match the model exactly.
fn tests_of(model: Model) -> List<Measurement> {
  readings: [(Length, Length)] = [(1, 2), (5, 1)]
  readings.map(((head, opening)) => {
    Measurement {
      id: "T",
      source: :field,
      head,
      opening,
      discharge: model.discharge(head, opening),
    }
  })
}

test "each cell is the fitted discharge, to the nearest litre per second" {
  plan = plan_for(sample_gate, Axis([0, 1.5, 5]), Axis([0, 1, 6]))
  expect build(plan, tests_of(sample_model())).rating.rows
    == [[0, 0, 0], [0, 27.989, 34.171], [0, 55.712, 207.96]]
}

test "coefficients that can't be joined give no table" {
  plan = plan_for(sample_gate, Axis([0, 5]), Axis([0, 1]))
  expect build(plan, tests_of(sample_model(orifice: 0.6))) fails checks.Flaw { .. }
}

test "a discharge too large to hold is refused" {
  wide = CoefficientRange { low: 0.01, high: 1_000_000_000 }
  plan = Plan {
    ..plan_for(sample_gate, Axis([0, 1_000_000_000_000_000]), Axis([0, 1])),
    coefficient_ranges: CoefficientRanges { weir: wide, orifice: wide },
  }

  expect build(plan, tests_of(sample_model(0.7e9, 0.98e9))) fails TooLarge { .. }
}

type Radius = Int where 3000 <= it <= 25_000
type TrunnionPercent = Int where 10 <= it <= 80
type WeirPercent = Int where 60 <= it <= 75
type OrificePercent = Int where 90 <= it <= 100

test "the default band suits ordinary gates and coefficients" (
  radius: Radius,
  trunnion: TrunnionPercent,
  weir: WeirPercent,
  orifice: OrificePercent,
) {
  gate = Gate {
    ..sample_gate,
    radius: millimetres(radius),
    trunnion_height: millimetres(radius * trunnion / 100),
  }

  model = Model { ..sample_model(F64(weir) / 100.0, F64(orifice) / 100.0), gate }
  marks = Axis(List.filled_by(21, i => millimetres(radius * i / 20)))
  expect build(plan_for(gate, marks, marks), tests_of(model)).findings.boundary_count > 0
}
