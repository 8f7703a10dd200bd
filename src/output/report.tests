import /src/fitting/draws { Draw }
import /src/fitting/ranges { default_ranges }
import /src/hydraulics/regime { default_band }
import /src/hydraulics/samples { sample_gate }
import /src/lookup/axis { Axis }
import /src/lookup/rating { Rating }
import /src/units/length { Length }

fn point(id: Str, head: Length, opening: Length, discharge: F64) -> Measurement {
  Measurement { id, source: :field, head, opening, discharge }
}

fn report_on(points: [Measurement]) -> Text {
  // A report shows nothing of the grid or the table.
  grid = Axis([0, 1])
  plan = Plan {
    name: "Gate 2",
    gate: sample_gate,
    heads: grid,
    openings: grid,
    band: default_band,
    outlier_limit: 10,
    coefficient_ranges: default_ranges,
  }

  built = Built {
    fit: fit.fit(plan.gate, plan.band, plan.outlier_limit, points),
    findings: Findings { slope_count: 6, boundary_count: 2 },
    rating: Rating(grid, grid, [[0, 0], [0, 1]]),
    deviation: Deviation { head: 0.25, opening: 0.75, difference: 0.963 },
  }

  inputs = Inputs { gate: "a gate\n", tests: "its tests\n" }
  text(plan, built, inputs, Outputs { printed_table: "a table\n", lookup: "a lookup\n" })
}

// A and B are at one point, so they're rated at their geometric mean, which is 52.5.
test "the report has each test's residual, and the reason for each one that's set aside" {
  expect report_on([
    point("A", 2, 3, 50.0),
    point("B", 2, 3, 55.125),
    Measurement { ..point("C", 5, 1, 56.0), source: :model(25) },
    point("D", 5, 0, 0.2),
    point("E", 5, 20, 9.0),
    point("F", 2, 3, -1.0),
  ]) == """
    Rating report: Gate 2

    SETTINGS
    Sill elevation             212.400 m
    Width                      9.000 m
    Radius                     10.000 m
    Trunnion height            6.000 m
    Transition band            heads of 1.20 to 1.80 times the opening
    Outlier limit              10% from the median coefficient of a test's regime
    Weir coefficient range     0.40 to 1.00
    Orifice coefficient range  0.60 to 1.40

    INPUTS
    The table was built from the gate file and the test file that have these SHA-256 checksums.
    90f012e092f0e07cb0c47e1af6219dbf03de7437e99c7b5af5f5aeda9be51a7c  gate.txt
    45db19f7db4e713ca3c03fc3547500e3499695590607f606034c76601a99ddd1  tests.csv

    OUTPUTS
    The table and the lookup were written with these SHA-256 checksums.
    b50f2706cc3249c0c9fb8e977fae6cb7f77d09f6e1fafc98c4f5321f7527472f  table.txt
    00c7477226906ac2c0f3e4f87cb33a9459e0b7bf1f870b090d09d2093b3e9058  lookup.csv

    COEFFICIENTS
    Regime     Coefficient  Tests used  RMS residual  Heads tested
    free weir       0.6985           2         4.88%  2.000 m to 2.000 m
    orifice         0.9851           1         0.00%  5.000 m to 5.000 m

    CHECKS
    No discharge in the table falls as the head rises or the opening widens.
    Grid points whose slopes were checked: 6
    Regime boundaries checked from both sides: 2
    Widest gap at a boundary: 0.000000 m3/s (tolerance 0.001 m3/s)

    LOOKUP
    Midway between grid points, the lookup is furthest from the fitted formulas at
    a head of 0.250 m and an opening of 0.750 m, by +0.963 m3/s. A finer grid lessens this.
    Other readings aren't tried, and can be further out.

    RESIDUALS
    At full size, in m3/s. A residual is the measured discharge less the rated one.
    Test  Source      Regime        Head   Opening  Measured   Rated  Residual  Of rated
    A     field       free weir  2.000 m   3.000 m    50.000  52.500    -2.500    -4.76%
    B     field       free weir  2.000 m   3.000 m    55.125  52.500    +2.625    +5.00%
    C     model 1:25  orifice    5.000 m   1.000 m    56.000  56.000     0.000     0.00%
    D     field       no flow    5.000 m   0.000 m     0.200   0.000    +0.200         -  set aside
    E     field       -          5.000 m  20.000 m     9.000       -         -         -  set aside
    F     field       free weir  2.000 m   3.000 m    -1.000  52.500   -53.500  -101.90%  set aside

    SET ASIDE
    D  the gate was shut
    E  the opening is outside the gate's travel
    F  the measured discharge isn't above zero

    The SHA-256 checksum of all the lines above is c36535f11959df3c22cd7666dba84273b26f4042e3eec293f01105724211639f

    """
}

expect section(report_on([point("A", 2, 3, 50.0), point("B", 5, 1, 56.0)]), "SET ASIDE")
  == [["None."]]

// The lines of one section below its heading, each as its cells, which are two or more spaces
// apart.
fn section(report: Str, heading: Str) -> List<List<Text>> {
  (_, some(rest)) = report.cut_text("\n\n{heading}\n") else panic("there's no {heading} section")
  rest.cut_text("\n\n").0.lines().map(line => {
    line.split_text("  ").filter(cell => not cell.is_blank()).map(cell => Text(cell.trim()))
  })
}

// Says whether a cell is this value, rounded to the place of `unit`.
fn shows(cell: Str, value: F64, unit: F64) -> Bool {
  cell.trim_suffix("%").to_float() is some(printed)
    and (printed - value).abs() <= unit / 2.0 + 1e-9 * value.abs()
}

test "every test has one row, with its readings and its residual" (drawn: [Draw]) {
  points = draws.measurements(drawn)
  fitted = fit.fit(sample_gate, default_band, 10, points) catch _ { return }
  rows = section(report_on(points), "RESIDUALS")[2..]
  expect rows.size == points.size

  for at, given in points {
    row = rows[at]
    expect row[0] == given.id
    expect row[1] == if given.source is :field { "field" } else { "model 1:25" }
    expect row[3] == "{given.head} m" and row[4] == "{given.opening} m"
    expect shows(row[5], given.discharge, 0.001)
    expect row[9..] == if fitted.outcomes[at].verdict is :used(_) { [] } else { ["set aside"] }

    if not (0 <= given.opening <= 16) {
      expect row[2] == "-" and row[6..9] == ["-", "-", "-"]
      continue
    }

    rated = fitted.model.discharge(given.head, given.opening)
    expect row[2] == default_band.regime(given.head, given.opening).label
    expect shows(row[6], rated, 0.001)
    expect shows(row[7], given.discharge - rated, 0.001)
    if rated > 0.0 {
      expect shows(row[8], (given.discharge / rated - 1.0) * 100.0, 0.01)
    } else {
      expect row[8] == "-"
    }
  }
}

// Reads a reason as an engineer would, against the sample gate and the default band.
fn is_true_of(words: Str, given: Measurement) -> Bool {
  match words {
    "the gate was shut" => given.opening == 0
    "the opening is outside the gate's travel" => given.opening < 0 or given.opening > 16
    "the reservoir wasn't above the sill" => given.head <= 0
    "the measured discharge isn't above zero" => given.discharge <= 0.0
    "it's in the transition band, where neither coefficient applies alone" =>
      given.opening * 12 < given.head * 10 < given.opening * 18
    else => false
  }
}

test "every test that's set aside is listed once, with a reason that's true" (drawn: [Draw]) {
  points = draws.measurements(drawn)
  fitted = fit.fit(sample_gate, default_band, 10, points) catch _ { return }
  set_aside = fitted.outcomes.filter(outcome => outcome.verdict is :set_aside(_))
  rows = section(report_on(points), "SET ASIDE")
  if set_aside.is_empty() {
    expect rows == [["None."]]
    return
  }

  expect rows.size == set_aside.size
  for at, outcome in set_aside {
    expect rows[at].size == 2 and rows[at][0] == outcome.measurement.id
    if outcome.verdict is :set_aside(:outlier) {
      expect rows[at][1] == "its coefficient is beyond the outlier limit"
    } else {
      expect is_true_of(rows[at][1], outcome.measurement)
    }
  }
}
