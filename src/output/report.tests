import /src/hydraulics/regime { default_band }
import /src/hydraulics/samples { sample_gate }
import /src/units/length { Length }

fn point(id: Str, head: Length, opening: Length, discharge: F64) -> Measurement {
  Measurement { id, source: :field, head, opening, discharge }
}

fn report_on(points: [Measurement]) -> Text {
  findings = Findings { slope_count: 6, boundary_count: 2 }
  deviation = Deviation { head: 0.25, opening: 0.75, difference: 0.963 }
  text("Gate 2", 10, fit.fit(sample_gate, default_band, 10, points), findings, deviation)
}

// A and B are at one point, so they're rated at their geometric mean, which is 52.5.
test "the report has each test's residual, and the reason for each one that's set aside" {
  expect report_on([
    point("A", 2, 3, 50.0),
    point("B", 2, 3, 55.125),
    Measurement { ..point("C", 5, 1, 56.0), source: :model(25) },
    point("D", 5, 0, 0.2),
    point("E", 5, 20, 9.0),
    point("F", 2, 3, -1.0),
  ]) == """
    Rating report: Gate 2

    SETTINGS
    Sill elevation   212.400 m
    Width            9.000 m
    Radius           10.000 m
    Trunnion height  6.000 m
    Transition band  heads of 1.20 to 1.80 times the opening
    Outlier limit    10% from the median coefficient of a test's regime

    COEFFICIENTS
    Regime     Coefficient  Tests used  RMS residual  Heads tested
    free weir       0.6985           2         4.88%  2.000 m to 2.000 m
    orifice         0.9851           1         0.00%  5.000 m to 5.000 m

    CHECKS
    No discharge in the table falls as the head rises or the opening widens.
    Grid points whose slopes were checked: 6
    Regime boundaries checked from both sides: 2
    Widest gap at a boundary: 0.000000 m3/s (tolerance 0.001 m3/s)

    LOOKUP
    Midway between grid points, the lookup is furthest from the fitted formulas at
    a head of 0.250 m and an opening of 0.750 m, by +0.963 m3/s. A finer grid lessens this.

    RESIDUALS
    At full size, in m3/s. A residual is the measured discharge less the rated one.
    Test  Source      Regime        Head   Opening  Measured   Rated  Residual  Of rated
    A     field       free weir  2.000 m   3.000 m    50.000  52.500    -2.500    -4.76%
    B     field       free weir  2.000 m   3.000 m    55.125  52.500    +2.625    +5.00%
    C     model 1:25  orifice    5.000 m   1.000 m    56.000  56.000     0.000     0.00%
    D     field       no flow    5.000 m   0.000 m     0.200   0.000    +0.200         -  set aside
    E     field       -          5.000 m  20.000 m     9.000       -         -         -  set aside
    F     field       free weir  2.000 m   3.000 m    -1.000  52.500   -53.500  -101.90%  set aside

    SET ASIDE
    D  the gate was shut
    E  the opening is outside the gate's travel
    F  the measured discharge isn't above zero

    """
}

expect report_on([point("A", 2, 3, 50.0), point("B", 5, 1, 56.0)]).ends_with("SET ASIDE\nNone.\n")
