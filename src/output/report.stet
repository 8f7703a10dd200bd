// The engineer's report: the fit, the checks, each test's residual, and the tests set aside.
pub module

import unicode { Align }
import /src/building/builder { Built }
import /src/fitting/fit { Fit, Outcome, OutlierLimit, Reason }
import /src/fitting/measurement { Measurement }
import /src/fitting/ranges { CoefficientRanges }
import /src/hydraulics/checks { Findings }
import /src/hydraulics/flow { Model }
import /src/hydraulics/regime { Regime }
import /src/input/gate_file { Plan }
import /src/lookup/accuracy { Deviation }
import /src/units/length
import ./checksums { Inputs, Outputs }
import ./printed_table

pub table explain(reason: Reason) -> Str {
  :gate_shut     => "the gate was shut"
  :beyond_travel => "the opening is outside the gate's travel"
  :no_head       => "the reservoir wasn't above the sill"
  :no_discharge  => "the measured discharge isn't above zero"
  :in_transition => "it's in the transition band, where neither coefficient applies alone"
  :outlier       => "its coefficient is beyond the outlier limit"
}

pub fn text(plan: Plan, built: Built, inputs: Inputs, outputs: Outputs) -> Text {
  sections = [
    printed_table.title("Rating report", plan.name),
    settings_section(built.fit.model, plan.outlier_limit, plan.coefficient_ranges),
    inputs_section(inputs),
    outputs_section(outputs),
    coefficients_section(built.fit),
    checks_section(built.findings),
    lookup_section(built.deviation),
    residuals_section(built.fit),
    set_aside_section(built.fit.outcomes),
  ]
  checksums.sealed(sections.join("\n") + "\n")
}

fn settings_section(model: Model, limit: OutlierLimit, allowed: CoefficientRanges) -> Text {
  rows: List<List<Text>> = [
    ["Sill elevation", length.text(model.gate.sill_elevation)],
    ["Width", length.text(model.gate.width)],
    ["Radius", length.text(model.gate.radius)],
    ["Trunnion height", length.text(model.gate.trunnion_height)],
    ["Transition band", "heads of {model.band.start} to {model.band.end} times the opening"],
    ["Outlier limit", "{limit}% from the median coefficient of a test's regime"],
    ["Weir coefficient range", allowed.weir.text()],
    ["Orifice coefficient range", allowed.orifice.text()],
  ]
  "SETTINGS\n" + unicode.format_table(rows, [])
}

fn inputs_section(inputs: Inputs) -> Text {
  """
    INPUTS
    The table was built from the gate file and the test file that have these SHA-256 checksums.
    {checksums.line_for(:gate, inputs.gate)}
    {checksums.line_for(:tests, inputs.tests)}

    """
}

fn outputs_section(outputs: Outputs) -> Text {
  """
    {checksums.outputs_heading}
    The table and the lookup were written with these SHA-256 checksums.
    {checksums.line_for(:printed_table, outputs.printed_table)}
    {checksums.line_for(:lookup, outputs.lookup)}

    """
}

fn coefficients_section(fitted: Fit) -> Text {
  rows: List<List<Text>> = [
    ["Regime", "Coefficient", "Tests used", "RMS residual", "Heads tested"],
    coefficient_row(fitted, :weir, fitted.model.weir_coefficient),
    coefficient_row(fitted, :orifice, fitted.model.orifice_coefficient),
  ]
  "COEFFICIENTS\n" + unicode.format_table(rows, [:left, :right, :right, :right])
}

fn coefficient_row(fitted: Fit, regime: Regime, coefficient: F64) -> List<Text> {
  used = fitted.outcomes.filter(outcome => outcome.regime == regime and outcome.verdict is :used(_))
  heads = used.map(outcome => outcome.measurement.head)
  (some(lowest), some(highest)) =
    (heads.min(), heads.max()) else panic("a fit has tests of each regime")
  squares = fit.used_coefficients(regime, used).sum(own => (own / coefficient - 1.0).powi(2))
  rms = (squares / F64(used.size)).sqrt()
  [
    regime.label,
    ranges.printed(coefficient),
    "{used.size}",
    "{(100.0 * rms).to_fixed(2)}%",
    "{length.text(lowest)} to {length.text(highest)}",
  ]
}

fn checks_section(findings: Findings) -> Text {
  """
    CHECKS
    No discharge in the table falls as the head rises or the opening widens.
    Grid points whose slopes were checked: {findings.slope_count}
    Regime boundaries checked from both sides: {findings.boundary_count}
    Widest gap at a boundary: {findings.widest_gap.to_fixed(6)} m3/s (tolerance {checks.tolerance} m3/s)

    """
}

fn lookup_section(deviation: Deviation) -> Text {
  place =
    "a head of {length.text(deviation.head)} and an opening of {length.text(deviation.opening)}"
  """
    LOOKUP
    Midway between grid points, the lookup is furthest from the fitted formulas at
    {place}, by {signed(deviation.difference, 3)} m3/s. A finer grid lessens this.
    Other readings aren't tried, and can be further out.

    """
}

fn residuals_section(fitted: Fit) -> Text {
  var rows: List<List<Text>> = [
    ["Test", "Source", "Regime", "Head", "Opening", "Measured", "Rated", "Residual", "Of rated"],
  ]
  for outcome in fitted.outcomes { rows.push(residual_row(fitted, outcome)) }

  var alignments = List.filled(3, Align.left)
  alignments.grow_by(6, :right)
  "RESIDUALS\nAt full size, in m3/s. A residual is the measured discharge less the rated one.\n"
    + unicode.format_table(rows, alignments)
}

fn residual_row(fitted: Fit, outcome: Outcome) -> List<Text> {
  point = outcome.measurement
  rated = fitted.rated_discharge(point)
  var cells: List<Text> = [
    point.id,
    if point.source is :model(scale) { "model 1:{scale}" } else { "field" },
    if rated is none { "-" } else { outcome.regime.label },
    length.text(point.head),
    length.text(point.opening),
    point.discharge.to_fixed(3),
  ]
  cells.append(comparison(point, rated))
  if outcome.verdict is :set_aside(_) { cells.push("set aside") }
  cells
}

fn comparison(point: Measurement, rated: F64?) -> List<Text> {
  discharge = rated else return ["-", "-", "-"]
  residual = point.discharge - discharge
  share = if discharge > 0.0 { "{signed(100.0 * residual / discharge, 2)}%" } else { "-" }
  [discharge.to_fixed(3), signed(residual, 3), share]
}

// A value that rounds to zero has no sign.
fn signed(value: F64, places: Int) -> Text {
  digits = value.abs().to_fixed(places)
  if digits == 0.0.to_fixed(places) {
    digits
  } else if value < 0.0 {
    "-{digits}"
  } else {
    "+{digits}"
  }
}

fn set_aside_section(outcomes: [Outcome]) -> Text {
  var rows = List<List<Text>>()
  for outcome in outcomes {
    if outcome.verdict is :set_aside(reason) {
      rows.push([outcome.measurement.id, explain(reason)])
    }
  }

  "SET ASIDE\n" + if rows.is_empty() { "None.\n" } else { unicode.format_table(rows, []) }
}
