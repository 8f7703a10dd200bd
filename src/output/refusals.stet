// Tells the engineer why no table was built or saved, and what to look at.
pub module

import /src/building/builder { TooLarge }
import /src/fitting/field_tests { Outvoted }
import /src/fitting/fit { NoFit, Outcome }
import /src/fitting/ranges { OutOfRange }
import /src/hydraulics/checks { Flaw }
import /src/units/length
import ./replacing { Occupied }
import ./report

pub fn no_fit(failure: NoFit) -> Text {
  reason = match failure.shortfall {
    :no_tests => "there's no usable {failure.regime.label} test"
    :no_agreement =>
      "no more than half of the {failure.regime.label} tests are within the outlier limit"
  }

  with_outcomes(reason, failure.outcomes)
}

pub fn out_of_range(failure: OutOfRange) -> Text {
  reasons = failure.strays.map(stray => {
    "the {stray.regime.label} coefficient is {ranges.printed(stray.coefficient)}, "
      + "outside its range of {stray.range.text()}"
  })

  advice = "Check the units, the model scales and the gate's width."
  with_outcomes("{reasons.join("\n")}\n{advice}", failure.outcomes)
}

pub fn outvoted(failure: Outvoted) -> Text {
  reasons = failure.regimes.map(regime => {
    outliers = failure.outcomes.filter(outcome => field_tests.is_field_outlier(regime, outcome))
    ids = outliers.map(outcome => outcome.measurement.id).join(", ")
    "every usable {regime.label} field test is an outlier: {ids}"
  })

  advice = "Check the model scales and those field tests."
  with_outcomes("{reasons.join("\n")}\n{advice}", failure.outcomes)
}

// No report is written for a refused build, so this lists what became of each test.
fn with_outcomes(take message: Text, outcomes: [Outcome]) -> Text {
  for outcome in outcomes {
    status = match outcome.verdict {
      :used(coefficient) =>
        "{outcome.regime.label}, with a coefficient of {ranges.printed(coefficient)}"
      :set_aside(reason) => "set aside, because {report.explain(reason)}"
    }

    message.add("\n  {outcome.measurement.id}: {status}")
  }

  message
}

pub fn flaw(found: Flaw) -> Text {
  place = "at a head of {found.head.to_fixed(3)} m and an opening of {length.text(found.opening)}"
  advice = "Check the tests and the geometry, or end the transition band at a higher ratio."
  match found.fault {
    :falls_with_head => "discharge would fall as the head rises, {place}\n"
      + "The orifice coefficient is too small beside the free-weir one.\n{advice}"
    :falls_with_opening => "discharge would fall as the opening widens, {place}\n"
      + "The orifice coefficient is too large beside the free-weir one.\n{advice}"
    :jumps =>
      "the two sides of a regime boundary differ by more than {checks.tolerance} m3/s, {place}"
  }
}

pub fn too_large(place: TooLarge) -> Text {
  "the discharge at a head of {length.text(place.head)} and an opening of "
    + "{length.text(place.opening)} is too large to hold"
}

pub fn occupied(out: Str, found: Occupied) -> Text {
  why = match found.reason {
    :stranger => "which isn't one of a build's five files"
    :link => "which is a link"
    :input => "which is an input of this build"
    :no_report => "and no report.txt to check it against"
    :altered_report | :altered => "which isn't as a build wrote it"
    :unlisted => "which has no matching checksum in report.txt, and may have been edited"
    :open => "which a program has open for writing"
    :just_changed => "which was added or changed during the build"
  }

  // Once the report is gone, whatever is left would be refused too.
  leaves_no_report = found.reason is :no_report | :altered_report
  others = if leaves_no_report { ", with the folder's other files" } else { "" }
  "{out} can't be replaced, since it holds {found.name}, {why}\n"
    + "Move it out{others}, or build elsewhere."
}
