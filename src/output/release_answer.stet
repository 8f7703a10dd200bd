// What the release command prints.
pub module

import unicode
import /src/lookup/rating { Rating }
import /src/release/allocation { NoSetting, OutOfReach, Outside, Release }
import /src/units/length { Length }
import /src/units/total { Total }
import ./answer

pub fn text(release: Release, order: Total, level: Length) -> Text {
  var lines: List<List<Text>> = [["Gate", "Head", "Opening", "m3/s"]]
  for at, gate in release.positions {
    var cells: List<Text> = [
      "{at + 1}",
      length.text(gate.head),
      length.text(gate.opening),
      "{gate.discharge}",
    ]
    if gate.is_held { cells.push("held") }
    lines.push(cells)
  }

  var printed = "{total.text(release.total)} of {total.text(order)} ordered, "
    + "at a level of {length.text(level)}\n\n"
    + unicode.format_table(lines, [:right, :right, :right, :right])
  if release.next is some(next) {
    place = "Gate {next.gate + 1} at {length.text(next.opening)}"
    printed.add("\n{place} would make it {total.text(next.total)}.\n")
  }

  printed
}

pub fn no_setting(found: NoSetting, file: Str, rating: Rating, step: Length) -> Text {
  "{name(found.gate, file)} has no setting, since no opening from "
    + "{answer.span(rating.openings, 0)} is a multiple of {length.text(step)}"
}

pub fn outside(found: Outside, file: Str, sill_elevation: Length, rating: Rating) -> Text {
  reading = match found.reading {
    :level => "the level"
    :held_opening => "the held opening"
  }

  "{reading} is outside the table of {name(found.gate, file)}, "
    + answer.coverage(sill_elevation, rating)
}

pub fn out_of_reach(reach: OutOfReach, order: Total) -> Text {
  side = if order < reach.least { "less" } else { "more" }
  "the order is {side} than the gates can release at this level, "
    + "which is from {total.text(reach.least)} to {total.text(reach.most)}"
}

fn name(gate: Size, file: Str) -> Text { "gate {gate + 1} ({file})" }
