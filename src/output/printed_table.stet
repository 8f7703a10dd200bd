// Lays the rating table out for operators to read.
pub module

import unicode { Align }
import /src/hydraulics/flow { Model }
import /src/hydraulics/regime { Regime }
import /src/lookup/rating { Rating }
import /src/units/length

table marker(regime: Regime) -> Str {
  :no_flow    => "-"
  :weir       => "w"
  :transition => "t"
  :orifice    => "o"
}

pub fn text(name: Text?, model: Model, rating: Rating) -> Text {
  var header: List<Text> = ["Level", "Head"]
  header.append(rating.openings.marks.map(opening => length.text(opening)))

  var lines: List<List<Text>> = [header]
  for row, head in rating.heads.marks {
    var cells: List<Text> = [length.text(model.gate.sill_elevation + head), length.text(head)]
    for column, opening in rating.openings.marks {
      cells.push("{rating.rows[row][column]} {marker(model.band.regime(head, opening))}")
    }

    lines.push(cells)
  }

  legend = Regime.all.map(regime => "{marker(regime)} {regime.label}").join(", ")
  title("Rating table", name)
    + "Discharge in m3/s, with a column for each gate opening ({legend})\n\n"
    + unicode.format_table(lines, List.filled(header.size, Align.right))
}

internal fn title(document: Str, name: Text?) -> Text {
  if name is some(gate) { "{document}: {gate}\n" } else { "{document}\n" }
}
