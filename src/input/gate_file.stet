// Reads the gate file, whose lines such as `width = 9.000 m` give the geometry and the grid.
pub module

import /src/fitting/fit { OutlierLimit }
import /src/hydraulics/gate { Gate }
import /src/hydraulics/regime { Band, Ratio }
import /src/lookup/axis { Axis }
import /src/units/length { Length }
import ./fields { Field, Mistake }

pub data Plan {
  name: Text?,
  gate: Gate,
  heads: Axis,
  openings: Axis,
  band: Band,
  outlier_limit: OutlierLimit,
}

table Key         | spelling: Str {
  gate_name       | "name"
  sill_elevation  | "sill elevation"
  width           | "width"
  radius          | "radius"
  trunnion_height | "trunnion height"
  heads           | "heads"
  openings        | "openings"
  band            | "transition band"
  outlier_limit   | "outlier limit"
}

type Settings { fields: Map<Key, Field> }

pub fn parse(text: Str) -> Plan {
  settings = read_settings(text)
  geometry = read_gate(settings)
  Plan {
    name: if settings.fields.get(:gate_name) is some(field) { field.label() } else { none },
    gate: geometry,
    heads: read_heads(settings.required(:heads), geometry),
    openings: read_openings(settings.required(:openings), geometry),
    band: if settings.fields.get(:band) is some(field) {
      read_band(field)
    } else {
      regime.default_band
    },
    outlier_limit: if settings.fields.get(:outlier_limit) is some(field) {
      read_outlier_limit(field)
    } else {
      fit.default_outlier_limit
    },
  }
}

fn read_settings(text: Str) -> Settings {
  var found = Map<Key, Field>()
  for index, whole_line in text.trim_prefix("\u{feff}").lines() {
    line = index + 1
    content = whole_line.trim()
    if content.is_empty() or content.starts_with("#") { continue }

    (before, some(value)) = content.cut('=')
      else fail Mistake { line, message: "expected a setting, such as \"width = 9.000 m\"" }
    field = Field { line, name: before.trim(), text: value.trim() }
    key = Key.all.first_where(known => known.spelling == field.name) else {
      spellings = Key.all.map(known => known.spelling).join(", ")
      fail field.mistake("isn't a setting. The settings are {spellings}")
    }

    if found.get(key) is some(earlier) {
      fail field.mistake("was already given on line {earlier.line}")
    }

    found[key] = field
  }

  Settings { fields: found }
}

fn Settings.required(self, key: Key) -> Field {
  @fields.get(key) else fail Mistake { line: none, message: "{key.spelling}: is missing" }
}

fn read_gate(settings: Settings) -> Gate {
  sill_elevation = settings.required(:sill_elevation).length()
  width = read_positive(settings.required(:width))
  radius = read_positive(settings.required(:radius))
  trunnion = settings.required(:trunnion_height)
  trunnion_height = read_positive(trunnion)
  if trunnion_height >= radius {
    fail trunnion.mistake("is measured from the sill, and must be less than the radius")
  }

  Gate { sill_elevation, width, radius, trunnion_height }
}

fn read_positive(field: Field) -> Length {
  claim if succeeds { result > 0 }

  value = field.length()
  if value <= 0 { fail field.mistake("must be more than zero") }
  value
}

fn read_heads(field: Field, geometry: Gate) -> Axis {
  heads = read_axis(field)
  if geometry.sill_elevation.checked_add(heads.last()) is none {
    fail field.mistake("the highest reservoir level is too large to hold")
  }

  heads
}

fn read_openings(field: Field, geometry: Gate) -> Axis {
  openings = read_axis(field)
  if not geometry.can_open_to(openings.last()) {
    highest = length.text(geometry.trunnion_height + geometry.radius)
    fail field.mistake("the lip can't rise above {highest}, the trunnion height plus the radius")
  }

  openings
}

// Reads a list of lengths and ranges, such as "0.100 m, 0.500 m to 2.000 m step 0.500 m".
fn read_axis(field: Field) -> Axis {
  var marks = List<Length>()
  for item in field.text.split(',') {
    marks.append(read_marks(Field { ..field, text: item.trim() }))
  }

  Axis(marks) catch problem { fail field.mistake(problem.message) }
}

fn read_marks(field: Field) -> List<Length> {
  (start, some(rest)) = field.text.cut_text(" to ") else return [field.length()]
  (end, some(stride)) = rest.cut_text(" step ")
    else fail field.mistake("expected a range such as \"0.000 m to 2.000 m step 0.500 m\"")
  first = Field { ..field, text: start.trim() }.length()
  last = Field { ..field, text: end.trim() }.length()
  step = Field { ..field, text: stride.trim() }.length()
  if not (0 <= first <= last and step > 0) {
    fail field.mistake("a range must start at zero or more, and step upward")
  }

  if (last - first) % step != 0 {
    fail field.mistake("steps of {length.text(step)} don't land on {length.text(last)}")
  }

  steps = (last - first).units / step.units
  if steps >= Size.max_items() { fail field.mistake("the range has too many values to hold") }
  List.filled_by(steps + 1, index => first + step * index)
}

fn read_band(field: Field) -> Band {
  if field.text.cut_text(" to ") is (first, some(second))
      and Ratio.read(first.trim()) is some(start)
      and Ratio.read(second.trim()) is some(end)
      and 1 <= start < end {
    return Band { start, end }
  }

  fail field.mistake(
    "expected two rising ratios of head to opening, from 1 up, such as \"1.20 to 1.80\""
  )
}

fn read_outlier_limit(field: Field) -> OutlierLimit {
  if field.text.strip_suffix("%")?.trim().to_int() is some(percent) and percent >= 1 {
    return percent
  }

  fail field.mistake("expected a whole percentage above zero, such as \"10%\"")
}
