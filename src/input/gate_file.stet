// Reads the gate file, whose lines such as `width = 9.000 m` give the geometry and the grid.
pub module

import /src/fitting/fit { OutlierLimit }
import /src/fitting/ranges { Bound, CoefficientRange, CoefficientRanges, default_ranges }
import /src/hydraulics/gate { Gate }
import /src/hydraulics/regime { Band, Ratio }
import /src/lookup/axis { Axis }
import /src/units/length { Length }
import ./fields { Field, Mistake }

// A grid has a cell for each head at each opening.
const max_cells = 5_000_000

pub data Plan {
  name: Text?,
  gate: Gate,
  heads: Axis,
  openings: Axis,
  band: Band,
  outlier_limit: OutlierLimit,
  coefficient_ranges: CoefficientRanges,
}

table Key         | spelling: Str {
  gate_name       | "name"
  sill_elevation  | "sill elevation"
  width           | "width"
  radius          | "radius"
  trunnion_height | "trunnion height"
  heads           | "heads"
  openings        | "openings"
  band            | "transition band"
  outlier_limit   | "outlier limit"
  weir_range      | "weir coefficient range"
  orifice_range   | "orifice coefficient range"
}

type Settings { fields: Map<Key, Field> }

// Both ends are included. A single length is a range that ends where it starts.
data Range { first: Length, last: Length, step: Length }

// An axis as it's written. Its ranges are known to make an axis, which ends at `last`.
data Outline { ranges: List<Range>, last: Length }

pub fn parse(text: Str) -> Plan {
  claim if succeeds {
    result.heads.marks.size * result.openings.marks.size <= 5_000_000
  }

  settings = read_settings(text)
  geometry = read_gate(settings)
  name = settings.optional(:gate_name, field => field.label())
  heads = read_heads(settings.required(:heads), geometry)
  openings = read_openings(settings.required(:openings), geometry)
  band = settings.optional(:band, read_band) else regime.default_band
  outlier_limit =
    settings.optional(:outlier_limit, read_outlier_limit) else fit.default_outlier_limit
  coefficient_ranges = CoefficientRanges {
    weir: settings.optional(:weir_range, read_coefficient_range) else default_ranges.weir,
    orifice: settings.optional(:orifice_range, read_coefficient_range) else default_ranges.orifice,
  }

  // This comes before the axes are made, since a mistyped range may not fit in memory.
  check_size(heads.count(), openings.count())
  Plan {
    name,
    gate: geometry,
    heads: heads.to_axis(),
    openings: openings.to_axis(),
    band,
    outlier_limit,
    coefficient_ranges,
  }
}

fn check_size(heads: i128, openings: i128) {
  if heads * openings > max_cells {
    fail Mistake {
      line: none,
      message: "{heads} heads by {openings} openings is more than the limit of {max_cells} cells",
    }
  }
}

fn read_settings(text: Str) -> Settings {
  var found = Map<Key, Field>()
  for index, whole_line in text.trim_prefix("\u{feff}").lines() {
    line = index + 1
    content = whole_line.trim()
    if content.is_empty() or content.starts_with("#") { continue }

    (before, some(value)) = content.cut('=')
      else fail Mistake { line, message: "expected a setting, such as \"width = 9.000 m\"" }
    field = Field { line, name: before.trim(), text: value.trim() }
    key = Key.all.first_where(known => known.spelling == field.name) else {
      spellings = Key.all.map(known => known.spelling).join(", ")
      fail field.mistake("isn't a setting. The settings are {spellings}")
    }

    if found.get(key) is some(earlier) {
      fail field.mistake("was already given on line {earlier.line}")
    }

    found[key] = field
  }

  Settings { fields: found }
}

fn Settings.required(self, key: Key) -> Field {
  @fields.get(key) else fail Mistake { line: none, message: "{key.spelling}: is missing" }
}

// Returns none if the setting isn't given.
fn Settings.optional<T>(self, key: Key, reader: fn(Field) -> T fails Mistake) -> T? {
  reader(try @fields.get(key))
}

fn read_gate(settings: Settings) -> Gate {
  sill_elevation = settings.required(:sill_elevation).length()
  width = read_positive(settings.required(:width))
  radius = read_positive(settings.required(:radius))
  trunnion = settings.required(:trunnion_height)
  trunnion_height = read_positive(trunnion)
  if trunnion_height >= radius {
    fail trunnion.mistake("is measured from the sill, and must be less than the radius")
  }

  Gate { sill_elevation, width, radius, trunnion_height }
}

fn read_positive(field: Field) -> Length {
  claim if succeeds { result > 0 }

  value = field.length()
  if value <= 0 { fail field.mistake("must be more than zero") }
  value
}

fn read_heads(field: Field, geometry: Gate) -> Outline {
  heads = read_outline(field)
  if geometry.sill_elevation.checked_add(heads.last) is none {
    fail field.mistake("the highest reservoir level is too large to hold")
  }

  heads
}

fn read_openings(field: Field, geometry: Gate) -> Outline {
  openings = read_outline(field)
  if not geometry.can_open_to(openings.last) {
    highest = length.text(geometry.trunnion_height + geometry.radius)
    fail field.mistake("the lip can't rise above {highest}, the trunnion height plus the radius")
  }

  openings
}

// Reads a list of lengths and ranges, such as "0.100 m, 0.500 m to 2.000 m step 0.500 m".
fn read_outline(field: Field) -> Outline {
  ranges = field.text.split(',').map(item => read_range(Field { ..field, text: item.trim() }))

  // Each range rises, so their values make an axis exactly when their ends do.
  var ends = List<Length>()
  for range in ranges {
    ends.push(range.first)
    if range.last > range.first { ends.push(range.last) }
  }

  checked = Axis(ends) catch problem { fail field.mistake(problem.message) }
  Outline { ranges, last: checked.last() }
}

fn read_range(field: Field) -> Range {
  (start, some(rest)) = field.text.cut_text(" to ") else {
    only = field.length()
    return Range { first: only, last: only, step: 0.001 }
  }

  (end, some(stride)) = rest.cut_text(" step ")
    else fail field.mistake("expected a range such as \"0.000 m to 2.000 m step 0.500 m\"")
  first = Field { ..field, text: start.trim() }.length()
  last = Field { ..field, text: end.trim() }.length()
  step = Field { ..field, text: stride.trim() }.length()
  if not (0 <= first <= last and step > 0) {
    fail field.mistake("a range must start at zero or more, and step upward")
  }

  if (last - first) % step != 0 {
    fail field.mistake("steps of {length.text(step)} don't land on {length.text(last)}")
  }

  Range { first, last, step }
}

fn Range.steps(self) -> Int { (@last - @first).units / @step.units }

// An axis can have every length from zero up, which is one more than an Int can count.
fn Outline.count(self) -> i128 { @ranges.sum(range => i128(range.steps()) + 1) }

fn Outline.to_axis(self) -> Axis {
  claim if @count() returns count { result.marks.size == count }

  var marks = List<Length>()
  for at, range in @ranges {
    invariant marks.size == @ranges[..at].sum(done => i128(done.steps()) + 1)

    marks.append(List.filled_by(range.steps() + 1, index => range.first + range.step * index))
  }

  Axis(marks) catch _ { panic("the ranges' ends were checked") }
}

fn read_band(field: Field) -> Band {
  if field.text.cut_text(" to ") is (first, some(second))
      and Ratio.read(first.trim()) is some(start)
      and Ratio.read(second.trim()) is some(end)
      and 1 <= start < end {
    return Band { start, end }
  }

  fail field.mistake(
    "expected two rising ratios of head to opening, from 1 up, such as \"1.20 to 1.80\""
  )
}

fn read_outlier_limit(field: Field) -> OutlierLimit {
  if field.text.strip_suffix("%")?.trim().to_int() is some(percent) and percent >= 1 {
    return percent
  }

  fail field.mistake("expected a whole percentage above zero, such as \"10%\"")
}

fn read_coefficient_range(field: Field) -> CoefficientRange {
  if field.text.cut_text(" to ") is (first, some(second))
      and read_bound(first.trim()) is some(low)
      and read_bound(second.trim()) is some(high)
      and 0 < low < high {
    return CoefficientRange { low, high }
  }

  fail field.mistake(
    "expected two rising numbers above zero, with at most two decimals, such as \"0.40 to 1.50\""
  )
}

// `Bound.read` alone would also take an exponent, or a third decimal that's zero.
fn read_bound(number: Str) -> Bound? {
  is_plain = number.bytes.all(byte => byte.is_digit() or byte == '.')
  decimals = number.cut('.').1 else ""
  if is_plain and decimals.size <= 2 { Bound.read(number) } else { none }
}
