import ./mistakes { mistake_in }

const sample = """
  # A comment
  sill elevation = -2.400 m
  width = 9.000 m
  radius = 10.000 m
  trunnion height = 6.000 m
  heads = 0.000 m to 1.000 m step 0.500 m
  openings = 0.100 m, 1.000 m to 2.000 m step 1.000 m
  """

// Returns the mistake in the sample once `before` is replaced with `after`.
fn mistake_after(before: Str, after: Str) -> Text {
  mistake_in(parse, sample.replace(before, after))
}

test "the geometry and the grid are read, and the rest has defaults" {
  plan = parse(each("", "\u{feff}") + sample.replace("\n", each("\n", "\r\n")))
  expect plan.gate == Gate { sill_elevation: -2.4, width: 9, radius: 10, trunnion_height: 6 }
  expect plan.heads.marks == [0, 0.5, 1]
  expect plan.openings.marks == [0.1, 1, 2]
  expect plan.name is none and plan.band == regime.default_band and plan.outlier_limit == 10
}

test "the optional settings are read" {
  plan = parse(sample + "\nname = Gate #2\ntransition band = 1 to 1.5\noutlier limit = 25%")
  expect plan.name == "Gate #2"
  expect plan.band == Band { start: 1, end: 1.5 }
  expect plan.outlier_limit == 25
}

test "each coefficient has its default range, unless the file gives it another" {
  (settings, weir, orifice) = each(
    ("", "0.40 to 1.00", "0.60 to 1.40"),
    ("weir coefficient range = 0.40 to 1.50", "0.40 to 1.50", "0.60 to 1.40"),
    ("orifice coefficient range = 0.60 to 2.00", "0.40 to 1.00", "0.60 to 2.00"),
    (
      "orifice coefficient range=0.5  to  2\nweir coefficient range = 0.01 to 0.02",
      "0.01 to 0.02",
      "0.50 to 2.00",
    ),
  )
  found = parse("{sample}\n{settings}").coefficient_ranges
  expect found.weir.text() == weir and found.orifice.text() == orifice
}

test "a coefficient's range is two rising numbers above zero, with at most two decimals" {
  name = each("weir coefficient range", "orifice coefficient range")
  value = each(
    "",
    "0.40",
    "0.40 to",
    "0.40 - 1.00",
    "0.40 to 1.00 to 1.50",
    "1.00 to 0.40",
    "0.70 to 0.7",
    "0.00 to 1.00",
    "-0.40 to 1.00",
    "0.405 to 1.00",
    "0.40 to 1.000",
    "0.40 to 1e1",
    "0.4.0 to 1.00",
    ". to 1.00",
    "0.40 m to 1.00 m",
  )
  expect mistake_after("# A comment", "{name} = {value}").starts_with("1: {name}: expected two")
}

test "a mistake is reported with its line" {
  (before, after, expected) = each(
    ("width = 9.000 m", "", "0: width: is missing"),
    ("width = 9.000 m", "width", "3: expected a setting"),
    ("width", "breadth", "3: breadth: isn't a setting"),
    ("# A comment", "width = 8.000 m", "3: width: was already given on line 1"),
    ("9.000 m", "9 m", `3: width: write "9 m" as "9.000 m"`),
    ("9.000 m", "0.000 m", "3: width: must be more than zero"),
    ("6.000 m", "10.000 m", "5: trunnion height: is measured from the sill"),
    ("-2.400 m", "9223372036854775.807 m", "6: heads: the highest reservoir level"),
    (" step 0.500 m", "", "6: heads: expected a range"),
    ("0.500 m", "0.000 m", "6: heads: a range must"),
    ("= 0.000 m", "= -1.000 m", "6: heads: a range must"),
    ("0.500 m", "0.300 m", "6: heads: steps of 0.300 m don't land on 1.000 m"),
    (
      "1.000 m step 0.500 m",
      "9223372036854775.807 m step 0.001 m",
      "0: 9223372036854775808 heads by 3 openings is more than the limit",
    ),
    ("0.000 m to 1.000 m step 0.500 m", "1.000 m", "6: heads: needs at least two values"),
    ("0.100 m", "1.000 m", "7: openings: must rise"),
    ("2.000 m step", "17.000 m step", "7: openings: the lip can't rise above 16.000 m"),
    ("# A comment", "name = a\u{1b}b", "1: name: must be printable"),
    ("# A comment", "transition band = 0.9 to 1.5", "1: transition band: expected"),
    ("# A comment", "transition band = 1.5 to 1.5", "1: transition band: expected"),
    ("# A comment", "outlier limit = 0%", "1: outlier limit: expected"),
  )
  expect mistake_after(before, after).starts_with(expected)
}

test "a mistyped range of openings is refused, and doesn't run out of memory" {
  expect mistake_after("2.000 m step 1.000 m", "55555555555.000 m step 0.001 m")
    .starts_with("7: openings: the lip can't rise above 16.000 m")
}

test "a mistyped last head is refused" {
  expect mistake_after("1.000 m step 0.500 m", "80000.000 m step 0.001 m")
    == "0: 80000001 heads by 3 openings is more than the limit of 5000000 cells"
}

// No machine can hold a range that has a value for each of this many millimetres.
type VastEnd = Int where 50_000_000_000_000 <= it <= 250_000_000_000_000

test "a mistake anywhere is reported, however long a range is" (end: VastEnd) {
  vast = "1.000 m to {length.text(length.millimetres(end))} step 0.001 m"
  (before, after, expected) = each(
    ("1.000 m to 2.000 m step 1.000 m", vast, "7: openings: the lip can't rise"),
    ("= 0.100 m", "= {vast}", "7: openings: must rise"),
    ("= 0.100 m", "= 0.1 m", "7: openings: write"),
    ("heads = ", "heads = {vast}, ", "6: heads: must rise"),
    ("heads = ", "heads = -1.000 m, ", "6: heads: can't have a negative"),
    ("\nopenings", ", top\nopenings", "6: heads: \"top\" isn't a length"),
    ("-2.400 m", "9223372036854775.000 m", "6: heads: the highest reservoir level"),
    ("# A comment", "transition band = 2 to 1", "1: transition band: expected"),
    ("# A comment", "outlier limit = 0%", "1: outlier limit: expected"),
    ("# A comment", "weir coefficient range = 1", "1: weir coefficient range: expected"),
    ("# A comment", "orifice coefficient range = 1", "1: orifice coefficient range: expected"),
  )
  file = sample.replace("0.000 m to 1.000 m step 0.500 m", vast).replace(before, after)
  expect mistake_in(parse, file).starts_with(expected)
}

// The sample's settings with this grid, on a gate that can open as far as any length.
fn with_grid(heads: Str, openings: Str) -> Text {
  """
    sill elevation = -2.400 m
    width = 9.000 m
    radius = 9223372036854775.807 m
    trunnion height = 6.000 m
    heads = {heads}
    openings = {openings}
    """
}

// An axis of this many values, as a single length and then a range.
fn axis_of(count: Int) -> Text {
  "0.000 m, 0.001 m to {length.millimetres(count - 1)} m step 0.001 m"
}

fn too_large(heads: i128, openings: i128) -> Text {
  "0: {heads} heads by {openings} openings is more than the limit of 5000000 cells"
}

type Count = Int where 2 <= it <= 2_500_000

test "a grid may have 5000000 cells, and not a row or a column more" (drawn: Count) {
  count = each(drawn, 2000)
  most = 5_000_000 / count
  plan = parse(with_grid(axis_of(count), axis_of(most)))
  expect plan.heads.marks.size == count and plan.openings.marks.size == most
  expect mistake_in(parse, with_grid(axis_of(count), axis_of(most + 1)))
    == too_large(count, most + 1)
  expect mistake_in(parse, with_grid(axis_of(most + 1), axis_of(count)))
    == too_large(most + 1, count)
}

type VastCount = Int where it >= 50_000_000_000_000

test "a grid that no machine could hold is refused with its counts" (vast: VastCount) {
  (heads, openings) = each((vast, 2), (2, vast), (vast, vast))
  expect mistake_in(parse, with_grid(axis_of(heads), axis_of(openings)))
    == too_large(heads, openings)
}

test "the largest grid that can be written is refused with its counts" {
  all = "0.000 m to 9223372036854775.807 m step 0.001 m"
  expect mistake_in(parse, with_grid(all, all))
    == too_large(9223372036854775808, 9223372036854775808)
}

type Few = Int where 0 <= it <= 3

// A range, in millimetres. One with no steps is written as a single length.
data Span { first: u8, steps: Few, step: Few }

test "ranges are accepted exactly when all their values rise, and give just those" (spans: [Span]) {
  var items = List<Text>(), values = List<Length>()
  for span in spans.first_items(4) {
    (first, step) = (length.millimetres(span.first % 32), length.millimetres(span.step + 1))
    for index in 0..=span.steps { values.push(first + step * index) }
    last = first + step * span.steps
    items.push(if span.steps == 0 { "{first} m" } else { "{first} m to {last} m step {step} m" })
  }

  file = sample.replace("0.000 m to 1.000 m step 0.500 m", items.join(", "))
  if values.size >= 2 and values.is_sorted() and Set.of(values).size == values.size {
    expect parse(file).heads.marks == values
  } else {
    expect mistake_in(parse, file).starts_with("6: heads: ")
  }
}
