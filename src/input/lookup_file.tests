import ./mistakes { mistake_in }

const sample = """
  head,level,m3/s at 0.000 m,m3/s at 1.000 m
  1.000 m,101.000 m,0.000,10.000
  2.000 m,102.000 m,0.000,20.000
  """

test "a damaged lookup is refused" {
  (before, after, expected) = each(
    ("head,", "depth,", "0: isn't a lookup"),
    ("at 1.000 m", "at 1 m", "0: isn't a lookup"),
    ("at 0.000 m", "at 2.000 m", "0: openings: must rise"),
    ("2.000 m,102.000 m", "0.000 m,100.000 m", "0: heads: must rise"),
    ("102.000 m", "103.000 m", "3: level: doesn't rise"),
    ("101.000 m", "-9223372036854775.807 m", "2: level: is too far"),
    ("20.000", "20.0", `3: "20.0" isn't a discharge`),
    (",20.000", "", "3: "),
    (
      "20.000",
      "9.999",
      "0: discharge falls as the head rises to 2.000 m, at an opening of 1.000 m",
    ),
    ("m,0.000,20", "m,21.000,20", "0: discharge falls as the opening widens to 1.000 m"),
  )
  expect mistake_in(parse, sample.replace(before, after)).starts_with(expected)
}

test "a lookup that's cut short anywhere is refused" {
  expect parse(sample).sill_elevation == 100
  expect mistake_in(parse, sample[..each(0..sample.size)]) != "accepted"
}

// A cut at the end of a later row can't be told from a shorter table.
test "a longer lookup that's cut short is refused, or has only rows that were written" {
  whole = sample + "\n3.000 m,103.000 m,0.000,30.000\n4.000 m,104.000 m,0.000,400.000\n"
  found = parse(whole[..each(0..whole.size)]) catch _ { return }
  expect found.sill_elevation == 100
  expect found.rating.rows == parse(whole).rating.rows[..found.rating.rows.size]
}
