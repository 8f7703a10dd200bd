test "a reading is held as whole millimetres" {
  expect parse("1.250 m")?.units == 1250
  expect parse("0.000 m")?.units == 0
  expect parse("-0.005 m")?.units == -5
  expect parse("212.400 m")?.units == 212_400
}

test "a reading prints back as it was written" (metres: u32, thousandths: u16) {
  reading = "{metres}.{Int(thousandths % 1000).zero_pad(3)} m"
  expect parse(reading).map(length => text(length)) == reading
}

test "a spelling that wouldn't print back is refused" {
  reading =
    each("1.25 m", "1.2500 m", "01.250 m", "+1.250 m", "-0.000 m", ".250 m", "1.250m", "1e3 m")
  expect parse(reading) is none
  expect complaint(reading).starts_with("write ")
}

test "what isn't a whole number of millimetres is refused, and never rounded" {
  reading = each("", " m", "1.250", "1.2505 m", "1,250 m", "1250 mm", "4.101 ft", "1e99 m")
  expect parse(reading) is none
  expect complaint(reading).contains("isn't a length")
}

expect complaint("1.25m") == `write "1.25m" as "1.250 m"`
