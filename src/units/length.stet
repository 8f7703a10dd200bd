// Lengths, and readings of them such as "1.250 m".
pub module

// A length in metres. It's held as a whole number of millimetres, which `units` gives.
pub type Length = Decimal(3)

pub fn millimetres(count: Int) -> Length { Length.units(count) }

// Each length has just one spelling, which is what lets a reading print back as it was written.
pub fn parse(reading: Str) -> Length? {
  claim if result is some(length) { text(length) == reading }

  number = try reading.strip_suffix(" m")
  length = try Length.read(number)
  if length.text() == number { length } else { none }
}

pub fn text(length: Length) -> Text { length.text() + " m" }

pub proof fn every_length_reads_back(length: Length) { claim parse(text(length)) == length }

// Says why `parse` refuses a reading, and shows its proper spelling if it clearly has one.
pub fn complaint(reading: Str) -> Text {
  number = reading.strip_suffix("m")?.trim()
  if number is some(digits) and Length.read(digits) is some(meant) {
    return "write \"{reading}\" as \"{text(meant)}\""
  }

  "\"{reading}\" isn't a length in whole millimetres, such as \"1.250 m\""
}
