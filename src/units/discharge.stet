// Discharges as a rating table holds them.
pub module

// A discharge in cubic metres per second. It's held as whole litres per second.
pub type CubicMetresPerSecond = Decimal(3)
pub type Discharge = CubicMetresPerSecond where it >= 0

// Rounds to the nearest litre per second. Returns none if no Discharge is that near.
pub fn nearest(cubic_metres_per_second: F64) -> Discharge? {
  Discharge.of(try CubicMetresPerSecond.from_float(cubic_metres_per_second, :half_up))
}

// Reads a bare number such as "12.500". It takes no other spelling, so that a number whose last
// digits were cut off isn't mistaken for a whole one.
pub fn parse(number: Str) -> Discharge? {
  value = try CubicMetresPerSecond.read(number)
  if value.text() == number { Discharge.of(value) } else { none }
}

expect nearest(12.3456)?.units == 12_346
expect nearest(-1.0) is none
expect nearest(1e30) is none
expect parse("12.500")?.units == 12_500
expect parse("12.5") is none
expect parse("-1.000") is none

// The build's claim takes `nearest` on trust.
test "a discharge is rounded to the nearest litre per second" (litres: u32, thousandths: u16) {
  fraction = Int(thousandths % 1000)
  exact = F64(Int(litres) * 1000 + fraction) / 1e6
  expect nearest(exact)?.units == Int(litres) + if fraction >= 500 { 1 } else { 0 }
}
