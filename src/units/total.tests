test parse {
  "120 m3/s"    => 120_000
  "160.5 m3/s"  => 160_500
  "0.25 m3/s"   => 250
  "38.769 m3/s" => 38_769
  "0 m3/s"      => 0
  "007 m3/s"    => 7000
}

test "an order is plain digits, with at most three decimals and its unit" {
  number = each("", ".", "1.", ".5", "1.2345", "1.0000", "1.2.3", "-1", "-0", "+1", "1e3", "1_000")
  expect parse("{number} m3/s") is none
  expect parse(each("120", "120m3/s", "120  m3/s", " 120 m3/s", "120 m3/s ", "1,200 m3/s")) is none
}

test "an order may have any number of digits" {
  expect parse("9223372036854775.808 m3/s") == i128(Int.max_value()) + 1
  expect parse("0".repeat(60) + "1 m3/s") == 1000
  expect parse("9".repeat(60) + " m3/s") == i128.max_value()
}

test "a total prints with three decimals, and reads back" (litres: u64) {
  expect text(50) == "0.050 m3/s"
  expect parse(text(litres)) == i128(litres)
}
