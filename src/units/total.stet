// The discharge of several gates together, whether it's ordered or released.
pub module

// Whole litres per second. It's wide enough for the sum of any list of discharges.
pub type Total = i128

// Reads an order such as "120 m3/s" or "0.25 m3/s".
pub fn parse(order: Str) -> Total? {
  (whole, decimals) = (try order.strip_suffix(" m3/s")).cut('.')
  fraction = decimals else "0"
  if not is_digits(whole) or not is_digits(fraction) or fraction.size > 3 { return none }

  // An order that's too large to hold is above every sum of discharges, and so is the largest
  // Total. The two get the same refusal.
  i128.parse(whole + fraction.pad_end(3, '0')) catch _ { i128.max_value() }
}

fn is_digits(part: Str) -> Bool {
  not part.is_empty() and part.bytes.all(byte => byte.is_digit())
}

pub fn complaint(order: Str) -> Text {
  "\"{order}\" isn't a discharge with at most three decimals, such as \"120.5 m3/s\""
}

pub fn text(total: Total) -> Text {
  require total >= 0

  "{total / 1000}.{Int(total % 1000).zero_pad(3)} m3/s"
}
