// An angle as it was written. Its digits are kept, since rounding could put it in the next square.
import scan { Scanner }

pub const digits = ascii_set("0123456789")

// The digits before and after the point.
pub data Number { whole: Str = "0", fraction: Str = "" }

// South and west are negative.
pub data WrittenAngle { is_negative: Bool, degrees: Number, minutes: Number = Number {} }

// Reads a number such as 48 or 01.440, which has no sign.
pub fn eat_number(edit input: Scanner) -> Number? {
  whole = input.eat_while(digits)
  if whole.is_empty() { return none }
  if not input.eat(".") { return Number { whole } }
  fraction = input.eat_while(digits)
  if fraction.is_empty() { none } else { Number { whole, fraction } }
}

// How far it is from the equator or the meridian. This is none if it's far more than a full turn.
pub fn WrittenAngle.meters_rounded_up(self, meters_a_minute: u16) -> Int? {
  // Only one of the two can have a fraction, so this rounds once.
  (try @degrees.times_rounded_up(60 * Int(meters_a_minute)))
    + (try @minutes.times_rounded_up(meters_a_minute))
}

// This is long multiplication, which is exact for any number of decimals.
fn Number.times_rounded_up(self, factor: Int) -> Int? {
  whole = try u16.of(try @whole.to_int())
  var carry = 0
  for digit in reverse @fraction.bytes { carry = (Int(digit - '0') * factor + carry).ceil_div(10) }
  Int(whole) * factor + carry
}
