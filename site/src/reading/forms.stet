// The three forms in which a list may give an angle, and how two angles make a position.
//
// A function whose name ends in `_at` leaves its Scanner alone, and returns the rest of the line
// with what it found. So there's nothing to take back when a form doesn't fit.
import scan { Scanner }
import ./angle { Number, WrittenAngle, eat_number }
import ./columns { eat_separator, is_at_column_end, skip_spaces }

pub data WrittenPosition { latitude: WrittenAngle, longitude: WrittenAngle, rest: Scanner }

// `may_have_minutes` marks whole degrees that have no hemisphere and come before another number.
data Found { angle: WrittenAngle, rest: Scanner, may_have_minutes: Bool = false }

type Axis = north_south | east_west
data Minutes { number: Number, rest: Scanner }
data Hemisphere { axis: Axis, is_negative: Bool, rest: Scanner }

// Reads a latitude and then a longitude, each after a separator.
pub fn position_at(input: Scanner) -> WrittenPosition? {
  latitude = try angle_at(input, :north_south)
  longitude = try angle_at(latitude.rest, :east_west)

  // "48 01.440" has lost its hemisphere, but in "48 12.26 W" the second number is the longitude.
  if latitude.may_have_minutes and not longitude.angle.is_negative { return none }
  if longitude.may_have_minutes or not is_at_column_end(longitude.rest) { return none }
  WrittenPosition { latitude: latitude.angle, longitude: longitude.angle, rest: longitude.rest }
}

fn angle_at(take input: Scanner, axis: Axis) -> Found? {
  if not eat_separator(edit input) { return none }
  has_minus = input.eat("-") or input.eat("−")
  degrees = try eat_number(edit input)
  _ = input.eat("°")

  minutes = if degrees.fraction.is_empty() { minutes_at(input) } else { none }
  hemisphere = hemisphere_at(minutes?.rest else input)
  match (minutes, hemisphere) {
    // Whole degrees and decimal minutes, with a hemisphere: 48°01.440' N
    (some(given), some(side)) if side.axis == axis => {
      if has_minus or (try given.number.whole.to_int()) >= 60 { return none }
      angle = WrittenAngle { is_negative: side.is_negative, degrees, minutes: given.number }
      Found { angle, rest: side.rest }
    }

    // Decimal degrees with a hemisphere: 48.02400 N
    (none, some(side)) => {
      if has_minus or side.axis != axis { return none }
      Found { angle: WrittenAngle { is_negative: side.is_negative, degrees }, rest: side.rest }
    }

    // Decimal degrees alone, with a minus for south or west: -12.26053
    else => Found {
      angle: WrittenAngle { is_negative: has_minus, degrees },
      rest: input,
      may_have_minutes: minutes is not none,
    }
  }
}

fn minutes_at(take input: Scanner) -> Minutes? {
  skip_spaces(edit input)
  number = try eat_number(edit input)
  _ = input.eat("'") or input.eat("’") or input.eat("′")
  Minutes { number, rest: input }
}

// The letter has to stand alone, since a further column may begin with it, as "new battery" does.
fn hemisphere_at(take input: Scanner) -> Hemisphere? {
  skip_spaces(edit input)
  (axis, is_negative) = match try input.next() {
    'N' | 'n' => (Axis.north_south, false)
    'S' | 's' => (Axis.north_south, true)
    'E' | 'e' => (Axis.east_west, false)
    'W' | 'w' => (Axis.east_west, true)
    else => return none
  }

  if is_at_column_end(input) { Hemisphere { axis, is_negative, rest: input } } else { none }
}
