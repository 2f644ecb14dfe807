// Reads a list that has a name, a latitude and a longitude on each line.
import scan { Scanner }
import unicode
import ../positions
import ../rules/entry { Entry }
import ../rules/plan { Receiver }
import ./angle { Number, WrittenAngle, digits, eat_number }

// `number` counts every line from 1, including those that are skipped.
pub data Line { number: Int, entry: Entry }

pub fn read(text: Str) -> List<Line> { entries_in(lines_of(text)) }

// A break that wasn't known would hide the next position among the columns that are ignored.
fn lines_of(text: Str) -> List<Text> {
  unicode
    .split_where(
      text.replace("\r\n", "\n"),
      it => it is '\n' | '\r' | '\u{b}' | '\u{c}' | '\u{85}' | '\u{2028}' | '\u{2029}',
    )
    .map(it => Text(unicode.trim(it)))
}

fn entries_in(lines: [Text]) -> List<Line> {
  // No line is passed over, unless it's blank or the heading.
  claim every i, line in lines {
    line.is_empty() or is_heading(line) or any it in result { it.number == i + 1 }
  }

  claim every i in 1..result.size { result[i - 1].number < result[i].number }

  var found = List<Line>()
  for i, line in lines {
    if line.is_empty() or is_heading(line) { continue }
    found.push(Line { number: i + 1, entry: entry_in(line) else :unreadable })
  }

  found
}

// A message or a spreadsheet may have changed its tabs to spaces or commas.
fn is_heading(line: Str) -> Bool {
  line.starts_with("Receiver")
    and unicode.words(line.replace(",", " ")) == unicode.words(positions.heading)
}

fn entry_in(line: Str) -> Entry? {
  var input = scan.new(line)
  _ = input.eat("R") or input.eat("r")
  number = input.eat_while(digits)
  if number.is_empty() { return none }
  (latitude, longitude) = try eat_position(edit input)
  receiver = receiver_numbered(number)
  if has_position_on_chart(input) { return :several_positions(receiver) }
  :position(receiver, positions.square_holding(latitude, longitude))
}

// Reads a separator, a latitude and a longitude.
fn eat_position(edit input: Scanner) -> (WrittenAngle, WrittenAngle)? {
  latitude = try eat_column(edit input, :north_south)
  longitude = try eat_column(edit input, :east_west)
  if is_at_column_end(input) { (latitude, longitude) } else { none }
}

// Any two numbers, such as a depth and a temperature, are a position somewhere in the world.
fn has_position_on_chart(take columns: Scanner) -> Bool {
  while not columns.is_at_end() {
    var ahead = copy columns
    if eat_position(edit ahead) is some((latitude, longitude))
        and positions.square_holding(latitude, longitude) is not none {
      return true
    }

    _ = eat_separator(edit columns)
    _ = columns.eat_chars_while(it => not ends_column(it))
  }

  false
}

pub fn receiver_numbered(number: Str) -> Receiver? { Receiver.of(try number.to_int()) }

type Axis = north_south | east_west
data Hemisphere { axis: Axis, is_negative: Bool }

// Reads a separator, and then an angle.
fn eat_column(edit input: Scanner, axis: Axis) -> WrittenAngle? {
  if not eat_separator(edit input) { return none }
  has_minus = input.eat("-") or input.eat("−")
  degrees = try eat_number(edit input)
  _ = input.eat("°")

  var ahead = input
  minutes = if degrees.fraction.is_empty() { eat_minutes(edit ahead) } else { none }
  if minutes is none { ahead = input }
  hemisphere = eat_hemisphere(edit ahead)
  if hemisphere is some(side) and side.axis == axis {
    if has_minus or (minutes is some(it) and (try it.whole.to_int()) >= 60) { return none }
    input = ahead
    return WrittenAngle { is_negative: side.is_negative, degrees, minutes: minutes else Number {} }
  }

  // "48 01.440" has lost its hemisphere, but in "48 12.26 W" the second number is the longitude.
  is_in_degrees = if minutes is none {
    hemisphere is none
  } else {
    axis == :north_south and is_before_west(input)
  }

  if is_in_degrees { WrittenAngle { is_negative: has_minus, degrees } } else { none }
}

fn is_before_west(take input: Scanner) -> Bool {
  eat_column(edit input, :east_west)?.is_negative == true
}

fn eat_minutes(edit input: Scanner) -> Number? {
  skip_spaces(edit input)
  minutes = try eat_number(edit input)
  _ = input.eat("'") or input.eat("’") or input.eat("′")
  minutes
}

// The letter has to stand alone, since a further column may begin with it, as "new battery" does.
fn eat_hemisphere(edit input: Scanner) -> Hemisphere? {
  skip_spaces(edit input)
  hemisphere = match try input.next() {
    'N' | 'n' => Hemisphere { axis: :north_south, is_negative: false }
    'S' | 's' => Hemisphere { axis: :north_south, is_negative: true }
    'E' | 'e' => Hemisphere { axis: :east_west, is_negative: false }
    'W' | 'w' => Hemisphere { axis: :east_west, is_negative: true }
    else => return none
  }

  if is_at_column_end(input) { hemisphere } else { none }
}

// Mail often has no-break spaces.
fn is_space(c: Char) -> Bool { c is ' ' | '\u{a0}' | '\u{2009}' | '\u{202f}' }
fn is_gap(c: Char) -> Bool { c == '\t' or is_space(c) }
fn ends_column(c: Char) -> Bool { c == ',' or is_gap(c) }

fn skip_spaces(edit input: Scanner) { _ = input.eat_chars_while(is_space) }

// A second comma would mean an empty column, so that what follows isn't the angle that's due.
fn eat_separator(edit input: Scanner) -> Bool {
  start = input.offset()
  _ = input.eat_chars_while(is_gap)
  if input.eat(",") { _ = input.eat_chars_while(is_gap) }
  input.offset() > start
}

fn is_at_column_end(input: Scanner) -> Bool {
  next = input.peek() else return true
  ends_column(next)
}
