// Reads a list that has a name, a latitude and a longitude on each line.
import scan { Scanner }
import unicode
import ../positions
import ../rules/entry { Entry, receiver_numbered }
import ./angle { digits }
import ./columns { skip_column }
import ./forms { WrittenPosition, position_at }

// `number` counts every line from 1, including those that are skipped.
pub data Line { number: Int, entry: Entry }

pub fn read(text: Str) -> List<Line> { entries_in(lines_of(text)) }

// A break that wasn't known would hide the next position among the columns that are ignored.
fn lines_of(text: Str) -> List<Text> {
  unicode
    .split_where(
      text.replace("\r\n", "\n"),
      it => it is '\n' | '\r' | '\u{b}' | '\u{c}' | '\u{85}' | '\u{2028}' | '\u{2029}',
    )
    .map(it => Text(unicode.trim(it)))
}

fn entries_in(lines: [Text]) -> List<Line> {
  // No line is passed over, unless it's blank or the heading.
  claim every i, line in lines {
    line.is_empty() or is_heading(line) or any it in result { it.number == i + 1 }
  }

  claim every i in 1..result.size { result[i - 1].number < result[i].number }

  var found = List<Line>()
  for i, line in lines {
    if line.is_empty() or is_heading(line) { continue }
    found.push(Line { number: i + 1, entry: entry_in(line) else :unreadable })
  }

  found
}

// A message or a spreadsheet may have changed its tabs to spaces or commas.
fn is_heading(line: Str) -> Bool {
  line.starts_with("Receiver")
    and unicode.words(line.replace(",", " ")) == unicode.words(positions.heading)
}

fn entry_in(line: Str) -> Entry? {
  var input = scan.new(line)
  _ = input.eat("R") or input.eat("r")
  number = input.eat_while(digits)
  if number.is_empty() { return none }
  WrittenPosition { latitude, longitude, rest } = try position_at(input)
  receiver = receiver_numbered(number)
  if has_position_on_chart(rest) { return :several_positions(receiver) }
  :position(receiver, positions.square_holding(latitude, longitude))
}

// Any two numbers, such as a depth and a temperature, are a position somewhere in the world.
fn has_position_on_chart(take further: Scanner) -> Bool {
  while not further.is_at_end() {
    if position_at(further) is some(found)
        and positions.square_holding(found.latitude, found.longitude) is not none {
      return true
    }

    skip_column(edit further)
  }

  false
}
