// What separates the columns of a line: tabs, spaces or a comma.
import scan { Scanner }

// Mail often has no-break spaces.
fn is_space(c: Char) -> Bool { c is ' ' | '\u{a0}' | '\u{2009}' | '\u{202f}' }
fn is_gap(c: Char) -> Bool { c == '\t' or is_space(c) }
fn ends_column(c: Char) -> Bool { c == ',' or is_gap(c) }

pub fn skip_spaces(edit input: Scanner) { _ = input.eat_chars_while(is_space) }

// A second comma would mean an empty column, so that what follows isn't the angle that's due.
pub fn eat_separator(edit input: Scanner) -> Bool {
  start = input.offset()
  _ = input.eat_chars_while(is_gap)
  if input.eat(",") { _ = input.eat_chars_while(is_gap) }
  input.offset() > start
}

pub fn is_at_column_end(input: Scanner) -> Bool {
  next = input.peek() else return true
  ends_column(next)
}

// Passes over a separator, and then whatever comes before the next one.
pub fn skip_column(edit input: Scanner) {
  _ = eat_separator(edit input)
  _ = input.eat_chars_while(it => not ends_column(it))
}
