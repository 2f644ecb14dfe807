// Just enough XML for GPX. Anything that isn't well formed is refused.
import scan { Scanner }

// Each `start` has its `end`, even for an empty element. Comments and the like are left out.
pub type Piece = start(name: Text, attributes: Map<Text, Text>) | text(Text) | end

pub data Malformed {}

const blank = ascii_set(" \t\r\n")

pub fn pieces_of(document: Str) -> List<Piece> fails Malformed {
  if document.char_list().any(is_forbidden) { fail Malformed {} }
  var input = scan.new(document), pieces = List<Piece>(), open = List<Str>()
  while not input.is_at_end() {
    if input.eat("<!--") {
      _ = eat_through(edit input, "--")
      insist(input.eat(">"))
    } else if input.eat("<?") {
      _ = eat_name(edit input)
      _ = eat_through(edit input, "?>")
    } else if input.eat("<!DOCTYPE") {
      // Declarations of its own could change what the rest of it means.
      insist(pieces.is_empty() and not eat_through(edit input, ">").has('['))
    } else if input.eat("<![CDATA[") {
      insist(not open.is_empty())
      pieces.push(:text(eat_through(edit input, "]]>")))
    } else if input.eat("</") {
      insist(open.pop() == eat_name(edit input))
      input.skip_while(blank)
      insist(input.eat(">"))
      pieces.push(:end)
    } else if input.eat("<") {
      insist(pieces.is_empty() or not open.is_empty())  // There's only one root.
      name = eat_name(edit input)
      pieces.push(:start(name, eat_attributes(edit input)))
      if input.eat("/") { pieces.push(:end) } else { open.push(name) }
      insist(input.eat(">"))
    } else if open.is_empty() {
      insist(not input.eat_while(blank).is_empty())
    } else {
      text = input.eat_until('<')
      insist(not text.contains("]]>"))
      pieces.push(:text(unescaped(text)))
    }
  }

  insist(open.is_empty() and not pieces.is_empty())
  pieces
}

pub fn insist(is_so: Bool) fails Malformed {
  if not is_so { fail Malformed {} }
}

fn is_forbidden(c: Char) -> Bool {
  (c < ' ' and c is not '\t' | '\r' | '\n') or c is '\u{fffe}' | '\u{ffff}'
}

// Returns what comes before `end`.
fn eat_through(edit input: Scanner, end: Str) -> Str fails Malformed {
  before = input.eat_until_text(end)
  insist(input.eat(end))
  before
}

fn can_start_name(c: Char) -> Bool { c is 'a'..='z' | 'A'..='Z' | '_' | ':' or c >= 'À' }

fn eat_name(edit input: Scanner) -> Str fails Malformed {
  insist(input.peek() is some(first) and can_start_name(first))
  input.eat_chars_while(it => can_start_name(it) or it is '0'..='9' | '-' | '.')
}

fn eat_attributes(edit input: Scanner) -> Map<Text, Text> fails Malformed {
  var attributes = Map<Text, Text>()
  while not input.eat_while(blank).is_empty() and input.peek() is not some('/' | '>') {
    name = eat_name(edit input)
    input.skip_while(blank)
    insist(input.eat("=") and not attributes.has(name))
    input.skip_while(blank)
    quote = if input.peek() == '\'' { "'" } else { "\"" }
    insist(input.eat(quote))
    value = eat_through(edit input, quote)
    insist(not value.has('<'))
    attributes[name] = unescaped(value)
  }

  attributes
}

fn unescaped(text: Str) -> Text fails Malformed {
  var input = scan.new(text), plain = Text(input.eat_until('&'))
  while input.eat("&") {
    plain.push_char(char_named(eat_through(edit input, ";")) else fail Malformed {})
    plain.add(input.eat_until('&'))
  }

  plain
}

fn char_named(name: Str) -> Char? {
  match name {
    "amp" => '&'
    "lt" => '<'
    "gt" => '>'
    "apos" => '\''
    "quot" => '"'
    else => {
      number = try name.strip_prefix("#")
      code = if number.strip_prefix("x") is some(hex) {
        hex.parse_digits(16)
      } else {
        number.parse_digits(10)
      }

      found = try Char.of(try code)
      if is_forbidden(found) { none } else { found }
    }
  }
}
