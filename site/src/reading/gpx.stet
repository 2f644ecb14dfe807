// Reads the waypoints in a GPX file.
import scan
import unicode
import ../positions
import ../rules/entry { Entry, receiver_numbered }
import ./angle { Number, WrittenAngle, digits }
import ./xml { Malformed, insist }

pub data Waypoint { name: Text, entry: Entry }

// `skipped` counts the waypoints that aren't named like a receiver.
pub data Waypoints { named: List<Waypoint>, skipped: Int }

// What an element is to us. All that's in a track, a route or an extension is `ignored`.
type Part = root | waypoint | name | other | ignored

// `tag` is without its prefix, and `is_own` says that it has the same prefix as its parent.
table part_in(parent: Part?, tag: Str, is_own: Bool) -> Part? {
  none            | "gpx"                          | _    => :root
  none            | _                              | _    => none
  some(:ignored)  | _                              | _    => :ignored
  some(:name)     | _                              | _    => none
  some(:root)     | "wpt"                          | _    => :waypoint
  _               | "wpt"                          | _    => none
  some(:waypoint) | "name"                         | true => :name
  _               | "trk" or "rte" or "extensions" | _    => :ignored
  _               | _                              | _    => :other
}

data Element { part: Part, prefix: Text, attributes: Map<Text, Text> }

pub fn read(text: Str) -> Waypoints fails Malformed {
  var found = Waypoints { named: [], skipped: 0 }, open = List<Element>(), name: Text? = none
  for piece in take xml.pieces_of(text) {
    match take piece {
      :start(full_tag, attributes) => {
        (prefix, tag) = match full_tag.cut(':') {
          (before, some(after)) => (before, after)
          (whole, none) => ("", whole)
        }

        part = part_in(open.last()?.part, tag, open.last()?.prefix == prefix) else fail Malformed {}
        insist(part != :other or open.last()?.part != :root or not attributes.has("lat"))
        if part == :name {
          insist(name is none)
          name = ""
        }

        open.push(Element { part, prefix, attributes })
      }
      :text(words) => {
        // Text between the waypoints could be a position that someone has added by hand.
        insist(open.last()?.part != :root or words.is_blank())
        if open.last()?.part == :name and edit name is some(so_far) { so_far.add(words) }
      }
      :end => {
        element = open.pop() else panic("each end has its start")
        if element.part == :waypoint {
          found.add(unicode.trim(name.take() else ""), element.attributes)
        }
      }
    }
  }

  found
}

fn Waypoints.add(edit self, name: Str, attributes: Map<Text, Text>) {
  // A plotter gives its own marks bare numbers, so the R is needed.
  number = name.strip_prefix("R") else name.strip_prefix("r") else ""
  if number.is_empty() or not number.bytes.all(it => digits.has(it)) {
    @skipped += 1
  } else {
    @named.push(Waypoint { name, entry: entry_at(number, attributes) else :unreadable })
  }
}

fn entry_at(number: Str, attributes: Map<Text, Text>) -> Entry? {
  latitude = try angle_in(try attributes.get("lat"))
  longitude = try angle_in(try attributes.get("lon"))
  :position(receiver_numbered(number), positions.square_holding(latitude, longitude))
}

// GPX has XML Schema's decimals, which allow +48, 48. and .5.
fn angle_in(text: Str) -> WrittenAngle? {
  var input = scan.new(text.trim())
  is_negative = not input.eat("+") and input.eat("-")
  whole = input.eat_while(digits)
  fraction = if input.eat(".") { input.eat_while(digits) } else { "" }
  if not input.is_at_end() or (whole.is_empty() and fraction.is_empty()) { return none }
  WrittenAngle {
    is_negative,
    degrees: Number { whole: if whole.is_empty() { "0" } else { whole }, fraction },
  }
}
