// Reads the text that's in the box, as a list or as GPX.
import unicode
import ../rules/entry { Entry }
import ./gpx
import ./list

pub const most_bytes = 1_000_000

// Why none of a text can be read.
pub type Flaw = too_large | malformed

// Each entry has a label, which is its line number, or its name in GPX.
pub data Reading {
  entries: List<Entry> = [],
  labels: List<Text> = [],
  is_gpx: Bool = false,
  skipped_waypoints: Int = 0,
  flaw: Flaw? = none,
}

pub fn Reading.of(text: Str) -> Reading {
  claim result.labels.size == result.entries.size
  claim if result.flaw is not none { result.entries.is_empty() }
  claim (result.flaw == :too_large) == (text.size > 1_000_000)

  if text.size > most_bytes { return Reading { flaw: :too_large } }
  trimmed = unicode.trim(text)
  if not trimmed.starts_with("<") {
    lines = list.read(text)
    return Reading { entries: lines.map(it => it.entry), labels: lines.map(it => "{it.number}") }
  }

  found = gpx.read(trimmed) catch _ { return Reading { flaw: :malformed } }
  Reading {
    entries: found.named.map(it => it.entry),
    labels: found.named.map(it => it.name),
    is_gpx: true,
    skipped_waypoints: found.skipped,
  }
}
