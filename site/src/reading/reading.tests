import ../rules/helpers { at }
import ./samples { plotter_file }

test "text is GPX if it begins with <, after any white space" {
  expect Reading.of(each("", "\n \t", "\u{feff}\u{a0}") + plotter_file)
    == Reading { entries: [at(7, 216, 41)], labels: ["R07"], is_gpx: true, skipped_waypoints: 1 }
  expect Reading.of("\nsee <gpx/>") == Reading { entries: [:unreadable], labels: ["2"] }
  expect Reading.of("<R07 48.024 -12.26053") == Reading { flaw: :malformed }
}

test "a megabyte is read, and a byte more is refused" {
  full = "R07 48.024 -12.26053".pad_end(1_000_000)
  expect Reading.of(full).entries == [at(7, 216, 41)]
  expect Reading.of(full + " ") == Reading { flaw: :too_large }
}
