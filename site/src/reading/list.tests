import ../rules/grid { Square }
import ../rules/helpers { at, chart_of, deep, plan_of }

fn only_entry(line: Str) -> Entry {
  [it] = read(line) else panic("there isn't one entry")
  it.entry
}

test "every way of writing a position gives the same square" {
  line = each(
    "R07\t48°01.440' N\t012°15.632' W\t4.2 m",
    "r7 48 01.440 N 12 15.632 W",
    "7,48°01.440’ N,12°15.632’ W",
    "  007 , 48° 1.44'n ,\t12°15.632w  ",
    "R07\u{a0}48°01.440'\u{a0}N\u{a0}012°15.632'\u{202f}W",
    "\u{feff}R07 48.02400 N 12.26053 W",
    "R07, 48.02400° N, 12.26053° W",
    "R07 48.02400 -12.26053 new battery",
    "R07 48.02400 −12.26053 east of the buoy",
    "R07,48.02400,-12.26053,E,,5",
    "R07 48 01.440 N -12.26053 15 W",
    "R07 48.024 12 15.632 W 5",
  )

  expect only_entry(line) == at(7, 216, 41)
}

test "whole degrees and whole minutes need no decimals" {
  expect only_entry(each("7 48 -12.25", "7 48 12.25 W", "7 48 12 15 W", "7 48°0'N 12°15'W"))
    == at(7, 247, 148)
}

test "what could be read in two ways, or in none, can't be read" {
  line = each(
    `R09 48°01'26.4" N 012°15'37.9" W`,
    "R09 48 01 26.4 N 012 15 37.9 W",
    "R10 47°60.000' N 012°15.632' W",
    "R10 48°01.440' N 012°99999999999999999999' W",
    "R07 48.5°01.440' N 012°15.632' W",
    "R07 48°01.440' 012°15.632'",
    "R07 48 01.440 12 15.632",
    "R07 48 01.440 -12 15.632",
    "R07 48 01.440 N 12 15.632",
    "R07 48 01.440 N -12 15.632",
    "R07 48.024 -12 15.632 W",
    "R07 48.024 -12.26053 W",
    "R07 48.024 -12.26053 E",
    "R07 -48.024 S 12.26053 W",
    "R07 12.26053 W 48.024 N",
    "R07 48.024 N 12.26053 N",
    "R07 48,01 N 12,15 W",
    "R07 48°01,440' N 012°15,632' W",
    "R07,,48.024,-12.26053",
    "R07 48.024-12.26053",
    "R07 48.024 -12.26053x",
    "R07 48.024 -12.26.053",
    "R07 48.024 -12.",
    "R07 4.8024e1 -12.26053",
    "R07 48.024",
    "R07",
    "R 7 48.024 -12.26053",
    "R07a 48.024 -12.26053",
    "48.024 -12.26053",
    "# R07 48.024 -12.26053",
    "Receiver 7 48.024 -12.26053",
    "Receiver\tLatitude\tLongitude\tDepth at low water R07 48.024 -12.26053",
    ",,,",
  )

  expect only_entry(line) == :unreadable
}

test "a number that's no receiver's can still be read" {
  expect only_entry("{each("R15", "0", "r99999999999999999999")} 48.024 -12.26053")
    == :position(none, Square { x: 216, y: 41 })
}

test "the other hemispheres, and the rest of the world, are off the chart" {
  place = each(
    "48.01140 12.25851",
    "48.01140 12.25851 E",
    "-48.01140 -12.25851",
    "48 01.440 S 12 15.632 W",
    "0 -0",
    "65535 -65535",
    "99999999999999999999 -12.25851",
  )

  expect only_entry("R08 {place}") == :position(8, none)
}

test "a square holds its north and west edges, however many decimals there are" {
  expect only_entry("R06 48°00.516' N 012°15.672' W") == at(6, 214, 109)
  expect only_entry("R06 48°00.515' N 012°15.672' W") == at(6, 214, 110)
  expect only_entry("R06 48°02.000' N 012°20.000' W") == at(6, 0, 0)
  expect only_entry("R06 48°00.778' N 012°20.001' W") == :position(6, none)
  expect only_entry("R06 48°02.{"0".repeat(40)}1' N 012°20' W") == :position(6, none)
  expect only_entry("R06 48.0{"3".repeat(40)} -12.{"3".repeat(40)}") == at(6, 0, 0)
  expect only_entry("R06 48.03 -12.{"3".repeat(40)}4") == :position(6, none)

  // 5,500 m south is 2.96976', and 8,000 m east is 6.45682'.
  expect only_entry("R06 47°59.0303' N 012°13.5432' W") == at(6, 319, 219)
  expect only_entry("R06 47°59.0302' N 012°13.5432' W") == :position(6, none)
  expect only_entry("R06 47°59.0303' N 012°13.5431' W") == :position(6, none)
}

type Offset = Int where -1000 <= it <= 12_000

test "decimal degrees go to the square that plain arithmetic gives" (south: Offset, east: Offset) {
  // These are in hundred-thousandths of a degree.
  (north, west) = (4_803_400 - south / 2, 1_233_400 - east)
  x = ((740 * 100_000 - west * 60) * 1239).floor_div(25 * 100_000)
  y = ((2882 * 100_000 - north * 60) * 1852).floor_div(25 * 100_000)
  latitude = "{north / 100_000}.{(north % 100_000).zero_pad(5)}"
  expect only_entry("1 {latitude} -12.{(west % 100_000).zero_pad(5)}") == at(1, x, y)
}

test "blank lines and the heading are skipped but counted, whatever ends a line" {
  lines = [
    positions.heading,
    "R01 48.024 -12.26053 ok",
    " \t",
    "Receiver,Latitude,Longitude,Depth at low water",
    "R02 48.024 -12.26053 ok",
    "Receiver  Latitude  Longitude  Depth at low water",
    "thanks",
  ]

  expect read(
    lines.join(each("\n", "\r\n", "\r", "\u{b}", "\u{c}", "\u{85}", "\u{2028}", "\u{2029}"))
  )
    == [
      Line { number: 2, entry: at(1, 216, 41) },
      Line { number: 5, entry: at(2, 216, 41) },
      Line { number: 7, entry: :unreadable },
    ]
}

test "what Copy writes reads back, in every row and column and for every receiver" {
  estuary = chart_of(_ => deep)
  for start in 0..320 {
    places = List.filled_by(14, i => ((start + 20 * i) % 320, (start + 10 * i) % 220))
    text = positions.as_text(positions.stations(estuary, plan_of(estuary, places)))
    expect read(text).map(it => it.entry)
      == List.filled_by(14, i => at(i + 1, places[i].0, places[i].1))
  }
}

type Form = with_marks | bare_minutes | with_minus | with_letters
type Gap = space | tab | comma | comma_and_space | no_break_space

// A position that's well inside the chart, or else a degree to its north.
data Written { form: Form, gap: Gap, north: u8, west: u8, is_on_chart: Bool }

fn text_of(gap: Gap) -> Str {
  match gap {
    :space => " "
    :tab => "\t"
    :comma => ","
    :comma_and_space => ", "
    :no_break_space => "\u{a0}"
  }
}

fn Written.text(self) -> Text {
  (north, west, gap) = (@north.zero_pad(3), @west.zero_pad(3), text_of(@gap))
  degrees = if @is_on_chart { 48 } else { 49 }
  match @form {
    :with_marks => "{degrees}°01.{north}' N{gap}012°15.{west}' W"
    :bare_minutes => "{degrees} 1.{north}n{gap}12 15.{west}w"
    :with_minus => "{degrees}.01{north}{gap}-12.25{west}"
    :with_letters => "{degrees}.01{north}° N{gap}12.25{west} W"
  }
}

// None of these makes a position on the chart, with each other or with half of a written one.
const notes: List<Text> = ["R08", "8", "7.4 m", "12.5", "2027-01-08 14:05", "new battery", ",", "é"]
type Note = Int where 0 <= it < 8
type Column = note(Note) | position(Written)

test "a line is one position exactly when none of its further columns is another on the chart" (
  first: Written,
  further: List<(Gap, Column)>,
) {
  alone = "R07 {first.text()}"
  var line = copy alone
  for (gap, column) in further {
    line += text_of(gap)
    line += match column {
      :note(it) => notes[it]
      :position(it) => it.text()
    }
  }

  expect only_entry(alone) is :position(_, place) and (place is not none) == first.is_on_chart
  if further.any(((_, column)) => column is :position(it) and it.is_on_chart) {
    expect only_entry(line) == :several_positions(7)
  } else {
    expect only_entry(line) == only_entry(alone)
  }
}

test "a second position is found whatever is wrong with the first, and after a megabyte of notes" {
  second = "48.01140 -12.25851"
  expect only_entry("R15 0.5 -0.5 {second}") == :several_positions(none)
  expect only_entry("R07 {second} {second}") == :several_positions(7)
  expect only_entry("R07 48.024 -12.26053 7.4 mR08 {second}") == :several_positions(7)
  expect only_entry("R07 48.024 -12.26053R08 {second}") == :unreadable
  expect only_entry("R07 48.024 -12.26053 {each("48 ", ",,,", "   ").repeat(333_000)}{second}")
    == :several_positions(7)
}

test "a second position that couldn't be read on a line of its own is ignored" {
  further = each(`48°01'26.4" N 012°15'37.9" W`, "(48.01140 -12.25851)", "-12.25851 48.01140")
  expect only_entry("R07 48.024 -12.26053 {further}") == at(7, 216, 41)
}
