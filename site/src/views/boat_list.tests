import test_tabs { css }
import ../estuary/estuary { sturry }
import ../page_helpers { double_gate, open_on_phone, open_with, store_plan }
import ../positions
import ../rules/helpers { plan_of }

with test_tabs

test "the positions are listed, copied and downloaded" {
  tab = open_with([(216, 49), (222, 102), (205, 128)])
  tab.press_in("Mooring 1", "delete")
  tab.press_in("Mooring 2", "delete")
  tab.type("Tide", "400")
  tab.click("Positions")

  // That's 3,212.5 m south and 5,137.5 m east of the corner, which is 1.735' and 4.146'.
  expect tab.texts(css("tbody td")) == ["R03", "48°00.265' N", "012°15.854' W", "11.2 m"]

  tab.click("Copy")
  expect tab.copied()
    == "Receiver\tLatitude\tLongitude\tDepth at low water\nR03\t48°00.265' N\t012°15.854' W\t11.2 m\n"

  tab.click("Download GPX")
  expect tab.downloads()[0].body
    .contains(`<wpt lat="48.00442" lon="-12.26423"><name>R03</name></wpt>`)
}

test "the table, the copy and the file each have every mooring, even one that's supposed lost" {
  set_time_limit(120s)
  tab = open_with(double_gate)
  tab.click("Mooring 14")
  tab.click("Suppose lost")
  tab.click("Positions")
  tab.click("Copy")
  tab.click("Download GPX")

  chart = sturry()
  expected = positions.stations(chart, plan_of(chart, double_gate))
  rows = positions.as_text(expected).lines()
  expect rows[1..].map(it => Text(it.first_bytes(3)))
    == List.filled_by(14, i => "R{(i + 1).zero_pad(2)}")
  expect tab.texts(css("tbody td")).join("\t") == rows[1..].join("\t")
  expect tab.copied() == positions.as_text(expected)

  [file] = tab.downloads() else panic("there isn't one download")
  expect file.name == "moorings.gpx" and file.text() == positions.as_gpx(expected)
  expect file.text().lines().count(it => it.contains("<wpt ")) == 14
}

test "an empty plan has nothing to copy" {
  tab = open_with([])
  tab.click("Positions")
  expect tab.is_visible("No receiver is in the water yet.") and tab.is_disabled("Copy")
  tab.click("Close")
  expect not tab.is_visible("Copy")
}

test "no figure is cut off on a phone" {
  tab = open_on_phone(width: 375, height: 740)
  store_plan(tab, [(205, 128)])
  tab.click("Positions")
  expect not tab.overflows_horizontally(css(".stations"))
}
