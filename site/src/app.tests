import test_tabs { BrowserTab, css, open_tab }
import ./drawing/paths { covers }

with test_tabs

test "the chart draws land, flats and water where they are" {
  tab = open_tab("/")
  coast = tab.attribute(css(".coast"), "d") else panic("there's no coast")
  flats = tab.attribute(css(".flats"), "d") else panic("there are no flats")

  // These are on Heron Island, on the Wade and in the main channel.
  expect covers(coast, 220, 75) and not covers(coast, 189, 180) and not covers(coast, 220, 110)
  expect covers(flats, 189, 180) and not covers(flats, 220, 110)
}
