import test_tabs { BrowserTab, css, wait }
import ./page_helpers {
  double_gate, grading_time, open_with, shown_summary, store_ranges, verdict, wait_for_grades,
}

with test_tabs

// A row for each weather and a letter for each tide: o for open, f for fragile and s for sturdy.
fn shown_tiles(tab: BrowserTab) -> List<Text> {
  ["Calm", "Choppy", "Rough"].map(weather => {
    var row = ""
    for tide in ["0.0", "0.5", "1.0", "1.5", "2.0", "2.5", "3.0", "3.5", "4.0"] {
      for mark in ["open", "fragile", "sturdy"] {
        if tab.count(css(".tile[aria-label^=\"{weather}, {tide} m\"] .{mark}")) == 1 {
          row.add(mark.first_bytes(1))
        }
      }
    }

    row
  })
}

test "fourteen receivers are enough for every weather, every tide and any one loss" {
  set_time_limit(120s)
  tab = open_with(double_gate)
  wait_for_grades()
  expect shown_summary(tab)
    == "Closed in all 27 conditions, even with any one receiver lost. Load the boat!"
  expect tab.count(css(".tile .sturdy")) == 27
  expect tab.is_visible("In these conditions the gate holds, whichever one it is.")

  // The old plan's grades go at once, before the new ones are known.
  tab.click("Clear the chart")
  expect tab.count(css(".tile .sturdy")) == 0
  wait_for_grades()
  expect shown_summary(tab) == "Open in all 27 conditions."
}

test "each tile agrees with the verdict that it leads to" {
  set_time_limit(120s)
  tab = open_with([(216, 49), (222, 102), (206, 125)])
  wait_for_grades()

  // Nothing guards the Wade, and in rough weather one receiver can't span North Gut.
  expect shown_summary(tab)
    == "Closed in 10 of 27 conditions, but in each a single lost receiver could open it."
  for (tile, expected) in [
    ("Choppy, 2.0 m: Closed", "Gate closed"),
    ("Calm, 2.5 m: Open", "Gate open"),
    ("Calm, 0.0 m: Closed", "Gate closed"),
    ("Rough, 0.0 m: Open", "Gate open"),
  ] {
    tab.click(tile)
    expect verdict(tab) == expected
  }
}

test "a gate that's doubled everywhere but the Wade can spare a receiver only while that's shut" {
  set_time_limit(120s)
  tab = open_with(double_gate[..10] + [(216, 170)])
  wait_for_grades()

  // The Wade is shut at five tides. One receiver spans it at the other four in calm weather, and at
  // three in choppy, when it falls just short of the shore at high water.
  expect shown_summary(tab)
    == "Closed in 22 of 27 conditions. In 15 of those, it holds with any one receiver lost."
  expect shown_tiles(tab) == ["sssssffff", "sssssfffo", "sssssoooo"]
}

test "a change that comes while the tiles are being graded leaves none of the old plan's" {
  set_time_limit(120s)
  tab = open_with(double_gate[..10] + [(216, 170)])
  wait(100ms)
  expect shown_tiles(tab)[0] == "sssssffff" and shown_summary(tab) == "Trying all 27 conditions…"
  tab.press_in("Mooring 11", "delete")
  wait_for_grades()
  expect shown_tiles(tab) == ["sssssoooo", "sssssoooo", "sssssoooo"]
}

test "new ranges leave none of the old ones' tiles, even if those are still being graded" {
  set_time_limit(120s)
  tab = open_with(double_gate)
  wait(each(100ms, grading_time))
  expect shown_tiles(tab)[0] == "sssssssss"
  store_ranges(tab, 500, 250, 50)
  expect tab.count(css(".tile .mark")) == 0 and shown_summary(tab) == "Trying all 27 conditions…"
  wait(100ms)
  store_ranges(tab, 250, 250, 250)
  wait_for_grades()
  expect shown_tiles(tab) == ["ooooooooo", "ooooooooo", "ooooooooo"]
}

test "ranges that come while a receiver is being carried leave none of the old ones' tiles" {
  set_time_limit(480s)
  tab = open_with(double_gate)
  wait_for_grades()
  tab.press_in("Mooring 1", "right")
  expect tab.count(css(".tile .sturdy")) == 27
  store_ranges(tab, 450, 350, 250)
  wait_for_grades()
  expect tab.count(css(".tile .mark")) == 0 and shown_summary(tab) == "Trying all 27 conditions…"
  tab.press("escape")
  wait_for_grades()
  expect shown_tiles(tab) == ["sssssssss", "sssssssss", "ooooooooo"]
}
