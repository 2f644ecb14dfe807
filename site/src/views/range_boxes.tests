import test_tabs { BrowserTab, css, open_tab, role }
import ../page_helpers {
  double_gate, example_plan, moorings, notices, numbered, open_on_phone, open_planner, open_with,
  save_of, set_weather, shown_plan, shown_summary, shows_ranges, verdict, wait_for_grades,
  weak_links,
}
import ./reader_helpers { enter, final_findings, findings, use_them }

with test_tabs

const labels: List<Text> = ["Calm, m", "Choppy, m", "Rough, m"]

const closed_in_18 =
  "Closed in 18 of 27 conditions. In 18 of those, it holds with any one receiver lost."

const closed_in_5 =
  "Closed in 5 of 27 conditions, but in each a single lost receiver could open it."

fn boxes(tab: BrowserTab) -> List<Text> { labels.map(it => tab.value(it)) }

fn fill(tab: BrowserTab, calm: Str, choppy: Str, rough: Str) {
  for i, typed in [calm, choppy, rough] { tab.type(labels[i], typed) }
}

fn use_ranges(tab: BrowserTab, calm: Int, choppy: Int, rough: Int) {
  tab.click("Ranges")
  fill(tab, "{calm}", "{choppy}", "{rough}")
  tab.click("Use these ranges")
  expect tab.count(css("dialog")) == 0
}

fn final_summary(tab: BrowserTab) -> Text {
  wait_for_grades()
  shown_summary(tab)
}

test "her ranges open the double gate in rough weather, but only once she uses them" {
  set_time_limit(120s)
  tab = open_with(double_gate)
  set_weather(tab, "Rough")
  tab.click("Ranges")
  expect verdict(tab) == "Gate closed" and boxes(tab) == ["500", "400", "300"]
  fill(tab, "450", "350", "250")
  tab.press("escape")
  expect tab.count(css("dialog")) == 0 and tab.stored(:unsent, "ranges") is none
  expect shows_ranges(tab, 500, 400, 300) and verdict(tab) == "Gate closed"

  tab.click("Ranges")
  expect boxes(tab) == ["500", "400", "300"]
  fill(tab, "450", "350", "250")
  tab.click("Use these ranges")
  expect shows_ranges(tab, 450, 350, 250)
  expect verdict(tab) == "Gate open" and tab.count(css(".thread")) == 1
  expect tab.has_text(css(".verdict p"), "In rough weather with 0.5 m of tide")
  expect final_summary(tab) == closed_in_18
  expect shown_plan(tab) == numbered(double_gate) and tab.is_disabled("Undo")
}

test "a meter of rough range changes the weak links, or opens the gate" {
  set_time_limit(120s)
  tab = open_with(double_gate)
  set_weather(tab, "Rough")
  for rough in [277, 276, 263, 262] {
    tab.click("Ranges")
    tab.type("Rough, m", "{rough}")
    tab.press("enter")
    expect shows_ranges(tab, 500, 400, rough)
    expect verdict(tab) == if rough == 262 { "Gate open" } else { "Gate closed" }
    expect tab.is_visible("In these conditions the gate holds, whichever one it is.")
      == (rough == 277)
    expect weak_links(tab).join(" ") == if rough is 276 | 263 { "6 10" } else { "" }
  }
}

test "the longest range closes the example's gate, until the tide opens it" {
  set_time_limit(120s)
  tab = open_tab("/")
  use_ranges(tab, 800, 400, 50)
  expect verdict(tab) == "Gate closed" and weak_links(tab) == ["1", "2", "3"]

  // The circles are drawn in squares of 25 m.
  for receiver in 1..=4 {
    expect tab.attribute(css("#glow-{receiver} .paper-circle"), "r") == "32"
  }

  tab.type("Tide", "250")
  expect verdict(tab) == "Gate open" and final_summary(tab) == closed_in_5
}

test "figures that can't be used are refused with a reason, and no range changes" {
  set_time_limit(120s)
  tab = open_tab("/")
  tab.click("Ranges")
  must_be = "range must be a whole number of meters, from 50 to 800."
  for (calm, choppy, rough, reason) in [
    ("801", "400", "300", "The calm {must_be}"),
    ("500", "400", "49", "The rough {must_be}"),
    ("500", "400", "250.5", "The rough {must_be}"),
    ("500", "far", "300", "The choppy {must_be}"),
    ("500", "", "300", "The choppy {must_be}"),
    ("600", "400", "49", "The rough {must_be}"),
    ("350", "400", "300", "The choppy range can't be longer than the calm one."),
    ("600", "400", "450", "The rough range can't be longer than the choppy one."),
  ] {
    fill(tab, calm, choppy, rough)
    expect tab.count(role(:alert)) == 0
    tab.click("Use these ranges")
    expect tab.texts(role(:alert)) == ["{reason} No range has changed."]
    expect boxes(tab) == [calm, choppy, rough]
    expect shows_ranges(tab, 500, 400, 300) and tab.stored(:unsent, "ranges") is none
  }
}

test "the usual ranges only fill the boxes, and closing leaves hers in use" {
  tab = open_tab("/")
  use_ranges(tab, 450, 350, 250)
  tab.click("Ranges")
  expect boxes(tab) == ["450", "350", "250"]
  tab.type("Calm, m", "far")
  tab.click("Use these ranges")
  tab.click("Usual ranges")
  expect boxes(tab) == ["500", "400", "300"] and tab.count(role(:alert)) == 0
  tab.click("Close")
  expect tab.count(css("dialog")) == 0 and shows_ranges(tab, 450, 350, 250)
}

test "the preview of positions is for her ranges, and follows another tab's" {
  set_time_limit(120s)
  tab = open_tab("/")
  use_ranges(tab, 450, 350, 250)
  enter(tab, ["R07 48°01.440' N 012°15.632' W"])
  expect final_findings(tab) == [closed_in_5]

  use_ranges(open_tab("/"), 500, 400, 300)
  expect findings(tab) == ["Trying all 27 conditions…"]
  expect final_findings(tab)
    == ["Closed in 10 of 27 conditions, but in each a single lost receiver could open it."]
}

test "her ranges reach another tab, and outlast a reload, a clearing and its undo" {
  set_time_limit(300s)
  (first, second) = (open_with(double_gate), open_tab("/"))
  use_ranges(first, 450, 350, 250)
  expect shows_ranges(second, 450, 350, 250) and final_summary(second) == closed_in_18
  first.reload()
  expect shows_ranges(first, 450, 350, 250) and final_summary(first) == closed_in_18
  for button in ["Clear the chart", "Undo"] {
    first.click(button)
    expect shows_ranges(first, 450, 350, 250)
  }

  for button in ["Ranges", "Usual ranges", "Use these ranges"] { first.click(button) }
  for tab in [first, second] {
    expect final_summary(tab)
      == "Closed in all 27 conditions, even with any one receiver lost. Load the boat!"
  }
}

test "ranges that are cut short cost no mooring, and the notice goes once she uses some" {
  set_time_limit(120s)
  tab = open_with(double_gate)
  tab.store(:unsent, "ranges", `{"calm":450,"cho`)
  tab.reload()
  expect moorings(tab).size == 14 and shows_ranges(tab, 500, 400, 300)
  expect notices(tab).size == 1 and notices(tab)[0].contains("saved ranges")

  (calm, choppy, rough) = each((450, 350, 250), (500, 400, 300))
  use_ranges(tab, calm, choppy, rough)
  expect notices(tab).is_empty()
  tab.reload()
  expect notices(tab).is_empty() and shows_ranges(tab, calm, choppy, rough)
  expect tab.stored(:unsent, "moorings") == save_of(numbered(double_gate))
}

test "on a phone, the boxes and the buttons can all be reached" {
  set_time_limit(120s)
  tab = open_on_phone(has_touch_screen: true)
  tab.tap("Ranges")
  fill(tab, "450", "350", "far")
  tab.tap("Use these ranges")
  for part in ["html", "dialog", ".weathers button"] {
    expect not tab.overflows_horizontally(css(part))
  }

  for label in labels + ["Usual ranges", "Use these ranges"] {
    it = tab.bounding_box(label)
    expect it.x >= 0.0 and it.x + it.width <= 390.0 and it.y >= 0.0 and it.y + it.height <= 800.0
  }

  tab.type("Rough, m", "250")
  tab.tap("Use these ranges")
  expect shows_ranges(tab, 450, 350, 250)
}

test "keys in the boxes leave the chart and its selected mooring alone" {
  set_time_limit(120s)
  tab = open_planner()
  tab.press_in("Mooring 4", "delete")
  tab.click("Mooring 2")
  tab.click("Ranges")
  for label in labels {
    tab.focus(label)
    for key in ["left", "up", "right", "down", "home", "delete"] { tab.press(key) }
  }

  expect boxes(tab) == ["00", "00", "00"]
  tab.press("ctrl+z")
  tab.press_in("Usual ranges", "ctrl+z")
  tab.press("escape")
  expect shown_plan(tab) == example_plan[..3] and tab.texts(css(".mooring .selected")) == ["2"]
}

test "changing the ranges is no move, in this tab or another, and no move changes them" {
  set_time_limit(120s)
  (tab, other) = (open_tab("/"), open_tab("/"))
  tab.click("Choppy, 2.0 m: Not tried yet")
  tab.press_in("Mooring 4", "delete")
  tab.press_in("Mooring 3", "delete")
  tab.click("Undo")
  use_ranges(tab, 600, 500, 400)
  use_ranges(other, 450, 350, 250)
  expect tab.has_text(css(".verdict p"), "In choppy weather with 2.0 m of tide")
  for (button, left) in [("Redo", "12"), ("Undo", "123"), ("Undo", "1234")] {
    tab.click(button)
    expect moorings(tab).join("") == left and shows_ranges(tab, 450, 350, 250)
  }

  expect tab.is_disabled("Undo")
  enter(tab, ["R07 48.02400 -12.26053"])
  tab.click(use_them)
  expect moorings(tab).size == 5 and shows_ranges(tab, 450, 350, 250)
}

test "of two tabs with their boxes open, the last to use them sets all three ranges" {
  set_time_limit(120s)
  (first, second) = (open_tab("/"), open_tab("/"))
  first.click("Ranges")
  first.type("Choppy, m", "450")
  use_ranges(second, 350, 300, 250)
  expect shows_ranges(first, 350, 300, 250) and boxes(first) == ["500", "450", "300"]
  first.click("Use these ranges")
  for tab in [first, second] { expect shows_ranges(tab, 500, 450, 300) }
}

test "her ranges apply when the browser has no room to save them, even over damaged ones" {
  set_time_limit(120s)
  tab = open_tab("/")
  if each(false, true) { tab.store(:unsent, "ranges", "[") }
  tab.set_storage_full(true)
  use_ranges(tab, 450, 350, 250)
  expect shows_ranges(tab, 450, 350, 250) and notices(tab).is_empty()
}

test "the copy and the file don't depend on the ranges, though the sentence above them does" {
  set_time_limit(120s)
  tab = open_tab("/")
  for button in ["Positions", "Copy", "Download GPX", "Close"] { tab.click(button) }
  usual_copy = tab.copied()
  use_ranges(tab, 800, 400, 50)
  for button in ["Positions", "Copy", "Download GPX"] { tab.click(button) }
  expect usual_copy is not none and tab.copied() == usual_copy
  expect tab.downloads()[1].body == tab.downloads()[0].body
  wait_for_grades()
  expect tab.is_visible("{closed_in_5} Depths are at low water.")
}
