import test_tabs { BrowserTab, css, open_tab, role, wait }
import ../page_helpers {
  double_gate, numbered, open_with, set_weather, shown_plan, shown_summary, shows_ranges, verdict,
}

with test_tabs

const labels: List<Text> = ["Calm, m", "Choppy, m", "Rough, m"]

const closed_in_18 =
  "Closed in 18 of 27 conditions. In 18 of those, it holds with any one receiver lost."

const closed_in_5 =
  "Closed in 5 of 27 conditions, but in each a single lost receiver could open it."

fn boxes(tab: BrowserTab) -> List<Text> { labels.map(it => tab.value(it)) }

fn fill(tab: BrowserTab, calm: Str, choppy: Str, rough: Str) {
  for i, typed in [calm, choppy, rough] { tab.type(labels[i], typed) }
}

fn use_ranges(tab: BrowserTab, calm: Int, choppy: Int, rough: Int) {
  tab.click("Ranges")
  fill(tab, "{calm}", "{choppy}", "{rough}")
  tab.click("Use these ranges")
  expect tab.count(css("dialog")) == 0
}

fn final_summary(tab: BrowserTab) -> Text {
  wait(1s)
  shown_summary(tab)
}

fn weak_links(tab: BrowserTab) -> List<Text> { tab.texts(css(".weak-links button")) }

test "case 1: her ranges open the double gate in rough weather, but only once she uses them" {
  set_time_limit(120s)
  tab = open_with(double_gate)
  set_weather(tab, "Rough")
  tab.click("Ranges")
  expect verdict(tab) == "Gate closed" and boxes(tab) == ["500", "400", "300"]
  fill(tab, "450", "350", "250")
  tab.press("escape")
  expect tab.count(css("dialog")) == 0 and tab.stored(:unsent, "ranges") is none
  expect shows_ranges(tab, 500, 400, 300) and verdict(tab) == "Gate closed"

  tab.click("Ranges")
  expect boxes(tab) == ["500", "400", "300"]
  fill(tab, "450", "350", "250")
  tab.click("Use these ranges")
  expect shows_ranges(tab, 450, 350, 250)
  expect verdict(tab) == "Gate open" and tab.count(css(".thread")) == 1
  expect tab.has_text(css(".verdict p"), "In rough weather with 0.5 m of tide")
  expect final_summary(tab) == closed_in_18
  expect shown_plan(tab) == numbered(double_gate) and tab.is_disabled("Undo")
}

test "case 2: a meter of rough range changes the weak links, or opens the gate" {
  set_time_limit(120s)
  tab = open_with(double_gate)
  set_weather(tab, "Rough")
  for rough in [277, 276, 263, 262] {
    tab.click("Ranges")
    tab.type("Rough, m", "{rough}")
    tab.press("enter")
    expect shows_ranges(tab, 500, 400, rough)
    expect verdict(tab) == if rough == 262 { "Gate open" } else { "Gate closed" }
    expect tab.is_visible("In these conditions the gate holds, whichever one it is.")
      == (rough == 277)
    expect weak_links(tab).join(" ") == if rough is 276 | 263 { "6 10" } else { "" }
  }
}

test "case 3: the longest range closes the example's gate, until the tide opens it" {
  set_time_limit(120s)
  tab = open_tab("/")
  use_ranges(tab, 800, 400, 50)
  expect verdict(tab) == "Gate closed" and weak_links(tab) == ["1", "2", "3"]

  // The circles are drawn in squares of 25 m.
  for receiver in 1..=4 {
    expect tab.attribute(css("#glow-{receiver} .paper-circle"), "r") == "32"
  }

  tab.type("Tide", "250")
  expect verdict(tab) == "Gate open" and final_summary(tab) == closed_in_5
}

test "case 4: figures that can't be used are refused with a reason, and no range changes" {
  set_time_limit(120s)
  tab = open_tab("/")
  tab.click("Ranges")
  must_be = "range must be a whole number of meters, from 50 to 800."
  for (calm, choppy, rough, reason) in [
    ("801", "400", "300", "The calm {must_be}"),
    ("500", "400", "49", "The rough {must_be}"),
    ("500", "400", "250.5", "The rough {must_be}"),
    ("500", "far", "300", "The choppy {must_be}"),
    ("500", "", "300", "The choppy {must_be}"),
    ("600", "400", "49", "The rough {must_be}"),
    ("350", "400", "300", "The choppy range can't be longer than the calm one."),
    ("600", "400", "450", "The rough range can't be longer than the choppy one."),
  ] {
    fill(tab, calm, choppy, rough)
    expect tab.count(role(:alert)) == 0
    tab.click("Use these ranges")
    expect tab.texts(role(:alert)) == ["{reason} No range has changed."]
    expect boxes(tab) == [calm, choppy, rough]
    expect shows_ranges(tab, 500, 400, 300) and tab.stored(:unsent, "ranges") is none
  }
}

test "the usual ranges only fill the boxes, and closing leaves hers in use" {
  tab = open_tab("/")
  use_ranges(tab, 450, 350, 250)
  tab.click("Ranges")
  expect boxes(tab) == ["450", "350", "250"]
  tab.type("Calm, m", "far")
  tab.click("Use these ranges")
  tab.click("Usual ranges")
  expect boxes(tab) == ["500", "400", "300"] and tab.count(role(:alert)) == 0
  tab.click("Close")
  expect tab.count(css("dialog")) == 0 and shows_ranges(tab, 450, 350, 250)
}
