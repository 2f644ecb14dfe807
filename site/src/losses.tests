import test_tabs { BrowserTab, css, open_tab }
import ./page_helpers { open_with, set_weather, verdict, weak_links }

with test_tabs

// 1 and 4 each span North Gut. The main channel needs both 2 and 3, and the Wade is dry.
fn open_closed_gate() -> BrowserTab { open_with([(216, 49), (222, 102), (206, 125), (221, 49)]) }

test "the weak links are listed, and marked on the chart" {
  tab = open_closed_gate()
  expect weak_links(tab) == ["2", "3"]
  expect tab.texts(css(".mooring .weak")) == ["2", "3"]

  tab.press_in("Mooring 4", "delete")
  expect weak_links(tab) == ["1", "2", "3"]

  set_weather(tab, "Rough")
  expect tab.has_text(css(".weak-links"), "Close the gate first") and tab.count(css(".weak")) == 0
}

test "losing a weak link shows the gap that it leaves, and changes no mooring" {
  tab = open_closed_gate()
  tab.click("Lose receiver 3")
  expect verdict(tab) == "Gate open without 3" and tab.is_visible("down the main channel")
  expect tab.count(css("#glow-3 .glow")) == 0 and tab.count(css(".glow")) == 3
  expect tab.is_disabled("Undo")

  tab.click("Put it back")
  expect verdict(tab) == "Gate closed" and tab.count(css(".glow")) == 4
}

test "the gate stays closed without a receiver that another stands in for" {
  tab = open_closed_gate()
  tab.click("Mooring 4")
  tab.click("Suppose lost")
  expect verdict(tab) == "Gate closed without 4"
}

test "a receiver that has been brought aboard is no longer lost" {
  tab = open_closed_gate()
  tab.click("Lose receiver 2")
  tab.press_in("Mooring 2", "delete")
  expect verdict(tab) == "Gate open"
  tab.click("Undo")
  expect verdict(tab) == "Gate closed"
}
