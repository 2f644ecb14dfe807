import test_tabs { open_tab }
import ./page_helpers { double_gate, moorings, numbered, open_with, shown_plan, verdict }

with test_tabs

test "a plan outlasts a reload, even an empty one" {
  tab = open_tab("/")
  tab.press_in("Mooring 1", "shift+up")
  tab.press("enter")
  tab.reload()
  expect verdict(tab) == "Gate closed"

  tab.click("Clear the chart")
  tab.reload()
  expect moorings(tab).is_empty() and verdict(tab) == "Gate open"
}

test "a move in a full plan changes one mooring, through undo, redo and a reload" {
  set_time_limit(120s)
  tab = open_with(double_gate)
  expect shown_plan(tab) == numbered(double_gate)

  // This leaves 1 and 3 exactly 100 m apart.
  var moved = numbered(double_gate)
  moved[0] = (1, 217, 41)
  tab.press_in("Mooring 1", "right")
  tab.press("enter")
  expect shown_plan(tab) == moved
  tab.click("Undo")
  expect shown_plan(tab) == numbered(double_gate)
  tab.click("Redo")

  tab.press_in("Mooring 7", "delete")
  moved.remove(6)
  tab.reload()
  expect shown_plan(tab) == moved
}

test "each change can be undone and redone" {
  tab = open_tab("/")
  tab.press_in("Mooring 2", "delete")
  tab.click("Clear the chart")
  tab.click("Undo")
  expect moorings(tab) == ["1", "3", "4"]
  tab.press("ctrl+z")
  expect moorings(tab) == ["1", "2", "3", "4"] and tab.is_disabled("Undo")
  tab.press("ctrl+shift+z")
  tab.click("Redo")
  expect moorings(tab).is_empty() and tab.is_disabled("Redo")
}

test "a refused move leaves nothing to undo" {
  tab = open_tab("/")
  tab.press_in("Mooring 1", "shift+down")
  tab.press("enter")
  expect tab.is_visible("That's dry land. Receiver 1 is back where it was.")
  expect tab.is_disabled("Undo")
}

test "two tabs that change the plan at once keep each other's work" {
  (first, second) = (open_tab("/"), open_tab("/"))
  first.press_in("Mooring 1", "shift+up")
  second.press_in("Mooring 4", "delete")
  first.press("enter")
  for tab in [first, second] {
    expect moorings(tab) == ["1", "2", "3"] and verdict(tab) == "Gate closed"
  }

  expect second.is_disabled("Undo")
}

test "a saved mooring on drying ground or in the lane stays on the boat" {
  expect moorings(open_with([(189, 180), (140, 60), (200, 114)])) == ["2"]
}

test "planning goes on when the browser has no room to save" {
  tab = open_tab("/")
  tab.set_storage_full(true)
  tab.press_in("Mooring 2", "delete")
  expect moorings(tab) == ["1", "3", "4"]
}
