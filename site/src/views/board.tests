import test_tabs { css }
import ../page_helpers { open_planner }

with test_tabs

test "a chart that isn't zoomed in stays still when the keys move a mooring" {
  tab = open_planner()
  at_rest = tab.bounding_box(css("#chart"))
  tab.press_in("Mooring 4", "shift+up")
  tab.press("enter")
  expect tab.bounding_box(css("#chart")) == at_rest
}
