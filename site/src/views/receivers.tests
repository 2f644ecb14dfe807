import test_tabs { BrowserTab, css }
import ../page_helpers {
  double_gate, land, numbered, open_on_phone, shown_as_selected, shown_plan, spot_of, store_plan,
  swipe,
}
import ../point { Point }

with test_tabs

// Returns the receivers that are selected afterward.
fn tap_beside(tab: BrowserTab, receiver: Int, east: F64 = 0.0, south: F64 = 0.0) -> List<Text> {
  middle = spot_of(tab, "Mooring {receiver}")
  land(tab, 1, Point { x: middle.x + east, y: middle.y + south })
  tab.finger_up()
  shown_as_selected(tab)
}

test "a finger on the middle of a buoy drags that one, though another is 300 m away" {
  set_time_limit(120s)
  (receiver, after) = each((1, [(190, 41), (216, 53)]), (2, [(216, 41), (190, 53)]))
  tab = open_on_phone()
  store_plan(tab, [(216, 41), (216, 53)])
  swipe(tab, spot_of(tab, "Mooring {receiver}"), east: -30.0)
  expect shown_plan(tab) == numbered(after)
}

test "a tap selects the buoy that shows under it, or else the nearest" {
  set_time_limit(120s)
  tab = open_on_phone()
  store_plan(tab, double_gate)
  expect tap_beside(tab, 1, east: -5.0) == ["1"]
  expect tap_beside(tab, 3) == ["3"]
  expect shown_plan(tab) == numbered(double_gate) and tab.is_disabled("Undo")

  store_plan(tab, double_gate[..2])
  expect tap_beside(tab, 1, south: 9.0) == ["1"]
  expect shown_plan(tab) == numbered(double_gate[..2]) and tab.is_disabled("Undo")
}
