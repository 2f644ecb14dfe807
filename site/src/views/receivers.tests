import random
import test_tabs { BrowserTab, css }
import ../input/pixel { Pixel }
import ../page_helpers {
  double_gate, land, numbered, open_on_phone, partway, press_at, shown_as_selected, shown_plan,
  slide, spot_of, spot_of_square, store_plan, swipe,
}

with test_tabs

// Returns the receivers that are selected afterward.
fn tap_beside(tab: BrowserTab, receiver: Int, east: F64 = 0.0, south: F64 = 0.0) -> List<Text> {
  middle = spot_of(tab, "Mooring {receiver}")
  press_at(tab, :finger, Pixel { x: middle.x + east, y: middle.y + south })
  shown_as_selected(tab)
}

test "a finger on the middle of a buoy drags that one, though another is 300 m away" {
  set_time_limit(120s)
  (receiver, after) = each((1, [(190, 41), (216, 53)]), (2, [(216, 41), (190, 53)]))
  tab = open_on_phone()
  store_plan(tab, [(216, 41), (216, 53)])
  swipe(tab, spot_of(tab, "Mooring {receiver}"), east: -30.0)
  expect shown_plan(tab) == numbered(after)
}

test "a tap selects the buoy that shows under it, or else the nearest" {
  set_time_limit(120s)
  tab = open_on_phone()
  store_plan(tab, double_gate)
  expect tap_beside(tab, 1, east: -5.0) == ["1"]
  expect tap_beside(tab, 3) == ["3"]
  expect shown_plan(tab) == numbered(double_gate) and tab.is_disabled("Undo")

  store_plan(tab, double_gate[..2])
  expect tap_beside(tab, 1, south: 9.0) == ["1"]
  expect shown_plan(tab) == numbered(double_gate[..2]) and tab.is_disabled("Undo")
}

// These are as close as moorings can be, or nearly, and their numbers are in no order.
const huddle: List<(Int, Int)> = [(144, 60), (140, 60), (145, 65), (136, 61), (140, 64), (138, 56)]

// On a phone a buoy is 16 px across, and a higher number is drawn over a lower one.
fn meant_at(spot: Pixel, middles: [Pixel]) -> Int {
  distances = middles.map(it => it.distance_to(spot))
  nearest = distances.find_where(it => distances.all(other => it <= other))
  1 + (distances.find_last_where(it => it <= 8.0) else nearest else panic("there's no buoy"))
}

test "at any zoom, a press in a huddle of buoys selects, focuses and drags the one that's meant" {
  set_time_limit(480s)
  zooms = each(0, 1, 2)
  tab = open_on_phone()
  store_plan(tab, huddle)
  for _ in 0..zooms { tab.click("Zoom in") }
  tab.press_in("Mooring 1", "tab")
  middles = List.filled_by(huddle.size, i => spot_of(tab, "Mooring {i + 1}"))

  var chance = random.new(u64(zooms))
  for turn in 0..18 {
    (near, angle, away) = (middles[turn % 6], chance.float() * 6.283, chance.float() * 13.0)
    spot = Pixel { x: near.x + away * angle.cos(), y: near.y + away * angle.sin() }
    meant = meant_at(spot, middles)
    press_at(tab, if turn < 12 { :finger } else { :mouse }, spot)
    expect shown_as_selected(tab) == ["{meant}"] and tab.is_focused("Mooring {meant}")

    // The buoy goes as far as the finger does, to within a square, so it doesn't jump to it.
    land(tab, 1, spot)
    slide(tab, 1, spot, east: -30.0)
    expect tab.texts(css(".carried .buoy")) == ["{meant}"]
    due = Pixel { x: middles[meant - 1].x - 30.0, y: middles[meant - 1].y }
    expect spot_of(tab, "Mooring {meant}").distance_to(due) < F64(1 << zooms)
    tab.cancel_touch()
  }

  expect shown_plan(tab) == numbered(huddle) and tab.is_disabled("Undo")
}

test "midway between two buoys, a finger means the lower number" {
  set_time_limit(120s)
  tab = open_on_phone()
  for (first, second) in [((216, 41), (216, 59)), ((140, 60), (157, 60)), ((141, 52), (154, 66))] {
    for places in [[first, second], [second, first]] {
      store_plan(tab, places)
      tab.press("escape")
      press_at(tab, :finger, partway(spot_of(tab, "Mooring 1"), spot_of(tab, "Mooring 2"), 0.5))
      expect shown_as_selected(tab) == ["1"]
    }
  }
}

test "a buoy that the keys are carrying is on top, and a finger can still drag the one beside it" {
  set_time_limit(120s)
  tab = open_on_phone()
  store_plan(tab, [(140, 60), (150, 60)])
  tab.press_in("Mooring 1", "right")
  expect tap_beside(tab, 1, east: 5.0) == ["1"]

  // Receiver 3 goes back on the boat as the finger lands, and the drag has to outlast its buoy.
  tab.press_in("Receiver 3", "enter")
  for _ in 0..5 { tab.press("shift+up") }
  middle = spot_of(tab, "Mooring 2")
  expect 10.0 < spot_of(tab, "Mooring 3").distance_to(middle) < 13.0
  land(tab, 1, middle)
  slide(tab, 1, spot_of_square(tab, 319, 200))
  tab.finger_up()
  expect shown_plan(tab) == [(1, 140, 60), (2, 319, 200)]
}
