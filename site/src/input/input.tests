import random
import test_tabs { BrowserTab, css }
import ../page_helpers {
  carry, click_square, double_gate, drawn_at, drop_at, example_plan, land, numbered, open_on_phone,
  open_planner, pixels_to, point_at_square, set_weather, shown_as_selected, shown_plan, slide,
  spot_of, spot_of_square, store_plan, swipe, verdict,
}

with test_tabs

test "dragging a receiver into the gap closes the gate, until the tide or the weather opens it" {
  set_time_limit(120s)
  tab = open_planner()
  drop_at(tab, "Receiver 5", 216, 40)
  expect drawn_at(tab, 5) == (216, 40) and tab.is_visible("On the boat: 9 of 14")
  expect verdict(tab) == "Gate closed" and tab.count(css(".thread")) == 0

  tab.type("Tide", "400")
  expect verdict(tab) == "Gate open" and tab.is_visible("over the Wade")

  tab.type("Tide", "0")
  expect verdict(tab) == "Gate closed"
  set_weather(tab, "Rough")
  expect verdict(tab) == "Gate open" and tab.is_visible("down the main channel")
}

test "a mooring that's dropped in a bad place goes back, with the reason" {
  set_time_limit(120s)
  tab = open_planner()

  // The Wade is under water at this tide, and is refused all the same.
  tab.type("Tide", "400")
  for (x, y, warning, reason) in [
    (189, 180, "Drying ground", "That ground dries at low water."),
    (200, 114, "Shipping lane", "Moorings aren't allowed in the shipping lane."),
    (220, 75, "Land", "That's dry land."),
    (224, 102, "Too close to 2", "It would foul mooring 2, less than 100 m away."),
  ] {
    carry(tab, "Mooring 1", x, y)
    expect tab.texts(css(".sounder.refused")) == [warning]
    tab.pointer_up()
    expect tab.is_visible("{reason} Receiver 1 is back where it was.")
    expect drawn_at(tab, 1) == (214, 59)
  }
}

test "a mooring needs half a meter at low water, whatever the tide" {
  set_time_limit(120s)
  tab = open_planner()
  tab.type("Tide", "400")

  // This square has 49 cm, and the one to its west has 50.
  carry(tab, "Receiver 5", 124, 158)
  expect tab.texts(css(".sounder.refused")) == ["Too shallow"]
  tab.pointer_up()
  reason = "There's less than 0.5 m there at low water."
  expect tab.is_visible("{reason} Receiver 5 is back on the boat.") and tab.is_disabled("Undo")
  drop_at(tab, "Receiver 5", 123, 158)
  expect tab.texts(css(".selection p")) == ["Mooring 5 0.5 m deep"]

  // The first of these is too close to 5 as well.
  for (x, y, why) in [(124, 158, reason), (272, 61, "That ground dries at low water.")] {
    drop_at(tab, "Mooring 1", x, y)
    expect tab.is_visible("{why} Receiver 1 is back where it was.")
    expect drawn_at(tab, 1) == (214, 59)
  }

  tab.click("Positions")
  expect tab.texts(css("tbody td")).last() == "0.5 m"
}

test "a receiver that misses the chart goes back on the boat" {
  tab = open_planner()
  tab.drag("Receiver 9", css("h1"))
  expect tab.is_visible("That's off the chart. Receiver 9 is back on the boat.")
  expect tab.is_visible("On the boat: 10 of 14")
}

test "a mooring that's dragged to the boat is brought aboard" {
  tab = open_planner()
  tab.drag("Mooring 4", css("#deck"))
  expect tab.texts(css(".mooring")) == ["1", "2", "3"] and tab.is_visible("On the boat: 11 of 14")
}

test "the verdict follows a drag, and an interrupted one leaves nothing behind" {
  tab = open_planner()
  tab.finger_down("Mooring 1", 10.0, 10.0)
  (left, top) = pixels_to(tab, 216, 49)
  tab.finger_move(css("#chart"), left, top)
  expect verdict(tab) == "Gate closed"
  tab.cancel_touch()
  expect verdict(tab) == "Gate open" and drawn_at(tab, 1) == (214, 59)
}

test "a second finger doesn't take over a drag" {
  tab = open_on_phone()
  land(tab, 1, spot_of(tab, "Mooring 2"))
  slide(tab, 1, spot_of_square(tab, 140, 60))
  other = spot_of(tab, "Mooring 3")
  land(tab, 2, other)
  slide(tab, 2, other, east: 40.0)
  for finger in [2, 1] { tab.finger_up(finger: finger) }
  expect drawn_at(tab, 2) == (140, 60) and drawn_at(tab, 3) == (206, 125)
}

test "a mooring lands under the pointer when the chart is zoomed in" {
  tab = open_planner()
  tab.click("Zoom in")
  drop_at(tab, "Mooring 2", 180, 100)
  tab.click("Show all")
  expect drawn_at(tab, 2) == (180, 100)
}

test "Escape ends a drag, and lifting the pointer then moves nothing" {
  tab = open_planner()
  carry(tab, "Mooring 1", 150, 60)
  tab.press("escape")
  point_at_square(tab, 140, 60)
  tab.pointer_up()
  expect drawn_at(tab, 1) == (214, 59)
}

test "Ctrl+Z ends a drag, and undoes the change before it" {
  set_time_limit(120s)
  tab = open_planner()
  tab.press_in("Mooring 4", "delete")
  carry(tab, "Mooring 1", 140, 60)
  tab.press("ctrl+z")
  expect shown_plan(tab) == example_plan
  point_at_square(tab, 100, 140)
  tab.pointer_up()
  expect shown_plan(tab) == example_plan and tab.count(css(".toast")) == 0
  expect tab.is_disabled("Undo") and tab.is_enabled("Redo")
}

test "a click on a receiver and one on the chart moor it, and another click doesn't move it" {
  tab = open_planner()
  tab.click("Receiver 7")
  for x in [140, 100] {
    click_square(tab, x, 60)
    expect drawn_at(tab, 7) == (140, 60)
  }

  tab.click("Mooring 7")
  expect drawn_at(tab, 7) == (140, 60)
  tab.click("Bring aboard")
  expect not tab.is_visible("Mooring 7") and tab.is_focused("Receiver 7")
}

test "a receiver stays selected through a refused click, a right click and the click that moors it" {
  set_time_limit(120s)
  tab = open_planner()
  tab.click("Receiver 5")
  click_square(tab, 220, 75)
  expect tab.is_visible("That's dry land. Receiver 5 is back on the boat.")
  expect shown_as_selected(tab) == ["5"]
  point_at_square(tab, 160, 110)
  tab.right_click(css("#chart"))
  expect shown_plan(tab) == example_plan and shown_as_selected(tab) == ["5"]

  click_square(tab, 140, 60)
  expect shown_plan(tab) == example_plan + [(5, 140, 60)] and shown_as_selected(tab) == ["5"]
  click_square(tab, 100, 140)
  expect shown_plan(tab) == example_plan + [(5, 140, 60)] and shown_as_selected(tab) == []
}

test "panning and zooming don't moor the selected receiver" {
  tab = open_planner()
  tab.click("Receiver 7")
  tab.click("Zoom in")
  point_at_square(tab, 150, 102)
  tab.pointer_down()
  point_at_square(tab, 170, 102)
  tab.pointer_up()
  expect tab.is_visible("On the boat: 10 of 14") and tab.count(css(".toast")) == 0
}

test "the keys carry a mooring across the lane, but can't leave it there" {
  tab = open_planner()
  tab.focus("Mooring 2")
  for key in ["shift+down", "down", "down", "enter"] { tab.press(key) }
  expect tab.has_text(css(".toast"), "shipping lane") and drawn_at(tab, 2) == (222, 102)

  for key in ["shift+down", "shift+down", "shift+right", "left", "up", "enter", "escape"] {
    tab.press(key)
  }

  expect drawn_at(tab, 2) == (231, 121)

  tab.press("delete")
  expect tab.is_visible("On the boat: 11 of 14")
}

test "the keys take a receiver from the boat, and it goes back if the focus leaves it" {
  tab = open_planner()
  tab.press_in("Receiver 5", "enter")
  expect tab.is_visible("Mooring 5")
  tab.press("tab")
  expect not tab.is_visible("Mooring 5")

  for key in ["enter", "shift+up", "enter", "tab"] { tab.press(key) }
  expect tab.is_visible("Mooring 6") and tab.is_visible("On the boat: 9 of 14")
}

test "Space moors a receiver, arrows with Ctrl or Alt leave it, and Backspace brings it aboard" {
  set_time_limit(120s)
  tab = open_planner()
  tab.focus("Receiver 5")
  for _ in 0..2 { tab.press("space") }
  expect shown_plan(tab) == example_plan + [(5, 160, 110)]
    and tab.is_visible("On the boat: 9 of 14")
  for key in ["ctrl+up", "alt+up"] {
    tab.press_in("Mooring 5", key)
    expect tab.count(css(".carried")) == 0 and drawn_at(tab, 5) == (160, 110)
  }

  tab.press("backspace")
  expect shown_plan(tab) == example_plan and tab.is_focused("Receiver 5")
}

test "the keys stop at the chart's edge" {
  set_time_limit(120s)
  tab = open_planner()
  store_plan(tab, [(3, 90)])
  tab.focus("Mooring 1")
  for key in ["shift+left", "left", "enter"] { tab.press(key) }
  expect shown_plan(tab) == [(1, 0, 90)] and tab.count(css(".carried, .toast")) == 0
}

test "the pointer can take over a receiver that the keys are carrying" {
  tab = open_planner()
  tab.press_in("Receiver 5", "enter")
  drop_at(tab, "Mooring 5", 140, 60)
  expect tab.is_visible("On the boat: 9 of 14") and drawn_at(tab, 5) == (140, 60)
}

test "a click that slips on an empty place in the rack doesn't haul its mooring in" {
  tab = open_planner()
  tab.drag("Receiver 1", "Receiver 2")
  expect tab.is_visible("On the boat: 10 of 14")
}

test "after Escape, a click on the chart moors nothing" {
  tab = open_planner()
  tab.click("Receiver 7")
  tab.press("escape")
  tab.click(css("#chart"))
  expect tab.is_visible("On the boat: 10 of 14")
}

test "a zoomed chart follows a receiver that the keys are carrying" {
  tab = open_planner()
  tab.click("Zoom in")
  tab.press_in("Receiver 4", "shift+up")
  (frame, buoy) = (tab.bounding_box(css("#frame")), tab.bounding_box("Mooring 4"))
  expect frame.x < buoy.x < frame.x + frame.width and frame.y < buoy.y
}

test "a mooring's depth is given at low water, whatever the tide" {
  tab = open_planner()
  tab.type("Tide", "400")
  carry(tab, "Mooring 3", 205, 128)
  expect tab.texts(css(".sounder")) == ["11.2 m deep"]
  tab.pointer_up()
  expect tab.texts(css(".selection p")) == ["Mooring 3 11.2 m deep"]
}

test "a receiver that's taken over from the keys can stray off the chart and come back" {
  tab = open_planner()
  tab.press_in("Receiver 5", "enter")
  carry(tab, "Mooring 5", 140, -8)
  point_at_square(tab, 140, 60)
  tab.pointer_up()
  expect tab.texts(css(".toast")) == [] and drawn_at(tab, 5) == (140, 60)
}

test "a mooring can be dropped on a boat that has to be scrolled into view" {
  tab = open_planner(width: 880, height: 500)
  carry(tab, "Mooring 3", 206, 128)
  tab.scroll_by("Mooring 3", 0.0, 290.0)
  tab.point_at(css("#deck"), 600.0, 30.0)
  tab.pointer_up()
  expect tab.texts(css(".mooring")) == ["1", "2", "4"]
}

// The places that a drag can take a receiver from.
table Source | receiver: Int | buoy: Str {
  rack       | 5             | "Receiver 5"
  empty_slot | 3             | "Receiver 3"
  water      | 3             | "Mooring 3"
  keys       | 5             | "Mooring 5"
}

// Drags a receiver off the chart, over the boat and over land, and scrolls the page on the way.
fn wander_from(tab: BrowserTab, source: Source) {
  if source == :keys { tab.press_in("Receiver 5", "shift+down") }
  tab.scroll_by(css("#chart"), 0.0, -999.0)
  carry(tab, source.buoy, 206, 128)
  tab.scroll_by("Mooring {source.receiver}", 0.0, tab.bounding_box(css("#deck")).y - 380.0)
  for (x, y) in [(-2, 150), (150, 235), (184, 152)] { point_at_square(tab, x, y) }
}

test "what a drag does depends on its two ends, and not on the way between them" {
  set_time_limit(120s)
  source = each(Source.rack, :empty_slot, :water, :keys)
  tab = open_planner(width: 880, height: 500)
  before = shown_plan(tab)
  others = before.filter(it => it.0 != source.receiver)

  wander_from(tab, source)
  point_at_square(tab, 200, 114)
  tab.pointer_up()
  expect shown_plan(tab) == before and tab.has_text(css(".toast"), "shipping lane")
  tab.click("Dismiss")

  wander_from(tab, source)
  point_at_square(tab, 100, 140)
  tab.pointer_up()
  expect shown_plan(tab) == (others + [(source.receiver, 100, 140)]).sorted()
  tab.press("ctrl+z")

  // Only a drag that begins on the chart hauls a mooring in.
  wander_from(tab, source)
  tab.point_at(css("#deck"), 600.0, 30.0)
  tab.pointer_up()
  expect shown_plan(tab) == if source == :empty_slot { before } else { others }
}

test "a tap that slips by 9 px only selects, but a drag can end 5 px from its start" {
  tab = open_on_phone()
  start = spot_of(tab, "Mooring 2")
  land(tab, 1, start)
  slide(tab, 1, start, north: 9.0)
  tab.finger_up()
  expect drawn_at(tab, 2) == (222, 102)
  expect shown_as_selected(tab) == ["2"] and tab.is_disabled("Undo")

  land(tab, 1, start)
  for north in [20.0, 5.0] { slide(tab, 1, start, north: north) }
  tab.finger_up()
  expect drawn_at(tab, 2) == (222, 98)
}

test "a mouse begins a drag at 4 px" {
  set_time_limit(120s)
  (north, row) = each((3.0, 102), (4.0, 101), (6.0, 100))
  tab = open_planner()
  start = spot_of(tab, "Mooring 2")
  tab.point_at(css("main"), start.x, start.y)
  tab.pointer_down()
  tab.point_at(css("main"), start.x, start.y - north)
  tab.pointer_up()
  expect drawn_at(tab, 2) == (222, row)
}

// How far a finger strays, east and north, at each turn of a tap. The last goes 45 px in all.
const slips: List<List<(F64, F64)>> = [
  [],
  [(0.0, 2.0)],
  [(-9.9, 0.0)],
  [(7.0, -7.0)],
  [(0.0, 9.0), (0.0, -9.0), (0.0, 9.0)],
]

test "a finger that stays within 10 px of where it landed on any buoy only selects that" {
  set_time_limit(120s)
  source = each(Source.keys, :water, :empty_slot, :rack)
  tab = open_on_phone()
  before = shown_plan(tab)
  for slip in slips {
    tab.press("escape")
    if source == :keys { tab.press_in("Receiver 5", "shift+up") }

    // It lands off center, since the 10 px isn't measured from the buoy's middle.
    middle = spot_of(tab, source.buoy)
    start = Pixel { x: middle.x - 3.0, y: middle.y - 3.0 }
    land(tab, 1, start)
    for (east, north) in slip { slide(tab, 1, start, east: east, north: north) }
    expect tab.count(css(".in-air")) == 0 and spot_of(tab, source.buoy) == middle
    tab.finger_up()
    expect shown_plan(tab) == before and tab.is_disabled("Undo") and tab.count(css(".toast")) == 0
    expect shown_as_selected(tab) == ["{source.receiver}"]
  }
}

test "a finger that goes just 10 px, in any direction, drags any receiver" {
  set_time_limit(120s)
  tab = open_on_phone()
  for source in [Source.rack, :water, :keys] {
    for (east, north) in [(0.0, 10.0), (-10.0, 0.0), (6.0, -8.0)] {
      if source == :keys { tab.press_in("Receiver 5", "shift+down") }
      start = spot_of(tab, source.buoy)
      land(tab, 1, start)
      slide(tab, 1, start, east: east, north: north)
      expect spot_of(tab, css(".in-air, .carried .buoy")).distance_to(start) > 9.0
      tab.cancel_touch()
    }
  }
}

fn scrolled_by(tab: BrowserTab) -> F64 { -tab.bounding_box(css("main")).y }

test "a swipe from an empty place in the rack scrolls the page, and a tap selects its mooring" {
  set_time_limit(120s)
  tab = open_on_phone()
  store_plan(tab, double_gate)
  swipe(tab, spot_of(tab, "Receiver 3"), north: 190.0)
  expect shown_plan(tab) == numbered(double_gate) and tab.is_disabled("Undo")
  expect scrolled_by(tab) > 150.0 and shown_as_selected(tab) == []

  tab.tap("Receiver 3")
  expect shown_as_selected(tab) == ["3"] and shown_plan(tab) == numbered(double_gate)
}

test "a mouse drags a mooring by its empty place in the rack" {
  set_time_limit(120s)
  tab = open_planner()
  store_plan(tab, double_gate)
  drop_at(tab, "Receiver 3", 280, 110)
  expect drawn_at(tab, 3) == (280, 110)
}

test "a swipe that begins on no receiver scrolls the page, and leaves the plan and the selection" {
  set_time_limit(180s)
  width = each(390, 700)
  tab = open_on_phone(width: width)
  store_plan(tab, double_gate[..13])
  tab.tap("Receiver 14")

  var chance = random.new(u64(width))
  empty_places = List.filled_by(13, i => "Receiver {i + 1}")
  for target in empty_places + [css("#deck h2"), css(".selection p"), css("#chart")] {
    tab.scroll_by(css("#chart"), 0.0, -999.0)
    middle = spot_of(tab, target)
    start = Pixel {
      x: middle.x + chance.float() * 14.0 - 7.0,
      y: middle.y + chance.float() * 14.0 - 7.0,
    }

    swipe(tab, start, east: chance.float() * 40.0 - 20.0, north: 80.0 + chance.float() * 120.0)
    expect tab.is_disabled("Undo") and tab.count(css(".toast")) == 0
    expect scrolled_by(tab) > 40.0 and shown_as_selected(tab) == ["14"]
  }

  expect shown_plan(tab) == numbered(double_gate[..13])
}
