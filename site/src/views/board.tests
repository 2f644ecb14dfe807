import random
import test_tabs { BrowserTab, css }
import ../input/pixel { Pixel }
import ../page_helpers {
  drawn_at, land, moorings, open_on_phone, open_planner, open_with, partway, pixels_to, press_at,
  shown_plan, slide, spot_of, spot_of_square,
}

with test_tabs

test "a chart that isn't zoomed in stays still when the keys move a mooring" {
  tab = open_planner()
  at_rest = tab.bounding_box(css("#chart"))
  tab.press_in("Mooring 4", "shift+up")
  tab.press("enter")
  expect tab.bounding_box(css("#chart")) == at_rest
}

test "Tab brings a mooring into view if the zoom has left it outside the frame" {
  tab = open_planner()
  tab.click("Zoom in")
  tab.press_in("Mooring 3", "tab")
  expect tab.is_focused("Mooring 4")
  expect tab.bounding_box("Mooring 4").overlaps(tab.bounding_box(css("#frame")))
}

// These are toward each edge and corner of the water, and near its middle.
const far_flung: List<(Int, Int)> = [(0, 90), (319, 20), (140, 60), (319, 200), (130, 182)]

fn expect_in_view(tab: BrowserTab, receiver: Int) {
  (frame, chart) = (tab.bounding_box(css("#frame")), tab.bounding_box(css("#chart")))

  // The chart fills its frame, to within half a pixel.
  expect chart.x < frame.x + 0.5 and chart.x + chart.width > frame.x + frame.width - 0.5
  expect chart.y < frame.y + 0.5 and chart.y + chart.height > frame.y + frame.height - 0.5

  buoy = tab.bounding_box("Mooring {receiver}")
  expect frame.x < buoy.x + buoy.width / 2.0 < frame.x + frame.width
  expect frame.y < buoy.y + buoy.height / 2.0 < frame.y + frame.height
}

test "at any zoom, the chart fills its frame and shows the receiver that the keys are on" {
  set_time_limit(120s)
  zooms = each(0, 1, 2)
  tab = open_with(far_flung)
  tab.set_reduced_motion(true)
  for _ in 0..zooms { tab.click("Zoom in") }

  var chance = random.new(u64(zooms))
  tab.focus("Zoom in")
  for receiver in reverse 1..far_flung.size + 1 {
    tab.press("shift+tab")
    expect tab.is_focused("Mooring {receiver}")
    expect_in_view(tab, receiver)
    key = ["left", "right", "up", "down"][chance.below(4)]
    for _ in 0..=chance.below(6) { tab.press("shift+{key}") }
    expect_in_view(tab, receiver)
    tab.press(["enter", "escape"][chance.below(2)])
    expect_in_view(tab, receiver)
  }
}

test "a pan that ends where it began doesn't moor the selected receiver" {
  tab = open_planner()
  tab.click("Receiver 7")
  tab.click("Zoom in")
  tab.point_at(css("#frame"), 500.0, 290.0)
  tab.pointer_down()
  for x in [700.0, 501.0] { tab.point_at(css("#frame"), x, 290.0) }
  tab.pointer_up()
  expect moorings(tab) == ["1", "2", "3", "4"]
}

test "a pinch whose second finger lands on a buoy zooms in, and leaves that mooring alone" {
  tab = open_on_phone()
  tab.finger_down(css("#frame"), 150.0, 120.0)
  tab.finger_down("Mooring 2", 8.0, 8.0, finger: 2)
  tab.finger_move(css("#frame"), 100.0, 120.0)
  tab.finger_move(css("#frame"), 320.0, 120.0, finger: 2)
  for finger in [1, 2] { tab.finger_up(finger: finger) }
  expect drawn_at(tab, 2) == (222, 102) and tab.bounding_box(css("#chart")).width > 600.0
}

fn show_all(tab: BrowserTab) {
  if tab.is_enabled("Show all") { tab.click("Show all") }
}

test "no pan or pinch changes the plan, and a tap still moors afterward" {
  set_time_limit(120s)

  // These are the squares where the fingers land, in order.
  water = (100, 140)
  buoy = (222, 102)
  starts: List<(Int, Int)> = each([water], [water, (140, 60)], [water, buoy], [buoy, water])
  tab = open_on_phone()
  places = starts.map(((x, y)) => pixels_to(tab, x, y))

  for mover in 0..starts.size {
    for comes_back in [false, true] {
      show_all(tab)

      // Unless the chart is zoomed in, the browser takes a single finger for scrolling.
      if starts.size == 1 { tab.click("Zoom in") }
      tab.tap("Receiver 7")
      for i, (x, y) in places { tab.finger_down(css("#frame"), x, y, finger: i + 1) }
      (left, top) = places[mover]
      tab.finger_move(css("#frame"), left + 60.0, top, finger: mover + 1)
      if comes_back { tab.finger_move(css("#frame"), left, top, finger: mover + 1) }
      for i in 0..starts.size { tab.finger_up(finger: i + 1) }
      expect tab.is_disabled("Undo") and tab.count(css(".toast")) == 0
    }
  }

  show_all(tab)
  tab.tap("Receiver 7")
  press_at(tab, :finger, spot_of_square(tab, 140, 60))
  expect drawn_at(tab, 7) == (140, 60)
}

test "a click that slips by a pixel still moors, when the chart is zoomed in" {
  tab = open_planner()
  tab.click("Receiver 7")
  tab.click("Zoom in")
  (x, y) = pixels_to(tab, 140, 100)
  tab.point_at(css("#chart"), x, y)
  tab.pointer_down()
  tab.point_at(css("#chart"), x + 1.0, y)
  tab.pointer_up()
  expect drawn_at(tab, 7) == (140, 100)
}

// How far the chart is enlarged.
fn scale_of(tab: BrowserTab) -> F64 {
  tab.bounding_box(css("#chart")).width / tab.bounding_box(css("#frame")).width
}

test "a pinch with both fingers on buoys zooms in, and moves no mooring" {
  set_time_limit(120s)
  (first, second, north) = each((2, 3, 40.0), (3, 2, -40.0), (2, 2, 40.0))
  tab = open_on_phone()
  before = shown_plan(tab)
  (one, other) = (spot_of(tab, "Mooring {first}"), spot_of(tab, "Mooring {second}"))
  land(tab, 1, one)
  land(tab, 2, other)
  slide(tab, 1, one, north: north)
  slide(tab, 2, other, north: -north)
  for finger in [1, 2] { tab.finger_up(finger: finger) }
  expect shown_plan(tab) == before and tab.is_disabled("Undo")
  expect scale_of(tab) > 2.0
}

// What a finger can land on in the chart's frame.
type Landing = water | buoy | zoom_button

// Fingers 1 and 2 each have a spot of their own on each of those.
fn spot_on(tab: BrowserTab, landing: Landing, finger: Int) -> Pixel {
  match landing {
    :water => spot_of_square(tab, 60 + 40 * finger, 220 - 80 * finger)
    :buoy => spot_of(tab, "Mooring {finger + 1}")
    :zoom_button => spot_of(tab, if finger == 1 { "Zoom in" } else { "Show all" })
  }
}

// Moves fingers 1 and 2 until they're twice as far apart.
fn spread(tab: BrowserTab, one: Pixel, other: Pixel) {
  slide(tab, 1, partway(other, one, 1.5))
  slide(tab, 2, partway(one, other, 1.5))
}

test "wherever two fingers land, the chart zooms as they spread, and the plan is left alone" {
  set_time_limit(120s)
  (first, second) = each(
    (Landing.water, Landing.water),
    (:water, :buoy),
    (:buoy, :water),
    (:buoy, :buoy),
    (:buoy, :zoom_button),
    (:zoom_button, :buoy),
  )
  tab = open_on_phone()
  before = shown_plan(tab)
  for (lifted, left) in [(1, 2), (2, 1)] {
    tab.tap("Receiver 7")
    (one, other) = (spot_on(tab, first, 1), spot_on(tab, second, 2))
    carried_out_to = partway(partway(one, other, 0.5), spot_of(tab, "Mooring 1"), 2.0)
    land(tab, 1, one)
    land(tab, 2, other)
    spread(tab, one, other)
    expect spot_of(tab, "Mooring 1").distance_to(carried_out_to) < 1.0
    tab.finger_up(finger: lifted)

    // The finger that's left behind doesn't begin a drag either.
    slide(tab, left, spot_of(tab, css("#frame")))
    tab.finger_up(finger: left)
    expect (scale_of(tab) - 2.0).abs() < 0.05
    expect shown_plan(tab) == before and tab.is_disabled("Undo") and tab.count(css(".toast")) == 0
    show_all(tab)
  }

  drag_mooring_2(tab)
  tab.finger_up()
  expect drawn_at(tab, 2) == (100, 140)
}

test "it's still a pinch if the first finger has slid 9 px, or the keys are carrying its buoy" {
  set_time_limit(120s)
  is_carried = each(false, true)
  tab = open_on_phone()
  if is_carried { tab.press_in("Mooring 2", "up") }
  (one, other) = (spot_of(tab, "Mooring 2"), spot_of(tab, "Mooring 3"))
  land(tab, 1, one)
  slide(tab, 1, one, east: 9.0)
  land(tab, 2, other)

  // extra/gestures measures a pinch from where the fingers landed, so the slide is part of it.
  spread(tab, one, other)
  for finger in [1, 2] { tab.finger_up(finger: finger) }
  expect (scale_of(tab) - 2.0).abs() < 0.05 and tab.is_disabled("Undo")
}

fn drag_mooring_2(tab: BrowserTab) {
  land(tab, 1, spot_of(tab, "Mooring 2"))
  slide(tab, 1, spot_of_square(tab, 100, 140))
}

test "a finger that lands during a drag moves nothing, and makes a pinch with the next one" {
  set_time_limit(120s)
  landing = each(Landing.all)
  tab = open_on_phone()
  var expected = shown_plan(tab)
  expected[1] = (2, 100, 140)

  drag_mooring_2(tab)
  other = spot_on(tab, landing, 2)
  land(tab, 2, other)
  for east in [40.0, 0.0] { slide(tab, 2, other, east: east) }
  tab.finger_up()
  expect shown_plan(tab) == expected and scale_of(tab) == 1.0

  one = spot_of(tab, "Mooring 1")
  land(tab, 1, one)
  spread(tab, one, other)
  for finger in [1, 2] { tab.finger_up(finger: finger) }
  expect shown_plan(tab) == expected and (scale_of(tab) - 2.0).abs() < 0.05
}
