import test_tabs { BrowserTab, css, open_tab }
import ../drawing/paths { points_of }
import ../estuary/estuary { sturry }
import ../page_helpers { open_on_phone, open_planner }
import ../point { Point, middle_of }

with test_tabs

// How far a point is from the straight line through two others.
fn distance_from_line(it: Point, a: Point, b: Point) -> F64 {
  ((b.x - a.x) * (it.y - a.y) - (b.y - a.y) * (it.x - a.x)).abs() / a.distance_to(b)
}

// The claims hold for any chart, so they'd all be true of a lane that was in the wrong place.
test "the lane that refuses a mooring is the one that's drawn, to within 5 m" {
  tab = open_tab("/")
  line = points_of(tab.attribute(css("polyline.lane"), "points") else panic("there's no lane"))
  expect tab.attribute(css("polyline.lane"), "stroke-width") == "10"

  estuary = sturry()
  for square in grid.all_squares() {
    middle = middle_of(square)
    next = line.find_where(it => it.x > middle.x) else panic("the lane stops short of the sea")
    distance = distance_from_line(middle, line[next - 1], line[next])
    if estuary.obstacle(square) == :shipping_lane {
      expect distance < 5.2
    } else {
      expect distance > 4.8
    }
  }
}

fn expect_names_apart(tab: BrowserTab) {
  (chart, boxes) = (tab.bounding_box(css("#chart")), tab.bounding_boxes(css(".name, .title")))
  for i, box in boxes {
    expect chart.x <= box.x and box.x + box.width <= chart.x + chart.width
    expect not boxes[..i].any(it => it.overlaps(box))
  }
}

test "on a phone, the main names are in type of at least 9 px, and none overlap" {
  set_time_limit(120s)
  tab = open_planner()
  for (width, height) in [(390, 800), (360, 740), (600, 900), (667, 375), (800, 390)] {
    tab.resize(width, height)
    expect_names_apart(tab)

    // A test can't ask for a font's size. In 9 px Times, the narrowest of the chart's fonts, these
    // are about 37 px and 36 px long.
    expect tab.bounding_box(css(".name", text: "North Gut")).width >= 37.0
    expect tab.bounding_box(css(".name", text: "The Wade")).width >= 36.0
    expect tab.bounding_boxes(css(".name")).all(it => it.height >= 10.0)
  }
}

test "a phone's minor names come back when it's zoomed in" {
  tab = open_on_phone()
  expect tab.texts(css(".name")).size == 9
  for _ in 0..3 { tab.click("Zoom in") }
  expect tab.count(css(".far")) == 0 and tab.texts(css(".name")).size == 17
}
