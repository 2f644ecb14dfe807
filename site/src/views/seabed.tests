import test_tabs { css, open_tab }
import ../drawing/paths { points_of }
import ../estuary/estuary { sturry }
import ../point { Point, middle_of }

with test_tabs

// How far a point is from the straight line through two others.
fn distance_from_line(it: Point, a: Point, b: Point) -> F64 {
  ((b.x - a.x) * (it.y - a.y) - (b.y - a.y) * (it.x - a.x)).abs() / a.distance_to(b)
}

// The claims hold for any chart, so they'd all be true of a lane that was in the wrong place.
test "the lane that refuses a mooring is the one that's drawn, to within 5 m" {
  tab = open_tab("/")
  line = points_of(tab.attribute(css("polyline.lane"), "points") else panic("there's no lane"))
  expect tab.attribute(css("polyline.lane"), "stroke-width") == "10"

  estuary = sturry()
  for square in grid.all_squares() {
    middle = middle_of(square)
    next = line.find_where(it => it.x > middle.x) else panic("the lane stops short of the sea")
    distance = distance_from_line(middle, line[next - 1], line[next])
    if estuary.obstacle(square) == :shipping_lane {
      expect distance < 5.2
    } else {
      expect distance > 4.8
    }
  }
}
