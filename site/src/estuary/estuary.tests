import ../rules/grid { Square, columns, rows }
import ../rules/route

test "no fish can swim off the chart's top or bottom edge, where no search would follow it" {
  estuary = sturry()
  for x in 0..columns {
    expect estuary.obstacle(Square { x, y: 0 }) == :land
    expect estuary.obstacle(Square { x, y: rows - 1 }) == :land
  }
}

test "the shipping lane is ten meters deep from the river to the sea" {
  estuary = sturry()
  open = Grid.filled_by(it => estuary.is_lane.at(it) and estuary.depth(it, 0) >= 1000)
  expect route.find_route(open) is not none
}

// Whether a fish can get out south of Long Holm, when a wall shuts the other two passages.
fn is_the_wade_open(tide: Int) -> Bool {
  estuary = sturry()
  open = Grid.filled_by(it => estuary.can_swim(it, tide) and not (it.x == 204 and it.y < 150))
  route.find_route(open) is not none
}

test "the rising tide opens a passage over the Wade" {
  expect not is_the_wade_open(100)
  expect is_the_wade_open(250)
}
