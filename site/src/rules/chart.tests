import ./helpers { chart_of }

const here = Square { x: 5, y: 5 }

test "ground dries from chart datum up to high water, and above that it's land" {
  expect chart_of(_ => -1).obstacle(here) == :shallows
  expect chart_of(_ => 0).obstacle(here) == :drying_ground
  expect chart_of(_ => 399).obstacle(here) == :drying_ground
  expect chart_of(_ => 400).obstacle(here) == :land
}

test "a mooring needs half a meter, and a shallow lane is refused as the lane" {
  expect chart_of(_ => -50).obstacle(here) is none
  expect chart_of(_ => -49).obstacle(here) == :shallows
  expect Chart { ..chart_of(_ => -49), is_lane: Grid.filled(true) }.obstacle(here) == :shipping_lane
}

test "a fish needs half a meter of water over a flat" {
  expect chart_of(_ => 100).can_swim(here, 150)
  expect not chart_of(_ => 101).can_swim(here, 150)
}
