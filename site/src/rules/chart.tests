import ./helpers { chart_of }

const here = Square { x: 5, y: 5 }

test "ground dries from chart datum up to high water, and above that it's land" {
  expect chart_of(_ => -1).obstacle(here) is none
  expect chart_of(_ => 0).obstacle(here) == :drying_ground
  expect chart_of(_ => 399).obstacle(here) == :drying_ground
  expect chart_of(_ => 400).obstacle(here) == :land
}

test "a fish needs half a meter of water over a flat" {
  expect chart_of(_ => 100).can_swim(here, 150)
  expect not chart_of(_ => 101).can_swim(here, 150)
}
