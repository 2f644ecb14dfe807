import ./grid { Grid }
import ./helpers { deep, rock }

// From the west: land, a flat, the lane, and then open water.
fn strips() -> Chart {
  Chart {
    heights: Grid.filled_by(it => if it.x < 10 { rock } else if it.x < 20 { 100 } else { deep }),
    is_lane: Grid.filled_by(it => 20 <= it.x < 30),
  }
}

fn at(x: grid.Column) -> Square { Square { x, y: 50 } }

test "a refused move gives its reason, and leaves the mooring where it was" {
  estuary = strips()
  var plan = Plan()
  expect plan.moor(estuary, 3, at(30)) is none
  expect plan.moor(estuary, 3, at(9)) == :on(:land)
  expect plan.moor(estuary, 3, at(10)) == :on(:drying_ground)
  expect plan.moor(estuary, 3, at(29)) == :on(:shipping_lane)
  expect plan.moor(estuary, 3, none) == :off_chart
  expect plan.moored() == [Mooring { receiver: 3, square: at(30) }]
}

test "moorings keep 100 m from each other, but one can be moved by less" {
  estuary = strips()
  var plan = Plan()
  expect plan.moor(estuary, 14, at(40)) is none
  expect plan.moor(estuary, 14, at(41)) is none
  expect plan.moor(estuary, 1, at(44)) == :too_close_to(14)
  expect plan.moor(estuary, 1, at(45)) is none
  expect plan.moored().map(it => it.receiver) == [1, 14]

  plan.bring_aboard(14)
  expect plan.moor(estuary, 1, at(41)) is none
}

test "the 100 m is measured in a straight line, in any direction" {
  estuary = strips()
  var plan = Plan()
  expect plan.moor(estuary, 7, at(50)) is none

  // These are 90 m and 106 m away.
  (east, south) = (each(-1, 1), each(-1, 1))
  expect plan.moor(estuary, 8, Square { x: 50 + 3 * east, y: 50 + 2 * south }) == :too_close_to(7)
  expect plan.moor(estuary, 8, Square { x: 50 + 3 * east, y: 50 + 3 * south }) is none
}
