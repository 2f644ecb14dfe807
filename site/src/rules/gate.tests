import ./conditions { Tide, Weather }
import ./helpers { chart_of, deep, plan_of, rock }

// A straight channel of 31 rows, with a flat of 20 rows along its south side that dries by 2 m.
fn canal() -> Chart {
  chart_of(it => match it.y {
    100..=130 => deep
    131..=150 => 200
    else => rock
  })
}

fn strength_of(places: [(Int, Int)], weather: Weather, tide: Tide) -> Strength {
  estuary = canal()
  Gate(estuary, plan_of(estuary, places), Conditions { weather, tide }).strength()
}

test "a gate with no receivers is open" { expect strength_of([], :calm, 0) == :open }

test "rough weather opens a gate that calm weather closes" {
  expect strength_of([(50, 115)], :calm, 0) == :closed([1])
  expect strength_of([(50, 115)], :rough, 0) == :open
}

test "the tide opens a gate once there's half a meter over the flat" {
  expect strength_of([(50, 115)], :calm, 249) == :closed([1])
  expect strength_of([(50, 115)], :calm, 250) == :open
}

test "one unheard square between two receivers is a gap" {
  // In rough weather, each hears 11 rows to either side.
  expect strength_of([(50, 103), (50, 126)], :rough, 0) == :closed([1, 2])
  expect strength_of([(50, 103), (50, 127)], :rough, 0) == :open
}

test "a receiver is a weak link only if no others stand in for it" {
  expect strength_of([(50, 107), (50, 123), (54, 107), (200, 105)], :rough, 0) == :closed([2])
  expect strength_of([(50, 107), (50, 123), (54, 107), (54, 123)], :rough, 0) == :closed([])
}

test "a fish slips behind an island, though the receiver's circle spans the channel" {
  estuary = chart_of(it => if it.y < 100 or it.y > 130 or (it.y == 125 and 25 < it.x < 75) {
    rock
  } else {
    deep
  })

  gate = Gate(estuary, plan_of(estuary, [(50, 115)]), Conditions { weather: :calm, tide: 0 })
  expect not gate.is_closed()
}
