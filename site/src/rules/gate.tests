import ./conditions { Tide, Weather }
import ./helpers { chart_of, deep, plan_of, rock }
import ./ranges { usual_ranges }

// A straight channel of 31 rows, with a flat of 20 rows along its south side that dries by 2 m.
fn canal() -> Chart {
  chart_of(it => match it.y {
    100..=130 => deep
    131..=150 => 200
    else => rock
  })
}

fn strength_of(
  places: [(Int, Int)],
  weather: Weather,
  tide: Tide,
  ranges: Ranges = usual_ranges,
) -> Strength {
  estuary = canal()
  Gate(estuary, plan_of(estuary, places), ranges, Conditions { weather, tide }).strength()
}

test "a gate with no receivers is open" { expect strength_of([], :calm, 0) == :open }

test "rough weather opens a gate that calm weather closes" {
  expect strength_of([(50, 115)], :calm, 0) == :closed([1])
  expect strength_of([(50, 115)], :rough, 0) == :open
}

test "each weather has its own range, to the meter" {
  // The farthest corners of the squares beside the banks are 387.7 m away.
  for (ranges, closed_in) in [
    (Ranges { calm: 387, choppy: 387, rough: 387 }, 0),
    (Ranges { calm: 388, choppy: 387, rough: 50 }, 1),
    (Ranges { calm: 800, choppy: 388, rough: 387 }, 2),
    (Ranges { calm: 388, choppy: 388, rough: 388 }, 3),
  ] {
    expect Weather.all.filter(it => strength_of([(50, 115)], it, 0, ranges: ranges) != :open)
      == Weather.all[..closed_in]
  }
}

test "the tide opens a gate once there's half a meter over the flat" {
  expect strength_of([(50, 115)], :calm, 249) == :closed([1])
  expect strength_of([(50, 115)], :calm, 250) == :open
}

test "one unheard square between two receivers is a gap" {
  // In rough weather, each hears 11 rows to either side.
  expect strength_of([(50, 103), (50, 126)], :rough, 0) == :closed([1, 2])
  expect strength_of([(50, 103), (50, 127)], :rough, 0) == :open
}

test "a receiver is a weak link only if no others stand in for it" {
  expect strength_of([(50, 107), (50, 123), (54, 107), (200, 105)], :rough, 0) == :closed([2])
  expect strength_of([(50, 107), (50, 123), (54, 107), (54, 123)], :rough, 0) == :closed([])
}

test "a fish slips behind an island, though the receiver's circle spans the channel" {
  estuary = chart_of(it => if it.y < 100 or it.y > 130 or (it.y == 125 and 25 < it.x < 75) {
    rock
  } else {
    deep
  })

  gate = Gate(estuary, plan_of(estuary, [(50, 115)]), usual_ranges, Conditions {
    weather: :calm,
    tide: 0,
  })

  expect not gate.is_closed()
}
