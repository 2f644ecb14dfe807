import ./helpers { chart_of, deep, rock }

const mooring = Square { x: 100, y: 100 }

fn beside(across: Int, down: Int) -> Square {
  Square { x: mooring.x + across, y: mooring.y + down }
}

test "a square is heard only if its farthest corner is in range" {
  heard = earshot(chart_of(_ => deep), 0, 300, mooring)

  // Their farthest corners are 288 m, 313 m, 283 m and 301 m away.
  expect heard.has(beside(-11, 0)) and not heard.has(beside(-12, 0))
  expect heard.has(beside(8, 7)) and not heard.has(beside(8, 8))
}

test "a receiver in the chart's corner hears just the squares that are on the chart" {
  expect earshot(chart_of(_ => deep), 0, 60, Square { x: 0, y: 0 }).size == 4
  expect earshot(chart_of(_ => deep), 0, 60, Square { x: 319, y: 219 }).size == 4
}

test "a bank blocks the sound until the tide covers it" {
  chart = chart_of(it => if it.x == 103 { 200 } else { deep })
  expect not earshot(chart, 200, 300, mooring).has(beside(6, 0))
  expect earshot(chart, 250, 300, mooring).has(beside(6, 0))
}

test "sound doesn't leak between two rocks that meet at a corner" {
  chart = chart_of(it => if it.x + it.y == 205 { rock } else { deep })
  expect earshot(chart, 400, 500, mooring).all(it => it.x + it.y < 205)
}

// A plain model, which creeps along the line in steps so small that it lands on every corner.
fn line_touches(to: Square, square: Square) -> Bool {
  (across, down) = (to.x - mooring.x, to.y - mooring.y)
  steps = 2 * max(across.abs(), 1) * max(down.abs(), 1)
  any step in 0..=steps {
    2 * ((mooring.x - square.x) * steps + across * step).abs() <= steps
      and 2 * ((mooring.y - square.y) * steps + down * step).abs() <= steps
  }
}

test "a rock hides exactly the squares whose line touches it" {
  obstacle = beside(each(-3, -1, 0, 2, 5), each(-4, 0, 1, 2))
  chart = chart_of(it => if it == obstacle { rock } else { deep })
  for to in grid.squares_around(mooring, 8) {
    expect is_in_sight(chart, 0, mooring, to) == not line_touches(to, obstacle)
  }
}

test "a receiver hears every square that's wholly in range and isn't behind a rock" {
  range = each(50, 263, 300, 400, 500, 800)
  rocks = [beside(4, 1), beside(-7, -7), beside(0, 9)]
  heard =
    Set.of(earshot(chart_of(it => if rocks.has(it) { rock } else { deep }), 0, range, mooring))
  for to in grid.squares_around(mooring, 34) {
    is_near = [(-0.5, -0.5), (-0.5, 0.5), (0.5, -0.5), (0.5, 0.5)].all(((dx, dy)) => {
      (east, south) = (F64(to.x - mooring.x) + dx, F64(to.y - mooring.y) + dy)
      25.0 * (east * east + south * south).sqrt() <= F64(range)
    })

    expect heard.has(to) == (is_near and not rocks.any(it => line_touches(to, it)))
  }
}
