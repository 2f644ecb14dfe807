import ./paths { covers }

// A ring, a block inside its hole, and a block in the chart's corner.
fn is_in_patch(it: Square) -> Bool {
  from_middle = max((it.x - 15).abs(), (it.y - 12).abs())
  from_middle is 0..=1 | 5..=7 or (it.x < 3 and it.y < 2)
}

test "an outline covers just the squares of its patch" {
  area = grid.squares_around(Square { x: 12, y: 12 }, 12)
  path = outline(area, it => if is_in_patch(it) { 1.0 } else { -1.0 })
  expect path.bytes.count(byte => byte == 'Z') == 4
  for square in area {
    expect covers(path, square.x, square.y) == is_in_patch(square)
  }
}

test "an empty patch has no outline" { expect outline(grid.all_squares(), _ => 0.0) == "" }
