import ./helpers { chart_of, deep }

fn restored(moorings: [(Int, Int, Int)]) -> List<(Int, Int, Int)> {
  saved = moorings.map(((receiver, x, y)) => SavedMooring { receiver, x, y })
  saved_form(restore(chart_of(_ => deep), saved)).map(it => (it.receiver, it.x, it.y))
}

test "a saved mooring that's just out of range is left out, and those just in range are kept" {
  bad = each((0, 9, 9), (15, 9, 9), (1, -1, 9), (1, 320, 9), (14, 9, -1), (14, 9, 220))
  expect restored([(1, 0, 0), bad, (14, 319, 219)]) == [(1, 0, 0), (14, 319, 219)]
}

test "of two saved moorings that foul each other, the first is kept" {
  expect restored([(2, 50, 50), (1, 53, 50), (3, 54, 50)]) == [(2, 50, 50), (3, 54, 50)]
}

test "of two saved places for one receiver, the last is kept" {
  expect restored([(2, 50, 50), (2, 90, 90)]) == [(2, 90, 90)]
}
