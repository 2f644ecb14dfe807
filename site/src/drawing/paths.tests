// Reads an SVG path back, so that a test can ask what a drawing really covers.
import ../point { Point }

pub fn points_of(path: Str) -> List<Point> {
  path.replace("M", "").words().list().map(word => {
    (x, some(y)) = word.cut(',') else panic("a point has two numbers")
    Point { x: x.to_float() else panic("not a number"), y: y.to_float() else panic("not a number") }
  })
}

// Whether a filled path covers the middle of a square.
pub fn covers(path: Str, column: Int, row: Int) -> Bool {
  (x, y) = (F64(column) + 0.5, F64(row) + 0.5)
  var winding = 0
  for part in path.split('Z') {
    points = points_of(part)
    for i, a in points {
      b = points[(i + 1) % points.size]
      if (a.y > y) != (b.y > y) and x < a.x + (y - a.y) / (b.y - a.y) * (b.x - a.x) {
        winding += if b.y > a.y { 1 } else { -1 }
      }
    }
  }

  winding != 0
}
