// Turns the strokes in geography.stet into a height for every square.
import extra/perlin
import ../point { Point, middle_of }
import ../rules/chart { Chart, Height }
import ../rules/conditions { high_water }
import ../rules/grid { Grid, columns, rows }
import ./geography { Stroke, lane, lane_half_width }

const shore_meters = F64(high_water) / 100.0

pub fn sturry() -> Chart {
  relief = Lattice.of(meters_high)
  Chart {
    heights: Grid.filled_by(square => charted(relief.at(roughened(middle_of(square))))),
    is_lane: Grid.filled_by(square => distance_to(lane, middle_of(square)) <= lane_half_width),
  }
}

fn charted(meters: F64) -> Height { Height((meters * 100.0).to_int() else panic("not a height")) }

// Nudging each point by some noise turns straight strokes into coves and headlands.
fn roughened(point: Point) -> Point {
  across = perlin.Noise { grid_spacing: 42.0, seed: 3, octaves: 3 }.sample(point.x, point.y)
  down = perlin.Noise { grid_spacing: 42.0, seed: 8, octaves: 3 }.sample(point.x, point.y)
  Point { x: point.x + 5.0 * across, y: point.y + 5.0 * down }
}

fn meters_high(point: Point) -> F64 {
  inland = distance_inland(point)
  if inland >= 0.0 { return shore_meters + inland * 0.9 }

  // The beach climbs to high water, whatever the bed is doing.
  blend(bed_meters(point, -inland), shore_meters, (inland / 3.0).exp())
}

// This is negative for a point that's offshore.
fn distance_inland(point: Point) -> F64 {
  var nearest = F64.infinity()
  for coast in geography.coasts {
    nearest = min(nearest, distance_to(coast + [coast[0]], point))
  }

  if geography.coasts.any(coast => encloses(coast, point)) { nearest } else { -nearest }
}

fn bed_meters(point: Point, offshore: F64) -> F64 {
  seaward = max(point.x - 215.0, 0.0)
  var meters = -2.0 - offshore * (0.08 + seaward * 0.003)
  for feature in geography.features {
    nearness = ((1.0 - distance_to(feature.line, point) / feature.width) * 1.4).clamp(0.0, 1.0)
    meters = blend(meters, feature.height, nearness * nearness * (3.0 - 2.0 * nearness))
  }

  meters + 1.1 * perlin.Noise { grid_spacing: 30.0, seed: 5, octaves: 2 }.sample(point.x, point.y)
}

// Measuring every square against every stroke would hold up the page. So the broad shapes are
// sampled every few squares, to a little beyond the chart's edges, and blended in between.
type Lattice { samples: List<F64> }

const spacing = 3
const margin = 9
const samples_across = (columns + 2 * margin) / spacing + 1
const samples_down = (rows + 2 * margin) / spacing + 1

fn Lattice.of(value_at: fn(Point) -> F64) -> Lattice {
  var samples = List<F64>()
  for row in 0..samples_down {
    for column in 0..samples_across {
      samples.push(value_at(Point {
        x: F64(column * spacing - margin),
        y: F64(row * spacing - margin),
      }))
    }
  }

  Lattice { samples }
}

fn Lattice.at(self, point: Point) -> F64 {
  x = (point.x + F64(margin)) / F64(spacing)
  y = (point.y + F64(margin)) / F64(spacing)
  above = y.to_int_clamped() * samples_across + x.to_int_clamped()
  below = above + samples_across
  blend(
    blend(@samples[above], @samples[above + 1], x - x.floor()),
    blend(@samples[below], @samples[below + 1], x - x.floor()),
    y - y.floor(),
  )
}

fn blend(from: F64, to: F64, share: F64) -> F64 { from + (to - from) * share }

fn distance_to(stroke: Stroke, point: Point) -> F64 {
  var nearest = F64.infinity()
  for i in 1..stroke.size {
    ((ax, ay), (bx, by)) = (stroke[i - 1], stroke[i])
    (across, down) = (bx - ax, by - ay)
    along = ((point.x - ax) * across + (point.y - ay) * down) / (across * across + down * down)
    foot = Point { x: ax, y: ay }.toward(Point { x: bx, y: by }, along.clamp(0.0, 1.0))
    nearest = min(nearest, point.distance_to(foot))
  }

  nearest
}

// A point is inside an outline if a line that runs east from it crosses that an odd number of
// times.
fn encloses(outline: Stroke, point: Point) -> Bool {
  var is_inside = false
  for i in 0..outline.size {
    ((ax, ay), (bx, by)) = (outline[i], outline[(i + 1) % outline.size])
    if (ay > point.y) != (by > point.y) and point.x < ax + (point.y - ay) / (by - ay) * (bx - ax) {
      is_inside = not is_inside
    }
  }

  is_inside
}
