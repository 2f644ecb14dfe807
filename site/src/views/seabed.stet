// The chart itself: depths, flats, land, the shipping lane and their names.
import ../drawing/outline { outline }
import ../estuary/geography
import ../planner
import ../rules/chart { Chart }
import ../rules/conditions { high_water }
import ../rules/grid { Square, columns, rows, square_meters }

// Each is painted over all the ground that's at least `height` centimeters high, in this order.
table Layer | height: Int {
  deep      | -1600
  channel   | -1000
  shelf     | -500
  shoal     | -200
  flats     | 0
}

fn ground_above(estuary: Chart, squares: [Square], height: Int) -> Text {
  outline(squares, square => F64(Int(estuary.heights.at(square)) - height) + 0.5)
}

// From this zoom, names of the usual size can be read on a phone.
const close_up_zoom = 2.4

pub view Seabed(zoom: F64) {
  live squares = grid.all_squares()
  live tide = planner.chosen.tide

  <svg
    class="seabed"
    class.far={zoom < close_up_zoom}
    width={columns * 10}
    viewBox="0 0 {columns} {rows}"
    role="img"
    aria-label="A chart of the Sturry estuary, with the river in the west and the sea in the east"
  >
    <defs>
      <pattern
        id="stipple"
        width="2"
        height="2"
        patternUnits="userSpaceOnUse"
        patternTransform="rotate(40)"
      >
        <rect class="mud" width="2" height="2"/>
        <circle class="grain" cx="1" cy="1" r="0.2"/>
      </pattern>
    </defs>
    <rect class="abyss" width={columns} height={rows}/>
    for layer in Layer.all {
      <path class="layer {layer.name}" d={ground_above(planner.chart, @squares, layer.height)}/>
    }
    <path class="dry" d={ground_above(planner.chart, @squares, @tide)}/>
    <path class="coast" d={ground_above(planner.chart, @squares, high_water)}/>
    for height in 900..4000 by 700 {
      <path class="hill" d={ground_above(planner.chart, @squares, height)}/>
    }
    <Lane/>
    <Soundings/>
    for name in geography.names {
      <text
        class="name of-{name.kind.name}"
        class.minor={name.is_minor}
        transform="translate({name.x} {name.y}) rotate({name.degrees})"
      >
        {name.text}
      </text>
    }
    <Cartouche/>
  </svg>
}

view Lane() {
  live points = geography.lane.map(((x, y)) => "{x},{y}").join(" ")

  <polyline class="lane" points={@points} stroke-width={2.0 * geography.lane_half_width}/>
  for side in [-1, 1] {
    <polyline
      class="lane-edge"
      points={@points}
      transform="translate(0 {F64(side) * geography.lane_half_width})"
    />
  }
}

// Depths are printed in staggered rows, wherever there's open water and no name in the way.
fn is_sounded(estuary: Chart, square: Square) -> Bool {
  estuary.obstacle(square) is none
    and estuary.depth(square, 0) >= 150
    and not geography.names.any(
      it => (it.x - F64(square.x)).abs() < 24.0 and (it.y - F64(square.y)).abs() < 7.0
    )
}

view Soundings() {
  for row in 1..16 {
    for column in 0..14 {
      square = Square {
        x: 6 + column * 22 + row % 2 * 11 + row * column % 5,
        y: row * 13 + column * 7 % 5,
      }
      if is_sounded(planner.chart, square) {
        <text class="sounding" x={square.x} y={square.y + 1}>
          "{planner.chart.depth(square, 0) / 100}"
        </text>
      }
    }
  }
}

view Cartouche() {
  kilometer = 1000 / square_meters

  <text class="title" x="7" y="13">"Sturry Estuary"</text>
  <text class="note" x="7" y="19">"Depths in meters at low water"</text>
  <text class="note" x="7" y="23.5">"Invented. Not for navigation"</text>
  <g transform="translate(8 211)">
    <path class="rule" d="M0,-1.5 V0 H{kilometer} V-1.5 M{kilometer / 2},0 V-1"/>
    <text class="note" x="-0.8" y="-3">"0"</text>
    <text class="note" x={kilometer - 1} y="-3">"1 km"</text>
    <path class="rule" d="M2,-11 V-22 M0,-18 L2,-22 L4,-18"/>
    <text class="note" x="0.8" y="-23.5">"N"</text>
  </g>
}
