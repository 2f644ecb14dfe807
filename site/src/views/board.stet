// The chart with everything on it, in a frame that pans and zooms.
import page
import extra/gestures { Motion }
import extra/zoomable { Zoom, Zoomable }
import extra/zoomable/zoom { Extent }
import ../input/input
import ../input/keys
import ../losses
import ../point { middle_of }
import ../rules/grid { Square, columns, rows }
import ./listening { Glows, Thread }
import ./receivers { Moorings }
import ./seabed { Seabed }

const most_zoom = 4.0

// Puts a square as near the frame's middle as it can go while the chart still fills the frame.
fn centered_on(square: Square, scale: F64) -> Zoom {
  (middle, half_frame) = (middle_of(square), 0.5 / scale)
  Zoom.new(
    scale: scale,
    x: (middle.x / F64(columns)).clamp(half_frame, 1.0 - half_frame),
    y: (middle.y / F64(rows)).clamp(half_frame, 1.0 - half_frame),
  )
}

pub view Board() {
  var zoom = Zoom.new()

  task follow_the_keys {
    restart on keys.followed_square

    square = keys.followed_square else return
    @zoom = centered_on(square, @zoom.scale)
  }

  fn follow(motion: Motion) {
    frame = page.rect("#frame") else panic("the chart isn't drawn")
    @zoom.follow(
      Motion { ..motion, x: motion.x - frame.x, y: motion.y - frame.y },
      Extent.new(frame.width, frame.width),
      Extent.new(frame.height, frame.height),
      most_zoom,
    )
  }

  <div class="board" on.pointerdown={input.press_board(event)} on.pointercancel={input.let_go()}>
    <Zoomable
      label="Chart"
      id="frame"
      class="frame"
      most={most_zoom}
      zoom={edit @zoom}
      on.pointermove={if input.move_over_chart(event) is some(motion) { follow(motion) }}
    >
      <div id="chart" on.pointerdown={input.press_chart(event)}>
        <Seabed zoom={@zoom.scale}/>
        <Glows/>
        <Thread/>
        <Moorings zoom={@zoom.scale}/>
      </div>
    </Zoomable>
    if losses.lost is some(lost) {
      <p class="supposing">
        "Supposing that receiver {lost} is lost"
        <button class="small" on.click={losses.toggle(lost)}>"Put it back"</button>
      </p>
    }
  </div>
}

table Key | label: Str {
  heard   | "Heard water"
  circle  | "Range on paper"
  route   | "Unheard route"
  dry     | "Drying ground"
  covered | "The same, under the tide"
  lane    | "Shipping lane"
}

pub view Legend() {
  <ul class="legend" aria-label="Legend">
    for symbol in Key.all {
      <li><span class="swatch {symbol.name}"></span>{symbol.label}</li>
    }
  </ul>
}
