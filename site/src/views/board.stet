// The chart with everything on it, in a frame that pans and zooms.
import extra/zoomable { Zoom, Zoomable }
import ../hand
import ../losses
import ../planner
import ../point { middle_of }
import ../rules/grid { Square, columns, rows }
import ./listening { Glows, Thread }
import ./receivers { Moorings }
import ./seabed { Seabed }

// Puts a square as near the frame's middle as it can go while the chart still fills the frame.
fn centered_on(square: Square, scale: F64) -> Zoom {
  (middle, half_frame) = (middle_of(square), 0.5 / scale)
  Zoom.new(
    scale: scale,
    x: (middle.x / F64(columns)).clamp(half_frame, 1.0 - half_frame),
    y: (middle.y / F64(rows)).clamp(half_frame, 1.0 - half_frame),
  )
}

pub view Board() {
  var zoom = Zoom.new()

  task follow_the_keys {
    restart on hand.followed_square

    square = hand.followed_square else return
    @zoom = centered_on(square, @zoom.scale)
  }

  <div class="board">
    <Zoomable
      label="Chart"
      id="frame"
      class="frame"
      most={4.0}
      zoom={edit @zoom}
      on.pointermove={hand.move_over_chart(event)}
      on.pointerup={hand.release_chart(event)}
      on.pointercancel={hand.let_go()}
    >
      <div id="chart" on.pointerdown={hand.press_chart(event)}>
        <Seabed/>
        <Glows/>
        <Thread/>
        <Moorings zoom={@zoom.scale}/>
      </div>
    </Zoomable>
    if losses.lost is some(lost) {
      <p class="supposing">
        "Supposing that receiver {lost} is lost"
        <button class="small" on.click={losses.toggle(lost)}>"Put it back"</button>
      </p>
    }
  </div>
}

pub view DamageNotice() {
  if planner.damage is some(damage) {
    <p class="damage alert warning" role="alert">
      match damage {
        :unreadable => "The saved plan couldn't be read. Your next change will replace it."
        :partial(
          left_out
        ) => "The saved plan was damaged, and {left_out.with_noun("mooring", "moorings")} couldn't be put back."
      }
    </p>
  }
}

table Key | label: Str {
  heard   | "Heard water"
  circle  | "Range on paper"
  route   | "Unheard route"
  dry     | "Drying ground"
  covered | "The same, under the tide"
  lane    | "Shipping lane"
}

pub view Legend() {
  <ul class="legend" aria-label="Legend">
    for entry in Key.all {
      <li><span class="swatch {entry.name}"></span>{entry.label}</li>
    }
  </ul>
}
